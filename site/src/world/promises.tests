import ../rules/network { Choice }
import ./scenarios { Scenario }

type Move = choose(Site, Choice) | drill(Site, Percent) | suggestion | apply | tick(Bool, Bool)
type Moves = List<Move> where it.size <= 12
type Turns = List<Moves> where it.size <= 4
type Drills = List<(Site, Percent)> where it.size <= 6

// The proofs say nothing about a call that panics, so this makes the calls in the real world.
test "the promises hold wherever an operator's moves lead" (
  scenario: Scenario,
  moves: Moves,
  drills: Drills,
  is_autopilot_on_after: Bool,
) {
  var desk = Desk(scenario)
  for move in moves {
    match move {
      :choose(chosen, route) => desk.choose(chosen, route)
      :drill(chosen, lost) => desk.drill(chosen, lost)
      :suggestion => desk.draft_suggestion(0)
      :apply => desk.apply()
      :tick(is_demand_held, is_autopilot_on) => desk.tick(is_demand_held, is_autopilot_on)
    }
  }

  expect applied_preview_comes_true(desk, 6 * 12, is_autopilot_on_after)
  for site in Site.all {
    expect applied_suggestion_swamps_nobody(desk, 0, drills, site)
    expect autopilot_swamps_nobody(desk, site)
  }
}

// `by_hand` is a plain model of the marks, with the route that each site was set to.
test "a route that's set by hand stays so until the operator changes it or it topples" (
  scenario: Scenario,
  turns: Turns,
) {
  set_time_limit(120s)
  var desk = Desk(scenario), by_hand = Map<Size, Choice>(), is_own = false
  for moves in turns {
    for move in moves + [Move.apply] + List.filled(7, Move.tick(false, true)) {
      match move {
        :choose(chosen, route) => {
          desk.choose(chosen, route)
          is_own = true
        }
        :drill(chosen, lost) => desk.drill(chosen, lost)
        :suggestion => {
          if desk.draft.is_empty() { is_own = false }
          desk.draft_suggestion(0)
        }
        :apply => {
          for change in if desk.can_apply() { copy desk.draft } else { [] } {
            _ = by_hand.swap_remove(change.site)
            if is_own and change.route != :normal { by_hand[change.site] = change.route }
          }

          desk.apply()
        }
        :tick(is_demand_held, is_autopilot_on) => desk.tick(is_demand_held, is_autopilot_on)
      }

      routes = desk.shift.network.routes
      by_hand.retain((site, _) => routes[site] != :toppled)
      expect desk.set_by_hand.sorted() == by_hand.keys().sorted()
      expect by_hand.all((site, route) => routes[site] == route)
    }
  }
}

// The first suggestion would send Solano 425 Gb/s, and this drill leaves it room for 423.
expect applied_suggestion_swamps_nobody(Desk(:first_night), 0, [(:solano, 12)], :solano)
