import ../rules/network { Change, Choice }
import ./scenarios { Scenario }

type Move =
  | choose(Site, Choice)
  | drill(Site, Percent)
  | suggestion
  | plan
  | complete
  | apply
  | tick(Bool, Bool)

type Moves = List<Move> where it.size <= 12
type Turns = List<Moves> where it.size <= 4
type Drills = List<(Site, Percent)> where it.size <= 6

// The proofs say nothing about a call that panics, so this makes the calls in the real world.
test "the promises hold wherever an operator's moves lead" (
  scenario: Scenario,
  moves: Moves,
  drills: Drills,
  is_autopilot_on_after: Bool,
  follows_plans: Bool,
) {
  var desk = Desk(scenario)
  for move in moves {
    match move {
      :choose(chosen, route) => desk.choose(chosen, route)
      :drill(chosen, lost) => desk.drill(chosen, lost)
      :suggestion => desk.draft_suggestion(0)
      :plan => desk.draft_plan()
      :complete => desk.complete_draft()
      :apply => desk.apply()
      :tick(is_demand_held, is_autopilot_on) =>
        desk.tick(is_demand_held, is_autopilot_on, follows_plans: follows_plans)
    }
  }

  expect applied_preview_comes_true(desk, 6 * 12, is_autopilot_on_after, follows_plans)
  for site in Site.all {
    expect applied_suggestion_swamps_nobody(desk, 0, drills, site)
    expect autopilot_swamps_nobody(desk, site, follows_plans)
    expect applied_plan_loses_nothing(desk, drills, Int(site))
  }
}

// `by_hand` is a plain model of the marks, with the route that each site was set to.
test "a route that's set by hand stays so until the operator changes it or it topples" (
  scenario: Scenario,
  turns: Turns,
  follows_plans: Bool,
) {
  set_time_limit(120s)
  var desk = Desk(scenario), by_hand = Map<Size, Choice>(), own = List<Change>()
  for moves in turns {
    for move in moves + [Move.apply] + List.filled(7, Move.tick(false, true)) {
      match move {
        :choose(chosen, route) => {
          desk.choose(chosen, route)
          own = copy desk.draft
        }
        :drill(chosen, lost) => desk.drill(chosen, lost)
        :suggestion => desk.draft_suggestion(0)
        :plan => desk.draft_plan()
        :complete => desk.complete_draft()
        :apply => {
          for change in if desk.can_apply() { copy desk.draft } else { [] } {
            _ = by_hand.swap_remove(change.site)
            if own.has(change) and change.route != :normal { by_hand[change.site] = change.route }
          }

          desk.apply()
          if desk.draft.is_empty() { own.clear() }
        }
        :tick(is_demand_held, is_autopilot_on) =>
          desk.tick(is_demand_held, is_autopilot_on, follows_plans: follows_plans)
      }

      routes = desk.shift.network.routes
      by_hand.retain((site, _) => routes[site] != :toppled)
      expect desk.set_by_hand.sorted() == by_hand.keys().sorted()
      expect by_hand.all((site, route) => routes[site] == route)
    }
  }
}

// The first suggestion would send Solano 425 Gb/s, and this drill leaves it room for 423.
expect applied_suggestion_swamps_nobody(Desk(:first_night), 0, [(:solano, 12)], :solano)
