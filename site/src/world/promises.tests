import ../rules/network { Change, Choice }
import ./moves { Move, play }
import ./scenarios { Scenario }

// Nothing is booked here, so a cancel would be a wasted move.
type UsefulMove = Move where it != :cancel
type Moves = List<UsefulMove> where it.size <= 12
type Turns = List<Moves> where it.size <= 4
type Drills = List<(Site, Percent)> where it.size <= 6

// The proofs say nothing about a call that panics, so this makes the calls in the real world.
test "the promises hold wherever an operator's moves lead" (
  scenario: Scenario,
  moves: Moves,
  drills: Drills,
  is_autopilot_on: Bool,
  follows_plans: Bool,
) {
  var desk = Desk(scenario)
  play(edit desk, moves)
  expect applied_preview_comes_true(desk, 6 * 12, Switches { is_autopilot_on, follows_plans })
  for site in Site.all {
    expect applied_suggestion_swamps_nobody(desk, 0, drills, site)
    expect autopilot_swamps_nobody(desk, site, Switches { is_autopilot_on: true, follows_plans })
    expect applied_plan_loses_nothing(desk, drills, Int(site))
  }
}

// `by_hand` is a plain model of the marks, with the route that each site was set to.
test "a route that's set by hand stays so until the operator changes it or it topples" (
  scenario: Scenario,
  turns: Turns,
  follows_plans: Bool,
) {
  set_time_limit(120s)
  var desk = Desk(scenario), by_hand = Map<Size, Choice>(), own = List<Change>()
  tick = Move.tick(Switches { is_autopilot_on: true, follows_plans })
  for moves in turns {
    for move in moves + [Move.apply] + List.filled(7, tick) {
      if move == :apply and desk.can_apply() {
        for change in desk.draft {
          _ = by_hand.swap_remove(change.site)
          if own.has(change) and change.route != :normal { by_hand[change.site] = change.route }
        }

        own.clear()
      }

      play(edit desk, [move])
      if move is :choose(_, _) { own = copy desk.draft }

      routes = desk.shift.network.routes
      by_hand.retain((site, _) => routes[site] != :toppled)
      expect desk.set_by_hand.sorted() == by_hand.keys().sorted()
      expect by_hand.all((site, route) => routes[site] == route)
    }
  }
}

// The first suggestion would send Solano 425 Gb/s, and this drill leaves it room for 423.
expect applied_suggestion_swamps_nobody(Desk(:first_night), 0, [(:solano, 12)], :solano)
