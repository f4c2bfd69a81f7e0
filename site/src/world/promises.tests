import ../rules/network { Choice }
import ./scenarios { Scenario }

type Move = choose(Site, Choice) | drill(Site, Percent) | suggestion | apply | tick(Bool, Bool)
type Moves = List<Move> where it.size <= 12
type Drills = List<(Site, Percent)> where it.size <= 6

// The proofs say nothing about a call that panics, so this makes the calls in the real world.
test "the promises hold wherever an operator's moves lead" (
  scenario: Scenario,
  moves: Moves,
  drills: Drills,
  is_autopilot_on_after: Bool,
) {
  var desk = Desk(scenario)
  for move in moves {
    match move {
      :choose(chosen, route) => desk.choose(chosen, route)
      :drill(chosen, lost) => desk.drill(chosen, lost)
      :suggestion => desk.draft_suggestion(0)
      :apply => desk.apply()
      :tick(is_demand_held, is_autopilot_on) => desk.tick(is_demand_held, is_autopilot_on)
    }
  }

  expect applied_preview_comes_true(desk, 6 * 12, is_autopilot_on_after)
  for site in Site.all {
    expect applied_suggestion_swamps_nobody(desk, 0, drills, site)
    expect autopilot_swamps_nobody(desk, site)
  }
}

// The first suggestion would send Solano 425 Gb/s, and this drill leaves it room for 423.
expect applied_suggestion_swamps_nobody(Desk(:first_night), 0, [(:solano, 12)], :solano)
