// What an operator can do at the desk, for tests that generate a run of moves.
import ../rules/network { Choice }
import ./atlas { Site }
import ./desk { Desk }
import ./incidents { Percent }

pub type Move =
  | choose(Site, Choice)
  | drill(Site, Percent)
  | suggestion
  | plan
  | complete
  | apply
  | cancel
  | tick(is_demand_held: Bool, is_autopilot_on: Bool, follows_plans: Bool)

pub fn play(edit desk: Desk, moves: [Move]) {
  for move in moves {
    match move {
      :choose(site, route) => desk.choose(site, route)
      :drill(site, lost) => desk.drill(site, lost)
      :suggestion => desk.draft_suggestion(0)
      :plan => desk.draft_plan()
      :complete => desk.complete_draft()
      :apply => desk.apply()
      :cancel => desk.cancel_booking()
      :tick(is_demand_held, is_autopilot_on, follows_plans) =>
        desk.tick(is_demand_held, is_autopilot_on, follows_plans: follows_plans)
    }
  }
}
