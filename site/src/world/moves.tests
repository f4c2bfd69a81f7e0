// What an operator can do at the desk, for tests that generate a run of moves.
import ../rules/network { Choice }
import ./atlas { Site }
import ./autopilot { Switches }
import ./desk { Desk }
import ./incidents { Percent }

pub const switches_off = Switches {}
pub const demand_held = Switches { is_demand_held: true }
pub const following_suggestions = Switches { is_autopilot_on: true }
pub const following_plans = Switches { is_autopilot_on: true, follows_plans: true }

pub type Move =
  | choose(Site, Choice)
  | drill(Site, Percent)
  | suggestion
  | plan
  | complete
  | apply
  | cancel
  | tick(Switches)

pub fn play(edit desk: Desk, moves: [Move]) {
  for move in moves {
    match move {
      :choose(site, route) => desk.choose(site, route)
      :drill(site, lost) => desk.drill(site, lost)
      :suggestion => desk.draft_suggestion(0)
      :plan => desk.draft_plan()
      :complete => desk.complete_draft()
      :apply => desk.apply()
      :cancel => desk.cancel_booking()
      :tick(switches) => desk.tick(switches)
    }
  }
}
