// A shift, and the changes that are being previewed or are booked on it. The page reaches the shift
// only through the desk's methods, so no handler can apply anything but a whole draft, suggestion
// or plan. Most of those methods are in the parts under desk/.
import ../rules/advice { suggest }
import ../rules/cascade { follows }
import ../rules/network { Change, Choice, changes_add_up, fuse_steps, is_one_step, with_changes }
import ../rules/plan { find_plan, has_no_solution, offered_plan, serves_everyone }
import ../rules/routing { Route, load_at }
import ../rules/safety { lost_after, lost_by_definition }
import ./alarm { Alarm, booking_alarm, is_alarming }
import ./atlas { Site }
import ./autopilot { Advice, Options, Switches }
import ./booking { Booking, Refusal, is_refused, times_between }
import ./forecast { Forecast }
import ./incidents { Percent }
import ./marks { marks_after }
import ./origin { Origin, are_spoiled, is_made_up_of }
import ./scenarios { Scenario }
import ./shift { Shift, has_topple, is_same_but_for_log, stands_still, step_minutes }

part desk/drafting, desk/applying, desk/ticking, desk/specs

pub type Desk {
  pub readonly shift: Shift,
  pub readonly draft: List<Change> = [],
  pub readonly origin: Origin = :operator,
  // The marks: the sites whose routes came from a draft of the operator's own.
  pub readonly set_by_hand: List<Size> = [],
  pub readonly booking: Booking? = none,
}
  claim @draft.all_distinct(change => change.site)
  claim @draft.is_empty() or not @shift.is_over()
  claim @origin == :operator or not @draft.is_empty()
  claim if @origin == :plan {
    every change in @draft { not @set_by_hand.has(change.site) }
  }
  claim if @origin is :completion(own) {
    not own.is_empty()
      and own.all_distinct(change => change.site)
      and (every change in own { @draft.has(change) })
      and every change in @draft { own.has(change) or not @set_by_hand.has(change.site) }
  }
  claim every site in @set_by_hand {
    @shift.network.routes.get(site) is not some(:normal | :toppled)
  }
  // The clock never passes a booking, and the shift never ends with one waiting.
  claim @shift.minute % step_minutes == 0
  claim if @booking is some(waiting) {
    @shift.minute < waiting.minute < @shift.end() and waiting.minute % 30 == 0
  }
  claim if @booking is some(waiting) { is_made_up_of(waiting.changes, waiting.origin) }
  // The network waits for a preview, so what's applied is what was shown.
  claim every method except [apply, drill, book, cancel_booking] {
    (old self).draft.is_empty() or identical(@shift, (old self).shift)
  }
  claim every method except [
    apply,
    apply_booking,
    change_routes,
    tick,
    follow_advice_and_pass_time,
    pass_time,
  ] { @set_by_hand == old @set_by_hand }
  claim every method except [apply, book, cancel_booking, tick] { @booking == old @booking }

pub fn Desk.new(scenario: Scenario, seed: u64 = 0) -> Desk {
  claim result.set_by_hand.is_empty() and result.booking is none

  Desk { shift: Shift(scenario, seed) }
}

// The draft stays, and its forecast follows the new capacity. Returns true if that set off an
// alarm.
pub fn Desk.drill(edit self, site: Site, knocked_out: Percent) -> ignorable Bool {
  claim @draft == old @draft and @origin == old @origin
  claim @shift.minute == old @shift.minute and @shift.network.routes == old @shift.network.routes

  @shift.drill(site, knocked_out)
}
