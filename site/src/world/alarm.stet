// The alarms that a tick of the desk can set off.
import ../rules/network { Network }
import ../rules/routing { Route, load_at }
import ./booking { Booking, Refusal, RefusedBooking }
import ./shift { Shift, has_topple }

// Only `step`, the alarm of a step with no booking in it, may be left to the autopilot.
pub type Alarm = step | booking | refusal(RefusedBooking)

// The alarm for a step in which a booking came due. The booking may have dealt with the step's own
// alarm, so all that matters is what it has left. `before` has the routes from before the step.
pub fn booking_alarm(booking: Booking, refusal: Refusal?, before: [Route], shift: Shift) -> Alarm? {
  require before.size == shift.network.routes.size
  claim result == match refusal {
    some(reason) => some(:refusal(RefusedBooking { minute: booking.minute, reason }))
    none => if is_alarming(shift.network, before) { some(:booking) } else { none }
  }

  if refusal is some(reason) {
    return :refusal(RefusedBooking { minute: booking.minute, reason })
  }

  for site, reading in shift.snapshot().sites {
    has_toppled = reading.route == :toppled and before[site] != :toppled
    if reading.is_over() or has_toppled { return :booking }
  }

  none
}

// Some site is over capacity, or is toppled and wasn't in `before`.
pub spec fn is_alarming(now: Network, before: [Route]) -> Bool {
  has_topple(now.routes, before) or any site, capacity in now.conditions.capacities {
    load_at(now.conditions.providers, now.routes, site) > capacity
  }
}
