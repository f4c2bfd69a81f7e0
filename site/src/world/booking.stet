// A draft that's put aside, to be applied at a later time.
import ../rules/network { Change, Network }
import ./origin { Origin, are_spoiled }

const slot_minutes = 30

pub data Booking { minute: Int, changes: List<Change>, origin: Origin }

pub type Refusal = unsafe_suggestion | loses_traffic | changes_route_set_by_hand(site: Size)

// Why it can't be applied as things now stand, if it can't. Apply never meets a plan that would
// change a route set by hand, but a booking can, since the operator carries on while it waits.
pub fn Booking.refusal(self, network: Network, set_by_hand: [Size]) -> Refusal? {
  claim (result is not none) == is_refused(self, network, set_by_hand)

  if @origin is :plan | :completion(_) {
    own = @origin.own_among(@changes)
    for change in @changes {
      if set_by_hand.has(change.site)
          and not own.has(change)
          and network.routes[change.site] != change.route {
        return :changes_route_set_by_hand(change.site)
      }
    }
  }

  if @origin.allows(@changes, network) { return none }
  if @origin == :suggestion { :unsafe_suggestion } else { :loses_traffic }
}

pub spec fn is_refused(booking: Booking, network: Network, set_by_hand: [Size]) -> Bool {
  are_spoiled(booking.changes, booking.origin, network) or any change in booking.changes {
    is_planned = match booking.origin {
      :operator | :suggestion => false
      :plan => true
      :completion(own) => not own.has(change)
    }

    is_planned
      and set_by_hand.has(change.site)
      and network.routes.get(change.site) != some(change.route)
  }
}

// What the log says of a booking. Each number is the minute that one is booked for.
pub type BookingNews =
  | made(Int)
  | replaced(was: Int, now: Int)
  | cancelled(Int)
  | applied(Int)
  | refused(Int, Refusal)

// The whole and half hours that are after `now` and before `end`, in order.
pub fn times_between(now: Int, end: Int) -> List<Int> {
  claim every minute: Int {
    result.has(minute) == (now < minute < end and minute % 30 == 0)
  }

  var times = List<Int>()
  for minute in now + 1..end {
    if minute % slot_minutes == 0 { times.push(minute) }
  }

  times
}

expect times_between(55, 150) == [60, 90, 120]
expect times_between(60, 150) == [90, 120]
expect times_between(120, 150).is_empty()
