// A draft that's put aside, to be applied at a later time.
import ../rules/network { Change, Network }
import ./marks { yields_to_mark }
import ./origin { Origin, are_spoiled }

const slot_minutes = 30

pub data Booking {
  minute: Int,
  changes: List<Change>,
  origin: Origin,
  // The sites for which the operator has applied a route of their own while this has waited.
  chosen_since: List<Size> = [],
}

pub type Refusal =
  | unsafe_suggestion
  | loses_traffic
  | suggestion_changes_route(site: Size)
  | plan_changes_route(site: Size)

// `minute` is the time that it was booked for.
pub data RefusedBooking { minute: Int, reason: Refusal }

// Why it can't be applied as things now stand, if it can't.
pub fn Booking.refusal(self, network: Network, set_by_hand: [Size]) -> Refusal? {
  claim (result is not none) == is_refused(self, network, set_by_hand)

  is_suggestion = @origin == :suggestion
  for change in @changes {
    site = change.site
    has_to_agree = set_by_hand.has(site) and yields_to_mark(change, @origin, @chosen_since)
    if has_to_agree and network.routes[site] != change.route {
      return if is_suggestion { :suggestion_changes_route(site) } else { :plan_changes_route(site) }
    }
  }

  if @origin.allows(@changes, network) { return none }
  if is_suggestion { :unsafe_suggestion } else { :loses_traffic }
}

// Apply would refuse it, or it would change a route that's set by hand: any, if a plan made that
// change, and one that was set after booking, if a suggestion did. This checks `yields_to_mark`, so
// it mustn't call it.
pub spec fn is_refused(booking: Booking, network: Network, set_by_hand: [Size]) -> Bool {
  are_spoiled(booking.changes, booking.origin, network) or any change in booking.changes {
    has_to_yield = match booking.origin {
      :operator => false
      :suggestion => booking.chosen_since.has(change.site)
      :plan => true
      :completion(own) => not own.has(change)
    }

    has_to_yield
      and set_by_hand.has(change.site)
      and network.routes.get(change.site) != some(change.route)
  }
}

// What the log says of a booking. Each number is the minute that one is booked for.
pub type BookingNews =
  | made(Int)
  | replaced(was: Int, now: Int)
  | cancelled(Int)
  | applied(Int)
  | refused(Int, Refusal)

// The whole and half hours that are after `now` and before `end`, in order.
pub fn times_between(now: Int, end: Int) -> List<Int> {
  claim every minute: Int {
    result.has(minute) == (now < minute < end and minute % 30 == 0)
  }

  var times = List<Int>()
  for minute in now + 1..end {
    if minute % slot_minutes == 0 { times.push(minute) }
  }

  times
}

expect times_between(55, 150) == [60, 90, 120]
expect times_between(60, 150) == [90, 120]
expect times_between(120, 150).is_empty()
