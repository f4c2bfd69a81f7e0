// A draft that's put aside, to be applied at a later time.
import ../rules/network { Change, Network }
import ./origin { Origin, are_spoiled }

const slot_minutes = 30

pub data Booking { minute: Int, changes: List<Change>, origin: Origin }

pub type Refusal =
  | unsafe_suggestion
  | loses_traffic
  | suggestion_changes_route(site: Size)
  | plan_changes_route(site: Size)

// `minute` is the time that it was booked for.
pub data RefusedBooking { minute: Int, reason: Refusal }

// Why it can't be applied as things now stand, if it can't. `kept` has the sites that are set by
// hand, and that only the operator's own changes may change.
pub fn Booking.refusal(self, network: Network, kept: [Size]) -> Refusal? {
  claim (result is none)
    == (not are_spoiled(@changes, @origin, network) and every change in @changes {
      @origin.own_among(@changes).has(change)
        or not kept.has(change.site)
        or network.routes.get(change.site) == some(change.route)
    })

  is_suggestion = @origin == :suggestion
  own = @origin.own_among(@changes)
  for change in @changes {
    site = change.site
    if kept.has(site) and not own.has(change) and network.routes[site] != change.route {
      return if is_suggestion { :suggestion_changes_route(site) } else { :plan_changes_route(site) }
    }
  }

  if @origin.allows(@changes, network) { return none }
  if is_suggestion { :unsafe_suggestion } else { :loses_traffic }
}

// What the log says of a booking. Each number is the minute that one is booked for.
pub type BookingNews =
  | made(Int)
  | replaced(was: Int, now: Int)
  | cancelled(Int)
  | applied(Int)
  | refused(Int, Refusal)

// The whole and half hours that are after `now` and before `end`, in order.
pub fn times_between(now: Int, end: Int) -> List<Int> {
  claim every minute: Int {
    result.has(minute) == (now < minute < end and minute % 30 == 0)
  }

  var times = List<Int>()
  for minute in now + 1..end {
    if minute % slot_minutes == 0 { times.push(minute) }
  }

  times
}

expect times_between(55, 150) == [60, 90, 120]
expect times_between(60, 150) == [90, 120]
expect times_between(120, 150).is_empty()
