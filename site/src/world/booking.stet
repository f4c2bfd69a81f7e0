// A draft that's put aside, to be applied at a later time.
import ../rules/network { Change }
import ./origin { Origin }

const slot_minutes = 30

pub data Booking { minute: Int, changes: List<Change>, origin: Origin }

// What the log says of a booking. Each number is the minute that one is booked for.
pub type BookingNews = made(Int) | replaced(was: Int, now: Int) | cancelled(Int)

// The whole and half hours that are after `now` and before `end`, in order.
pub fn times_between(now: Int, end: Int) -> List<Int> {
  claim every minute: Int {
    result.has(minute) == (now < minute < end and minute % 30 == 0)
  }

  var times = List<Int>()
  for minute in now + 1..end {
    if minute % slot_minutes == 0 { times.push(minute) }
  }

  times
}

expect times_between(55, 150) == [60, 90, 120]
expect times_between(60, 150) == [90, 120]
expect times_between(120, 150).is_empty()
