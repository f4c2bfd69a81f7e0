import ./atlas { Site }
import ./desk { Desk }

fn news_of(desk: Desk) -> List<BookingNews> {
  desk.shift.log.filter_map(entry => if entry.event is :booking(news) { news } else { none })
}

test "booking closes the preview and changes no route, and a new booking replaces the old" {
  var desk = Desk(:quiet_day)
  desk.choose(:ishiro, :withdrawn)
  desk.book(930)
  desk.choose(:halcyon, :withdrawn)
  desk.book(960)
  changes: List<Change> = [Change { site: Int(Site.halcyon), route: :withdrawn }]
  expect desk.booking == Booking { minute: 960, changes, origin: :operator }
  expect desk.draft.is_empty() and desk.shift.network == Desk(:quiet_day).shift.network
  expect news_of(desk) == [BookingNews.made(930), :replaced(930, 960)]
}

test "cancelling leaves an open draft alone, and is logged once" {
  var desk = Desk(:quiet_day)
  desk.choose(:ishiro, :withdrawn)
  desk.book(930)
  desk.choose(:halcyon, :withdrawn)
  desk.cancel_booking()
  desk.cancel_booking()
  expect desk.booking is none and desk.draft.size == 1
  expect news_of(desk) == [BookingNews.made(930), :cancelled(930)]
}

// Quiet day runs from minute 900 to minute 2340.
test "a time that isn't on offer can't be booked" {
  var desk = Desk(:quiet_day)
  desk.choose(:ishiro, :withdrawn)
  before = copy desk
  desk.book(each(870, 900, 905, 945, 2340, 2370))
  expect desk == before
}

test "neither an empty draft nor one that Apply would refuse can be booked" {
  var desk = Desk(:first_night)
  desk.book(90)
  desk.draft_suggestion(0)
  desk.drill(:solano, 50)
  desk.book(90)
  expect desk.booking is none and desk.origin == :suggestion and news_of(desk).is_empty()
}
