import ../rules/routing { Route }
import ../rules/network { Choice }
import ./atlas { Site }
import ./autopilot { Switches }
import ./desk { Desk }
import ./moves { Move, demand_held, following_suggestions, play, switches_off }
import ./promises
import ./scenarios { Scenario }

fn news_of(desk: Desk) -> List<BookingNews> {
  desk.shift.log.filter_map(entry => if entry.event is :booking(news) { news } else { none })
}

test "booking closes the preview and changes no route, and a new booking replaces the old" {
  var desk = Desk(:quiet_day)
  desk.choose(:ishiro, :withdrawn)
  desk.book(930)
  desk.choose(:halcyon, :withdrawn)
  desk.book(960)
  changes: List<Change> = [Change { site: Int(Site.halcyon), route: :withdrawn }]
  expect desk.booking == Booking { minute: 960, changes, origin: :operator }
  expect desk.draft.is_empty() and desk.shift.network == Desk(:quiet_day).shift.network
  expect news_of(desk) == [BookingNews.made(930), :replaced(930, 960)]
}

test "cancelling leaves an open draft alone, and is logged once" {
  var desk = Desk(:quiet_day)
  desk.choose(:ishiro, :withdrawn)
  desk.book(930)
  desk.choose(:halcyon, :withdrawn)
  desk.cancel_booking()
  desk.cancel_booking()
  expect desk.booking is none and desk.draft.size == 1
  expect news_of(desk) == [BookingNews.made(930), :cancelled(930)]
}

// Quiet day runs from minute 900 to minute 2340.
test "a time that isn't on offer can't be booked" {
  var desk = Desk(:quiet_day)
  desk.choose(:ishiro, :withdrawn)
  before = copy desk
  desk.book(each(870, 900, 905, 945, 2340, 2370))
  expect desk == before
}

test "neither an empty draft nor one that Apply would refuse can be booked" {
  var desk = Desk(:first_night)
  desk.book(90)
  desk.draft_suggestion(0)
  desk.drill(:solano, 50)
  desk.book(90)
  expect desk.booking is none and desk.origin == :suggestion and news_of(desk).is_empty()
}

fn run_until(edit desk: Desk, minute: Int) {
  while desk.shift.minute < minute { desk.tick(switches_off) }
}

fn route_of(desk: Desk, site: Site) -> Route { desk.shift.network.routes[Int(site)] }

fn set_by_hand(edit desk: Desk, site: Site, route: Choice) {
  desk.choose(site, route)
  desk.apply()
}

test "a booking is applied at its time, and only then" {
  var desk = Desk(:quiet_day)
  desk.choose(:halcyon, :withdrawn)
  desk.book(930)
  run_until(edit desk, 925)
  expect route_of(desk, :halcyon) == :normal

  // Neither held demand nor an open preview lets the clock reach it.
  desk.tick(demand_held)
  desk.choose(:oriel, :plus_10)
  desk.tick(switches_off)
  desk.discard()
  expect route_of(desk, :halcyon) == :normal and desk.booking is not none

  desk.tick(switches_off)
  expect route_of(desk, :halcyon) == :withdrawn and desk.booking is none
  set_by_hand(edit desk, :halcyon, :normal)
  run_until(edit desk, 1020)
  expect route_of(desk, :halcyon) == :normal
    and news_of(desk) == [BookingNews.made(930), :applied(930)]
}

test "a route that's already as booked isn't counted, but is marked as the operator's" {
  var desk = Desk(:first_night)
  desk.choose(:brandmoor, :plus_10)
  desk.choose(:oriel, :plus_10)
  desk.book(90)
  desk.follow_advice(following_suggestions)
  expect route_of(desk, :brandmoor) == :plus_10 and desk.set_by_hand.is_empty()
  run_until(edit desk, 90)
  expect desk.shift.changes_made() == 2
    and desk.set_by_hand == [Int(Site.brandmoor), Int(Site.oriel)]
}

test "a booked suggestion that's no longer safe is refused, and clears no mark" {
  var desk = Desk(:quiet_day)
  set_by_hand(edit desk, :halcyon, :withdrawn)
  desk.draft_suggestion(0)
  desk.book(930)
  desk.drill(:halcyon, 80)
  run_until(edit desk, 930)
  expect route_of(desk, :halcyon) == :withdrawn and desk.set_by_hand == [Int(Site.halcyon)]
  expect desk.booking is none
    and news_of(desk).last() == BookingNews.refused(930, :unsafe_suggestion)
}

fn with_oriel_booked_back_to_normal() -> Desk {
  var desk = Desk(:quiet_day)
  set_by_hand(edit desk, :oriel, :plus_10)
  desk.draft_suggestion(0)
  desk.book(960)
  desk
}

test "a route that's set by hand again after booking counts as later, even if it ends as it was" {
  var desk = with_oriel_booked_back_to_normal()
  set_by_hand(edit desk, :oriel, :plus_20)
  set_by_hand(edit desk, :oriel, :plus_10)
  run_until(edit desk, 960)
  oriel = Int(Site.oriel)
  expect route_of(desk, :oriel) == :plus_10 and desk.set_by_hand == [oriel]
  expect news_of(desk).last() == BookingNews.refused(960, :suggestion_changes_route(oriel))
}

test "a booked suggestion may change a route that was set before it replaced another booking" {
  var desk = with_oriel_booked_back_to_normal()
  set_by_hand(edit desk, :oriel, :withdrawn)
  desk.draft_suggestion(0)
  desk.book(960)
  set_by_hand(edit desk, :halcyon, :plus_10)
  run_until(edit desk, 960)
  expect route_of(desk, :oriel) == :normal and desk.set_by_hand == [Int(Site.halcyon)]
}

test "a booked suggestion may change a later route that has lost its mark by toppling" {
  var desk = with_oriel_booked_back_to_normal()
  set_by_hand(edit desk, :oriel, :plus_20)
  desk.drill(:oriel, 100)
  run_until(edit desk, 930)
  expect route_of(desk, :oriel) == :toppled
  desk.drill(:oriel, 0)
  run_until(edit desk, 960)
  expect route_of(desk, :oriel) == :normal and news_of(desk).last() == BookingNews.applied(960)
}

// The plan makes Halcyon, Brandmoor and Solano +30 ms, Tamarind +20 and Norhaven +10.
fn with_a_plan_booked() -> Desk {
  var desk = Desk(:first_night)
  desk.drill(:halcyon, 30)
  desk.drill(:solano, 30)
  desk.draft_plan()
  desk.book(90)
  desk
}

test "a booked plan that would lose traffic is refused whole" {
  var desk = with_a_plan_booked()
  run_until(edit desk, 85)
  desk.drill(:vesper, 50)
  run_until(edit desk, 90)
  expect desk.booking is none and desk.shift.changes_made() == 0
  expect news_of(desk).last() == BookingNews.refused(90, :loses_traffic)
}

test "a booked plan is refused whole if it would change a route that's since been set by hand" {
  var desk = with_a_plan_booked()
  run_until(edit desk, 85)
  set_by_hand(edit desk, :norhaven, :plus_20)
  run_until(edit desk, 90)
  norhaven = Int(Site.norhaven)
  expect desk.shift.changes_made() == 1 and desk.set_by_hand == [norhaven]
  expect news_of(desk).last() == BookingNews.refused(90, :plan_changes_route(norhaven))
}

test "a booked plan that agrees with a route set by hand is applied, and leaves its mark" {
  var desk = with_a_plan_booked()
  run_until(edit desk, 85)
  set_by_hand(edit desk, :norhaven, :plus_10)
  run_until(edit desk, 90)
  expect desk.shift.changes_made() == 5 and desk.shift.snapshot().lost == 0
  expect desk.set_by_hand == [Int(Site.norhaven)]
}

test "a booked completion marks just the operator's changes, which may replace one set by hand" {
  var desk = Desk(:quiet_day)
  desk.choose(:karsk, :withdrawn)
  desk.complete_draft()
  expect desk.draft.size > 1
  drafted = desk.drafted_routes()
  desk.book(930)
  set_by_hand(edit desk, :karsk, :plus_10)
  run_until(edit desk, 930)
  expect desk.shift.network.routes == drafted and desk.set_by_hand == [Int(Site.karsk)]
}

// These tests run the clock themselves, so that it's on a whole or half hour when they book.
type MoveInPlace = Move where it is not :tick(_)
type Moves = List<MoveInPlace> where it.size <= 4
data Turn { before: Moves, is_an_hour_ahead: Bool, after: Moves, is_autopilot_on: Bool }
type Turns = List<Turn> where it.size <= 3

// The proofs say nothing about a call that panics, or about the log. `twin` never has a booking.
test "a day with bookings differs from one without only by a whole booking at its time" (
  scenario: Scenario,
  turns: Turns,
) {
  set_time_limit(120s)
  var desk = Desk(scenario)
  for turn in turns {
    play(edit desk, turn.before)
    minute = desk.shift.minute + if turn.is_an_hour_ahead { 60 } else { 30 }
    for is_cancelled in [false, true] {
      expect promises.booking_waits(desk, minute, is_cancelled, 12, Int(Site.brandmoor))
    }

    desk.book(minute)
    play(edit desk, turn.after)
    desk.discard()
    switches = Switches { is_autopilot_on: turn.is_autopilot_on, follows_plans: true }
    for _ in 0..6 {
      waiting = copy desk.booking
      var twin = copy desk
      twin.cancel_booking()
      twin.tick(switches)
      desk.tick(switches)

      var routes = copy twin.shift.network.routes, count = twin.shift.changes_made()
      if waiting is some(due) and due.minute == desk.shift.minute {
        is_applied = news_of(desk).last() == BookingNews.applied(due.minute)
        expect desk.booking is none and (is_applied or due.origin != :operator)
        for change in due.changes {
          if is_applied and routes[change.site] != change.route {
            routes[change.site] = change.route
            count += 1
          }
        }
      } else {
        expect desk.booking == waiting
      }

      expect desk.shift.network.routes == routes and desk.shift.changes_made() == count
    }
  }
}

test "no booked suggestion or plan undoes a later route by hand, at any site that it names" (
  scenario: Scenario,
  moves: Moves,
  route: Choice,
  is_autopilot_on: Bool,
) {
  set_time_limit(120s)
  switches = Switches { is_autopilot_on, follows_plans: true }
  for offer in [Move.suggestion, :plan] {
    var desk = Desk(scenario)
    play(edit desk, moves + [Move.apply, offer])
    named = desk.draft.map(change => change.site)
    desk.book(desk.shift.minute + 30)
    for site in named {
      var later = copy desk
      later.choose(Site.all[site], route)
      change = Change { site, route }
      expect promises.later_route_outlasts_booking(later, change, 6, switches)
    }
  }
}
