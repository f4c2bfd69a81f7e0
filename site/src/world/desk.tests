import ./moves { demand_held, following_plans, following_suggestions, switches_off }

test "while there's a draft, neither the clock nor the autopilot does anything" {
  var desk = Desk(:first_night)
  desk.choose(:karsk, :plus_10)
  waiting = copy desk
  desk.follow_advice(following_suggestions)
  desk.pass_time(each(switches_off, demand_held))
  expect desk == waiting

  desk.discard()
  desk.follow_advice(following_suggestions)
  desk.pass_time(switches_off)
  expect desk.shift.changes_made() == 1 and desk.shift.minute == 65
}

test "a suggestion that isn't there leaves the draft alone" {
  var desk = Desk(:first_night)
  desk.draft_suggestion(0)
  desk.draft_suggestion(1)
  expect desk.draft == [Change { site: Int(Site.brandmoor), route: :plus_10 }]
}

test "no suggestion replaces a draft of the operator's own" {
  var desk = Desk(:first_night)
  desk.choose(:karsk, :plus_10)
  desk.draft_suggestion(each(0, 1))
  expect desk.draft == [Change { site: Int(Site.karsk), route: :plus_10 }]
}

test "a shift that's over takes no draft" {
  var desk = Desk(:first_night)
  for _ in 0..288 { desk.pass_time(switches_off) }
  desk.choose(:karsk, :plus_10)
  desk.draft_all_normal()
  desk.draft_suggestion(0)
  expect desk.draft.is_empty() and not desk.can_run()
}

test "a discarded draft, a refused suggestion and a drill all leave a mark as it is" {
  var desk = Desk(:first_night)
  desk.choose(:brandmoor, :plus_30)
  desk.apply()
  desk.choose(:brandmoor, :normal)
  desk.discard()
  desk.draft_suggestion(0)
  desk.drill(:brandmoor, 100)
  desk.apply()
  expect desk.origin == :suggestion and desk.set_by_hand == [Int(Site.brandmoor)]
}

test "putting every site back to normal clears every mark" {
  var desk = Desk(:quiet_day)
  desk.choose(:karsk, :plus_10)
  desk.choose(:oriel, :withdrawn)
  desk.apply()
  expect desk.set_by_hand == [Int(Site.karsk), Int(Site.oriel)]
  desk.draft_all_normal()
  desk.apply()
  expect desk.set_by_hand.is_empty()
}

// The routes that aren't normal after the autopilot's first turn in First night, with one drill.
fn followed_after(drilled: Site, knocked_out: Percent) -> List<Route> {
  var desk = Desk(:first_night)
  desk.drill(drilled, knocked_out)
  desk.follow_advice(following_plans)
  desk.shift.network.routes.filter(route => route != :normal)
}

// The suggestion saves everything, though the plan would only make Oriel look 20 ms further.
expect followed_after(:oriel, 60) == [Route.plus_10, :plus_30]

// The suggestion, of two changes, saves only some.
expect followed_after(:solano, 20) == [Route.plus_20, :plus_30, :plus_30, :plus_20, :plus_10]

// There's no plan.
expect followed_after(:tamarind, 20) == [Route.plus_10]

test "while nothing is lost, the autopilot follows a plan only once it has no suggestion" {
  var desk = Desk(:first_night)
  for site in [Site.solano, Site.oriel] {
    desk.drill(site, if site == :oriel { 60 } else { 20 })
  }

  desk.follow_advice(following_plans)
  for site in [Site.solano, Site.oriel] { desk.drill(site, 0) }
  expect not suggest(desk.shift.network).is_empty()
  while suggest(desk.shift.network).first() is some(best) {
    restored = with_changes(desk.shift.network.routes, best.changes)
    desk.follow_advice(following_plans)
    expect desk.shift.network.routes == restored
  }

  stuck = copy desk
  desk.follow_advice(following_suggestions)
  expect desk == stuck
  desk.follow_advice(following_plans)
  expect desk != stuck
    and desk.shift.network.routes.filter(route => route != :normal) == [Route.plus_10]
}

test "the autopilot does the same with options that are up to date, out of date or missing" {
  var desk = Desk(:first_night)
  for_other_marks = Options(Advice(desk.shift.network, [Int(Site.brandmoor)]))
  before_drill = Options(Advice(desk.shift.network, []))
  if each(false, true) { desk.drill(:tamarind, 35) }
  known = each(for_other_marks, before_drill, Options(Advice(desk.shift.network, [])))

  var searching = copy desk
  searching.follow_advice(following_suggestions)
  desk.follow_advice(following_suggestions, known: known)
  expect desk == searching and desk.shift.changes_made() > 0
}
