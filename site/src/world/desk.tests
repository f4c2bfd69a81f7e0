test "while there's a draft, neither the clock nor the autopilot does anything" {
  var desk = Desk(:first_night)
  desk.choose(:karsk, :plus_10)
  waiting = copy desk
  desk.follow_advice()
  desk.step(each(false, true))
  expect desk == waiting

  desk.discard()
  desk.follow_advice()
  desk.step(false)
  expect desk.shift.changes_made() == 1 and desk.shift.minute == 65
}

test "a suggestion that isn't there leaves the draft alone" {
  var desk = Desk(:first_night)
  desk.draft_suggestion(0)
  desk.draft_suggestion(1)
  expect desk.draft == [Change { site: Int(Site.brandmoor), route: :plus_10 }]
}

test "no suggestion replaces a draft of the operator's own" {
  var desk = Desk(:first_night)
  desk.choose(:karsk, :plus_10)
  desk.draft_suggestion(each(0, 1))
  expect desk.draft == [Change { site: Int(Site.karsk), route: :plus_10 }]
}

test "a shift that's over takes no draft" {
  var desk = Desk(:first_night)
  for _ in 0..288 { desk.step(false) }
  desk.choose(:karsk, :plus_10)
  desk.draft_all_normal()
  desk.draft_suggestion(0)
  expect desk.draft.is_empty() and not desk.can_run()
}
