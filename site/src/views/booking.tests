import test_tabs { BrowserTab, css, open_tab }
import ../operator {
  autopilot, book_for, booked, clock, draft, drill, drill_until_only_a_plan_helps, fullness, logged,
  open_quiet_day, refusal_notice, routes, run_for, run_until_a_plan_is_refused, select, set_by_hand,
  start_shift, turn_on_both_switches, wait_fast_steps, wait_steps,
}
import ../world/atlas { Site }

with test_tabs

test "a withdrawal that's booked for the small hours is applied then, on Fast" {
  set_time_limit(120s)
  tab = open_quiet_day()
  draft(tab, :karsk, "Withdraw")
  expect tab.texts(css("#loss b")) == ["0 → 34 Gb/s"]
  tab.click("Apply later")
  times = tab.texts(css("dialog option"))
  expect times.size == 47 and times[..2] == ["15:30", "16:00"] and times[46] == "14:30"
  tab.type("Time", "03:00")
  tab.click("Book")
  expect booked(tab) == ["Booked for 03:00", "Withdraw Karsk"]
  expect clock(tab) == "15:00 Paused" and tab.count(css("#preview, dialog")) == 0

  tab.click("Fast")
  tab.click("Run")
  wait_fast_steps(143)
  expect clock(tab) == "02:55 Running" and routes(tab).is_empty()
  wait_fast_steps(1)
  expect clock(tab) == "03:00 Running" and routes(tab) == ["Karsk: Withdrawn Set by hand"]
  expect fullness(tab, [:ishiro, :meridew]) == ["62%", "56%"]
  expect tab.texts(css("#lost")) == ["0 Gb/s"] and booked(tab).is_empty()
  expect logged(tab) == [
    "15:00 A booking is made for 03:00.",
    "03:00 The booking for 03:00 is applied.",
    "03:00 Route for Karsk: withdrawn.",
  ]
}

test "a booking that's cancelled, or cleared by a new shift, changes nothing" {
  tab = open_quiet_day()
  draft(tab, :halcyon, "Withdraw")
  book_for(tab, "16:00")
  run_for(tab, 11)
  expect clock(tab) == "15:55 Running"
  tab.click("Cancel booking")
  wait_steps(7)
  expect clock(tab) == "16:30 Running" and routes(tab).is_empty() and booked(tab).is_empty()
  expect logged(tab)[1..] == ["15:55 The booking for 16:00 is cancelled."]

  draft(tab, :halcyon, "Withdraw")
  book_for(tab, "17:00")
  expect booked(tab) == ["Booked for 17:00", "Withdraw Halcyon"]
  start_shift(tab, "Quiet day")
  expect booked(tab).is_empty()
  wait_steps(30)
  expect clock(tab) == "17:30 Running" and routes(tab).is_empty()
}

test "a new booking replaces the old, which stays in sight until then" {
  tab = open_quiet_day()
  draft(tab, :ishiro, "Withdraw")
  book_for(tab, "15:30")
  draft(tab, :halcyon, "Withdraw")
  expect booked(tab) == ["Booked for 15:30", "Withdraw Ishiro"]
  tab.click("Apply later")
  expect tab.texts(css("#replaces")) == ["This replaces the booking for 15:30."]
  tab.click("Back")
  book_for(tab, "16:00")
  expect booked(tab) == ["Booked for 16:00", "Withdraw Halcyon"]
  expect logged(tab)[1..] == ["15:00 The booking for 15:30 is replaced by one for 16:00."]

  run_for(tab, 12)
  expect clock(tab) == "16:00 Running" and routes(tab) == ["Halcyon: Withdrawn Set by hand"]
  expect fullness(tab, [:brandmoor, :solano]) == ["70%", "69%"]
}

test "a booking that leaves a site over capacity stops the clock, with the autopilot on or off" {
  tab = open_quiet_day()
  if each(false, true) { tab.click(autopilot) }
  draft(tab, :ishiro, "Withdraw")
  book_for(tab, "15:30")
  run_for(tab, 10)
  expect clock(tab) == "15:30 Stopped by an alarm"
    and routes(tab) == ["Ishiro: Withdrawn Set by hand"]
  expect fullness(tab, [:meridew]) == ["110%"] and tab.texts(css("#lost")) == ["50 Gb/s"]
}

// The autopilot has a relief for this, but the operator set the alarm off.
test "a booking that leaves a site over capacity stops the clock with both switches on" {
  tab = open_quiet_day()
  turn_on_both_switches(tab)
  draft(tab, :karsk, "Withdraw")
  book_for(tab, "15:30")
  run_for(tab, 10)
  expect clock(tab) == "15:30 Stopped by an alarm" and tab.count(css(".suggestion, #plan")) > 0
  expect fullness(tab, [:ishiro, :meridew]) == ["103%", "103%"]
  expect tab.texts(css("#lost")) == ["32 Gb/s"]
}

test "a booked suggestion clears a mark, as Apply does" {
  tab = open_quiet_day()
  set_by_hand(tab, :oriel, "+10 ms")
  tab.click("Preview suggestion 1")
  book_for(tab, "17:00")
  expect booked(tab) == ["Booked for 17:00", "Put Oriel back to normal"]
  run_for(tab, 23)
  expect clock(tab) == "16:55 Running" and routes(tab) == ["Oriel: +10 ms Set by hand"]
  wait_steps(1)
  expect clock(tab) == "17:00 Running" and routes(tab).is_empty()
}

test "a booked suggestion is refused if it would change a route that's since been set by hand" {
  tab = open_quiet_day()
  set_by_hand(tab, :oriel, "+10 ms")
  tab.click("Preview suggestion 1")
  book_for(tab, "17:00")
  set_by_hand(tab, :oriel, "Withdraw")
  run_for(tab, 24)
  expect clock(tab) == "17:00 Stopped by an alarm"
    and routes(tab) == ["Oriel: Withdrawn Set by hand"]
  expect refusal_notice(tab)
    == ["Booking for 17:00 refused", "It would change Oriel, which is set by hand."]
  expect logged(tab).last()
    == "17:00 The booking for 17:00 is refused, since it would change Oriel, which is set by hand."
}

test "a booked suggestion that agrees with a route since set by hand leaves its mark" {
  tab = open_tab("/")
  tab.click("Preview suggestion 1")
  book_for(tab, "01:30")
  expect booked(tab) == ["Booked for 01:30", "Make Brandmoor look 10 ms further"]
  set_by_hand(tab, :brandmoor, "+10 ms")
  wait_steps(6)
  expect clock(tab) == "01:30 Running" and routes(tab) == ["Brandmoor: +10 ms Set by hand"]
  expect fullness(tab, [:brandmoor]) == ["87%"]
  expect logged(tab).has("01:30 The booking for 01:30 is applied.")
  expect tab.texts(css("#log .change")) == ["01:00 Route for Brandmoor: +10 ms."]
}

test "a booking restarts a site that topples in the same step, and the day goes on" {
  tab = open_tab("/")
  draft(tab, :brandmoor, "+10 ms")
  book_for(tab, "01:30")
  expect clock(tab) == "01:00 Stopped by an alarm"
  run_for(tab, 6)
  expect clock(tab) == "01:30 Running" and routes(tab) == ["Brandmoor: +10 ms Set by hand"]
  expect logged(tab).has("01:30 Brandmoor has toppled.")
  expect fullness(tab, [:brandmoor, :solano]) == ["87%", "92%"]
  expect tab.texts(css("#lost")) == ["0 Gb/s"]
}

test "a site that topples in a booking's step stops the clock, with the autopilot on or off" {
  tab = open_quiet_day()
  if each(false, true) {
    // Otherwise the autopilot would withdraw it in time.
    set_by_hand(tab, :oriel, "+10 ms")
    turn_on_both_switches(tab)
  }

  draft(tab, :halcyon, "+10 ms")
  book_for(tab, "15:30")
  drill(tab, :oriel, 100)
  run_for(tab, 8)
  expect routes(tab) == ["Halcyon: +10 ms Set by hand", "Oriel: Toppled"]
  expect clock(tab) == "15:30 Stopped by an alarm" and tab.texts(css("#lost")) == ["0 Gb/s"]
}

test "a site that toppled in an earlier step doesn't stop the clock at a booking" {
  tab = open_quiet_day()
  draft(tab, :halcyon, "+10 ms")
  book_for(tab, "16:00")
  drill(tab, :oriel, 100)
  run_for(tab, 8)
  expect clock(tab) == "15:30 Stopped by an alarm" and routes(tab) == ["Oriel: Toppled"]
  run_for(tab, 6)
  expect clock(tab) == "16:00 Running"
    and routes(tab) == ["Halcyon: +10 ms Set by hand", "Oriel: Toppled"]
}

test "a booking withdraws a site that topples in the same step, and the day goes on" {
  tab = open_quiet_day()
  draft(tab, :oriel, "Withdraw")
  book_for(tab, "15:30")
  drill(tab, :oriel, 100)
  run_for(tab, 6)
  expect clock(tab) == "15:30 Running" and routes(tab) == ["Oriel: Withdrawn Set by hand"]
  expect logged(tab).has("15:30 Oriel has toppled.")
}

test "a route that's already as booked isn't logged again" {
  tab = open_quiet_day()
  draft(tab, :halcyon, "Withdraw")
  book_for(tab, "17:00")
  set_by_hand(tab, :halcyon, "Withdraw")
  expect booked(tab) == ["Booked for 17:00", "Withdraw Halcyon"]
  run_for(tab, 24)
  expect clock(tab) == "17:00 Running" and booked(tab).is_empty()
  expect tab.texts(css("#log .change")) == ["15:00 Route for Halcyon: withdrawn."]
}

test "the last time on offer is half an hour before the shift ends" {
  set_time_limit(240s)
  tab = open_quiet_day()
  tab.click("Fast")
  tab.click("Run")
  wait_fast_steps(281)
  draft(tab, :oriel, "+10 ms")
  tab.click("Apply later")
  expect tab.texts(css(".clock time, dialog option")) == ["14:25", "14:30"]
  tab.click("Back")
  tab.click("Discard")
  wait_fast_steps(1)
  draft(tab, :oriel, "+10 ms")
  expect clock(tab) == "14:30 Waiting on the preview"
  expect tab.texts(css("#preview .heading button")) == ["Discard", "Apply"]
}

test "a suggestion that a drill has spoiled can't be booked, and is refused if it was" {
  tab = open_quiet_day()
  set_by_hand(tab, :halcyon, "Withdraw")
  tab.click("Preview suggestion 1")
  drill(tab, :halcyon, 80)
  expect tab.is_disabled("Apply later")
  drill(tab, :halcyon, 0)
  book_for(tab, "15:30")
  drill(tab, :halcyon, 80)
  run_for(tab, 6)
  expect clock(tab) == "15:30 Stopped by an alarm"
    and routes(tab) == ["Halcyon: Withdrawn Set by hand"]
  expect booked(tab).is_empty()
  expect refusal_notice(tab) == ["Booking for 15:30 refused", "It's no longer a safe suggestion."]
  expect logged(tab).last()
    == "15:30 The booking for 15:30 is refused, since it's no longer a safe suggestion."
}

test "the log says why a booked plan was refused, and a site that's left over capacity stops the clock" {
  (site, reason) = each(
    (Site.norhaven, "would change Norhaven, which is set by hand"),
    (Site.vesper, "would now lose traffic"),
  )

  tab = open_tab("/")
  drill_until_only_a_plan_helps(tab)
  tab.press("p")
  book_for(tab, "01:30")
  run_for(tab, 5)
  tab.click("Pause")
  if site == :norhaven { set_by_hand(tab, site, "+20 ms") } else { drill(tab, site, 50) }
  run_for(tab, 3)
  expect clock(tab) == "01:30 Stopped by an alarm" and routes(tab).has("Brandmoor: Toppled")
  expect logged(tab).last() == "01:30 The booking for 01:30 is refused, since its plan {reason}."
}

test "a refusal stops the clock and says why, until Run is pressed, with the autopilot on or off" {
  set_time_limit(120s)
  tab = open_quiet_day()
  if each(false, true) { turn_on_both_switches(tab) }
  run_until_a_plan_is_refused(tab)
  expect clock(tab) == "01:00 Stopped by an alarm" and routes(tab).is_empty()
  expect tab.texts(css("#lost")) == ["0 Gb/s"]
  expect refusal_notice(tab) == ["Booking for 01:00 refused", "Its plan would now lose traffic."]

  tab.click("Run")
  expect refusal_notice(tab).is_empty()
  wait_fast_steps(1)
  expect clock(tab) == "01:05 Running"
}

fn open_after_a_refusal() -> BrowserTab {
  tab = open_quiet_day()
  set_by_hand(tab, :halcyon, "Withdraw")
  tab.click("Preview suggestion 1")
  book_for(tab, "15:30")
  drill(tab, :halcyon, 80)
  run_for(tab, 6)
  tab
}

test "a refusal stays for as long as the clock is stopped, and goes when Apply resumes the day" {
  tab = open_after_a_refusal()
  refusal: List<Text> = ["Booking for 15:30 refused", "It's no longer a safe suggestion."]
  for key in ["c", "f", "f", "h", "h", "?", "escape", "1", "l", "escape", "escape"] {
    tab.press(key)
    expect refusal_notice(tab) == refusal
  }

  // The autopilot has nothing to do, and this leaves Meridew over capacity.
  turn_on_both_switches(tab)
  set_by_hand(tab, :ishiro, "Withdraw")
  wait_steps(4)
  expect clock(tab) == "15:30 Stopped by an alarm" and refusal_notice(tab) == refusal
  set_by_hand(tab, :ishiro, "Normal")
  expect clock(tab) == "15:30 Running" and refusal_notice(tab).is_empty()
  tab.click("Pause")
  expect refusal_notice(tab).is_empty()
}

type Ending = booking | new_shift | autopilot

test "a refusal goes with another booking, a new shift, or a switch that resumes the day" {
  set_time_limit(120s)
  tab = open_after_a_refusal()
  expect refusal_notice(tab).size == 2
  match each(Ending.booking, :new_shift, :autopilot) {
    :booking => {
      draft(tab, :oriel, "+10 ms")
      book_for(tab, "16:00")
      expect refusal_notice(tab).is_empty()
      tab.click("Cancel booking")
      expect clock(tab) == "15:30 Stopped by an alarm"
    }
    :new_shift => {
      start_shift(tab, "First night")
      expect clock(tab) == "01:00 Stopped by an alarm"
    }
    :autopilot => {
      drill(tab, :oriel, 70)
      tab.click(autopilot)
      expect clock(tab) == "15:30 Running"
    }
  }

  expect refusal_notice(tab).is_empty()
}

test "a booking that only leaves a provider unserved sets off no alarm" {
  set_time_limit(240s)
  tab = open_quiet_day()
  for site in [Site.halcyon, :solano, :tamarind] { draft(tab, site, "Withdraw") }
  book_for(tab, "10:30")
  tab.click("Fast")
  tab.click("Run")
  wait_fast_steps(234)
  expect clock(tab) == "10:30 Running"
  expect routes(tab) == [
    "Halcyon: Withdrawn Set by hand",
    "Solano: Withdrawn Set by hand",
    "Tamarind: Withdrawn Set by hand",
  ]
  expect tab.texts(css("#advice h2, #troubles li"))
    == ["Traffic has nowhere to land", "1 provider is unserved."]
  expect tab.texts(css("#lost")) == ["13 Gb/s"]
}

// This booking will take Meridew to 110%.
test "neither the chart nor how long a preview holds counts a booking that's waiting" {
  tab = open_quiet_day()
  draft(tab, :ishiro, "Withdraw")
  book_for(tab, "15:30")
  select(tab, :meridew)
  expect tab.texts(css("#outlook")) == ["Has room throughout"]
  draft(tab, :oriel, "+10 ms")
  expect tab.texts(css("#holds")) == ["Holds for the next 12 hours."]
}

test "the choice of a time says whether the draft will be checked again" {
  tab = open_tab("/")
  draft(tab, :brandmoor, "Withdraw")
  tab.click("Apply later")
  expect tab.texts(css("#caution")) == [
    "The preview is for the demand now. "
      + "This draft is your own, so it will be applied whatever the demand is then.",
  ]

  tab.click("Back")
  tab.click("Complete with a plan")
  tab.click("Apply later")
  expect tab.texts(css("#caution")) == [
    "The preview is for the demand now. "
      + "These changes will be checked again then, and refused if they no longer pass.",
  ]
}
