import test_tabs { css, open_tab }
import ../operator {
  autopilot, clock, drill, fullness, logged, routes, run_for, set_by_hand, start_shift,
  wait_fast_steps, wait_steps,
}

with test_tabs

test "a whole shift ends in a report, and can be tried again" {
  set_time_limit(120s)
  tab = open_tab("/")
  tab.click("Fast")
  tab.click(autopilot)
  wait_fast_steps(300)
  expect tab.texts(css("#pace")) == ["Shift over"] and tab.is_disabled("Withdraw")
  expect tab.texts(css(".score b")) == ["100%"]
  changes = tab.count(css("#log .change"))
  expect changes > 0 and tab.texts(css("#report dd")) == ["13.58%", "0", "{changes}"]

  tab.click("Try again")
  expect tab.texts(css(".clock time")) == ["01:00"] and tab.count(css("#log li")) == 2
}

test "a new shift leaves behind the old one's draft, drill and held demand" {
  tab = open_tab("/")
  drill(tab, :brandmoor, 50)
  tab.click("Hold demand")
  tab.click("Withdraw")
  start_shift(tab, "Quiet day")
  expect tab.count(css("#preview, dialog, .damage")) == 0
  expect tab.is_visible("Nothing has happened yet.")
  wait_steps(1)
  expect tab.texts(css(".clock time")) == ["15:05"]
}

test "the day waits while a shift is being chosen" {
  tab = open_tab("/")
  tab.click("Run")
  tab.click("Shift: First night")
  wait_steps(10)
  tab.click("Cancel")
  expect tab.texts(css(".clock time")) == ["01:00"]
}

test "the log has the newest event first" {
  tab = open_tab("/")
  run_for(tab, 2)
  tab.click("+10 ms")
  tab.click("Apply")
  expect tab.texts(css("#log li")) == [
    "01:10 Route for Brandmoor: +10 ms.",
    "01:00 Brandmoor is about to topple.",
    "01:00 A row of racks overheats, and Brandmoor loses 45% of its capacity.",
  ]
}

test "when First night's repairs end, a route that's set by hand stays, and can be put back" {
  set_time_limit(120s)
  tab = open_tab("/")
  set_by_hand(tab, :brandmoor, "+10 ms")
  wait_steps(60)
  expect clock(tab) == "06:00 Running"
  expect logged(tab).last() == "06:00 Repairs at Brandmoor are finished."
  expect tab.texts(css("#site-load, #site .by-hand")) == ["150 of 620 Gb/s", "Set by hand"]
  expect routes(tab) == ["Brandmoor: +10 ms Set by hand"]
  expect tab.texts(css(".suggestion b")) == ["Put Brandmoor back to normal"]
}

test "Cup final starts with a surge that Ishiro has room for, so the clock runs" {
  tab = open_tab("/")
  start_shift(tab, "Cup final")
  expect clock(tab) == "11:00 Running"
  expect logged(tab) == ["11:00 The opening match kicks off, and demand round Ishiro is up 45%."]
  expect fullness(tab, [:ishiro]) == ["97%"] and tab.texts(css("#lost")) == ["0 Gb/s"]
}
