// What the autopilot does as the day runs, and what it leaves to the operator.
import test_tabs { BrowserTab, css, open_tab }
import ./operator {
  autopilot, clock, draft, drill, drill_until_only_a_plan_helps, open_quiet_day, plans_too, routes,
  run_for, run_until_settled, select, set_by_hand, start_shift, turn_on_both_switches,
  wait_fast_steps, wait_steps,
}
import ./world/atlas { Site }

with test_tabs

fn notes(tab: BrowserTab) -> List<Text> { tab.texts(css("#left-alone, #your-choice")) }

test "the autopilot relieves Brandmoor, and restores it when the racks are mended" {
  set_time_limit(120s)
  tab = open_tab("/")
  tab.click(autopilot)
  wait_steps(2)
  expect tab.texts(css("#site-brandmoor .padding")) == ["+10"]
  wait_steps(70)
  expect tab.count(css(".padding")) == 0 and tab.texts(css("#served")) == ["100%"]
}

test "the autopilot follows the whole of the first suggestion" {
  tab = open_tab("/")
  drill(tab, :tamarind, 35)
  expect tab.count(css(".suggestion")) == 3
  tab.click(autopilot)
  wait_steps(1)
  expect tab.texts(css("#log .change")) == [
    "01:00 Route for Brandmoor: +10 ms.",
    "01:00 Route for Solano: +10 ms.",
    "01:00 Route for Tamarind: +30 ms.",
  ]
}

test "the autopilot applies one suggestion a step, though two are on offer" {
  tab = open_quiet_day()
  drill(tab, :tamarind, 50)
  drill(tab, :norhaven, 45)
  tab.click("Preview suggestion 1")
  tab.click("Apply")
  expect routes(tab) == ["Tamarind: +10 ms", "Norhaven: +10 ms"]

  drill(tab, :tamarind, 0)
  drill(tab, :norhaven, 0)
  tab.click(autopilot)
  run_for(tab, 1)
  expect clock(tab) == "15:05 Running" and routes(tab) == ["Norhaven: +10 ms"]
  wait_steps(1)
  expect clock(tab) == "15:10 Running" and routes(tab).is_empty()
}

test "when nothing is safe the console says so, and the autopilot leaves the alarm to a person" {
  tab = open_tab("/")
  drill_until_only_a_plan_helps(tab)
  expect tab.has_text(css("#no-advice"), "found no small change")
  tab.click(autopilot)
  wait_steps(4)
  expect tab.texts(css("#pace")) == ["Stopped by an alarm"]
}

test "the autopilot waits while demand is held, says so, and then carries on" {
  tab = open_tab("/")
  tab.click("Hold demand")
  tab.click(autopilot)
  expect tab.texts(css("#pace, #autopilot-waits"))
    == ["Stopped by an alarm", "It waits while demand is held."]
  run_for(tab, 2)
  expect tab.count(css("#log .change")) == 0

  tab.click("Hold demand")
  wait_steps(1)
  expect tab.texts(css("#log .change, #autopilot-waits")) == ["01:00 Route for Brandmoor: +10 ms."]
}

test "an alarm stops the clock while the autopilot waits, though there's a suggestion for it" {
  tab = open_tab("/")
  tab.click("Hold demand")
  tab.click(autopilot)
  run_for(tab, 10)
  expect tab.texts(css("#site-brandmoor .figure, #pace")) == ["Stopped by an alarm", "down"]
  expect tab.texts(css(".suggestion b"))[0] == "Restart Brandmoor, looking 10 ms further"
}

test "an edited suggestion marks each of its routes, in the table and the panel, until a new shift" {
  tab = open_tab("/")
  tab.press("s")
  draft(tab, :oriel, "+10 ms")
  expect tab.count(css(".by-hand")) == 0
  tab.click("Apply")
  expect routes(tab) == ["Brandmoor: +10 ms Set by hand", "Oriel: +10 ms Set by hand"]
  expect tab.texts(css("#site .by-hand")) == ["Set by hand"]
  select(tab, :karsk)
  expect tab.count(css("#site .by-hand")) == 0

  start_shift(tab, "First night")
  expect routes(tab).is_empty()
}

test "a mark goes with an unedited suggestion for its site, or a change back to normal" {
  tab = open_tab("/")
  set_by_hand(tab, :oriel, "+10 ms")
  set_by_hand(tab, :brandmoor, "+30 ms")
  expect routes(tab) == ["Brandmoor: +30 ms Set by hand", "Oriel: +10 ms Set by hand"]
  tab.click("Preview suggestion 1")
  tab.click("Apply")
  expect routes(tab) == ["Brandmoor: +10 ms", "Oriel: +10 ms Set by hand"]
  set_by_hand(tab, :oriel, "Normal")
  expect routes(tab) == ["Brandmoor: +10 ms"]
}

test "a site that topples loses its mark" {
  set_time_limit(120s)
  tab = open_tab("/")
  set_by_hand(tab, :oriel, "+10 ms")
  tab.click("Hold demand")
  all_toppled = Site.all.map(site => "{site.title}: Toppled")
  always(
    () => routes(tab).has("Oriel: +10 ms Set by hand") or routes(tab) == all_toppled,
    () => run_until_settled(tab),
  )

  expect routes(tab) == all_toppled
}

test "choosing the route that the autopilot gave a site doesn't set it by hand" {
  tab = open_quiet_day()
  drill(tab, :oriel, 100)
  turn_on_both_switches(tab)
  run_for(tab, 1)
  tab.click("Pause")
  expect routes(tab) == ["Oriel: Withdrawn"]
  draft(tab, :oriel, "Withdraw")
  expect tab.count(css("#preview")) == 0 and routes(tab) == ["Oriel: Withdrawn"]

  drill(tab, :oriel, 0)
  run_for(tab, 1)
  expect clock(tab) == "15:10 Running" and routes(tab).is_empty()
}

test "a site that's withdrawn by hand stays so, until the operator takes the suggestion" {
  tab = open_quiet_day()
  tab.click(autopilot)
  set_by_hand(tab, :halcyon, "Withdraw")
  run_for(tab, 6)
  tab.click(autopilot)
  tab.click(autopilot)
  wait_steps(6)
  expect clock(tab) == "16:00 Running" and routes(tab) == ["Halcyon: Withdrawn Set by hand"]
  expect tab.texts(css("#site-brandmoor .figure, #site-solano .figure")) == ["70%", "69%"]
  expect notes(tab) == ["Halcyon is set by hand, and being left alone."]
  expect tab.texts(css(".suggestion b")) == ["Put Halcyon back to normal"]

  tab.click("Preview suggestion 1")
  tab.click("Apply")
  expect routes(tab).is_empty() and notes(tab).is_empty()
}

test "the autopilot applies a relief that isn't listed, if the listed ones aren't open to it" {
  tab = open_quiet_day()
  set_by_hand(tab, :ishiro, "Withdraw")
  expect tab.texts(css("#lost")) == ["73 Gb/s"]
  listed = tab.texts(css(".suggestion"))
  expect listed.size == 3
  expect listed.all(text => text.contains("Put Ishiro back") or text.contains("Advertise Ishiro"))

  tab.click(autopilot)
  expect tab.texts(css(".suggestion")) == listed
  expect notes(tab) == ["Ishiro is set by hand, and being left alone."]
  run_for(tab, 1)
  expect clock(tab) == "15:05 Running"
  expect routes(tab) == ["Ishiro: Withdrawn Set by hand", "Lumen: +10 ms"]
  expect tab.texts(css("#site-karsk .figure, #lost")) == ["98%", "48 Gb/s"]
}

test "switching the autopilot on resumes the day for a suggestion that isn't listed" {
  tab = open_quiet_day()
  tab.click("Run")
  set_by_hand(tab, :ishiro, "Withdraw")
  expect clock(tab) == "15:00 Stopped by an alarm"
  tab.click(autopilot)
  expect clock(tab) == "15:00 Running"
}

test "an alarm is left to the operator when every relief would change a route set by hand" {
  tab = open_tab("/")
  set_by_hand(tab, :halcyon, "Withdraw")
  expect tab.texts(css("#site-brandmoor .figure")) == ["191%"] and notes(tab).is_empty()
  tab.click(autopilot)
  wait_steps(4)
  expect clock(tab) == "01:00 Stopped by an alarm"
  expect notes(tab) == [
    "Halcyon is set by hand, and being left alone.",
    "Every safe relief would change Halcyon, so the choice is yours.",
  ]

  run_for(tab, 10)
  expect clock(tab) == "01:30 Stopped by an alarm" and tab.count(css(".suggestion")) > 0
  expect routes(tab) == ["Halcyon: Withdrawn Set by hand", "Brandmoor: Toppled"]
  expect tab.texts(css("#log .change")) == ["01:00 Route for Halcyon: withdrawn."]
}

test "the autopilot relieves and restores other sites, round a route that's set by hand" {
  set_time_limit(120s)
  tab = open_tab("/")
  set_by_hand(tab, :oriel, "+10 ms")
  tab.click(autopilot)
  wait_steps(72)
  expect clock(tab) == "07:00 Running" and routes(tab) == ["Oriel: +10 ms Set by hand"]
  expect tab.texts(css("#log .change")) == [
    "06:00 Route for Brandmoor: normal.",
    "01:00 Route for Brandmoor: +10 ms.",
    "01:00 Route for Oriel: +10 ms.",
  ]

  // Meridew's outage at 13:00 sets off an alarm, for which the autopilot has a relief.
  wait_steps(74)
  expect clock(tab) == "13:10 Running"
  expect tab.texts(css("#log li"))[..2]
    == ["13:00 Route for Meridew: +20 ms.", "13:00 Meridew is about to topple."]
}

test "the advice names every site that's being left alone, however many there are" {
  tab = open_tab("/")
  for site in [Site.oriel, Site.karsk, Site.zanbar] { set_by_hand(tab, site, "+10 ms") }
  set_by_hand(tab, :halcyon, "Withdraw")
  tab.click(autopilot)
  expect notes(tab) == [
    "Halcyon, Karsk, Zanbar and Oriel are set by hand, and being left alone.",
    "Every safe relief would change one of them, so the choice is yours.",
  ]
}

test "a route that's set by hand isn't blamed when no relief is safe, or when demand is held" {
  tab = open_tab("/")
  set_by_hand(tab, :oriel, "+10 ms")
  tab.click("Hold demand")
  tab.click(autopilot)
  expect notes(tab) == ["Oriel is set by hand, and being left alone."]
  expect tab.count(css("#autopilot-waits")) == 1

  drill_until_only_a_plan_helps(tab)
  expect tab.has_text(css("#no-advice"), "found no small change")
  expect notes(tab) == ["Oriel is set by hand, and being left alone."]
}

test "a plan resumes the day and is applied in one step, only with both switches on" {
  (first, second) = each((autopilot, plans_too), (plans_too, autopilot))
  tab = open_tab("/")
  expect not tab.is_checked(plans_too)
  drill_until_only_a_plan_helps(tab)
  tab.click(first)
  wait_steps(2)
  expect clock(tab) == "01:00 Stopped by an alarm"
  tab.click(second)
  wait_steps(1)
  expect clock(tab) == "01:05 Running"
  expect routes(tab) == [
    "Halcyon: +30 ms", "Brandmoor: +30 ms", "Solano: +30 ms", "Tamarind: +20 ms",
    "Norhaven: +10 ms",
  ]
}

test "the autopilot follows no plan while demand is held" {
  tab = open_tab("/")
  drill_until_only_a_plan_helps(tab)
  tab.click("Hold demand")
  turn_on_both_switches(tab)
  expect clock(tab) == "01:00 Stopped by an alarm"
  run_for(tab, 10)
  expect clock(tab) == "01:00 Stopped by an alarm" and routes(tab) == ["Brandmoor: Toppled"]
}

test "following plans gets through Bad firmware with nothing toppled" {
  set_time_limit(240s)
  follows_plans = each(true, false)
  tab = open_tab("/")
  start_shift(tab, "Bad firmware")
  tab.click("Fast")
  tab.click(autopilot)
  if follows_plans { tab.click(plans_too) }
  var stops = List<Text>()
  while tab.texts(css("#pace")) != ["Shift over"] {
    if clock(tab).ends_with("alarm") {
      stops.push(clock(tab))
      tab.click("Run")
    }

    wait_fast_steps(20)
  }

  expect stops.has("20:00 Stopped by an alarm") == not follows_plans
  (served, falls) = (tab.texts(css(".score b"))[0], tab.texts(css("#report dd"))[1])
  if follows_plans {
    expect falls == "0" and (served.starts_with("99.9") or served == "100%")
    expect tab.texts(css("#log .change")).filter(entry => entry.starts_with("20:00")) == [
      "20:00 Route for Zanbar: +20 ms.",
      "20:00 Route for Karsk: +20 ms.",
      "20:00 Route for Vesper: +30 ms.",
      "20:00 Route for Norhaven: +20 ms.",
    ]
  } else {
    expect falls == "1" and served == "99.83%"
  }
}

test "the choice isn't said to be the operator's when the autopilot has a plan to follow" {
  tab = open_tab("/")
  set_by_hand(tab, :halcyon, "+30 ms")
  tab.click(autopilot)
  expect tab.count(css("#your-choice")) == 1
  tab.click(plans_too)
  expect tab.count(css("#your-choice")) == 0
  wait_steps(1)
  expect routes(tab)[0] == "Halcyon: +30 ms Set by hand" and tab.texts(css("#served")) == ["100%"]
}
