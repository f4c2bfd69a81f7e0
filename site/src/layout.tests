// Whether the page fits its screen.
import test_tabs { BoundingBox, BrowserTab, css, open_tab }
import ./operator {
  book_for, booked, draft, drill, drill_until_only_a_plan_helps, open_on_screen, open_quiet_day,
  run_for, run_until_a_plan_is_refused, start_quiet_day, turn_on_both_switches, wait_steps,
}
import ./world/atlas { Site }

with test_tabs

fn is_inside(inner: BoundingBox, outer: BoundingBox) -> Bool {
  outer.x <= inner.x <= outer.x + outer.width - inner.width
    and outer.y <= inner.y <= outer.y + outer.height - inner.height
}

// Whether all of a box is within this much of the screen, from its top left corner.
fn is_on_screen(box: BoundingBox, width: Int, height: Int) -> Bool {
  is_inside(box, BoundingBox { x: 0.0, y: 0.0, width: F64(width), height: F64(height) })
}

test "the page fits a phone, with the preview's buttons in sight" {
  tab = open_tab("/")
  tab.resize(390, 800)
  expect not tab.overflows_horizontally(css("html"))
  tab.click("Withdraw")
  expect is_on_screen(tab.bounding_box("Apply"), 390, 800)
}

test "First night fits a small phone, with touch or without" {
  set_time_limit(120s)
  (width, height) = each((360, 800), (320, 640))
  tab = open_on_screen(width, height, each(true, false))
  expect not tab.overflows_horizontally(css("html"))
  expect tab.texts(css("#site-load")) == ["479 of 341 Gb/s"]
  for target in [css("#site-load"), "Withdraw"] {
    expect is_inside(tab.bounding_box(target), tab.bounding_box(css("#site .part:has(#drill)")))
  }

  tab.click("Run")
  expect not tab.overflows_horizontally("Pause")
  tab.press("w")
  for button in ["Discard", "Apply later", "Apply"] {
    expect is_on_screen(tab.bounding_box(button), width, height)
  }
}

test "on a phone, each site's name and how full it is are in sight without scrolling sideways" {
  tab = open_tab("/")
  width = each(390, 320)
  tab.resize(width, 800)
  for row in 2..=13 {
    name = tab.bounding_box(css("tr[aria-rowindex=\"{row}\"] button"))
    full = tab.bounding_box(css("tr[aria-rowindex=\"{row}\"] td:has(.fullness)"))
    expect 0.0 <= name.x and name.x + name.width <= full.x and full.x + full.width <= F64(width)
  }
}

test "the zoom buttons are clear of Oriel's land" {
  tab = open_tab("/")
  for (width, height) in [(1280, 720), (1024, 768), (1920, 1080), (390, 800)] {
    tab.resize(width, height)
    for isp in ["ochre", "reef", "kestrel"] {
      land = tab.bounding_box(css("#land-{isp}"))
      for button in ["Zoom in", "Zoom out", "Show all"] {
        expect land.y + land.height <= tab.bounding_box(button).y
      }
    }
  }
}

// The usual phones, and both sides of each width at which the layout changes.
const widths = [320, 340, 360, 375, 389, 390, 412, 568, 700, 701, 860, 861, 1000, 1001, 1260, 1261]

// Drawings, elements that may have no box, a table's own frame and headings, and a
// provider's name, which ends in an ellipsis if it has to.
const left_out =
  "svg *, .sr-only, option, .stage, aside, #listing-panel, #listing-panel *, #visitors b"

// Nothing holds anything wider than itself.
fn expect_no_spill(tab: BrowserTab) {
  everything = css("html, .console :not({left_out}), .sites td, .fullness")
  spilling = widths.filter(width => {
    tab.resize(width, 640)
    tab.overflows_horizontally(everything)
  })

  expect spilling == []
}

fn press_all(tab: BrowserTab, keys: Str) {
  for key in keys.split(' ') { tab.press(key) }
}

test "nothing spills from the first screen or a dialog, at any width, with touch or without" {
  set_time_limit(240s)
  tab = open_on_screen(320, 640, each(true, false))
  expect_no_spill(tab)
  for keys in ["?", "w l"] {
    press_all(tab, keys)
    expect tab.count(css("dialog")) == 1
    expect_no_spill(tab)
    tab.press("escape")
  }

  tab.click("Shift: First night")
  expect_no_spill(tab)
}

test "nothing spills from a plan, its booking or its refusal, at any width, with touch or without" {
  set_time_limit(240s)
  tab = open_on_screen(320, 640, each(true, false))
  drill_until_only_a_plan_helps(tab)
  expect_no_spill(tab)
  tab.press("p")
  book_for(tab, "01:30")
  press_all(tab, "3 p")
  expect tab.count(css("#booking, .yours")) == 2
  expect_no_spill(tab)

  tab.press("escape")
  drill(tab, :vesper, 50)
  run_for(tab, 6)
  expect tab.count(css("#refusal")) == 1
  expect_no_spill(tab)
}

test "nothing spills with the longest words and figures, at any width, with touch or without" {
  set_time_limit(240s)
  tab = open_on_screen(320, 640, each(true, false))

  // This previews "No capacity → Withdrawn", and a cascade with long waves.
  drill(tab, :tamarind, 100)
  drill(tab, :brandmoor, 100)
  tab.press("w")
  expect_no_spill(tab)

  // Brandmoor is left with every provider that can reach it, and thousands of Gb/s are lost.
  start_quiet_day(tab)
  tab.press("j")
  for _ in 1..Site.all.size { press_all(tab, "w j") }
  press_all(tab, "a r")
  wait_steps(1)
  expect_no_spill(tab)
}

fn changes_in_sight(tab: BrowserTab) -> List<Bool> {
  list = tab.bounding_box(css("#booking ul"))

  // A line's height is rounded as it's scrolled.
  frame = BoundingBox { ..list, y: list.y - 1.0, height: list.height + 2.0 }
  tab.bounding_boxes(css("#booking li")).map(change => is_inside(change, frame))
}

test "on a phone on its side, a booking of three changes doesn't read as one of two" {
  (width, height, site, button) =
    each((667, 375, Site.norhaven, "+10 ms"), (568, 320, Site.karsk, "Withdraw"))

  tab = open_on_screen(width, height, true)
  start_quiet_day(tab)
  draft(tab, :brandmoor, "+10 ms")
  draft(tab, :tamarind, "+10 ms")
  draft(tab, site, button)
  book_for(tab, "17:00")
  expect changes_in_sight(tab) == [true, true, true]
    or tab.texts(css("#booking small")) == ["3 changes"]
}

const screens = [
  (320, 320), (568, 320), (667, 375), (320, 640), (844, 390), (1280, 400), (1280, 720),
]

test "on any screen, a booking shows all of its changes, or counts them and scrolls to the last" {
  set_time_limit(240s)
  tab = open_on_screen(1280, 720, each(true, false))
  start_quiet_day(tab)
  for count in [1, 2, 3, 4, 12] {
    for _ in 0..count { press_all(tab, "3 j") }
    book_for(tab, "15:30")
    for (width, height) in screens {
      tab.resize(width, height)
      expect is_on_screen(tab.bounding_box(css("#booking")), width, height)
      if changes_in_sight(tab) == List.filled(count, true) { continue }
      expect tab.texts(css("#booking small")) == [count.with_noun("change", "changes")]
      tab.scroll_by(css("#booking ul"), 0.0, 500.0)
      expect changes_in_sight(tab).last() == true
    }
  }
}

test "a booking of every site stays in sight, clear of another preview, on any screen" {
  set_time_limit(120s)
  (width, height) = each((320, 640), (390, 800), (1280, 720))
  tab = open_tab("/")
  tab.resize(width, height)
  for _ in Site.all { press_all(tab, "2 j") }
  book_for(tab, "02:00")
  tab.press("1")
  tab.focus(css("#log"))
  expect tab.count(css("#booking li")) == 12 and tab.texts(css("#booking small")) == ["12 changes"]
  for target in ["#booking", "#booking button"] {
    expect is_on_screen(tab.bounding_box(css(target)), width, height / 3)
  }

  expect not tab.overflows_horizontally(css("#preview"))
  tab.click("Cancel booking")
  expect booked(tab).is_empty() and tab.count(css("#preview")) == 1
}

test "on a phone, a refusal stays near the top of the screen as the page scrolls" {
  set_time_limit(120s)
  tab = open_quiet_day()
  if each(false, true) { turn_on_both_switches(tab) }
  run_until_a_plan_is_refused(tab)
  tab.resize(390, 800)
  for place in ["h1", "#log"] {
    tab.hover(css(place))
    expect is_on_screen(tab.bounding_box(css("#refusal")), 390, 300)
  }
}

test "on a phone on its side, a preview covers neither a booking's changes nor its refusal" {
  set_time_limit(120s)
  (width, height) = each((667, 375), (568, 320))
  tab = open_on_screen(width, height, true)
  tab.press("s")
  book_for(tab, "01:30")
  tab.press("2")
  tab.hover(css("h1"))
  expect not tab.bounding_box(css("#booking ul")).overlaps(tab.bounding_box(css("#preview")))

  tab.press("a")
  wait_steps(6)
  tab.press("3")
  tab.hover(css("h1"))
  expect not tab.bounding_box(css("#refusal")).overlaps(tab.bounding_box(css("#preview")))
}
