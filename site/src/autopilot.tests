// What the autopilot does as the day runs, and what it leaves to the operator.
import test_tabs { BrowserTab, css, open_tab, wait }
import ./world/atlas { Site }

with test_tabs

const autopilot = "Follow the first suggestion automatically"

fn open_quiet_day() -> BrowserTab {
  tab = open_tab("/")
  tab.click("Shift: First night")
  tab.click("Start Quiet day")
  tab.click("Pause")
  tab
}

fn select(tab: BrowserTab, site: Site) { tab.press_in(css("#site-{site.name}"), "enter") }

fn drill(tab: BrowserTab, site: Site, knocked_out: Int) {
  select(tab, site)
  tab.type("Knock out capacity", "{knocked_out}")
}

fn set_by_hand(tab: BrowserTab, site: Site, button: Str) {
  select(tab, site)
  tab.click(button)
  tab.click("Apply")
}

// What the table says of each route that isn't simply normal.
fn routes(tab: BrowserTab) -> List<Text> {
  cells = tab.texts(css("tbody td:nth-child(3)"))
  Site.all
    .filter(site => cells[Int(site)] != "Normal")
    .map(site => "{site.title}: {cells[Int(site)]}")
}

fn clock(tab: BrowserTab) -> Text { tab.texts(css(".clock time, #pace")).join(" ") }

test "the autopilot applies one suggestion a step, though two are on offer" {
  tab = open_quiet_day()
  drill(tab, :tamarind, 50)
  drill(tab, :norhaven, 45)
  tab.click("Preview suggestion 1")
  tab.click("Apply")
  expect routes(tab) == ["Tamarind: +10 ms", "Norhaven: +10 ms"]

  drill(tab, :tamarind, 0)
  drill(tab, :norhaven, 0)
  tab.click(autopilot)
  tab.click("Run")
  wait(600ms)
  expect clock(tab) == "15:05 Running" and routes(tab) == ["Norhaven: +10 ms"]
  wait(500ms)
  expect clock(tab) == "15:10 Running" and routes(tab).is_empty()
}

test "an edited suggestion marks each of its routes, in the table and the panel, until a new shift" {
  tab = open_tab("/")
  tab.press("s")
  select(tab, :oriel)
  tab.click("+10 ms")
  expect tab.count(css(".by-hand")) == 0
  tab.click("Apply")
  expect routes(tab) == ["Brandmoor: +10 ms Set by hand", "Oriel: +10 ms Set by hand"]
  expect tab.texts(css("#site .by-hand")) == ["Set by hand"]
  select(tab, :karsk)
  expect tab.count(css("#site .by-hand")) == 0

  tab.click("Shift: First night")
  tab.click("Start First night")
  expect routes(tab).is_empty()
}

test "a mark goes with an unedited suggestion for its site, or a change back to normal" {
  tab = open_tab("/")
  set_by_hand(tab, :oriel, "+10 ms")
  set_by_hand(tab, :brandmoor, "+30 ms")
  expect routes(tab) == ["Brandmoor: +30 ms Set by hand", "Oriel: +10 ms Set by hand"]
  tab.click("Preview suggestion 1")
  tab.click("Apply")
  expect routes(tab) == ["Brandmoor: +10 ms", "Oriel: +10 ms Set by hand"]
  set_by_hand(tab, :oriel, "Normal")
  expect routes(tab) == ["Brandmoor: +10 ms"]
}

test "a site that topples loses its mark" {
  set_time_limit(120s)
  tab = open_tab("/")
  set_by_hand(tab, :oriel, "+10 ms")
  tab.click("Hold demand")
  while tab.texts(css(".figure")).any(figure => figure != "down") {
    expect routes(tab).has("Oriel: +10 ms Set by hand")
    tab.click("Run")
    wait(4s)
  }

  expect routes(tab) == Site.all.map(site => "{site.title}: Toppled")
}
