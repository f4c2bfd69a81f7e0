// What an operator does and reads, for page tests to share.
import test_tabs { BrowserTab, css, open_blank_tab, open_tab }
import ./world/atlas { Site }

pub const autopilot = "Follow the first suggestion automatically"

// With a touch screen, the text and the controls are larger.
pub fn open_on_screen(width: Int, height: Int, has_touch: Bool) -> BrowserTab {
  tab = open_blank_tab()
  if has_touch { tab.add_touch_screen() }
  tab.resize(width, height)
  tab.visit("/")
  tab
}

pub fn open_quiet_day() -> BrowserTab {
  tab = open_tab("/")
  start_quiet_day(tab)
  tab
}

pub fn start_quiet_day(tab: BrowserTab) {
  tab.click("Shift: First night")
  tab.click("Start Quiet day")
  tab.click("Pause")
}

pub fn select(tab: BrowserTab, site: Site) { tab.press_in(css("#site-{site.name}"), "enter") }

pub fn drill(tab: BrowserTab, site: Site, knocked_out: Int) {
  select(tab, site)
  tab.type("Knock out capacity", "{knocked_out}")
}

pub fn set_by_hand(tab: BrowserTab, site: Site, button: Str) {
  select(tab, site)
  tab.click(button)
  tab.click("Apply")
}

// What the table says of each route that isn't simply normal.
pub fn routes(tab: BrowserTab) -> List<Text> {
  cells = tab.texts(css("tbody td:nth-child(3)"))
  Site.all
    .filter(site => cells[Int(site)] != "Normal")
    .map(site => "{site.title}: {cells[Int(site)]}")
}

pub fn clock(tab: BrowserTab) -> Text { tab.texts(css(".clock time, #pace")).join(" ") }

// In First night, these leave no safe set of three changes.
pub fn run_the_two_drills(tab: BrowserTab) {
  drill(tab, :halcyon, 30)
  drill(tab, :solano, 30)
}
