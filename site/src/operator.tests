// What an operator does and reads, for page tests to share.
import test_tabs { BrowserTab, css, open_blank_tab, open_tab, wait }
import ./world/atlas { Site }

// The labels of the autopilot's two switches.
pub const autopilot = "Follow the first suggestion automatically"
pub const plans_too = "Follow plans too"

// With a touch screen, the text and the controls are larger.
pub fn open_on_screen(width: Int, height: Int, has_touch: Bool) -> BrowserTab {
  tab = open_blank_tab()
  if has_touch { tab.add_touch_screen() }
  tab.resize(width, height)
  tab.visit("/")
  tab
}

pub fn open_quiet_day() -> BrowserTab {
  tab = open_tab("/")
  start_quiet_day(tab)
  tab
}

pub fn start_quiet_day(tab: BrowserTab) {
  start_shift(tab, "Quiet day")
  tab.click("Pause")
}

pub fn start_shift(tab: BrowserTab, title: Str) {
  tab.click(css("header .shift"))
  tab.click("Start {title}")
}

pub fn select(tab: BrowserTab, site: Site) { tab.press_in(css("#site-{site.name}"), "enter") }

pub fn drill(tab: BrowserTab, site: Site, knocked_out: Int) {
  select(tab, site)
  tab.type("Knock out capacity", "{knocked_out}")
}

// At the start of First night, this weakens Brandmoor's neighbors so that no set of three changes
// is safe. The plan has five.
pub fn drill_until_only_a_plan_helps(tab: BrowserTab) {
  drill(tab, :halcyon, 30)
  drill(tab, :solano, 30)
}

pub fn draft(tab: BrowserTab, site: Site, button: Str) {
  select(tab, site)
  tab.click(button)
}

pub fn set_by_hand(tab: BrowserTab, site: Site, button: Str) {
  draft(tab, site, button)
  tab.click("Apply")
}

pub fn book_for(tab: BrowserTab, time: Str) {
  tab.click("Apply later")
  tab.type("Time", time)
  tab.click("Book")
}

pub fn turn_on_both_switches(tab: BrowserTab) {
  tab.click(autopilot)
  tab.click(plans_too)
}

// A wait goes this far past its last step, so that it doesn't race the page's timer.
const margin = 10ms

// Waits as long as a running clock takes for some steps, each of five minutes.
pub fn wait_steps(steps: Int) { wait(500ms * steps + margin) }

// The same, with Fast on.
pub fn wait_fast_steps(steps: Int) { wait(100ms * steps + margin) }

// The map plays even the longest cascade in this time.
pub fn wait_for_waves() { wait(15s) }

// Runs a stopped clock for some steps, unless an alarm stops it sooner.
pub fn run_for(tab: BrowserTab, steps: Int) {
  tab.click("Run")
  wait_steps(steps)
}

// Demand has to be held. Each wave falls within a fuse of six steps, and stops the clock again.
pub fn run_until_settled(tab: BrowserTab) {
  while tab.texts(css("#pace")) != ["Settled"] { run_for(tab, 8) }
}

// On Quiet day, this books a plan that's right for 15:00 and would lose traffic at 01:00. It runs
// on Fast, for ten steps longer than it takes to get there.
pub fn run_until_a_plan_is_refused(tab: BrowserTab) {
  draft(tab, :karsk, "Withdraw")
  tab.click("Complete with a plan")
  book_for(tab, "01:00")
  tab.click("Fast")
  tab.click("Run")
  wait_fast_steps(130)
}

pub fn clock(tab: BrowserTab) -> Text { tab.texts(css(".clock time, #pace")).join(" ") }

// What the table says of each route that isn't simply normal.
pub fn routes(tab: BrowserTab) -> List<Text> {
  cells = tab.texts(css("tbody td:nth-child(3)"))
  Site.all
    .filter(site => cells[Int(site)] != "Normal")
    .map(site => "{site.title}: {cells[Int(site)]}")
}

// What the map says of each of these sites.
pub fn fullness(tab: BrowserTab, sites: [Site]) -> List<Text> {
  sites.flat_map(site => tab.texts(css("#site-{site.name} .figure")))
}

pub fn drafted(tab: BrowserTab) -> List<Text> { tab.texts(css("#changes li")) }

pub fn booked(tab: BrowserTab) -> List<Text> { tab.texts(css("#booking h2, #booking li")) }

pub fn refusal_notice(tab: BrowserTab) -> List<Text> { tab.texts(css("#refusal h2, #refusal p")) }

// The log, with the oldest line first.
pub fn logged(tab: BrowserTab) -> List<Text> { tab.texts(css("#log li")).reversed() }
