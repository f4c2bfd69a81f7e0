// The console's state, and everything that an operator can do to it.
import ./rules/advice { suggest }
import ./rules/network { Change, Choice }
import ./rules/routing { Route }
import ./world/atlas { Site }
import ./world/forecast { Forecast }
import ./world/incidents { Percent }
import ./world/scenarios { Scenario }
import ./world/shift { Shift }

// An alarm stops the clock, so that there's time to think.
pub type Pace = paused | alarmed | running

pub type Overlay = shifts | help

pub var shift = Shift(:first_night)
pub var selected = Site.brandmoor
pub var pace = Pace.alarmed
pub var overlay: Overlay? = none
pub var is_fast = false
pub var is_demand_held = false
pub var is_autopilot_on = false

// The changes that are being previewed, with at most one for each site.
pub var draft: List<Change> = []

// How many of the preview's waves the map has played.
pub var waves_shown: Size = 0

pub live now = @shift.snapshot()

pub live suggestions = suggest(@shift.network)

pub live forecast: Forecast? = if @draft.is_empty() {
  none
} else {
  Forecast(@shift.network, @draft)
}

pub live pictured = if @forecast is some(ahead) { ahead.after(@waves_shown) } else { @now }

// Demand waits for a preview, so what's applied is always what was shown.
pub live can_run = @draft.is_empty() and not @shift.is_over()
pub live is_ticking = @can_run and @pace == :running and @overlay is none

task keep_time {
  run while @is_ticking

  loop {
    await sleep(if @is_fast { 100ms } else { 500ms })
    tick()
  }
}

fn tick() {
  if @is_autopilot_on and @suggestions.first() is some(best) { @shift.apply(best.changes) }
  has_alarm = if @is_demand_held { @shift.step_in_place() } else { @shift.advance() }
  is_in_hand = @is_autopilot_on and @suggestions.any(suggestion => suggestion.purpose == :relief)
  if has_alarm and not is_in_hand { sound_alarm() }
}

fn sound_alarm() {
  @pace = :alarmed
  if @now.most_urgent() is some(reading) { @selected = reading.site }
}

pub fn start(scenario: Scenario) {
  @shift = Shift(scenario, u64(Random.below(1 << 32)))
  discard()
  close()
  @is_demand_held = false
  @pace = :running
  if @now.most_urgent() is not none { sound_alarm() }
}

pub fn open(overlay: Overlay) { @overlay = overlay }

pub fn close() { @overlay = none }

pub fn toggle_running() {
  if not @can_run { return }
  @pace = if @pace == :running { :paused } else { :running }
}

pub fn toggle_fast() { @is_fast = not @is_fast }

pub fn toggle_hold() { @is_demand_held = not @is_demand_held }

pub fn set_autopilot(is_on: Bool) {
  @is_autopilot_on = is_on
  if is_on and @pace == :alarmed and not @suggestions.is_empty() { @pace = :running }
}

pub fn drill(site: Site, knocked_out: Percent) {
  if @shift.drill(site, knocked_out) and @pace == :running { @pace = :alarmed }

  // The preview may now have a different cascade, so it plays again from the start.
  propose(copy @draft)
}

pub fn select(site: Site) { @selected = site }

// The route that a site would have once the draft was applied.
pub fn drafted_route(site: Site) -> Route {
  change = @draft.first_where(change => change.site == Int(site)) else return @now.of(site).route
  change.route
}

pub fn choose(site: Site, route: Choice) {
  var changes = @draft.filter(change => change.site != Int(site))
  if route != @now.of(site).route { changes.push(Change { site: Int(site), route }) }
  propose(changes)
}

pub fn propose(changes: [Change]) {
  if @shift.is_over() { return }
  @draft = changes
  @waves_shown = 0
  play_waves()
}

// After a wide cascade, any few sites that came back alone would be crushed at once.
pub fn propose_all_normal() {
  unusual = @now.sites.filter(reading => reading.route != :normal)
  propose(unusual.map(reading => Change { site: Int(reading.site), route: :normal }))
}

pub fn discard() { propose([]) }

// The day goes on by itself if the changes have dealt with the alarm, and stops if they haven't.
pub fn apply() {
  if @draft.is_empty() { return }
  @shift.apply(@draft)
  discard()
  if @pace != :paused {
    @pace = if @now.most_urgent() is none { :running } else { :alarmed }
  }
}

action play_waves() {
  restart if running

  while @waves_shown < (@forecast?.waves.size else 0) {
    await sleep(if @waves_shown == 0 { 1600ms } else { 900ms })
    @waves_shown += 1
  }
}

pub fn show_waves(count: Size) {
  play_waves.stop()
  @waves_shown = count
}
