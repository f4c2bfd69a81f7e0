// The console's state, and everything that an operator can do to it.
import ./world/atlas { Site }
import ./world/shift { Shift }
import ./world/snapshot { Snapshot }

// An alarm stops the clock, so that there's time to think.
pub type Pace = paused | alarmed | running

pub var shift = Shift(:first_night)
pub var selected = Site.brandmoor
pub var pace = Pace.alarmed
pub var is_fast = false
pub var is_demand_held = false

pub live now = Snapshot(@shift.network.conditions, @shift.network.routes)
pub live is_ticking = @pace == :running and not @shift.is_over()

task keep_time {
  run while @is_ticking

  loop {
    await sleep(if @is_fast { 100ms } else { 500ms })
    has_alarm = if @is_demand_held { @shift.step_in_place() } else { @shift.advance() }
    if has_alarm { sound_alarm() }
  }
}

fn sound_alarm() {
  @pace = :alarmed
  if @now.most_urgent() is some(reading) { @selected = reading.site }
}

pub fn toggle_running() {
  @pace = if @pace == :running { :paused } else { :running }
}

pub fn toggle_fast() { @is_fast = not @is_fast }

pub fn toggle_hold() { @is_demand_held = not @is_demand_held }

pub fn select(site: Site) { @selected = site }
