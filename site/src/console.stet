// The console's state, and everything that an operator can do to it.
import ./rules/network { Change, Choice }
import ./rules/routing { Route }
import ./world/atlas { Site }
import ./world/autopilot { Advice, Options, Switches }
import ./world/booking { RefusedBooking }
import ./world/desk { Desk }
import ./world/incidents { Percent }
import ./world/scenarios { Scenario }
import ./world/words { change_text }

// An alarm stops the clock, so that there's time to think.
pub type Pace = paused | alarmed | running

pub type Overlay = shifts | help | booking

var desk = Desk(:first_night)
pub var selected = Site.brandmoor
pub var pace = Pace.alarmed
pub var overlay: Overlay? = none
pub var is_fast = false
pub var switches = Switches {}

// This is shown in the booking's place, until the clock runs again or there's another booking.
pub var refused: RefusedBooking? = none

// How many of the preview's waves the map has played.
pub var waves_shown: Size = 0

// The operator has asked to complete the preview as it now stands.
var has_asked_to_complete = false

pub live shift = @desk.shift
pub live draft = @desk.draft
pub live origin = @desk.origin
pub live booking = @desk.booking
pub live booking_times = @desk.booking_times()
live has_own_changes = @desk.has_own_changes()
live set_by_hand = @desk.set_by_hand
pub live sites_set_by_hand = Site.all.filter(site => is_set_by_hand(site))
pub live now = @shift.snapshot()
live advice = Advice(@shift.network, @set_by_hand)
pub live suggestions = @advice.suggestions
pub live offered_plan = @advice.plan
pub live forecast = @desk.forecast()
pub live pictured = if @forecast is some(ahead) { ahead.after(@waves_shown) } else { @now }

pub live can_apply = @desk.can_apply()
pub live can_complete = @desk.can_complete()
pub live has_no_completion = @has_asked_to_complete and @desk.completion() is none
pub live can_run = @desk.can_run()
pub live is_ticking = @can_run and @pace == :running and @overlay is none

live autopilot_options = Options(@advice)
live autopilot_move = @autopilot_options.next_move(@switches)
live is_autopilot_ready = @switches.lets_autopilot_act() and @autopilot_move is not none

// There are safe reliefs, but each would change a route that's set by hand, and no plan steps in.
pub live is_relief_up_to_operator =
  @suggestions.first()?.purpose == :relief and @autopilot_move is none

task keep_time {
  run while @is_ticking

  loop {
    await sleep(if @is_fast { 100ms } else { 500ms })
    tick()
  }
}

fn tick() {
  // Reading the options may start a search, which is wasted unless the autopilot acts.
  known = if @switches.lets_autopilot_act() { @autopilot_options } else { none }
  alarm = @desk.tick(@switches, known: known) else return

  // While traffic is being lost, whatever the autopilot would do is a relief.
  if alarm == :step and @is_autopilot_ready and @now.lost > 0 { return }
  if alarm is :refusal(refused) { @refused = refused }
  sound_alarm()
}

fn run_clock() {
  @pace = :running
  @refused = none
}

fn sound_alarm() {
  @pace = :alarmed
  if @now.most_urgent() is some(reading) { @selected = reading.site }
}

pub fn start(scenario: Scenario) {
  @desk = Desk(scenario, u64(Random.below(1 << 32)))
  replay()
  close()
  @switches.is_demand_held = false
  run_clock()
  if @now.most_urgent() is not none { sound_alarm() }
}

pub fn open(overlay: Overlay) { @overlay = overlay }

pub fn close() { @overlay = none }

pub fn toggle_running() {
  if not @can_run { return }
  if @pace == :running { @pace = :paused } else { run_clock() }
}

pub fn toggle_fast() { @is_fast = not @is_fast }

pub fn toggle_hold() { @switches.is_demand_held = not @switches.is_demand_held }

pub fn set_autopilot(is_on: Bool) {
  @switches.is_autopilot_on = is_on
  resume_for_autopilot()
}

pub fn set_follows_plans(is_on: Bool) {
  @switches.follows_plans = is_on
  if is_on { resume_for_autopilot() }
}

fn resume_for_autopilot() {
  if @pace == :alarmed and @is_autopilot_ready { run_clock() }
}

pub fn drill(site: Site, knocked_out: Percent) {
  if @desk.drill(site, knocked_out) and @pace == :running { @pace = :alarmed }

  // The preview may now have a different cascade, so it plays again from the start.
  replay()
}

pub fn select(site: Site) { @selected = site }

pub fn is_set_by_hand(site: Site) -> Bool { @set_by_hand.has(Int(site)) }

// A change in words, which depend on the route that its site has now.
pub fn describe(change: Change) -> Text { change_text(change, @shift.network.routes[change.site]) }

pub fn drafted_route(site: Site) -> Route { @desk.drafted_routes()[Int(site)] }

pub fn choose(site: Site, route: Choice) {
  @desk.choose(site, route)
  replay()
}

pub fn leave_out(site: Site) {
  @desk.leave_out(site)
  replay()
}

pub fn propose_suggestion(index: Size) {
  if index >= @suggestions.size or @has_own_changes { return }
  @desk.draft_suggestion(index)
  replay()
}

pub fn propose_plan() {
  if @has_own_changes {
    complete_draft()
  } else if @offered_plan is not none {
    @desk.draft_plan()
    replay()
  }
}

pub fn complete_draft() {
  if not @can_complete { return }
  @has_asked_to_complete = true
  if @has_no_completion { return }
  @desk.complete_draft()
  replay()
}

pub fn propose_all_normal() {
  @desk.draft_all_normal()
  replay()
}

pub fn discard() {
  @desk.discard()
  replay()
}

// The day goes on by itself if the changes have dealt with the alarm, and stops if they haven't.
pub fn apply() {
  if @draft.is_empty() or not @can_apply { return }
  @desk.apply()
  replay()
  if @pace == :paused { return }
  if @now.most_urgent() is none { run_clock() } else { @pace = :alarmed }
}

pub fn pick_time() {
  if not @draft.is_empty() and @can_apply and not @booking_times.is_empty() { open(:booking) }
}

pub fn book(minute: Int) {
  @desk.book(minute)
  @refused = none
  close()
  replay()
}

pub fn cancel_booking() { @desk.cancel_booking() }

fn replay() {
  @has_asked_to_complete = false
  @waves_shown = 0
  play_waves()
}

action play_waves() {
  restart if running

  while @waves_shown < (@forecast?.waves.size else 0) {
    await sleep(if @waves_shown == 0 { 1600ms } else { 900ms })
    @waves_shown += 1
  }
}

pub fn show_waves(count: Size) {
  play_waves.stop()
  @waves_shown = count
}
