// One day at the console: the clock, the network, and a record of how it went.
import ../rules/health { Health, health_of }
import ../rules/network { Change, Network, fuse_steps, is_one_step, with_changes }
import ../rules/routing { Route }
import ../rules/safety { lost_now }
import ./atlas { Site }
import ./booking { BookingNews }
import ./daylight { day }
import ./incidents { Incident, Percent }
import ./scenarios { Scenario }
import ./snapshot { Snapshot, shows }

pub const step_minutes = 5

// The Gb/s that were asked for and lost during one step.
pub data Sample { demand: Int, lost: Int, lost_unattended: Int }

pub type Event =
  | began(Incident)
  | ended(Incident)
  | worsened(Site, Health)
  | changed(Change)
  | booking(BookingNews)

pub data Entry { minute: Int, event: Event }

pub type Shift {
  pub readonly scenario: Scenario,
  pub readonly incidents: List<Incident>,
  // The share of each site's capacity that the operator has knocked out, to see what happens.
  pub readonly drills: List<Percent>,
  pub readonly minute: Int,
  pub readonly network: Network,
  // The same network on the same day, with nobody at the console.
  unattended: Network,
  pub readonly samples: List<Sample> = [],
  pub readonly log: List<Entry> = [],
}

pub fn Shift.new(scenario: Scenario, seed: u64 = 0) -> Shift {
  (planned, minute) = (scenario.incidents(seed), scenario.start())
  network = Network(incidents.conditions_at(minute, planned))
  drills = List.filled(Site.all.size, Percent(0))
  var shift = Shift { scenario, incidents: planned, drills, minute, network, unattended: network }
  shift.note_incidents()
  _ = shift.note_alarms(List.filled(Site.all.size, Health.healthy))
  shift
}

pub fn Shift.end(self) -> Int { @scenario.start() + day }

pub fn Shift.is_over(self) -> Bool { @minute >= @end() }

pub fn Shift.snapshot(self) -> Snapshot {
  claim shows(result, @network.conditions, @network.routes)

  Snapshot(@network.conditions, @network.routes)
}

// How long a site that's overwhelmed has before it topples.
pub fn Shift.minutes_left(self, site: Site) -> Int {
  (fuse_steps - @network.strains[Int(site)]) * step_minutes
}

pub fn Shift.falls(self) -> Size { @log.count(entry => entry.event is :worsened(_, :toppled)) }

pub fn Shift.changes_made(self) -> Size { @log.count(entry => entry.event is :changed(_)) }

// The shares of the day's traffic so far that have been served, with the operator and without.
pub fn Shift.served(self) -> Text { @share_served(@samples.sum(sample => sample.lost)) }

pub fn Shift.served_unattended(self) -> Text {
  @share_served(@samples.sum(sample => sample.lost_unattended))
}

// This rounds down, so that it reads 100% only if nothing at all was lost.
fn Shift.share_served(self, missed: Int) -> Text {
  if missed == 0 { return "100%" }
  demand = @samples.sum(sample => sample.demand)
  hundredths = (demand - missed) * 10_000 / demand
  "{hundredths / 100}.{(hundredths % 100).zero_pad(2)}%"
}

// Moves the day on by one step. Returns true if that set off an alarm.
pub fn Shift.advance(edit self) -> ignorable Bool {
  claim @scenario == old @scenario
  claim result or not has_topple(@network.routes, old @network.routes)
  claim if (old self).is_over() {
    identical(self, old self)
  } else {
    @minute == old @minute + step_minutes and is_one_step(@network, old @network)
  }

  if @is_over() { return false }

  before = health_of(@network)
  @samples.push(Sample {
    demand: @network.conditions.providers.sum(provider => provider.demand),
    lost: lost_now(@network),
    lost_unattended: lost_now(@unattended),
  })

  @network.step()
  @unattended.step()
  @minute += step_minutes
  @face_conditions()
  @note_incidents()
  @note_alarms(before)
}

// Lets the fuses burn for one step while the day stands still. Returns true if that set off an
// alarm.
pub fn Shift.step_in_place(edit self) -> ignorable Bool {
  claim stands_still(self, old self) and is_one_step(@network, old @network)
  claim result or not has_topple(@network.routes, old @network.routes)

  before = health_of(@network)
  @network.step()
  @note_alarms(before)
}

// Some site is toppled that wasn't before.
pub spec fn has_topple(later: [Route], earlier: [Route]) -> Bool {
  any site, route in later { route == :toppled and earlier.get(site) != some(:toppled) }
}

pub fn Shift.apply(edit self, changes: [Change]) {
  claim stands_still(self, old self) and @network.strains == old @network.strains
  claim @network.routes == with_changes(old @network.routes, changes)

  // A booked route may be so already, and is then neither logged nor counted.
  made = changes.filter(change => @network.routes[change.site] != change.route)
  before = health_of(@network)
  @network.apply(changes)
  for change in made { @note(:changed(change)) }
  _ = @note_alarms(before)
}

// The clock, the demand, the capacities and the score are as they were.
pub spec fn stands_still(later: Shift, earlier: Shift) -> Bool {
  identical(later, Shift { ..earlier, network: later.network, log: later.log })
    and identical(later.network.conditions, earlier.network.conditions)
}

pub fn Shift.note_booking(edit self, news: BookingNews) {
  claim is_same_but_for_log(self, old self)

  @note(:booking(news))
}

pub spec fn is_same_but_for_log(later: Shift, earlier: Shift) -> Bool {
  identical(later, Shift { ..earlier, log: later.log })
}

// Returns true if that set off an alarm.
pub fn Shift.drill(edit self, site: Site, knocked_out: Percent) -> ignorable Bool {
  claim @scenario == old @scenario and @minute == old @minute
  claim @network.routes == old @network.routes and @network.strains == old @network.strains

  before = health_of(@network)
  @drills[Int(site)] = knocked_out
  @face_conditions()
  @note_alarms(before)
}

fn Shift.face_conditions(edit self) {
  drills = Site.all.map(site => Incident {
    site,
    trouble: :outage(@drills[Int(site)]),
    from: @minute,
    until: @minute + 1,
    cause: "A drill",
  })

  conditions = incidents.conditions_at(@minute, @incidents + drills)
  @network.face(conditions)
  @unattended.face(conditions)
}

fn Shift.note(edit self, event: Event) { @log.push(Entry { minute: @minute, event }) }

fn Shift.note_incidents(edit self) {
  for incident in copy @incidents {
    if incident.from == @minute { @note(:began(incident)) }
    if incident.until == @minute { @note(:ended(incident)) }
  }
}

// Logs each site that's in more trouble than it was, and returns whether there are any.
fn Shift.note_alarms(edit self, before: [Health]) -> Bool {
  var has_alarm = false
  for site, health in health_of(@network) {
    was = before[site]
    if health.is_alarming() and health != was and (was == :toppled or Int(health) > Int(was)) {
      @note(:worsened(Site.all[site], health))
      has_alarm = true
    }
  }

  has_alarm
}
