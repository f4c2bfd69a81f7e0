import random
import ../rules/advice { suggest }
import ../rules/examples { least_safe_loss, plain_lost_after }
import ../rules/network { choices }

const brandmoor = Int(Site.brandmoor)

fn followed_advice(scenario: Scenario) -> Shift {
  var shift = Shift(scenario)
  while not shift.is_over() {
    if suggest(shift.network).first() is some(best) { shift.apply(best.changes) }
    shift.advance()
  }

  shift
}

test "left alone, Brandmoor topples after half an hour" {
  var shift = Shift(:first_night)
  for _ in 0..5 { expect not shift.advance() }
  expect shift.advance()
  expect shift.log.has(Entry { minute: 90, event: :worsened(:brandmoor, :toppled) })
}

test "following the suggestions gets through the first night without losing anything" {
  shift = followed_advice(:first_night)
  expect shift.samples.size == 288
  expect shift.samples.sum(sample => sample.lost) == 0
}

test "on the harder days, the suggestions save at least nine tenths of what would be lost" {
  scenario = each(Scenario.cup_final, Scenario.bad_firmware, Scenario.storm_season)
  samples = followed_advice(scenario).samples
  expect samples.sum(sample => sample.lost) * 10 < samples.sum(sample => sample.lost_unattended)
}

test "doing nothing loses just what the unattended network does, drills included" {
  var shift = Shift(:first_night)
  shift.drill(:karsk, 90)
  for _ in 0..40 { shift.advance() }
  expect shift.samples.all(sample => sample.lost == sample.lost_unattended and sample.lost > 0)
}

test "a drill changes one site's capacity, and nobody's demand" (site: Site, lost: Percent) {
  var shift = Shift(:cup_final)
  var expected = copy shift.network.conditions
  expected.capacities[Int(site)] = (site.capacity * (100 - lost)).ceil_div(100)
  shift.drill(site, lost)
  expect shift.network.conditions == expected
}

test "a site that's restarted into the same overload gets a new fuse, and falls a second time" {
  var shift = Shift(:first_night)
  for _ in 0..6 { shift.step_in_place() }
  shift.apply([Change { site: brandmoor, route: :normal }])
  expect shift.minutes_left(:brandmoor) == 30
  for _ in 0..6 { shift.step_in_place() }
  expect shift.falls() == 2 and shift.changes_made() == 1
}

test "a shift that's over goes no further" {
  var shift = Shift(:quiet_day)
  for _ in 0..300 { shift.advance() }
  expect shift.minute == 39 * 60 and shift.samples.size == 288 and shift.log.is_empty()
}

test "sites topple while the day stands still, and nothing is scored" {
  var shift = Shift(:first_night)
  for _ in 0..6 { shift.step_in_place() }
  expect shift.network.routes[brandmoor] == :toppled and shift.samples.is_empty()
}

test "every surprise begins within its shift, at a site of its own" (seed: u64) {
  planned = Scenario.surprise.incidents(seed)
  expect Set.of(planned.map(incident => incident.site)).size == 6
  expect planned.all(incident => 9 * 60 <= incident.from < 33 * 60)
}

// Withdrawing Oriel swamps Lumen, until two more changes have passed some traffic on.
test "a safe relief is suggested even if the steps toward it look unpromising" {
  var shift = Shift(:quiet_day)
  while shift.minute < 35 * 60 { shift.advance() }
  shift.drill(:vesper, 50)
  shift.drill(:oriel, 65)
  expect shift.snapshot().lost == 165

  suggestions = suggest(shift.network)
  expect not suggestions.is_empty()
  shift.apply(suggestions[0].changes)
  expect shift.snapshot().lost == 10
}

test "in this world too, no safe set of up to three changes beats the first suggestion" {
  set_time_limit(120s)
  var rng = random.new(u64(each(0..150))), shift = Shift(:quiet_day)
  for _ in 0..rng.below(288) { shift.advance() }
  for site in Site.all {
    if rng.below(6) == 0 { shift.drill(site, Percent(rng.below(101))) }
    if rng.below(2) == 0 {
      shift.apply([Change { site: Int(site), route: choices[rng.below(5)] }])
    }
  }

  for _ in 0..rng.below(13) { shift.step_in_place() }
  first = suggest(shift.network).first()?.changes else []
  expect plain_lost_after(shift.network, first) == least_safe_loss(shift.network)

  // The same holds once a route that it changes can't be changed.
  fixed = first.map(change => change.site)[..min(first.size, 1)]
  next = suggest(shift.network, fixed: fixed).first()?.changes else []
  expect plain_lost_after(shift.network, next) == least_safe_loss(shift.network, fixed: fixed)
}
