// Looks for small changes that might help. Nothing here is trusted: advice.stet checks it all.
import ./cascade { breaking_percent }
import ./health { busy_percent }
import ./network { Change, Choice, Network, choices, with_changes }
import ./routing { Route, Traffic }
import ./safety { lost_in }

pub const most_changes = 3

type Trial { changes: List<Change>, traffic: Traffic, lost: Int, crowding: Int, moved: Int }

fn Trial.new(network: Network, now: Traffic, changes: [Change]) -> Trial {
  conditions = network.conditions
  traffic = network.traffic_after(changes)
  var crowding = 0, moved = 0
  for site, load in traffic.loads { crowding += over_comfort(load, conditions.capacities[site]) }
  for id, provider in conditions.providers {
    if traffic.landings[id] != now.landings[id] { moved += provider.demand }
  }

  Trial { changes, lost: lost_in(conditions, traffic), traffic, crowding, moved }
}

fn over_comfort(load: Int, capacity: Int) -> Int { max(load - capacity * busy_percent / 100, 0) }

// Sets of changes that would lose less traffic, with the best first. Every trial that still loses
// some is given another change, since the way to a safe relief may lead through a far worse state.
// It goes round the sites in `fixed`, since the best relief without them may be one that it would
// otherwise drop as a repeat.
pub fn reliefs(network: Network, fixed: [Size]) -> List<List<Change>> {
  now = network.traffic()
  start = Trial(network, now, [])
  var frontier: List<Trial> = [start], found = List<Trial>()
  for _ in 0..most_changes {
    trials = extensions(network, fixed, now, frontier).map(changes => Trial(network, now, changes))
    found.append(trials.filter(trial => trial.lost < start.lost))
    frontier = trials.filter(trial => trial.lost > 0)
    frontier.sort_by(trial => (trial.lost, trial.moved))
  }

  found.sort_by(trial => (trial.lost, trial.changes.size, trial.crowding, trial.moved))
  without_repeats(found)
}

// Each way to add one more change to one of the trials, in just one order.
fn extensions(
  network: Network,
  fixed: [Size],
  now: Traffic,
  trials: [Trial],
) -> List<List<Change>> {
  var seen = Set<List<Route>>(), longer = List<List<Change>>()
  for trial in trials {
    for change in next_changes(network, fixed, now, trial) {
      changes = copy trial.changes + [change]
      routes = with_changes(network.routes, changes)
      if not seen.has(routes) { longer.push(changes) }
      seen.add(routes)
    }
  }

  longer
}

// Of the trials that send everyone to the same places, this keeps the first.
fn without_repeats(trials: [Trial]) -> List<List<Change>> {
  var seen = Set<List<Size?>>(), kept = List<List<Change>>()
  for trial in trials {
    if not seen.has(trial.traffic.landings) { kept.push(copy trial.changes) }
    seen.add(copy trial.traffic.landings)
  }

  kept
}

// Whether everyone would land in the same places without one of the changes.
pub fn has_idle_change(network: Network, changes: [Change]) -> Bool {
  landings = network.traffic_after(changes).landings
  changes.any(idle => {
    others = changes.filter(change => change != idle)
    network.traffic_after(others).landings == landings
  })
}

// Only two kinds of change can help: pushing traffic off a site that's over its capacity, and
// drawing it to another.
fn next_changes(network: Network, fixed: [Size], now: Traffic, trial: Trial) -> List<Change> {
  (capacities, loads) = (network.conditions.capacities, trial.traffic.loads)
  rooms =
    List.filled_by(loads.size, site => safe_load(capacities[site], now.loads[site]) - loads[site])
  excess = rooms.sum(room => max(-room, 0))
  is_last = trial.changes.size == most_changes - 1

  var changes = List<Change>()
  for site, current in network.routes {
    if fixed.has(site) or trial.changes.any(change => change.site == site) { continue }

    // The last change has to clear all the excess. A push only relieves its own site, and a draw
    // needs room for it all. Skipping the others keeps the search quick when many sites are down.
    can_push = not is_last or excess == max(-rooms[site], 0)
    can_draw = not is_last or excess <= rooms[site]
    var routes = List<Choice>()
    if can_push and loads[site] > capacities[site] { routes.append(longer_than(current)) }
    if can_draw { routes.append(shorter_than(current)) }
    for route in routes { changes.push(Change { site, route }) }
  }

  changes
}

// The most that a suggestion may leave at a site.
fn safe_load(capacity: Int, load_now: Int) -> Int {
  load_now.clamp(capacity, capacity * breaking_percent / 100)
}

fn longer_than(current: Route) -> List<Choice> {
  choices.filter(route => Int(route) > Int(current))
}

fn shorter_than(current: Route) -> List<Choice> {
  choices.filter(route => Int(route) < Int(current) and route != :withdrawn)
}

// The sites that could go back to their normal route, and leave every site that gains traffic with
// room to spare.
pub fn restorations(network: Network) -> List<List<Change>> {
  now = network.traffic()
  var found = List<List<Change>>()
  for site, route in network.routes {
    if route == :normal { continue }
    trial = Trial(network, now, [Change { site, route: :normal }])
    if over_comfort(trial.traffic.loads[site], network.conditions.capacities[site]) == 0 {
      found.push(trial.changes)
    }
  }

  found
}
