// Plans: any number of changes at once, after which every provider is served and every site has
// room.
import ./cascade { Conditions }
import ./health { busy_percent }
import ./network { Change, Choice, Network, with_changes }
import ./routing { Gbps, Provider, Route, load_at, route_traffic }
import ./safety { lost_by_definition, lost_now }

part proofs/plan

// The plan, if it's worth offering. While traffic is being lost, any plan is.
pub fn offered_plan(network: Network, fixed: [Size]) -> List<Change>? {
  spec conditions = network.conditions
  spec is_losing = lost_by_definition(conditions, network.routes) > 0
  claim if result is some(changes) {
    is_plan(conditions, network.routes, fixed, changes) and not changes.is_empty()
  }

  claim if result is none and is_losing { has_no_solution(conditions, network.routes, fixed) }
  claim if find_plan(conditions, network.routes, fixed) is some(changes) {
    is_gentle = crowds_no_site(conditions, network.routes, with_changes(network.routes, changes))
    if is_losing or (not changes.is_empty() and is_gentle) {
      result == changes
    } else {
      result is none
    }
  } else {
    result is none
  }

  changes = try find_plan(network.conditions, network.routes, fixed)
  if lost_now(network) > 0 { return changes }
  if not changes.is_empty() and leaves_room(network, changes) { changes } else { none }
}

// Every site that gains load ends at 90% or less.
spec fn crowds_no_site(conditions: Conditions, before: [Route], after: [Route]) -> Bool {
  every site, capacity in conditions.capacities {
    load = load_at(conditions.providers, after, site)
    load <= load_at(conditions.providers, before, site) or load * 10 <= capacity * 9
  }
}

fn leaves_room(network: Network, changes: [Change]) -> Bool {
  claim result
    == crowds_no_site(network.conditions, network.routes, with_changes(network.routes, changes))

  (before, after) = (network.traffic().loads, network.traffic_after(changes).loads)
  for site, capacity in network.conditions.capacities {
    is_busy = i128(after[site]) * 100 > i128(capacity) * busy_percent
    if after[site] > before[site] and is_busy { return false }
  }

  true
}

pub spec fn serves_everyone(conditions: Conditions, routes: [Route]) -> Bool {
  routes.size == conditions.capacities.size
    and (every provider in conditions.providers { provider.landing(routes) is not none })
    and every site, capacity in conditions.capacities {
      load_at(conditions.providers, routes, site) <= capacity
    }
}

// `routes` serve everyone, and leave the sites in `fixed` as they are in `start`.
pub spec fn is_solution(
  conditions: Conditions,
  start: [Route],
  fixed: [Size],
  routes: [Route],
) -> Bool {
  serves_everyone(conditions, routes) and keeps(start, fixed, routes)
}

spec fn keeps(start: [Route], fixed: [Size], routes: [Route]) -> Bool {
  routes.size == start.size and every site in 0..start.size {
    if fixed.has(site) { routes[site] == start[site] }
  }
}

table length(route: Route) -> Int {
  :normal                => 0
  :plus_10               => 1
  :plus_20               => 2
  :plus_30               => 3
  :withdrawn or :toppled => 4
}

// The changes that lead from `start` to the shortest routes that serve everyone, or none if no
// routes do. `fixed` has the sites whose routes can't be changed.
pub fn find_plan(conditions: Conditions, start: [Route], fixed: [Size]) -> List<Change>? {
  require start.size == conditions.capacities.size
  claim if result is some(changes) { is_plan(conditions, start, fixed, changes) }
  claim if result is some(changes) {
    is_shortest(conditions, start, fixed, with_changes(start, changes))
  }

  claim if result is none { has_no_solution(conditions, start, fixed) }

  claim if result is some(changes) {
    closes_dead_sites(conditions, fixed, with_changes(start, changes))
  }

  shortest = try shortest_solution(conditions, start, fixed)
  landings = route_traffic(conditions.providers, shortest).landings

  // Only a provider that sends nothing can land at a site with no capacity. It isn't cut off.
  wanted = List.filled_by(start.size, site => {
    is_dead = conditions.capacities[site] == 0 and not landings.has(site)
    if is_dead and not fixed.has(site) { Route.withdrawn } else { shortest[site] }
  })

  changes = changes_between(start, wanted)
  proof nobody_moves(conditions.providers, with_changes(start, changes), shortest)
  changes
}

fn changes_between(start: [Route], wanted: [Route]) -> List<Change> {
  require start.size == wanted.size
  claim result.all_distinct(change => change.site)
  claim every change in result {
    change.site < start.size
      and change.route == wanted[change.site]
      and length(change.route) != length(start[change.site])
  }

  claim every site, route in with_changes(start, result) { length(route) == length(wanted[site]) }

  var changes = List<Change>()
  for site, route in wanted {
    invariant every change in changes { change.site < site }

    if length(route) != length(start[site]) { changes.push(Change { site, route }) }
  }

  changes
}

// Each change is a real one, so a toppled site is never just withdrawn.
pub spec fn is_plan(
  conditions: Conditions,
  start: [Route],
  fixed: [Size],
  changes: [Change],
) -> Bool {
  serves_everyone(conditions, with_changes(start, changes))
    and changes.all_distinct(change => change.site)
    and every change in changes {
      change.site < start.size
        and not fixed.has(change.site)
        and length(change.route) != length(start[change.site])
    }
}

// No solution has a shorter route at any site that has some capacity.
spec fn is_shortest(
  conditions: Conditions,
  start: [Route],
  fixed: [Size],
  routes: [Route],
) -> Bool {
  every other: List<Route> {
    if is_solution(conditions, start, fixed, other) {
      every site, capacity in conditions.capacities {
        capacity == 0 or length(routes[site]) <= length(other[site])
      }
    }
  }
}

spec fn closes_dead_sites(conditions: Conditions, fixed: [Size], routes: [Route]) -> Bool {
  every site, capacity in conditions.capacities {
    is_unused = every provider in conditions.providers { provider.landing(routes) != site }
    if capacity == 0 and is_unused and not fixed.has(site) { routes[site] is :withdrawn | :toppled }
  }
}

pub spec fn has_no_solution(conditions: Conditions, start: [Route], fixed: [Size]) -> Bool {
  every routes: List<Route> { not is_solution(conditions, start, fixed, routes) }
}

// Starts every route that's free at normal, and lengthens one only while its site is over capacity.
// Lengthening the others could only send that site more, so no solution can do without that step.
fn shortest_solution(conditions: Conditions, start: [Route], fixed: [Size]) -> List<Route>? {
  require start.size == conditions.capacities.size
  claim if result is some(routes) {
    is_solution(conditions, start, fixed, routes)
      and is_lower_bound(conditions, start, fixed, routes)
  } else {
    has_no_solution(conditions, start, fixed)
  }

  var routes =
    List.filled_by(start.size, site => if fixed.has(site) { start[site] } else { Route.normal })
  loop {
    invariant keeps(start, fixed, routes) and is_lower_bound(conditions, start, fixed, routes)

    traffic = route_traffic(conditions.providers, routes)
    if traffic.landings.has(none) { return none }
    site = first_over(traffic.loads, conditions.capacities) else return routes
    proof has_to_be_longer(conditions, start, fixed, routes, site)
    if fixed.has(site) { return none }
    routes[site] = next_longer(routes[site])
  }
}

fn first_over(loads: [Gbps], capacities: [Gbps]) -> Size? {
  require loads.size == capacities.size
  claim match result {
    some(site) => site < loads.size and loads[site] > capacities[site]
    none => every site, load in loads { load <= capacities[site] }
  }

  for site, load in loads {
    if load > capacities[site] { return site }
  }

  none
}

table next_longer(route: Route) -> Choice {
  :normal  => :plus_10
  :plus_10 => :plus_20
  :plus_20 => :plus_30
  else     => :withdrawn
}
