// The check that every suggestion has to pass. The search in search.stet only proposes.
import ./cascade { Conditions, is_overwhelming, is_stable }
import ./network { Change, Network, with_changes }
import ./routing { Gbps, Route, Traffic, load_at }

part proofs/safety

// Traffic is lost if it's unserved, or lands at a site with no room for it. Claims measure that
// with this function, from where each provider lands. The three below it are what the code calls.
pub spec fn lost_by_definition(conditions: Conditions, routes: [Route]) -> Int {
  (providers, capacities) = (conditions.providers, conditions.capacities)
  load_at(providers, routes, none) + range_list(0, capacities.size)
    .sum(site => max(load_at(providers, routes, site) - capacities[site], 0))
}

// What's lost out of some traffic that has already been routed.
pub fn lost_in(conditions: Conditions, traffic: Traffic) -> Int {
  require traffic.loads.size == conditions.capacities.size
  claim result
    == traffic.unserved + range_list(0, traffic.loads.size)
      .sum(site => { max(traffic.loads[site] - conditions.capacities[site], 0) })

  var total: Int = traffic.unserved
  for site, load in traffic.loads { total += max(load - conditions.capacities[site], 0) }
  total
}

pub fn lost_now(network: Network) -> Int {
  claim result == lost_by_definition(network.conditions, network.routes)

  lost_in(network.conditions, network.traffic())
}

pub fn lost_after(network: Network, changes: [Change]) -> Int {
  claim result == lost_by_definition(network.conditions, with_changes(network.routes, changes))

  lost_in(network.conditions, network.traffic_after(changes))
}

// Nothing will topple, no site gains load that it has no room for, and no provider is cut off.
pub spec fn does_no_harm(conditions: Conditions, before: [Route], after: [Route]) -> Bool {
  providers = conditions.providers
  is_stable(conditions, after)
    and (every site, capacity in conditions.capacities {
      load_at(providers, after, site) <= max(capacity, load_at(providers, before, site))
    })
    and every provider in providers {
      provider.landing(before) is none or provider.landing(after) is not none
    }
}

pub fn is_safe(network: Network, changes: [Change]) -> Bool {
  claim result
    == does_no_harm(network.conditions, network.routes, with_changes(network.routes, changes))

  (before, after) = (network.traffic(), network.traffic_after(changes))
  has_room(network.conditions.capacities, before.loads, after.loads)
    and serves_as_many(before.landings, after.landings)
}

fn has_room(capacities: [Gbps], before: [Gbps], after: [Gbps]) -> Bool {
  require before.size == capacities.size and after.size == capacities.size
  claim result == every site, capacity in capacities {
    after[site] <= max(capacity, before[site]) and not is_overwhelming(after[site], capacity)
  }

  for site, capacity in capacities {
    if after[site] > max(capacity, before[site]) { return false }
    if is_overwhelming(after[site], capacity) { return false }
  }

  true
}

fn serves_as_many(before: [Size?], after: [Size?]) -> Bool {
  require before.size == after.size
  claim result
    == every provider, landing in before { landing is none or after[provider] is not none }

  for provider, landing in before {
    if landing is not none and after[provider] is none { return false }
  }

  true
}
