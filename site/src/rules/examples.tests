// Small networks for the rules' tests.
import random
import ./cascade { Conditions }
import ./network { Change, Choice, Network, with_changes }
import ./routing { Gbps, Provider, Route, route_traffic }
import ./safety { is_safe, lost_in }

// Four sites in a row, 15 ms apart, that can each take 100. Each has one provider of its own.
pub fn row_of_sites(demands: [Int]) -> Conditions {
  Conditions {
    providers: List.filled_by(4, home => Provider {
      demand: demands[home],
      delays: List.filled_by(4, site => some(u16(15 * (site - home).abs()))),
    }),
    capacities: [100, 100, 100, 100],
  }
}

pub const all_normal: List<Route> = [:normal, :normal, :normal, :normal]

// Five sites and twelve providers, sized so that ties, overloads and cascades are all common.
pub fn random_network(seed: u64) -> (Conditions, List<Route>) {
  var rng = random.new(seed), providers = List<Provider>()
  for _ in 0..12 {
    var delays = List<u16?>()
    for _ in 0..5 {
      delays.push(if rng.below(4) == 0 { none } else { u16(5 * rng.below(8)) })
    }

    providers.push(Provider { demand: rng.below(40), delays })
  }

  var capacities = List<Gbps>(), routes = List<Route>()
  for _ in 0..5 {
    capacities.push(10 * rng.below(16))
    routes.push(if rng.below(2) == 0 { :normal } else { Route.all[rng.below(Route.all.size)] })
  }

  (Conditions { providers, capacities }, routes)
}

pub fn network_of(conditions: Conditions, routes: [Route]) -> Network {
  var network = Network(conditions)
  for site, route in routes {
    network.apply([Change { site, route: Choice.of(route) else :withdrawn }])
  }

  network
}

// This doesn't call `lost_after` or `traffic_after`, since it checks the code that does.
pub fn plain_lost_after(network: Network, changes: [Change]) -> Int {
  conditions = network.conditions
  lost_in(conditions, route_traffic(conditions.providers, with_changes(network.routes, changes)))
}

// The least that's lost after any safe set of up to three changes, or none, by trying every one
// that leaves the sites in `fixed` alone.
pub fn least_safe_loss(
  network: Network,
  fixed: [Size] = [],
  chosen: [Change] = [],
  from_site: Int = 0,
) -> Int {
  is_allowed = chosen.is_empty() or is_safe(network, chosen)
  var least = if is_allowed { plain_lost_after(network, chosen) } else { Int.max_value() }
  if chosen.size == 3 { return least }
  for site in from_site..network.routes.size {
    if fixed.has(site) { continue }
    for route in Route.all.filter_map(route => Choice.of(route)) {
      if route == network.routes[site] { continue }
      longer = chosen + [Change { site, route }]
      least =
        min(least, least_safe_loss(network, fixed: fixed, chosen: longer, from_site: site + 1))
    }
  }

  least
}
