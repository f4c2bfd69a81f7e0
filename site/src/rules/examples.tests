// Small networks for the rules' tests.
import random
import ./cascade { Conditions }
import ./network { Change, Choice, Network }
import ./routing { Gbps, Provider, Route }

// Four sites in a row, 15 ms apart, that can each take 100. Each has one provider of its own.
pub fn row_of_sites(demands: [Int]) -> Conditions {
  Conditions {
    providers: List.filled_by(4, home => Provider {
      demand: demands[home],
      delays: List.filled_by(4, site => some(u16(15 * (site - home).abs()))),
    }),
    capacities: [100, 100, 100, 100],
  }
}

pub const all_normal: List<Route> = [:normal, :normal, :normal, :normal]

// Five sites and twelve providers, sized so that ties, overloads and cascades are all common.
pub fn random_network(seed: u64) -> (Conditions, List<Route>) {
  var rng = random.new(seed), providers = List<Provider>()
  for _ in 0..12 {
    var delays = List<u16?>()
    for _ in 0..5 {
      delays.push(if rng.below(4) == 0 { none } else { u16(5 * rng.below(8)) })
    }

    providers.push(Provider { demand: rng.below(40), delays })
  }

  var capacities = List<Gbps>(), routes = List<Route>()
  for _ in 0..5 {
    capacities.push(10 * rng.below(16))
    routes.push(if rng.below(2) == 0 { :normal } else { Route.all[rng.below(Route.all.size)] })
  }

  (Conditions { providers, capacities }, routes)
}

pub fn network_of(conditions: Conditions, routes: [Route]) -> Network {
  var network = Network(conditions)
  for site, route in routes {
    network.apply([Change { site, route: Choice.of(route) else :withdrawn }])
  }

  network
}
