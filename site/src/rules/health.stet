// How a site is doing, in a word.
import ./cascade { is_overwhelming }
import ./network { Network }
import ./routing { Gbps, Route }

// A site that's fuller than this has little room for demand to rise.
pub const busy_percent = 90

// These are in order, from the least alarming to the most.
pub table Health | label: Str {
  withdrawn      | "Withdrawn"
  healthy        | "Healthy"
  busy           | "Nearly full"
  over           | "Over capacity"
  overwhelmed    | "About to topple"
  toppled        | "Toppled"
}

pub fn Health.new(route: Route, load: Gbps, capacity: Gbps) -> Health {
  claim (result == :toppled) == (route == :toppled)
  claim (result == :withdrawn) == (route == :withdrawn)

  // A site that's dropping traffic never looks well, and one that isn't never looks overloaded.
  claim if route is not (:withdrawn | :toppled) {
    (result is :over | :overwhelmed) == (load > capacity)
      and (result == :overwhelmed) == (load * 5 > capacity * 6)
  }

  if route == :toppled { return :toppled }
  if route == :withdrawn { return :withdrawn }
  if is_overwhelming(load, capacity) { return :overwhelmed }
  if load > capacity { return :over }
  if i128(load) * 100 > i128(capacity) * busy_percent { :busy } else { :healthy }
}

pub fn Health.is_alarming(self) -> Bool { self is :over | :overwhelmed | :toppled }

pub fn health_of(network: Network) -> List<Health> {
  loads = network.traffic().loads
  capacities = network.conditions.capacities
  List.filled_by(loads.size, site => Health(network.routes[site], loads[site], capacities[site]))
}

expect [90, 91, 100, 101, 120, 121].map(load => Health(:plus_10, load, 100))
  == [Health.healthy, :busy, :busy, :over, :over, :overwhelmed]
