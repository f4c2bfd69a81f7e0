import ./cascade { Conditions }
import ./examples { least_safe_loss, plain_lost_after, network_of, random_network, row_of_sites }
import ./network { Choice, choices, fuse_steps }
import ./preview { preview }
import ./routing { Provider }

// Site 0 has a provider of 30 that's almost as near to site 1, beside one of 80 that isn't.
fn crowded(neighbor_load: Int) -> Network {
  Network(Conditions {
    providers: [
      Provider { demand: 80, delays: [0, 50, none] },
      Provider { demand: 30, delays: [10, 15, 60] },
      Provider { demand: neighbor_load, delays: [50, 10, 15] },
    ],
    capacities: [100, 100, 100],
  })
}

fn changes_suggested(network: Network) -> List<List<Change>> {
  suggest(network).map(suggestion => suggestion.changes)
}

test "the gentlest change that works is suggested" {
  expect changes_suggested(crowded(70)) == [[Change { site: 0, route: :plus_10 }]]
}

test "a neighbor with no room is left alone, unless it can pass a provider on" {
  expect changes_suggested(crowded(71))
    == [[Change { site: 0, route: :plus_20 }, Change { site: 1, route: :plus_10 }]]
}

test "nothing is suggested when every change would do harm, or nothing is wrong" {
  expect suggest(Network(row_of_sites([110, 90, 90, 90]))).is_empty()
  expect suggest(Network(row_of_sites([100, 90, 90, 90]))).is_empty()
}

test "a route is restored only once its site has room to spare" {
  routes: List<routing.Route> = [:withdrawn, :normal, :normal, :normal]
  expect suggest(network_of(row_of_sites([91, 0, 0, 0]), routes)).is_empty()
  expect suggest(network_of(row_of_sites([90, 0, 0, 0]), routes))
    == [Suggestion { purpose: :restoration, changes: [Change { site: 0, route: :normal }] }]
}

// The proofs would hold of a console that never suggested anything, so this covers that side.
test "there's a suggestion whenever one change would safely help" (seed: u64) {
  (conditions, routes) = random_network(seed)
  network = network_of(conditions, routes)
  for site in 0..5 {
    for route in choices {
      changes = [Change { site, route }]
      loses_less = plain_lost_after(network, changes) < plain_lost_after(network, [])
      if is_safe(network, changes) and loses_less { expect not suggest(network).is_empty() }
    }
  }
}

// The autopilot and the `s` key take the first, so the order matters.
test "the best suggestion comes first, and no single safe change beats it" (seed: u64) {
  (conditions, routes) = random_network(seed)
  network = network_of(conditions, routes)
  losses = suggest(network).map(suggestion => plain_lost_after(network, suggestion.changes))
  expect losses == losses.sorted()

  best = losses.first() else plain_lost_after(network, [])
  for site in 0..5 {
    for route in choices {
      changes = [Change { site, route }]
      if is_safe(network, changes) { expect best <= plain_lost_after(network, changes) }
    }
  }
}

test "following a suggestion for real topples nothing, and swamps no healthy site" (seed: u64) {
  (conditions, routes) = random_network(seed)
  start = network_of(conditions, routes)
  for suggestion in suggest(start) {
    var network = copy start
    network.apply(suggestion.changes)
    for _ in 0..7 { expect network.step().is_empty() }
    for site, capacity in conditions.capacities {
      expect start.traffic().loads[site] > capacity or network.traffic().loads[site] <= capacity
    }
  }
}

// Few networks need an unlikely set of changes, so each run tries several.
test "no safe set of up to three changes beats the first suggestion" (seed: u64, has_fallen: Bool) {
  set_time_limit(120s)
  for offset in 0..8 {
    (conditions, routes) = random_network(seed +% u64(offset))
    var network = network_of(conditions, routes)
    if has_fallen {
      for _ in 0..fuse_steps { network.step() }
    }

    expect plain_lost_after(network, suggest(network).first()?.changes else [])
      == least_safe_loss(network)
  }
}

test "with some routes fixed, no safe set of changes to the others beats the first suggestion" (
  seed: u64,
  has_fallen: Bool,
) {
  set_time_limit(120s)
  (conditions, routes) = random_network(seed)
  var network = network_of(conditions, routes)
  if has_fallen {
    for _ in 0..fuse_steps { network.step() }
  }

  for first in 0..5 {
    for second in first..5 {
      fixed: List<Size> = [first, second]
      changes = suggest(network, fixed: fixed).first()?.changes else []
      expect changes.all(change => change.site != first and change.site != second)
      expect plain_lost_after(network, changes) == least_safe_loss(network, fixed: fixed)
    }
  }
}

// Either change sends the provider of 30 to site 1, so only one of them is ever listed.
test "a fixed route is worked round, by a change that wouldn't otherwise be suggested" {
  network = network_of(crowded(70).conditions, [:plus_10, :plus_10, :withdrawn])
  expect changes_suggested(network).count(changes => changes.size == 1) == 1
  expect suggest(network, fixed: [0])[0].changes == [Change { site: 1, route: :normal }]
  expect suggest(network, fixed: [1])[0].changes == [Change { site: 0, route: :plus_20 }]
  expect suggest(network, fixed: [0, 1]).is_empty()
}

test "a fixed route isn't restored, and the next one is, even if it isn't among the first three" {
  network = network_of(row_of_sites([10, 10, 10, 10]), [:plus_10, :plus_10, :plus_10, :plus_10])
  expect changes_suggested(network).map(changes => changes[0].site) == [0, 1, 2]
  expect suggest(network, fixed: [0, 1, 2])
    == [Suggestion { purpose: :restoration, changes: [Change { site: 3, route: :normal }] }]
}

// Lengthening site 0's route overloads site 4, and the changes that follow then make it pointless.
test "a change that the others have made pointless isn't suggested" {
  (conditions, routes) = random_network(12170536010798536587)
  padded: List<Change> = [
    Change { site: 0, route: :plus_10 },
    Change { site: 4, route: :plus_20 },
    Change { site: 2, route: :plus_10 },
  ]
  network = network_of(conditions, routes)
  expect preview(network, padded).jumps == preview(network, padded[1..]).jumps
  expect not changes_suggested(network).has(padded) and not suggest(network).is_empty()
}

fn landings_after(take network: Network, changes: [Change]) -> List<Size?> {
  network.apply(changes)
  network.traffic().landings
}

test "each change in a relief moves somebody, and a restoration just puts a route back" (
  seed: u64,
) {
  (conditions, routes) = random_network(seed)
  network = network_of(conditions, routes)
  for suggestion in suggest(network) {
    for change in suggestion.changes {
      expect change.route != network.routes[change.site]
      others = suggestion.changes.filter(other => other != change)
      match suggestion.purpose {
        :relief =>
          expect landings_after(network, others) != landings_after(network, suggestion.changes)
        :restoration => expect others.is_empty() and change.route == :normal
      }
    }
  }
}
