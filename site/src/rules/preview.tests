import ./examples { network_of, random_network, row_of_sites }

type FewSteps = Int where 0 <= it < 12

test "a preview follows a provider to where it ends up, and not to its first stop" {
  network = Network(row_of_sites([70, 60, 0, 0]))
  ahead = preview(network, [Change { site: 0, route: :withdrawn }])
  expect ahead.waves == [[1], [2], [3]]
  expect ahead.jumps[0] == Jump { provider: 0, from: 0, to: none }
  expect ahead.traffic.unserved == 130
}

test "a longer route that's still the nearest moves nobody" {
  network = Network(row_of_sites([70, 60, 0, 0]))
  expect preview(network, [Change { site: 0, route: :plus_10 }]).jumps.is_empty()
}

test "three waves can take the whole of three fuses, as the proof allows" {
  var network = Network(row_of_sites([70, 60, 0, 0]))
  network.apply([Change { site: 0, route: :withdrawn }])
  for _ in 0..17 { network.step() }
  expect not network.is_settled()
  expect network.step() == [3] and network.is_settled()
}

test "the network settles as previewed, however far its fuses have burnt" (
  seed: u64,
  head_start: FewSteps,
  changes: List<Change>,
) {
  (conditions, routes) = random_network(seed)
  var network = network_of(conditions, routes)
  for _ in 0..head_start { network.step() }
  promised = preview(network, changes)

  network.apply(changes)
  var fallen = List<Size>()
  for _ in 0..5 * 6 { fallen.append(network.step()) }
  expect network.is_settled()
  expect network.routes == promised.routes and network.traffic() == promised.traffic
  expect fallen.sorted() == promised.waves.flat_map(wave => wave).sorted()
}
