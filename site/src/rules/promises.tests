import ./examples { network_of, random_network }

// The proofs say nothing about a call that panics, so this makes the calls.
test "the promises hold on generated networks" (seed: u64, changes: List<Change>, steps: u8) {
  (conditions, routes) = random_network(seed)
  start = network_of(conditions, routes)
  expect preview_comes_true(start, changes, steps)
  for pick in 0..3 {
    for site in 0..routes.size { expect healthy_site_stays_healthy(start, pick, site) }
  }
}
