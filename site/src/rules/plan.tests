import ./examples { all_normal, network_of, random_network, row_of_sites }
import ./safety { lost_in }

const in_order: List<Route> = [:normal, :plus_10, :plus_20, :plus_30, :withdrawn]

// Every set of routes that serves everyone and leaves the sites in `fixed` alone, by trying each.
fn all_solutions(conditions: Conditions, start: [Route], fixed: [Size]) -> List<List<Route>> {
  var sets: List<List<Route>> = [[]]
  for site, current in start {
    options: List<Route> = if fixed.has(site) { [current] } else { in_order }
    sets = sets.flat_map(routes => options.map(route => routes + [route]))
  }

  sets.filter(routes => {
    traffic = route_traffic(conditions.providers, routes)
    traffic.landings.all(landing => landing is not none) and lost_in(conditions, traffic) == 0
  })
}

// The routes after a plan, from the README's words.
fn plain_plan(conditions: Conditions, start: [Route], fixed: [Size]) -> List<Route>? {
  solutions = all_solutions(conditions, start, fixed)
  var planned = List<Route>()
  for site, current in start {
    shortest = try solutions.map(routes => routes[site]).min_by(route => Int(route))
    is_dead = conditions.capacities[site] == 0 and not fixed.has(site)
    route = if is_dead { Route.withdrawn } else { shortest }
    planned.push(if route == :withdrawn and current == :toppled { current } else { route })
  }

  planned
}

test "the plan is the one that's found by trying every set of routes" (seed: u64) {
  set_time_limit(120s)
  (drawn, start) = random_network(seed)

  // As in the invented world, every provider sends something.
  providers = drawn.providers.map(provider => Provider { ..provider, demand: provider.demand + 1 })
  conditions = Conditions { ..drawn, providers }
  fixed_sets: List<List<Size>> = [[], [1], [0, 3]]
  for fixed in fixed_sets {
    planned = find_plan(conditions, start, fixed).map(changes => with_changes(start, changes))
    expect planned == plain_plan(conditions, start, fixed)
  }
}

test "a site may be just full, and there's no plan for one Gb/s more" {
  expect find_plan(row_of_sites([100, 100, 100, 100]), all_normal, [])?.size == 0
  expect find_plan(row_of_sites([101, 100, 100, 100]), all_normal, []) is none
}

test "a site with no capacity is withdrawn, unless it's toppled or fixed" {
  conditions = Conditions { ..row_of_sites([10, 10, 10, 10]), capacities: [0, 100, 100, 100] }
  expect find_plan(conditions, all_normal, []) == some([Change { site: 0, route: :withdrawn }])
  expect find_plan(conditions, [:toppled, :normal, :normal, :normal], [])?.size == 0
  expect find_plan(conditions, [:plus_20, :normal, :normal, :normal], [0])?.size == 0
  expect find_plan(conditions, [:plus_10, :normal, :normal, :normal], [0]) is none
}

test "a provider that sends nothing isn't cut off from a site with no capacity" {
  conditions = Conditions { providers: [Provider { demand: 0, delays: [5] }], capacities: [0] }
  expect find_plan(conditions, [:normal], [])?.size == 0
}

test "while nothing is lost, a plan has to change something, and leave a site that gains at 90%" {
  routes: List<Route> = [:withdrawn, :normal, :normal, :normal]
  expect offered_plan(network_of(row_of_sites([90, 0, 0, 100]), routes), [])
    == some([Change { site: 0, route: :normal }])
  expect offered_plan(network_of(row_of_sites([91, 0, 0, 100]), routes), []) is none
  expect offered_plan(Network(row_of_sites([10, 10, 10, 10])), []) is none

  // Site 1 is now dropping 1 Gb/s.
  expect offered_plan(network_of(row_of_sites([100, 1, 0, 0]), routes), [])?.size == 1
}
