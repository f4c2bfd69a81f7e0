part of plan

spec fn is_no_longer(shorter: [Route], longer: [Route]) -> Bool {
  shorter.size == longer.size
    and every site in 0..shorter.size { length(shorter[site]) <= length(longer[site]) }
}

// No solution has a shorter route than these at any site.
spec fn is_lower_bound(
  conditions: Conditions,
  start: [Route],
  fixed: [Size],
  routes: [Route],
) -> Bool {
  every other: List<Route> {
    if is_solution(conditions, start, fixed, other) { is_no_longer(routes, other) }
  }
}

// A site keeps all its providers when only other sites' routes get longer.
proof fn keeps_its_load(providers: [Provider], shorter: [Route], longer: [Route], site: Size) {
  require is_no_longer(shorter, longer) and site < shorter.size
  require length(shorter[site]) == length(longer[site])
  claim load_at(providers, shorter, site) <= load_at(providers, longer, site)
}

// A site that's over capacity would be so in any solution that left its route as short.
proof fn has_to_be_longer(
  conditions: Conditions,
  start: [Route],
  fixed: [Size],
  routes: [Route],
  site: Size,
) {
  require is_lower_bound(conditions, start, fixed, routes) and site < conditions.capacities.size
  require load_at(conditions.providers, routes, site) > conditions.capacities[site]
  claim every other: List<Route> {
    if is_solution(conditions, start, fixed, other) { length(routes[site]) < length(other[site]) }
  }

  prove every other: List<Route> {
    if is_solution(conditions, start, fixed, other) { length(routes[site]) < length(other[site]) }
  } by {
    if length(routes[site]) == length(other[site]) {
      keeps_its_load(conditions.providers, routes, other, site)
    }
  }
}

// Withdrawing sites where nobody lands changes nothing.
proof fn nobody_moves(providers: [Provider], later: [Route], earlier: [Route]) {
  require is_no_longer(earlier, later)
  require every provider in providers {
    if provider.landing(earlier) is some(site) { length(later[site]) == length(earlier[site]) }
  }

  claim every provider in providers { provider.landing(later) == provider.landing(earlier) }
  claim every site in 0..later.size {
    load_at(providers, later, site) == load_at(providers, earlier, site)
  }
}
