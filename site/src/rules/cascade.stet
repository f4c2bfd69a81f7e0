// How one site's fall can bring down others, and where that ends.
import ./routing { Gbps, Provider, Route, load_at, padding, route_traffic }

part proofs/cascade

// A site sheds whatever is over its capacity. Past this share of its capacity, it topples.
pub const breaking_percent = 120

// All that an operator can't choose: what each provider sends, and what each site can take.
pub data Conditions { providers: List<Provider>, capacities: List<Gbps> }

pub fn is_overwhelming(load: Gbps, capacity: Gbps) -> Bool {
  claim result == (load * 5 > capacity * 6)

  i128(load) * 100 > i128(capacity) * breaking_percent
}

pub spec fn is_overwhelmed(conditions: Conditions, routes: [Route], site: Size) -> Bool {
  site < conditions.capacities.size
    and load_at(conditions.providers, routes, site) * 100
      > conditions.capacities[site] * breaking_percent
}

// No site is about to topple.
pub spec fn is_stable(conditions: Conditions, routes: [Route]) -> Bool {
  every site in 0..routes.size { not is_overwhelmed(conditions, routes, site) }
}

// `later` is `earlier` with nothing changed, except that some advertised sites have toppled.
pub spec fn follows(later: [Route], earlier: [Route]) -> Bool {
  later.size == earlier.size and every site in 0..later.size {
    later[site] == earlier[site] or (later[site] == :toppled and padding(earlier[site]) is not none)
  }
}

// `later` follows from `earlier`, and each site that has toppled was bound to: there's no stable
// ending in which it's spared.
pub spec fn is_inevitable(conditions: Conditions, later: [Route], earlier: [Route]) -> Bool {
  follows(later, earlier) and every ending: List<Route> {
    if follows(ending, earlier) and is_stable(conditions, ending) { follows(ending, later) }
  }
}

// Where a cascade ends, and the sites that topple on the way. Each wave is set off by those before.
pub data Cascade { routes: List<Route>, waves: List<List<Size>> }

// The routes once the sites in the first `count` waves have toppled.
pub spec fn after_waves(routes: [Route], waves: [List<Size>], count: Int) -> [Route] {
  claim result.size == routes.size
  claim every site in 0..routes.size {
    result[site] == if is_in_waves(waves, count, site) { :toppled } else { routes[site] }
  }

  range_list(0, routes.size)
    .map(site => if is_in_waves(waves, count, site) { Route.toppled } else { routes[site] })
}

pub spec fn is_in_waves(waves: [List<Size>], count: Int, site: Int) -> Bool {
  any at, wave in waves {
    at < count and any fallen in wave { fallen == site }
  }
}

// Each wave has some sites: just those that are overwhelmed once the waves before it have fallen.
pub spec fn are_waves(conditions: Conditions, routes: [Route], waves: [List<Size>]) -> Bool {
  every at, wave in waves { is_wave(conditions, after_waves(routes, waves, at), wave) }
}

pub spec fn is_wave(conditions: Conditions, routes: [Route], wave: [Size]) -> Bool {
  routes.size <= Size.max_items()  // A proof's lists have no limit, and the code's do.
    and not wave.is_empty()
    and (every site in wave {
      site < routes.size and is_overwhelmed(conditions, routes, site)
    })
    and every site in 0..routes.size {
      if is_overwhelmed(conditions, routes, site) { wave.has(site) }
    }
}

pub fn settle(conditions: Conditions, routes: [Route]) -> Cascade {
  require routes.size == conditions.capacities.size
  claim is_stable(conditions, result.routes)
  claim is_inevitable(conditions, result.routes, routes)
  claim are_waves(conditions, routes, result.waves)
  claim result.routes == after_waves(routes, result.waves, result.waves.size)
  claim result.waves.size <= routes.size
  claim terminates

  var cascade = Cascade { routes, waves: [] }
  loop {
    // No wave topples a site that any stable ending would have spared.
    invariant is_inevitable(conditions, cascade.routes, routes)
    invariant cascade.routes == after_waves(routes, cascade.waves, cascade.waves.size)
    invariant cascade.waves.size + standing(cascade.routes) <= routes.size
    decreases standing(cascade.routes)

    wave = overwhelmed_sites(conditions, cascade.routes)
    if wave.is_empty() { return cascade }
    spec before = cascade.routes
    topple(conditions, edit cascade.routes, wave)
    proof fewer_stand(cascade.routes, before, wave[0])
    proof one_more_wave(conditions, routes, cascade.waves, wave)
    cascade.waves.push(wave)
  }
}

pub fn overwhelmed_sites(conditions: Conditions, routes: [Route]) -> List<Size> {
  require routes.size == conditions.capacities.size
  claim every site in result {
    site < routes.size and is_overwhelmed(conditions, routes, site)
  }

  claim every site in 0..routes.size {
    if is_overwhelmed(conditions, routes, site) { result.has(site) }
  }

  var sites = List<Size>()
  for site, load in route_traffic(conditions.providers, routes).loads {
    if is_overwhelming(load, conditions.capacities[site]) { sites.push(site) }
  }

  sites
}

// Only an overwhelmed site can be toppled, and so it makes no difference which goes first.
pub fn topple(conditions: Conditions, edit routes: List<Route>, sites: [Size]) {
  proved require every site in sites {
    site < routes.size and is_overwhelmed(conditions, routes, site)
  }

  claim is_inevitable(conditions, routes, old routes)
  claim every site in 0..routes.size {
    routes[site] == if sites.has(site) { :toppled } else { (old routes)[site] }
  }

  for site in sites { routes[site] = :toppled }
  proof toppling_is_inevitable(conditions, routes, old routes)
}
