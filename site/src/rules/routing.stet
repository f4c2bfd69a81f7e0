// Where traffic lands. Sites and providers are known by their positions in these lists.

// What a site tells the internet. An operator can choose any of these but the last.
pub type Route = normal | plus_10 | plus_20 | plus_30 | withdrawn | toppled

// How many milliseconds longer than it is a route looks, or none if it isn't advertised at all.
pub table padding(route: Route) -> Int? {
  :normal                => 0
  :plus_10               => 10
  :plus_20               => 20
  :plus_30               => 30
  :withdrawn or :toppled => none
}

// Traffic, in gigabits a second.
pub type Gbps = Int where it >= 0

// `delays` has the milliseconds to each site, or none for a site that the provider can't reach.
pub data Provider { demand: Gbps, delays: List<u16?> }

// How far away a site looks to a provider, or none if its traffic can't go there.
pub fn Provider.distance(self, routes: [Route], site: Size) -> Int? {
  // The other claims measure with this function, so these say what it gives without `padding`.
  claim (result is not none)
    == (site < min(routes.size, @delays.size)
      and @delays[site] is not none
      and routes[site] is not (:withdrawn | :toppled))

  claim if result is some(looks) and @delays[site] is some(real) {
    looks - real == match routes[site] {
      :plus_10 => 10
      :plus_20 => 20
      :plus_30 => 30
      else => 0
    }
  }

  delay = try (try @delays.get(site))
  Int(delay) + (try padding(try routes.get(site)))
}

// The site that gets all of a provider's traffic, or none if it's unserved.
pub fn Provider.landing(self, routes: [Route]) -> Size? {
  claim is_nearest(self, routes, result)

  // Traffic never goes to a site that's out of reach, withdrawn or toppled.
  claim if result is some(site) {
    site < routes.size
      and site < @delays.size
      and @delays[site] is not none
      and routes[site] != :withdrawn
      and routes[site] != :toppled
  }

  // Nobody is left unserved while a site that they can reach is advertised.
  claim every site in 0..min(routes.size, @delays.size) {
    result is not none or @delays[site] is none or routes[site] is :withdrawn | :toppled
  }

  var nearest: Size? = none, shortest = 0
  for site in 0..routes.size {
    invariant if nearest is some(best) { @distance(routes, best) == shortest }

    distance = @distance(routes, site) else continue
    if nearest is none or distance < shortest {
      nearest = site
      shortest = distance
    }
  }

  nearest
}

// A tie goes to the site that's listed first, so that just one answer is right.
pub spec fn is_nearest(provider: Provider, routes: [Route], landing: Size?) -> Bool {
  site = landing
    else return every other in 0..routes.size { provider.distance(routes, other) is none }
  shortest = provider.distance(routes, site) else return false
  every other in 0..routes.size {
    if provider.distance(routes, other) is some(distance) {
      shortest < distance or (shortest == distance and site <= other)
    }
  }
}

// The whole demand of the providers that land at a site, or that are unserved if it's none.
pub spec fn load_at(providers: [Provider], routes: [Route], site: Size?) -> Int {
  providers.sum(provider => if provider.landing(routes) == site { provider.demand } else { 0 })
}

// Where each provider lands, and what that adds up to at each site.
pub data Traffic { landings: List<Size?>, loads: List<Gbps>, unserved: Gbps }

pub fn route_traffic(providers: [Provider], routes: [Route]) -> Traffic {
  claim result.landings.size == providers.size and result.loads.size == routes.size
  claim every id, provider in providers { result.landings[id] == provider.landing(routes) }
  claim every site, load in result.loads { load == load_at(providers, routes, site) }
  claim result.unserved == load_at(providers, routes, none)

  // No traffic vanishes, and none is counted twice.
  claim result.loads.sum() + result.unserved == providers.sum(provider => provider.demand)

  var traffic = Traffic { landings: [], loads: List.filled(routes.size, 0), unserved: 0 }
  for provider in providers {
    landing = provider.landing(routes)
    traffic.landings.push(landing)
    match landing {
      some(site) => traffic.loads[site] += provider.demand
      none => traffic.unserved += provider.demand
    }
  }

  traffic
}
