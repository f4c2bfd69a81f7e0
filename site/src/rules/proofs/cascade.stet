part of cascade

// A provider stays at a site that's still standing, whichever others topple.
proof fn provider_stays(provider: Provider, later: [Route], earlier: [Route], site: Size) {
  require follows(later, earlier) and site < later.size and later[site] == earlier[site]
  claim if provider.landing(earlier) == site { provider.landing(later) == site }
}

// So a cascade only ever adds to the load of a site that's still standing.
proof fn load_only_grows(providers: [Provider], later: [Route], earlier: [Route], site: Size) {
  require follows(later, earlier) and site < later.size and later[site] == earlier[site]
  claim load_at(providers, earlier, site) <= load_at(providers, later, site)

  prove every provider in providers {
    if provider.landing(earlier) == site { provider.landing(later) == site }
  } by {
    provider_stays(provider, later, earlier, site)
  }
}

proof fn silent_site_is_empty(providers: [Provider], routes: [Route], site: Size) {
  require site < routes.size and padding(routes[site]) is none
  claim load_at(providers, routes, site) == 0
}

// An overwhelmed site would be just as overwhelmed in any ending that spared it.
proof fn toppling_is_inevitable(conditions: Conditions, later: [Route], earlier: [Route]) {
  require later.size == earlier.size
  require every site in 0..later.size {
    later[site] == earlier[site]
      or (later[site] == :toppled and is_overwhelmed(conditions, earlier, site))
  }

  claim is_inevitable(conditions, later, earlier)

  prove every site in 0..later.size {
    if padding(earlier[site]) is none { load_at(conditions.providers, earlier, site) == 0 }
  } by {
    if padding(earlier[site]) is none { silent_site_is_empty(conditions.providers, earlier, site) }
  }

  prove every ending: List<Route> {
    if follows(ending, earlier) and is_stable(conditions, ending) { follows(ending, later) }
  } by {
    prove every site in 0..later.size {
      if ending[site] == earlier[site] { not is_overwhelmed(conditions, earlier, site) }
    } by {
      load_only_grows(conditions.providers, ending, earlier, site)
    }
  }
}
