part of cascade

// A provider stays at a site that's still standing, whichever others topple. So a cascade only ever
// adds to that site's load.
proof fn load_only_grows(providers: [Provider], later: [Route], earlier: [Route], site: Size) {
  require follows(later, earlier) and site < later.size and later[site] == earlier[site]
  claim load_at(providers, earlier, site) <= load_at(providers, later, site)
}

pub proof fn stay_overwhelmed(conditions: Conditions, later: [Route], earlier: [Route]) {
  require follows(later, earlier)
  claim every site in 0..later.size {
    if later[site] == earlier[site] and is_overwhelmed(conditions, earlier, site) {
      is_overwhelmed(conditions, later, site)
    }
  }
}

// An overwhelmed site would be just as overwhelmed in any ending that spared it.
proof fn toppling_is_inevitable(conditions: Conditions, later: [Route], earlier: [Route]) {
  require later.size == earlier.size
  require every site in 0..later.size {
    later[site] == earlier[site]
      or (later[site] == :toppled and is_overwhelmed(conditions, earlier, site))
  }

  claim is_inevitable(conditions, later, earlier)

  prove every ending: List<Route> {
    if follows(ending, earlier) and is_stable(conditions, ending) { follows(ending, later) }
  } by {
    prove every site in 0..later.size {
      if ending[site] == earlier[site] { not is_overwhelmed(conditions, earlier, site) }
    } by {
      load_only_grows(conditions.providers, ending, earlier, site)
    }
  }
}

// The measure by which a cascade is known to end.
spec fn standing(routes: [Route]) -> Int { routes.count(route => route != :toppled) }

proof fn fewer_stand(later: [Route], earlier: [Route], site: Size) {
  require follows(later, earlier) and site < later.size and later[site] != earlier[site]
  claim standing(later) < standing(earlier)
}

// A new wave leaves the earlier ones as they were.
proof fn one_more_wave(
  conditions: Conditions,
  routes: [Route],
  waves: [List<Size>],
  wave: List<Size>,
) {
  require are_waves(conditions, routes, waves)
  require is_wave(conditions, after_waves(routes, waves, waves.size), wave)
  claim are_waves(conditions, routes, waves + [wave])
  claim every site in 0..routes.size {
    is_in_waves(waves + [wave], waves.size + 1, site)
      == (wave.has(site) or is_in_waves(waves, waves.size, site))
  }

  prove every count in 0..=waves.size {
    after_waves(routes, waves + [wave], count) == after_waves(routes, waves, count)
  }
}
