part of cascade

// A provider stays at a site that's still standing, whichever others topple. So a cascade only ever
// adds to that site's load.
proof fn load_only_grows(providers: [Provider], later: [Route], earlier: [Route], site: Size) {
  require follows(later, earlier) and site < later.size and later[site] == earlier[site]
  claim load_at(providers, earlier, site) <= load_at(providers, later, site)
}

// An overwhelmed site would be just as overwhelmed in any ending that spared it.
proof fn toppling_is_inevitable(conditions: Conditions, later: [Route], earlier: [Route]) {
  require later.size == earlier.size
  require every site in 0..later.size {
    later[site] == earlier[site]
      or (later[site] == :toppled and is_overwhelmed(conditions, earlier, site))
  }

  claim is_inevitable(conditions, later, earlier)

  prove every ending: List<Route> {
    if follows(ending, earlier) and is_stable(conditions, ending) { follows(ending, later) }
  } by {
    prove every site in 0..later.size {
      if ending[site] == earlier[site] { not is_overwhelmed(conditions, earlier, site) }
    } by {
      load_only_grows(conditions.providers, ending, earlier, site)
    }
  }
}
