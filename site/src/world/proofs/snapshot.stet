part of snapshot

pub proof fn atlas_is_in_order() {
  claim every id, isp in Isp.all { Int(isp) == id }
  claim every id, site in Site.all { Int(site) == id }
}

proof fn readings_add_up(isps: [IspReading], providers: [Provider], routes: [Route]) {
  require isps.size == providers.size
  require every id, reading in isps {
    reading.demand == providers[id].demand and id_of(reading.site) == providers[id].landing(routes)
  }

  claim isps.sum(reading => reading.demand) == providers.sum(provider => provider.demand)
  claim every site: Site? {
    demand_at(isps, site) == load_at(providers, routes, id_of(site))
  }
}

// `shows` leaves no figure open.
pub proof fn is_the_only_picture(
  one: Snapshot,
  other: Snapshot,
  conditions: Conditions,
  routes: [Route],
) {
  require shows(one, conditions, routes) and shows(other, conditions, routes)
  claim one == other
}
