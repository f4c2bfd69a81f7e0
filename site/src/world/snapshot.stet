// The network at one moment, in the terms that the console shows it in.
import ../rules/cascade { Conditions }
import ../rules/health { Health }
import ../rules/routing { Provider, Route, is_nearest, load_at, route_traffic }
import ../rules/safety { lost_in }
import ./atlas { Isp, Site }

part proofs/snapshot

pub data SiteReading { key site: Site, route: Route, load: Int, capacity: Int, health: Health }

pub fn SiteReading.is_over(self) -> Bool { @load > @capacity }

// This rounds up, so that a site that's over its capacity never reads as 100%.
pub fn SiteReading.percent(self) -> Int? {
  if @capacity == 0 { none } else { (@load * 100).ceil_div(@capacity) }
}

// The percentage to rank or draw a site by. With no capacity, any load at all is the worst there
// is.
pub fn SiteReading.pressure(self) -> Int {
  @percent() else (if @load > 0 { Int.max_value() } else { 0 })
}

pub fn SiteReading.fullness(self) -> Text {
  if @health is :withdrawn | :toppled { return @health.label }
  percent = @percent() else return "No capacity"
  "{percent}%"
}

// `site` is none if the provider is unserved. `fallback` is where it would go without that site.
pub data IspReading { key isp: Isp, demand: Int, site: Site?, fallback: Site? }

pub fn IspReading.delay(self) -> u16? { atlas.delay(@isp, try @site) }

pub data Snapshot { sites: List<SiteReading>, isps: List<IspReading>, demand: Int, lost: Int }

pub fn Snapshot.new(conditions: Conditions, routes: [Route]) -> Snapshot {
  require routes.size == Site.all.size and conditions.capacities.size == Site.all.size
  require conditions.providers.size == Isp.all.size
  claim shows(result, conditions, routes)

  // Each site's load is the whole demand of the providers that are shown landing there.
  claim every reading in result.sites { reading.load == demand_at(result.isps, reading.site) }

  // No traffic is missing from the figures, and none is in them twice.
  claim result.demand == result.sites.sum(reading => reading.load) + demand_at(result.isps, none)

  traffic = route_traffic(conditions.providers, routes)
  sites = Site.all.map(site => {
    id = Int(site)
    (route, load, capacity) = (routes[id], traffic.loads[id], conditions.capacities[id])
    SiteReading { site, route, load, capacity, health: Health(route, load, capacity) }
  })

  isps = Isp.all.map(isp => {
    (provider, landing) = (conditions.providers[Int(isp)], traffic.landings[Int(isp)])
    fallback = next_choice(provider, routes, landing)
    IspReading { isp, demand: provider.demand, site: site_at(landing), fallback: site_at(fallback) }
  })

  proof atlas_is_in_order()
  prove every id, reading in isps { Int(reading.isp) == id }
  prove every id, reading in isps { reading.demand == conditions.providers[id].demand }
  prove every id, reading in isps {
    id_of(reading.site) == conditions.providers[id].landing(routes)
  }

  proof readings_add_up(isps, conditions.providers, routes)
  prove sites.sum(reading => reading.load) == traffic.loads.sum()
  Snapshot { sites, isps, demand: isps.sum(isp => isp.demand), lost: lost_in(conditions, traffic) }
}

// Every site and every provider is listed once, in the atlas's order, with its true figures.
pub spec fn shows(snapshot: Snapshot, conditions: Conditions, routes: [Route]) -> Bool {
  (providers, capacities) = (conditions.providers, conditions.capacities)
  snapshot.sites.size == routes.size == capacities.size
    and snapshot.isps.size == providers.size
    and (every id, reading in snapshot.sites {
      Int(reading.site) == id
        and reading.route == routes[id]
        and reading.load == load_at(providers, routes, id)
        and reading.capacity == capacities[id]
        and reading.health == Health(routes[id], reading.load, reading.capacity)
    })
    and (every id, reading in snapshot.isps {
      Int(reading.isp) == id
        and reading.demand == providers[id].demand
        and id_of(reading.site) == providers[id].landing(routes)
        and id_of(reading.fallback) == next_choice(providers[id], routes, id_of(reading.site))
    })
    and snapshot.demand == providers.sum(provider => provider.demand)
    and snapshot.lost
      == load_at(providers, routes, none)
        + snapshot.sites.sum(reading => max(reading.load - reading.capacity, 0))
}

pub spec fn id_of(site: Site?) -> Size? {
  if site is some(it) { Size(Int(it)) } else { none }
}

spec fn demand_at(isps: [IspReading], site: Site?) -> Int {
  isps.sum(reading => if reading.site == site { reading.demand } else { 0 })
}

pub fn Snapshot.of(self, site: Site) -> SiteReading { @sites[Int(site)] }

// The site that's furthest over its capacity, if any is.
pub fn Snapshot.most_urgent(self) -> SiteReading? {
  @sites.filter(reading => reading.is_over()).max_by(reading => reading.pressure())
}

pub fn site_at(landing: Size?) -> Site? { landing.map(id => Site.all[id]) }

pub fn landing_text(site: Site?) -> Str { site?.title else "Unserved" }

fn next_choice(provider: Provider, routes: [Route], landing: Size?) -> Size? {
  claim match landing {
    some(site) => is_nearest(provider, routes.with_item_at(site, :withdrawn), result)
    none => result is none
  }

  var without: List<Route> = routes
  without[try landing] = :withdrawn
  provider.landing(without)
}
