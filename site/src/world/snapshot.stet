// The network at one moment, in the terms that the console shows it in.
import ../rules/cascade { Conditions }
import ../rules/health { Health }
import ../rules/routing { Provider, Route, route_traffic }
import ../rules/safety { lost }
import ./atlas { Isp, Site }

pub data SiteReading { key site: Site, route: Route, load: Int, capacity: Int, health: Health }

pub fn SiteReading.is_over(self) -> Bool { @load > @capacity }

// This rounds up, so that a site that's over its capacity never reads as 100%.
pub fn SiteReading.percent(self) -> Int? {
  if @capacity == 0 { none } else { (@load * 100).ceil_div(@capacity) }
}

pub fn SiteReading.fullness(self) -> Text {
  if @health is :withdrawn | :toppled { return @health.label }
  percent = @percent() else return "No capacity"
  "{percent}%"
}

// `site` is none if the provider is unserved. `fallback` is where it would go without that site.
pub data IspReading { key isp: Isp, demand: Int, site: Site?, fallback: Site? }

pub fn IspReading.delay(self) -> u16? { atlas.delay(@isp, try @site) }

pub data Snapshot { sites: List<SiteReading>, isps: List<IspReading>, demand: Int, lost: Int }

pub fn Snapshot.new(conditions: Conditions, routes: [Route]) -> Snapshot {
  traffic = route_traffic(conditions.providers, routes)
  sites = Site.all.map(site => {
    id = Int(site)
    (route, load, capacity) = (routes[id], traffic.loads[id], conditions.capacities[id])
    SiteReading { site, route, load, capacity, health: Health(route, load, capacity) }
  })

  isps = Isp.all.map(isp => {
    (provider, landing) = (conditions.providers[Int(isp)], traffic.landings[Int(isp)])
    fallback = next_choice(provider, routes, landing)
    IspReading { isp, demand: provider.demand, site: site_at(landing), fallback: site_at(fallback) }
  })

  Snapshot { sites, isps, demand: isps.sum(isp => isp.demand), lost: lost(conditions, traffic) }
}

pub fn Snapshot.of(self, site: Site) -> SiteReading { @sites[Int(site)] }

// The site that's furthest over its capacity, if any is.
pub fn Snapshot.most_urgent(self) -> SiteReading? {
  @sites
    .filter(reading => reading.is_over())
    .max_by(reading => reading.percent() else Int.max_value())
}

pub fn site_at(landing: Size?) -> Site? { landing.map(id => Site.all[id]) }

pub fn landing_text(site: Site?) -> Str { site?.title else "Unserved" }

fn next_choice(provider: Provider, routes: [Route], landing: Size?) -> Size? {
  var without: List<Route> = routes
  without[try landing] = :withdrawn
  provider.landing(without)
}
