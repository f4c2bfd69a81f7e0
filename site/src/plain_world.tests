// A slow and obvious model of First night at 01:00, written from the README, for page tests to
// compare with. It takes the atlas's places and the hour's demand, and none of the rules.
import ./world/atlas { Isp, Site }
import ./world/daylight { usual_demand }

// How much further away each advertised site looks. A site that isn't here takes no traffic.
pub data PlainWorld { extra_ms: Map<Site, Int> = Map.of(Site.all, site => (site, 0)) }

pub fn demand(isp: Isp) -> Int { usual_demand(isp, 60) }

pub fn capacity(site: Site) -> Int {
  if site == :brandmoor { 341 } else { site.capacity }
}

fn real_ms(isp: Isp, site: Site) -> Int {
  squared = (isp.x - site.x).pow(2) + (isp.y - site.y).pow(2)
  var ms = 0
  while (6 * ms + 3).pow(2) <= squared { ms += 1 }
  ms
}

pub fn PlainWorld.landing(self, isp: Isp) -> Site? {
  Site.all
    .filter(site => @extra_ms.has(site) and real_ms(isp, site) <= 65)
    .min_by(site => (real_ms(isp, site) + @extra_ms[site], Int(site)))
}

pub fn PlainWorld.lands_at(self, isp: Isp) -> Text { @landing(isp)?.title else "Unserved" }

pub fn PlainWorld.visitors(self, site: Site?) -> List<Isp> {
  Isp.all.filter(isp => @landing(isp) == site)
}

pub fn PlainWorld.load(self, site: Site?) -> Int { @visitors(site).sum(isp => demand(isp)) }

pub fn PlainWorld.percent(self, site: Site) -> Int { (@load(site) * 100).ceil_div(capacity(site)) }

pub fn PlainWorld.lost(self) -> Int {
  @load(none) + Site.all.sum(site => max(@load(site) - capacity(site), 0))
}

pub fn PlainWorld.falling(self) -> List<Site> { Site.all.filter(site => @percent(site) > 120) }

// The world before each wave, and then the settled one.
pub fn PlainWorld.stages(self) -> List<PlainWorld> {
  var stages: List<PlainWorld> = [copy self], world = copy self
  while not world.falling().is_empty() {
    for site in world.falling() { _ = world.extra_ms.swap_remove(site) }
    stages.push(copy world)
  }

  stages
}
