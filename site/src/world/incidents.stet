// What goes wrong, and the conditions that the network faces as a result.
import ../rules/cascade { Conditions }
import ../rules/routing { Gbps, Provider }
import ./atlas { Isp, Site }
import ./daylight { usual_demand }

pub type Percent = Int where 0 <= it <= 100

// A surge adds to the demand of every provider that's usually served by the site.
pub type Trouble = outage(lost: Percent) | surge(extra: Percent)

// It lasts from the minute `from` up to the minute `until`.
pub data Incident { site: Site, trouble: Trouble, from: Int, until: Int, cause: Text }

pub fn Incident.is_active(self, minute: Int) -> Bool { @from <= minute < @until }

const delays: List<List<u16?>> = Isp.all.map(isp => Site.all.map(site => atlas.delay(isp, site)))

// The site where each provider lands while every route is normal.
pub const homes: List<Site> = Isp.all.map(isp => {
  Site.all.min_by(site => atlas.delay(isp, site) else u16.max_value()) else panic("no sites")
})

pub fn conditions_at(minute: Int, incidents: [Incident]) -> Conditions {
  active = incidents.filter(incident => incident.is_active(minute))
  Conditions {
    providers: Isp.all.map(isp => Provider {
      demand: demand(isp, minute, active),
      delays: copy delays[Int(isp)],
    }),
    capacities: Site.all.map(site => capacity(site, active)),
  }
}

pub fn demand(isp: Isp, minute: Int, active: [Incident]) -> Gbps {
  var gbps = usual_demand(isp, minute)
  for incident in active {
    if incident.site == homes[Int(isp)] and incident.trouble is :surge(extra) {
      gbps += gbps * extra / 100
    }
  }

  gbps
}

// Each outage takes its share of what the others have left.
fn capacity(site: Site, active: [Incident]) -> Gbps {
  var gbps = site.capacity
  for incident in active {
    if incident.site == site and incident.trouble is :outage(lost) { gbps -= gbps * lost / 100 }
  }

  gbps
}
