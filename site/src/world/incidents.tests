import ../rules/network { Network }
import ../rules/routing { Route }
import ./daylight { clock_text, day }

expect clock_text(19 * 60 + 5) == "19:05"
expect clock_text(day + 30) == "00:30"

test "a provider peaks at nine in its own evening, which comes sooner in the east" {
  // Taiga is 100 units east of the middle, so its clock is two hours ahead.
  expect usual_demand(:taiga, 19 * 60) == 100
  expect usual_demand(:taiga, 2 * 60) == 35
  expect usual_demand(:taiga, 21 * 60 + 30) == 73
}

test "every provider can reach a site, and the remotest can reach only a few" {
  expect delays.all(row => row.any(delay => delay is not none))
  expect Site.all.filter(site => atlas.delay(:faraway, site) is not none)
    == [Site.halcyon, Site.solano, Site.tamarind]
}

test "a provider can reach a site that's exactly 65 ms away, and lands there if it has to" {
  austral = conditions_at(0, []).providers[Int(Isp.austral)]
  only_halcyon = Site.all.map(site => if site == :halcyon { Route.normal } else { Route.withdrawn })
  expect atlas.delay(:austral, :halcyon) == 65
  expect austral.landing(only_halcyon) == Int(Site.halcyon)
}

// A millisecond is six units of the map, to the nearest, so 65 ms ends just short of 393 units.
test "the network is given the right delay from every provider to every site" {
  providers = conditions_at(0, []).providers
  expect providers.size == 46 and providers.all(provider => provider.delays.size == 12)
  for isp in Isp.all {
    for site in Site.all {
      squared = (isp.x - site.x).pow(2) + (isp.y - site.y).pow(2)
      match providers[Int(isp)].delays[Int(site)] {
        some(ms) =>
          expect ms <= 65 and (6 * Int(ms) - 3).pow(2) <= squared < (6 * Int(ms) + 3).pow(2)
        none => expect squared >= 393 * 393
      }
    }
  }
}

test "on a day with no incidents, no site is ever more than 90% full" {
  for minute in 0..day by 5 {
    network = Network(conditions_at(minute, []))
    for site, load in network.traffic().loads { expect load * 100 <= Site.all[site].capacity * 90 }
  }
}

test "outages compound, and last up to their final minute" {
  incidents = [
    Incident { site: :karsk, trouble: :outage(50), from: 10, until: 30, cause: "" },
    Incident { site: :karsk, trouble: :outage(25), from: 20, until: 40, cause: "" },
  ]
  capacities =
    [9, 10, 20, 30, 40].map(at => conditions_at(at, incidents).capacities[Int(Site.karsk)])
  expect capacities == [640, 320, 240, 480, 640]
}

test "a surge reaches only the providers round its site" {
  surge = Incident { site: :karsk, trouble: :surge(50), from: 0, until: day, cause: "" }
  providers = conditions_at(19 * 60, [surge]).providers
  expect providers[Int(Isp.taiga)].demand == 150
  expect providers[Int(Isp.hanse)].demand == usual_demand(:hanse, 19 * 60)
}
