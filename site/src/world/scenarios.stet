// The days that an operator can be given. Each lasts for 24 hours from its start.
import random
import ./atlas { Site }
import ./daylight { day, local_minute }
import ./incidents { Incident, Percent }

pub table Scenario | title: Str     | start_hour: Int | summary: Str {
  first_night      | "First night"  | 1               | "Three sites lose capacity, one at a time."
  cup_final        | "Cup final"    | 11              | "Nothing breaks, but the whole world wants the same stream."
  bad_firmware     | "Bad firmware" | 12              | "A faulty update follows the evening from site to site."
  storm_season     | "Storm season" | 10              | "Whole sites go dark, and their neighbors have little to spare."
  surprise         | "Surprise me"  | 9               | "Six incidents, which are different every time."
  quiet_day        | "Quiet day"    | 15              | "Nothing goes wrong until you break it yourself."
}

pub fn Scenario.start(self) -> Int { @start_hour * 60 }

// Hours past 24 are on the next day. Only a surprise depends on the seed.
pub fn Scenario.incidents(self, seed: u64) -> List<Incident> {
  match self {
    :first_night => [
      outage(:brandmoor, 45, 1, 6, "A row of racks overheats"),
      outage(:meridew, 45, 13, 18, "A digger cuts a fiber"),
      outage(:vesper, 35, 21, 24, "A power feed fails"),
    ]
    :cup_final => [
      surge(:ishiro, 45, 11, 15, "The opening match kicks off"),
      surge(:karsk, 45, 17, 20, "The semifinal goes to penalties"),
      surge(:zanbar, 45, 20, 23, "The home side takes the lead"),
      surge(:tamarind, 55, 24, 28, "The final begins"),
    ]
    :bad_firmware => [
      outage(:lumen, 35, 12, 16, "The update crashes a router"),
      outage(:meridew, 35, 15, 19, "The update spreads"),
      outage(:karsk, 35, 17, 21, "The update spreads"),
      outage(:vesper, 35, 20, 24, "The update spreads"),
      outage(:tamarind, 35, 23, 27, "The update spreads"),
      outage(:brandmoor, 35, 25, 29, "The update spreads"),
      outage(:halcyon, 35, 28, 32, "The update reaches its last site"),
    ]
    :storm_season => [
      outage(:oriel, 70, 10, 15, "A cyclone makes landfall"),
      outage(:meridew, 50, 14, 18, "The river floods the basement"),
      outage(:norhaven, 100, 19, 23, "An ice storm takes down the grid"),
      outage(:solano, 90, 24, 29, "A hurricane tears off the roof"),
      outage(:halcyon, 40, 26, 31, "Lightning hits the substation"),
    ]
    :surprise => surprises(@start(), seed)
    :quiet_day => []
  }
}

fn outage(site: Site, lost: Percent, from_hour: Int, until_hour: Int, cause: Str) -> Incident {
  Incident { site, trouble: :outage(lost), from: from_hour * 60, until: until_hour * 60, cause }
}

fn surge(site: Site, extra: Percent, from_hour: Int, until_hour: Int, cause: Str) -> Incident {
  Incident { site, trouble: :surge(extra), from: from_hour * 60, until: until_hour * 60, cause }
}

const outage_causes = ["A generator stalls", "A switch catches fire", "A ship's anchor drags"]
const surge_causes = ["A game ships a huge patch", "A finale airs", "A comet is live on camera"]

// Each strikes a different site in its own evening, when it has the least to spare.
fn surprises(start: Int, seed: u64) -> List<Incident> {
  var rng = random.new(seed), sites: List<Site> = Site.all, found = List<Incident>()
  rng.shuffle(edit sites)
  for site in sites[..6] {
    local_hour = 17 + rng.below(4)
    hour = (start + (local_hour * 60 - local_minute(site.x, start)).floor_mod(day)) / 60
    (share, until) = (30 + 5 * rng.below(6), hour + 3 + rng.below(3))
    found.push(
      if rng.below(3) == 0 {
        surge(site, share, hour, until, surge_causes[rng.below(surge_causes.size)])
      } else {
        outage(site, share, hour, until, outage_causes[rng.below(outage_causes.size)])
      }
    )
  }

  found.sorted_by(incident => incident.from)
}
