// A preview, in the terms that the console shows it in.
import ../rules/network { Change, Network, with_changes }
import ../rules/preview { preview }
import ./atlas { Isp, Site }
import ./snapshot { SiteReading, Snapshot, site_at }
import ./words { listed }

pub data Move { key isp: Isp, demand: Int, from: Site?, to: Site? }

// The network just before some sites topple together, and those sites.
pub data Wave { before: Snapshot, falling: List<SiteReading> }

pub data Forecast { now: Snapshot, waves: List<Wave>, settled: Snapshot, moves: List<Move> }

pub fn Forecast.new(network: Network, changes: [Change]) -> Forecast {
  (conditions, ahead) = (network.conditions, preview(network, changes))
  var routes = with_changes(network.routes, changes), waves = List<Wave>()
  for sites in ahead.waves {
    before = Snapshot(conditions, routes)
    waves.push(Wave { falling: sites.map(site => before.sites[site]), before })
    for site in sites { routes[site] = :toppled }
  }

  Forecast {
    now: Snapshot(conditions, network.routes),
    waves,
    settled: Snapshot(conditions, ahead.routes),
    moves: ahead.jumps.map(jump => Move {
      isp: Isp.all[jump.provider],
      demand: conditions.providers[jump.provider].demand,
      from: site_at(jump.from),
      to: site_at(jump.to),
    }),
  }
}

// The network after the first `count` waves.
pub fn Forecast.after(self, count: Size) -> Snapshot {
  if count < @waves.size { @waves[count].before } else { @settled }
}

pub fn Forecast.fallen(self) -> List<Site> {
  @waves.flat_map(wave => wave.falling.map(reading => reading.site))
}

pub type Tone = success | warning | danger

pub data Verdict { tone: Tone, text: Text }

// The worst that the changes would do, in a sentence.
pub fn Forecast.verdict(self) -> Verdict {
  unserved = @settled.isps.count(reading => reading.site is none)
  stranded = "{unserved.with_noun("provider", "providers")} would be unserved."
  if not @waves.is_empty() {
    toppled = "{listed(@fallen())} would topple."
    return Verdict {
      tone: :danger,
      text: if unserved > 0 { "{toppled} {stranded}" } else { toppled },
    }
  }

  if unserved > 0 { return Verdict { tone: :danger, text: stranded } }
  over = @settled.sites.filter(reading => reading.is_over()).map(reading => reading.site)
  pushed = over.filter(site => not @now.of(site).is_over())
  if not pushed.is_empty() {
    return Verdict { tone: :warning, text: "{listed(pushed)} would be pushed over capacity." }
  }

  if not over.is_empty() {
    return Verdict { tone: :warning, text: "{listed(over)} would still be over capacity." }
  }

  Verdict { tone: :success, text: "Every provider is served, and every site has room." }
}
