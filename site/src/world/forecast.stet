// A preview, in the terms that the console shows it in.
import ../rules/cascade { Conditions, after_waves, are_waves, topple }
import ../rules/network { Change, Network, with_changes }
import ../rules/preview { Jump, jumps_between, preview }
import ../rules/routing { Route }
import ./atlas { Isp, Site }
import ./snapshot { IspReading, SiteReading, Snapshot, id_of, shows, site_at }
import ./words { listed }

pub data Move { key isp: Isp, demand: Int, from: Site?, to: Site? }

// The network just before some sites topple together, and those sites.
pub data Wave { before: Snapshot, falling: List<SiteReading> }

pub data Forecast { now: Snapshot, waves: List<Wave>, settled: Snapshot, moves: List<Move> }

pub fn Forecast.new(network: Network, changes: [Change]) -> Forecast {
  spec promised = preview(network, changes)
  spec changed = with_changes(network.routes, changes)
  claim shows(result.now, network.conditions, network.routes)
  claim shows(result.settled, network.conditions, promised.routes)
  claim shows_waves(result.waves, network.conditions, changed, promised.waves)
  claim lists_moves(result.moves, result.now.isps, result.settled.isps)

  (conditions, ahead) = (network.conditions, preview(network, changes))
  (now, settled) = (Snapshot(conditions, network.routes), Snapshot(conditions, ahead.routes))
  waves = waves_of(conditions, with_changes(network.routes, changes), ahead.waves)
  Forecast { moves: moves_of(ahead.jumps, now.isps, settled.isps), now, waves, settled }
}

pub spec fn shows_waves(
  shown: [Wave],
  conditions: Conditions,
  routes: [Route],
  waves: [List<Size>],
) -> Bool {
  shown.size == waves.size and every at, wave in shown {
    shows_wave(wave, conditions, after_waves(routes, waves, at), waves[at])
  }
}

spec fn shows_wave(wave: Wave, conditions: Conditions, routes: [Route], sites: [Size]) -> Bool {
  routes.size == Site.all.size
    and shows(wave.before, conditions, routes)
    and wave.falling.size == sites.size
    and every at, site in sites {
      site < routes.size and wave.falling[at] == wave.before.sites[site]
    }
}

// The moves agree with the two pictures. They have every provider that moves, once, and no other.
pub spec fn lists_moves(moves: [Move], before: [IspReading], after: [IspReading]) -> Bool {
  before.size == after.size == Isp.all.size
    and (every move in moves {
      id = Int(move.isp)
      move.demand == before[id].demand
        and move.from == before[id].site
        and move.to == after[id].site
        and move.from != move.to
    })
    and (every id in 0..before.size {
      before[id].site == after[id].site or any move in moves { Int(move.isp) == id }
    })
    and every at in 1..moves.size { Int(moves[at - 1].isp) < Int(moves[at].isp) }
}

fn waves_of(conditions: Conditions, start: [Route], waves: [List<Size>]) -> List<Wave> {
  proved require are_waves(conditions, start, waves)
  claim shows_waves(result, conditions, start, waves)

  var routes: List<Route> = start, shown = List<Wave>()
  for at, sites in waves {
    invariant routes == after_waves(start, waves, at) and shown.size == at

    before = Snapshot(conditions, routes)
    shown.push(Wave { falling: sites.map(site => before.sites[site]), before })
    topple(conditions, edit routes, sites)
  }

  shown
}

fn moves_of(jumps: [Jump], before: [IspReading], after: [IspReading]) -> List<Move> {
  proved require before.size == after.size == Isp.all.size
  proved require every jump in jumps {
    jump.provider < before.size
      and jump.from != jump.to
      and jump.from == id_of(before[jump.provider].site)
      and jump.to == id_of(after[jump.provider].site)
  }

  proved require every id in 0..before.size {
    before[id].site == after[id].site or any jump in jumps { jump.provider == id }
  }

  proved require every at in 1..jumps.size { jumps[at - 1].provider < jumps[at].provider }
  claim lists_moves(result, before, after)

  proof snapshot.atlas_is_in_order()
  jumps.map(jump => Move {
    isp: Isp.all[jump.provider],
    demand: before[jump.provider].demand,
    from: site_at(jump.from),
    to: site_at(jump.to),
  })
}

// The network after the first `count` waves.
pub fn Forecast.after(self, count: Size) -> Snapshot {
  if count < @waves.size { @waves[count].before } else { @settled }
}

// Who has jumped where by then.
pub fn Forecast.moves_after(self, count: Size) -> List<Move> {
  require @now.isps.size == @after(count).isps.size == Isp.all.size
  claim lists_moves(result, @now.isps, @after(count).isps)

  later = @after(count).isps
  moves_of(jumps_between(landings_of(@now.isps), landings_of(later)), @now.isps, later)
}

fn landings_of(isps: [IspReading]) -> List<Size?> {
  isps.map(reading => reading.site.map(site => Size(Int(site))))
}

pub fn Forecast.fallen(self) -> List<Site> {
  @waves.flat_map(wave => wave.falling.map(reading => reading.site))
}

pub fn Forecast.is_lossless(self) -> Bool { @waves.is_empty() and @settled.lost == 0 }

pub type Tone = success | warning | danger

pub data Verdict { tone: Tone, text: Text }

// The worst that the changes would do, in a sentence.
pub fn Forecast.verdict(self) -> Verdict {
  spec is_dire = not @waves.is_empty() or any reading in @settled.isps { reading.site is none }
  spec has_room = every reading in @settled.sites { reading.load <= reading.capacity }
  claim (result.tone == :danger) == is_dire
  claim (result.tone == :success) == (has_room and not is_dire)

  unserved = @settled.isps.count(reading => reading.site is none)
  stranded = "{unserved.with_noun("provider", "providers")} would be unserved."
  if not @waves.is_empty() {
    toppled = "{listed(@fallen())} would topple."
    return Verdict {
      tone: :danger,
      text: if unserved > 0 { "{toppled} {stranded}" } else { toppled },
    }
  }

  if unserved > 0 { return Verdict { tone: :danger, text: stranded } }
  over = @settled.sites.filter(reading => reading.is_over()).map(reading => reading.site)
  pushed = over.filter(site => not @now.of(site).is_over())
  if not pushed.is_empty() {
    return Verdict { tone: :warning, text: "{listed(pushed)} would be pushed over capacity." }
  }

  if not over.is_empty() {
    return Verdict { tone: :warning, text: "{listed(over)} would still be over capacity." }
  }

  Verdict { tone: :success, text: "Every provider is served, and every site has room." }
}
