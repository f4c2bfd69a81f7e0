// What a set of changes would do, once every site that's going to topple has toppled.
import ./cascade { after_waves, are_waves, is_inevitable, is_stable, settle }
import ./network { Change, Network, with_changes }
import ./routing { Route, Traffic, route_traffic }

// None stands for being unserved.
pub data Jump { key provider: Size, from: Size?, to: Size? }

pub data Preview {
  routes: List<Route>,
  waves: List<List<Size>>,
  traffic: Traffic,
  jumps: List<Jump>,
}

pub fn preview(network: Network, changes: [Change]) -> Preview {
  spec providers = network.conditions.providers
  spec changed = with_changes(network.routes, changes)
  claim is_stable(network.conditions, result.routes)
  claim is_inevitable(network.conditions, result.routes, changed)
  claim are_waves(network.conditions, changed, result.waves)
  claim result.routes == after_waves(changed, result.waves, result.waves.size)
  claim result.waves.size <= changed.size
  claim result.traffic == route_traffic(providers, result.routes)
  claim result.jumps == jumps_between(network.traffic().landings, result.traffic.landings)

  // No site falls unannounced, none is announced and then spared, and none is in two waves.
  claim every site in 0..changed.size {
    (result.routes[site] != changed[site]) == any wave in result.waves { wave.has(site) }
  }

  claim every at, wave in result.waves {
    every earlier in 0..at {
      every site in wave { not result.waves[earlier].has(site) }
    }
  }

  ending = settle(network.conditions, with_changes(network.routes, changes))
  traffic = route_traffic(network.conditions.providers, ending.routes)
  jumps = jumps_between(network.traffic().landings, traffic.landings)
  Preview { routes: ending.routes, waves: ending.waves, traffic, jumps }
}

// Lists every provider that moves, and no other.
pub fn jumps_between(before: [Size?], after: [Size?]) -> List<Jump> {
  require before.size == after.size
  claim every jump in result {
    jump.provider < before.size
      and jump.from == before[jump.provider]
      and jump.to == after[jump.provider]
      and jump.from != jump.to
  }

  claim every provider in 0..before.size {
    if before[provider] != after[provider] {
      result.has(Jump { provider, from: before[provider], to: after[provider] })
    }
  }

  claim every at in 1..result.size { result[at - 1].provider < result[at].provider }

  var jumps = List<Jump>()
  for provider, from in before {
    to = after[provider]
    if from != to { jumps.push(Jump { provider, from, to }) }
  }

  jumps
}
