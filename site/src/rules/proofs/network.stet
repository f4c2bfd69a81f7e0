part of network

// The network has run for `steps` since it had the routes `start`, and hasn't fallen behind their
// cascade: each wave's fuses were lit no later than one whole fuse after those of the wave before.
pub spec fn keeps_pace(network: Network, start: [Route], waves: [List<Size>], steps: Int) -> Bool {
  are_waves(network.conditions, start, waves)
    and is_inevitable(network.conditions, network.routes, start)
    and every at, wave in waves {
      every site in wave {
        network.routes[site] == :toppled or network.strains[site] >= steps - fuse_steps * at
      }
    }
}

// Once the earlier waves are down, each site of the next is overwhelmed, whichever others have
// fallen early.
pub proof fn step_keeps_pace(
  later: Network,
  earlier: Network,
  start: [Route],
  waves: [List<Size>],
  steps: Int,
) {
  require keeps_pace(earlier, start, waves, steps)
  require is_one_step(later, earlier) and identical(later.conditions, earlier.conditions)
  claim keeps_pace(later, start, waves, steps + 1)

  prove every at, wave in waves {
    if steps >= fuse_steps * at {
      every site in wave {
        earlier.routes[site] == :toppled or is_overwhelmed(earlier.conditions, earlier.routes, site)
      }
    }
  } by {
    cascade.stay_overwhelmed(earlier.conditions, earlier.routes, after_waves(start, waves, at))
  }
}

// A network that has kept pace with every wave has nowhere further to fall.
pub proof fn arrives(network: Network, start: [Route], waves: [List<Size>], steps: Int) {
  require keeps_pace(network, start, waves, steps)
  require is_stable(network.conditions, after_waves(start, waves, waves.size))
  claim if steps >= fuse_steps * waves.size {
    network.routes == after_waves(start, waves, waves.size)
  }
}

// Changes to different sites can be made in two lots or in one.
pub proof fn changes_add_up(routes: [Route], first: [Change], second: [Change], both: [Change]) {
  require both == first + second and both.all_distinct(change => change.site)
  claim with_changes(routes, both) == with_changes(with_changes(routes, first), second)
}
