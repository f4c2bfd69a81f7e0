// The running network. Unlike `settle`, it takes its time: each site topples on its own fuse.
import ./cascade {
  Conditions, after_waves, are_waves, follows, is_inevitable, is_overwhelmed, is_stable,
  overwhelmed_sites,
}
import ./routing { Route, Traffic, load_at, route_traffic }

part proofs/network

// An overwhelmed site lasts for this many steps in a row.
pub const fuse_steps = 6

pub type Choice = Route where it != :toppled

// Every route that an operator can choose, with the gentlest first.
pub const choices: List<Choice> = [:normal, :plus_10, :plus_20, :plus_30, :withdrawn]

// Choosing any route for a toppled site also restarts it.
pub data Change { site: Size, route: Choice }

// A later change to a site replaces an earlier one, and a site that doesn't exist is ignored.
pub fn with_changes(routes: [Route], changes: [Change]) -> List<Route> {
  claim result.size == routes.size
  claim every site in 0..routes.size {
    if changes.all(change => change.site != site) { result[site] == routes[site] }
  }

  claim every site in 0..routes.size { result[site] != :toppled or routes[site] == :toppled }
  claim every at, change in changes {
    is_last = every later in at + 1..changes.size { changes[later].site != change.site }
    if is_last and change.site < routes.size { result[change.site] == change.route }
  }

  var changed: List<Route> = routes
  for change in changes {
    if change.site < changed.size { changed[change.site] = change.route }
  }

  changed
}

pub type Network {
  pub readonly conditions: Conditions,
  pub readonly routes: List<Route>,
  // For how many steps in a row each site has been overwhelmed.
  pub readonly strains: List<Int>,
}
  claim @routes.size == @conditions.capacities.size and @strains.size == @routes.size
  claim every strain in @strains { 0 <= strain < fuse_steps }

pub fn Network.new(conditions: Conditions) -> Network {
  claim identical(result.conditions, conditions)
  claim every route in result.routes { route == :normal }
  claim every strain in result.strains { strain == 0 }

  sites = conditions.capacities.size
  Network { conditions, routes: List.filled(sites, Route.normal), strains: List.filled(sites, 0) }
}

// Nothing stores where traffic lands, so it can never be out of step with the routes.
pub fn Network.traffic(self) -> Traffic {
  claim result.landings.size == @conditions.providers.size and result.loads.size == @routes.size
  claim every id, provider in @conditions.providers {
    result.landings[id] == provider.landing(@routes)
  }

  claim every site, load in result.loads { load == load_at(@conditions.providers, @routes, site) }
  claim result.unserved == load_at(@conditions.providers, @routes, none)

  route_traffic(@conditions.providers, @routes)
}

// The traffic straight after some changes, before anything has had time to topple.
pub fn Network.traffic_after(self, changes: [Change]) -> Traffic {
  route_traffic(@conditions.providers, with_changes(@routes, changes))
}

pub fn Network.is_settled(self) -> Bool {
  claim result == is_stable(@conditions, @routes)

  overwhelmed_sites(@conditions, @routes).is_empty()
}

pub fn Network.face(edit self, conditions: Conditions) {
  require conditions.capacities.size == @routes.size
  claim identical(self, Network { ..old self, conditions })

  @conditions = conditions
}

pub fn Network.apply(edit self, changes: [Change]) {
  claim @routes == with_changes(old @routes, changes)
  claim identical(@conditions, old @conditions) and @strains == old @strains

  @routes = with_changes(@routes, changes)
}

// Burns the fuse of each overwhelmed site, and returns the sites that topple.
pub fn Network.step(edit self) -> ignorable List<Size> {
  claim identical(@conditions, old @conditions)
  claim is_one_step(self, old self)
  claim every site in 0..@routes.size { result.has(site) == (@routes[site] != (old @routes)[site]) }

  overwhelmed = overwhelmed_sites(@conditions, @routes)
  var fallen = List<Size>()
  for site in 0..@strains.size {
    // The fuses before `site` have burnt, and the rest haven't. This spares the prover a long
    // search.
    invariant @strains.size == @routes.size
    invariant every later in site..@strains.size { @strains[later] == (old @strains)[later] }
    invariant every down in fallen { down < site and overwhelmed.has(down) }
    invariant every done in 0..site {
      strain = if overwhelmed.has(done) { (old @strains)[done] + 1 } else { 0 }
      fallen.has(done) == (strain >= fuse_steps)
        and @strains[done] == if strain >= fuse_steps { 0 } else { strain }
    }

    @strains[site] = if overwhelmed.has(site) { @strains[site] + 1 } else { 0 }
    if @strains[site] >= fuse_steps {
      @strains[site] = 0
      fallen.push(site)
    }
  }

  cascade.topple(@conditions, edit @routes, fallen)
  fallen
}

// A site topples exactly when it has been overwhelmed for its whole fuse. This leaves out the
// conditions that `later` faces, since the day may have moved on.
pub spec fn is_one_step(later: Network, earlier: Network) -> Bool {
  is_inevitable(earlier.conditions, later.routes, earlier.routes)
    and every site in 0..later.routes.size {
      is_burning = is_overwhelmed(earlier.conditions, earlier.routes, site)
      strain = if is_burning { earlier.strains[site] + 1 } else { 0 }
      if strain >= fuse_steps {
        later.routes[site] == :toppled and later.strains[site] == 0
      } else {
        later.routes[site] == earlier.routes[site] and later.strains[site] == strain
      }
    }
}
