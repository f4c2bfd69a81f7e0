// The running network. Unlike `settle`, it takes its time: each site topples on its own fuse.
import ./cascade {
  Conditions, follows, is_inevitable, is_overwhelmed, is_stable, overwhelmed_sites,
}
import ./routing { Route, Traffic, route_traffic }

// An overwhelmed site lasts for this many steps in a row.
pub const fuse_steps = 6

pub type Choice = Route where it != :toppled

// Choosing any route for a toppled site also restarts it.
pub data Change { site: Size, route: Choice }

// A later change to a site replaces an earlier one, and a site that doesn't exist is ignored.
pub fn with_changes(routes: [Route], changes: [Change]) -> List<Route> {
  claim result.size == routes.size
  claim every site in 0..routes.size {
    if changes.all(change => change.site != site) { result[site] == routes[site] }
  }

  claim every site in 0..routes.size { result[site] != :toppled or routes[site] == :toppled }
  claim every at, change in changes {
    is_last = every later in at + 1..changes.size { changes[later].site != change.site }
    if is_last and change.site < routes.size { result[change.site] == change.route }
  }

  var changed: List<Route> = routes
  for change in changes {
    if change.site < changed.size { changed[change.site] = change.route }
  }

  changed
}

pub type Network {
  pub readonly conditions: Conditions,
  pub readonly routes: List<Route>,
  // For how many steps in a row each site has been overwhelmed.
  pub readonly strains: List<Int>,
}
  claim @routes.size == @conditions.capacities.size and @strains.size == @routes.size

pub fn Network.new(conditions: Conditions) -> Network {
  sites = conditions.capacities.size
  Network { conditions, routes: List.filled(sites, Route.normal), strains: List.filled(sites, 0) }
}

// Nothing stores where traffic lands, so it can never be out of step with the routes.
pub fn Network.traffic(self) -> Traffic { route_traffic(@conditions.providers, @routes) }

pub fn Network.is_settled(self) -> Bool {
  claim result == is_stable(@conditions, @routes)

  overwhelmed_sites(@conditions, @routes).is_empty()
}

pub fn Network.face(edit self, conditions: Conditions) {
  require conditions.capacities.size == @routes.size

  @conditions = conditions
}

pub fn Network.apply(edit self, changes: [Change]) {
  claim @routes == with_changes(old @routes, changes)
  claim identical(@conditions, old @conditions)

  @routes = with_changes(@routes, changes)
}

// Burns the fuse of each overwhelmed site, and returns the sites that topple.
pub fn Network.step(edit self) -> ignorable List<Size> {
  claim identical(@conditions, old @conditions)
  claim is_inevitable(@conditions, @routes, old @routes)

  // A site topples exactly when it has been overwhelmed for its whole fuse.
  claim every site in 0..@routes.size {
    is_burning = is_overwhelmed(@conditions, old @routes, site)
    strain = if is_burning { (old @strains)[site] + 1 } else { 0 }
    if strain >= fuse_steps {
      @routes[site] == :toppled and @strains[site] == 0 and result.has(site)
    } else {
      @routes[site] == (old @routes)[site] and @strains[site] == strain and not result.has(site)
    }
  }

  overwhelmed = overwhelmed_sites(@conditions, @routes)
  var fallen = List<Size>()
  for site in 0..@strains.size {
    @strains[site] = if overwhelmed.has(site) { @strains[site] + 1 } else { 0 }
    if @strains[site] >= fuse_steps {
      @strains[site] = 0
      fallen.push(site)
    }
  }

  cascade.topple(@conditions, edit @routes, fallen)
  fallen
}
