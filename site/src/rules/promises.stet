// Two of the brief's rules, from end to end, for a network of any size with any delays and demand.
// That's what they add to world/promises.stet, which starts from a desk, and so covers only the
// invented world's 12 sites and 46 providers. Each function is proved to return true, and is here
// for that proof. The page doesn't call them.
import ./advice { suggest }
import ./network { Change, Network, arrives, fuse_steps, keeps_pace, step_keeps_pace }
import ./preview { preview }

// The brief's second rule, as an operator would see it. Take any suggestion, and any site that's
// within its capacity. In the preview, which is the settled result, nothing more has toppled, and
// that site is still within its capacity.
pub fn healthy_site_stays_healthy(network: Network, pick: Size, site: Size) -> Bool {
  claim result

  suggestions = suggest(network)
  suggestion = suggestions.get(pick) else return true
  capacity = network.conditions.capacities.get(site) else return true
  if network.traffic().loads[site] > capacity { return true }

  settled = preview(network, suggestion.changes)
  settled.traffic.loads[site] <= capacity
    and (settled.routes[site] != :toppled or network.routes[site] == :toppled)
}

// The brief's third rule. Make the changes for real, and run the network with demand unchanged. It
// settles within one fuse for each of the preview's waves, and is then exactly as the preview said.
pub fn preview_comes_true(start: Network, changes: [Change], steps: Size) -> Bool {
  claim result

  promised = preview(start, changes)
  var network = copy start
  network.apply(changes)
  spec changed = network.routes
  for step in 0..steps {
    // Sites may fall sooner than their wave, but never later, and none falls that's in no wave.
    invariant keeps_pace(network, changed, promised.waves, step)

    spec earlier = network
    network.step()
    proof step_keeps_pace(network, earlier, changed, promised.waves, step)
  }

  proof arrives(network, changed, promised.waves, steps)
  if not network.is_settled() { return steps < fuse_steps * promised.waves.size }
  network.routes == promised.routes and network.traffic() == promised.traffic
}
