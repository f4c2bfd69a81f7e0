// When the autopilot may act, and what it then does.
import ../rules/advice { Suggestion, suggest }
import ../rules/network { Change, Network }
import ../rules/plan { offered_plan }
import ../rules/safety { lost_after }

// The operator's settings for what happens as the clock runs.
pub data Switches {
  is_demand_held: Bool = false,
  is_autopilot_on: Bool = false,
  follows_plans: Bool = false,
}

// It waits while demand is held, so that the network settles as it was previewed.
pub fn Switches.lets_autopilot_act(self) -> Bool { @is_autopilot_on and not @is_demand_held }

// The suggestions that change no route that's set by hand. The search for them is slow, so the page
// runs it once and lends the answer to the desk, which can tell what it's an answer to.
pub type Options {
  network: Network,
  set_by_hand: List<Size>,
  pub readonly suggestions: List<Suggestion>,
}
  claim @suggestions == suggest(@network, fixed: @set_by_hand)

pub fn Options.new(network: Network, set_by_hand: [Size]) -> Options {
  Options { network, set_by_hand, suggestions: suggest(network, fixed: set_by_hand) }
}

pub fn Options.are_for(self, network: Network, set_by_hand: [Size]) -> Bool {
  @network == network and @set_by_hand == set_by_hand
}

// What the autopilot applies if it may act. A suggestion that loses nothing, as every restoration
// does, comes before a plan.
pub fn Options.next_move(self, switches: Switches) -> List<Change>? {
  best = @suggestions.first()?.changes
  if not switches.follows_plans { return best }
  if best is some(changes) and lost_after(@network, changes) == 0 { return best }
  plan = offered_plan(@network, @set_by_hand) else return best
  plan
}
