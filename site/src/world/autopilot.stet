// When the autopilot may act, and what it then does.
import ../rules/advice { Suggestion, suggest }
import ../rules/network { Change, Network }
import ../rules/plan { offered_plan }
import ../rules/safety { lost_after }

// The operator's settings for what happens as the clock runs.
pub data Switches {
  is_demand_held: Bool = false,
  is_autopilot_on: Bool = false,
  follows_plans: Bool = false,
}

// It waits while demand is held, so that the network settles as it was previewed.
pub fn Switches.lets_autopilot_act(self) -> Bool { @is_autopilot_on and not @is_demand_held }

// The suggestions and the plan that the console lists. Finding them is slow, so the page does it
// once, and the answer remembers which network and marks it's for.
pub type Advice {
  network: Network,
  set_by_hand: List<Size>,
  pub readonly suggestions: List<Suggestion>,
  pub readonly plan: List<Change>?,
}
  claim @suggestions == suggest(@network) and @plan == offered_plan(@network, @set_by_hand)

pub fn Advice.new(network: Network, set_by_hand: [Size]) -> Advice {
  Advice {
    network,
    set_by_hand,
    suggestions: suggest(network),
    plan: offered_plan(network, set_by_hand),
  }
}

// What's open to the autopilot: the advice's plan, and the suggestions that change no route that's
// set by hand. Those may not be among the listed ones.
pub type Options { advice: Advice, suggestions: List<Suggestion> }
  claim @suggestions == suggest(@advice.network, fixed: @advice.set_by_hand)

pub fn Options.new(advice: Advice) -> Options {
  if advice.set_by_hand.is_empty() { return Options { advice, suggestions: advice.suggestions } }
  Options { advice, suggestions: suggest(advice.network, fixed: advice.set_by_hand) }
}

pub fn Options.are_for(self, network: Network, set_by_hand: [Size]) -> Bool {
  @advice.network == network and @advice.set_by_hand == set_by_hand
}

// What the autopilot applies if it may act. A suggestion that loses nothing, as every restoration
// does, comes before a plan.
pub fn Options.next_move(self, switches: Switches) -> List<Change>? {
  plan = if switches.follows_plans { @advice.plan } else { none }
  best = @suggestions.first() else return plan
  if plan is none or lost_after(@advice.network, best.changes) == 0 { best.changes } else { plan }
}
