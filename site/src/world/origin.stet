// Where some changes came from, and what follows from that when they're applied.
import ../rules/network { Change, Network, with_changes }
import ../rules/safety { does_no_harm, is_safe, lost_after, lost_by_definition }

// The console answers for its own changes, until the operator edits them.
// A completion is the operator's `own` changes, and then a plan for the other sites.
pub type Origin = operator | suggestion | plan | completion(own: List<Change>)

// The changes that the operator chose.
pub fn Origin.own_among(self, changes: [Change]) -> List<Change> {
  match self {
    :operator => changes
    :completion(own) => own
    :suggestion | :plan => []
  }
}

// No two changes are to the same site, and a completion has all of the operator's own.
pub spec fn is_made_up_of(changes: [Change], origin: Origin) -> Bool {
  changes.all_distinct(change => change.site)
    and every change in origin.own_among(changes) { changes.has(change) }
}

// A suggestion or a plan can be spoiled after it was offered. The operator's own changes may do
// harm.
pub spec fn are_spoiled(changes: [Change], origin: Origin, network: Network) -> Bool {
  changed = with_changes(network.routes, changes)
  match origin {
    :operator => false
    :suggestion => not does_no_harm(network.conditions, network.routes, changed)
    :plan | :completion(_) => lost_by_definition(network.conditions, changed) > 0
  }
}

pub fn Origin.allows(self, changes: [Change], network: Network) -> Bool {
  claim result == not are_spoiled(changes, self, network)

  match self {
    :operator => true
    :suggestion => is_safe(network, changes)
    :plan | :completion(_) => lost_after(network, changes) == 0
  }
}
