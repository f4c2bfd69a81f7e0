// The suggestions that the console makes.
import ./network { Change, Network, with_changes }
import ./safety { does_no_harm, is_safe, lost_after, lost_by_definition, lost_now }
import ./search { most_changes }

const most_suggestions = 3

// A relief loses less traffic. A restoration tidies up, and is offered once none is being lost.
pub type Purpose = relief | restoration

pub data Suggestion { purpose: Purpose, changes: List<Change> }

// `fixed` has the sites whose routes can't be changed.
pub fn suggest(network: Network, fixed: [Size] = []) -> List<Suggestion> {
  claim every suggestion in result { is_sound(network, suggestion) }
  claim every suggestion in result {
    every change in suggestion.changes { not fixed.has(change.site) }
  }

  claim result.size <= 3

  lost = lost_now(network)
  is_losing = lost > 0
  purpose = if is_losing { Purpose.relief } else { Purpose.restoration }
  proposals = if is_losing { search.reliefs(network, fixed) } else { search.restorations(network) }

  var suggestions = List<Suggestion>()
  for changes in proposals {
    if suggestions.size == most_suggestions { break }
    if suggestions.any(better => better.changes.all(change => changes.has(change))) { continue }
    if changes.any(change => fixed.has(change.site)) { continue }
    if not is_small(changes) or not is_safe(network, changes) { continue }
    if purpose == :relief and lost_after(network, changes) >= lost { continue }
    if purpose == :relief and search.has_idle_change(network, changes) { continue }
    proof safety.loses_no_more(
      network.conditions,
      network.routes,
      with_changes(network.routes, changes),
    )
    suggestions.push(Suggestion { purpose, changes })
  }

  suggestions
}

pub spec fn is_sound(network: Network, suggestion: Suggestion) -> Bool {
  changes = suggestion.changes
  (conditions, before, after) =
    (network.conditions, network.routes, with_changes(network.routes, changes))
  1 <= changes.size <= 3
    and changes.all_distinct(change => change.site)
    and does_no_harm(conditions, before, after)
    and match suggestion.purpose {
      :relief => lost_by_definition(conditions, after) < lost_by_definition(conditions, before)
      :restoration =>
        lost_by_definition(conditions, before) == 0 and lost_by_definition(conditions, after) == 0
    }
}

fn is_small(changes: [Change]) -> Bool {
  claim result == (1 <= changes.size <= 3 and changes.all_distinct(change => change.site))

  for at, change in changes {
    if changes[..at].any(earlier => earlier.site == change.site) { return false }
  }

  1 <= changes.size <= most_changes
}
