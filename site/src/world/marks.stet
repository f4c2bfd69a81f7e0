// A site has a mark while its route is set by hand. These are the rules for which marks a change
// yields to, and which it clears.
import ../rules/network { Change }
import ./origin { Origin }

// A change that yields to its site's mark may agree with the route there, and then leaves the mark,
// but may not alter it. Any other change replaces the route, and clears the mark.
//
// `chosen_since` has the sites for which the operator has applied a route of their own since the
// change was booked. There are none for a change that's applied straight from its preview.
pub fn yields_to_mark(change: Change, origin: Origin, chosen_since: [Size]) -> Bool {
  match origin {
    :operator => false
    // The operator took it with the earlier marks in sight.
    :suggestion => chosen_since.has(change.site)
    :plan => true
    :completion(own) => not own.has(change)
  }
}

// Once the old marks are cleared, each of the operator's own changes makes a new one, unless it's
// back to normal.
pub fn marks_after(
  marks: [Size],
  changes: [Change],
  origin: Origin,
  chosen_since: [Size],
) -> List<Size> {
  var later = marks.filter(site => {
    changes.all(change => change.site != site or yields_to_mark(change, origin, chosen_since))
  })

  for change in origin.own_among(changes) {
    if change.route != :normal { later.push(change.site) }
  }

  later
}
