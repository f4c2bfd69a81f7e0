// Putting a draft together, from the operator's choices, a suggestion or a plan. Nothing here
// changes the shift.
part of desk

// The routes that the sites would have once the draft was applied.
pub fn Desk.drafted_routes(self) -> List<Route> { with_changes(@shift.network.routes, @draft) }

pub fn Desk.forecast(self) -> Forecast? {
  claim (result is none) == @draft.is_empty()

  if @draft.is_empty() { none } else { Forecast(@shift.network, @draft) }
}

// The drafted changes that the operator chose.
pub fn Desk.own_changes(self) -> List<Change> { @origin.own_among(@draft) }

pub fn Desk.has_own_changes(self) -> Bool { not @own_changes().is_empty() }

pub fn Desk.offered_plan(self) -> List<Change>? {
  spec now = @shift.network
  claim if result is none and lost_by_definition(now.conditions, now.routes) > 0 {
    has_no_solution(now.conditions, now.routes, @set_by_hand)
  }

  offered_plan(@shift.network, @set_by_hand)
}

// A site only topples if it's over capacity, so a draft that would topple one loses traffic first.
pub fn Desk.can_complete(self) -> Bool {
  @has_own_changes() and lost_after(@shift.network, @draft) > 0
}

// The plan for the other sites, if the operator's changes were made and set by hand.
pub fn Desk.completion(self) -> List<Change>? {
  spec drafted = with_changes(@shift.network.routes, @own_changes())
  claim if result is none {
    every routes: List<Route> {
      if serves_everyone(@shift.network.conditions, routes) {
        any site in 0..routes.size {
          routes[site] != drafted[site]
            and (@set_by_hand.has(site) or any change in @own_changes() { change.site == site })
        }
      }
    }
  }

  claim if result is some(added) {
    serves_everyone(@shift.network.conditions, with_changes(drafted, added))
      and added.all_distinct(change => change.site)
      and every change in added {
        not @set_by_hand.has(change.site)
          and every kept in @own_changes() { kept.site != change.site }
      }
  }

  (network, own) = (@shift.network, @own_changes())
  fixed = own.map(change => change.site) + @set_by_hand
  find_plan(network.conditions, with_changes(network.routes, own), fixed)
}

// Choosing the route that a site already has takes it out of the draft.
pub fn Desk.choose(edit self, site: Site, route: Choice) {
  claim identical(@shift, old @shift) and @origin == :operator
  claim @shift.is_over()
    or @drafted_routes() == (old self).drafted_routes().with_item_at(Int(site), route)

  if @shift.is_over() { return }
  @leave_out(site)
  if route != @shift.network.routes[Int(site)] { @draft.push(Change { site: Int(site), route }) }
}

pub fn Desk.leave_out(edit self, site: Site) {
  claim identical(@shift, old @shift) and @origin == :operator
  claim @draft == (old @draft).filter(change => change.site != Int(site))

  @draft.retain(change => change.site != Int(site))
  @origin = :operator
}

// `index` counts from 0. The page names a suggestion, and never handles its changes, since only the
// whole of one is safe. It never replaces a draft of the operator's own.
pub fn Desk.draft_suggestion(edit self, index: Size) {
  spec suggestions = suggest(old @shift.network)
  claim identical(@shift, old @shift)
  spec is_free = old @draft.is_empty() or (old @origin) is :suggestion | :plan
  claim if index < suggestions.size and not @shift.is_over() and is_free {
    @draft == suggestions[index].changes and @origin == :suggestion and not is_spoiled(self)
  } else {
    identical(self, old self)
  }

  if @shift.is_over() or @has_own_changes() { return }
  suggestion = suggest(@shift.network).get(index) else return
  @draft = suggestion.changes
  @origin = :suggestion
}

// Like a suggestion, the plan never replaces a draft of the operator's own.
pub fn Desk.draft_plan(edit self) {
  claim identical(@shift, old @shift)
  spec is_free = old @draft.is_empty() or (old @origin) is :suggestion | :plan
  claim if (old self).offered_plan() is some(changes) and not @shift.is_over() and is_free {
    @draft == changes and @origin == :plan and not is_spoiled(self)
  } else {
    identical(self, old self)
  }

  if @shift.is_over() or @has_own_changes() { return }
  changes = @offered_plan() else return
  @draft = changes
  @origin = :plan
}

// If a drill has spoiled an earlier completion, this replaces the changes that it added.
pub fn Desk.complete_draft(edit self) {
  claim identical(@shift, old @shift) and @own_changes() == (old self).own_changes()
  claim if (old self).can_complete() and (old self).completion() is some(added) {
    @draft == @own_changes() + added and @origin is :completion(_) and not is_spoiled(self)
  } else {
    identical(self, old self)
  }

  if not @can_complete() { return }
  added = @completion() else return
  own = @own_changes()
  @draft = copy own + copy added
  proof changes_add_up(@shift.network.routes, own, added, @draft)
  @origin = :completion(own)
}

// After a wide cascade, any few sites that came back alone would be crushed at once.
pub fn Desk.draft_all_normal(edit self) {
  claim identical(@shift, old @shift) and @origin == :operator
  claim @shift.is_over() or every route in @drafted_routes() { route == :normal }

  if @shift.is_over() { return }
  var changes = List<Change>()
  for site, route in @shift.network.routes {
    invariant every change in changes { change.site < site and change.route == :normal }
    invariant every done in 0..site {
      @shift.network.routes[done] == :normal or changes.has(Change { site: done, route: :normal })
    }

    if route != :normal { changes.push(Change { site, route: :normal }) }
  }

  @draft = changes
  @origin = :operator
}

pub fn Desk.discard(edit self) {
  claim identical(@shift, old @shift) and @draft.is_empty()

  @draft.clear()
  @origin = :operator
}
