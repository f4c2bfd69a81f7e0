// The main rules, from one press of a button to what the operator then sees. Each function plays
// the operator's part on any desk, and is proved to return true. The page doesn't call them.
// rules/promises.stet proves two of these rules for any network, without a desk.
import ../rules/advice
import ../rules/cascade
import ../rules/network { Change, arrives, fuse_steps, keeps_pace, step_keeps_pace }
import ../rules/preview { preview }
import ./atlas { Site }
import ./autopilot { Switches }
import ./desk { Desk }
import ./incidents { Percent }
import ./snapshot { Snapshot, shows }

// Apply a preview, and run the clock with demand held, with the autopilot on or off. The console
// first shows the preview's first picture, and after one fuse for each wave it shows the settled
// one, for good.
pub fn applied_preview_comes_true(start: Desk, steps: Size, switches: Switches) -> Bool {
  claim result

  forecast = start.forecast() else return true
  if not start.can_apply() { return true }
  spec promised = preview(start.shift.network, start.draft)
  var desk = copy start
  desk.apply()
  spec changed = desk.shift.network.routes
  prove cascade.after_waves(changed, promised.waves, 0) == changed
  prove if forecast.waves.is_empty() { promised.routes == changed }
  prove shows(forecast.settled, start.shift.network.conditions, promised.routes)
  prove if not forecast.waves.is_empty() {
    shows(forecast.waves[0].before, start.shift.network.conditions, changed)
  }

  first = desk.shift.snapshot()
  proof snapshot.is_the_only_picture(
    first,
    forecast.after(0),
    start.shift.network.conditions,
    changed,
  )
  if first != forecast.after(0) { return false }

  for step in 0..steps {
    invariant desk.can_run()
      and identical(desk.shift.network.conditions, start.shift.network.conditions)
    invariant keeps_pace(desk.shift.network, changed, promised.waves, step)

    spec earlier = desk.shift.network
    desk.tick(Switches { ..switches, is_demand_held: true })
    proof step_keeps_pace(desk.shift.network, earlier, changed, promised.waves, step)
  }

  if steps < fuse_steps * forecast.waves.size { return true }
  proof arrives(desk.shift.network, changed, promised.waves, steps)
  last = desk.shift.snapshot()
  proof snapshot.is_the_only_picture(
    last, forecast.settled, start.shift.network.conditions, promised.routes,
  )
  last == forecast.settled
}

// Preview any suggestion, once any draft of your own is discarded, run any drills, and apply it.
pub fn applied_suggestion_swamps_nobody(
  start: Desk,
  index: Size,
  drills: [(Site, Percent)],
  site: Site,
) -> Bool {
  claim result

  if index >= advice.suggest(start.shift.network).size { return true }
  var desk = copy start
  if desk.has_own_changes() { desk.discard() }
  desk.draft_suggestion(index)
  for (drilled, knocked_out) in drills {
    invariant desk.origin == :suggestion or desk.draft.is_empty()

    desk.drill(drilled, knocked_out)
  }

  before = desk.shift.snapshot()
  desk.apply()
  stays_healthy(before, desk.shift.snapshot(), site)
}

// Preview the plan, or complete your draft with one, run any drills, and apply it. Unless Apply
// refuses, nothing is lost, and each route that you drafted or had set by hand is as you chose.
pub fn applied_plan_loses_nothing(start: Desk, drills: [(Site, Percent)], site: Size) -> Bool {
  claim result

  var desk = copy start
  if desk.has_own_changes() { desk.complete_draft() } else { desk.draft_plan() }
  if desk.origin is :operator | :suggestion { return true }
  spec planned = desk
  for (drilled, knocked_out) in drills {
    invariant desk.origin == planned.origin and desk.set_by_hand == start.set_by_hand

    desk.drill(drilled, knocked_out)
  }

  desk.apply()
  if not desk.draft.is_empty() { return true }
  if desk.shift.snapshot().lost > 0 { return false }

  route = desk.shift.network.routes.get(site) else return true
  if start.own_changes().first_where(change => change.site == site) is some(own) {
    return route == own.route
  }

  not start.set_by_hand.has(site) or route == start.shift.network.routes[site]
}

pub fn autopilot_swamps_nobody(start: Desk, site: Site, switches: Switches) -> Bool {
  claim result

  var desk = copy start
  desk.follow_advice(switches)
  stays_healthy(start.shift.snapshot(), desk.shift.snapshot(), site)
}

// Book a draft in place of any other booking, perhaps cancel it, and let the day run with the
// autopilot off. Until the booked time, or for good if it's cancelled, routes only topple.
pub fn booking_waits(
  start: Desk,
  minute: Int,
  is_cancelled: Bool,
  steps: Size,
  site: Size,
) -> Bool {
  claim result

  var desk = copy start
  desk.book(minute)
  if start.draft.is_empty() or not desk.draft.is_empty() { return true }
  if is_cancelled { desk.cancel_booking() }
  for _ in 0..steps {
    invariant desk.booking?.minute == if is_cancelled { none } else { some(minute) }
    invariant cascade.follows(desk.shift.network.routes, start.shift.network.routes)

    spec earlier = desk.shift.network.routes
    desk.tick(Switches {})
    if not is_cancelled and desk.shift.minute >= minute { return true }
    prove cascade.follows(desk.shift.network.routes, earlier)
  }

  route = desk.shift.network.routes.get(site)
  route == start.shift.network.routes.get(site) or route == some(:toppled)
}

// While any booking waits, set a route by hand, and let the day run with the autopilot on or off.
// The route and its mark stay, unless the site's fuse runs out or you booked a change to it
// yourself.
pub fn later_route_outlasts_booking(
  start: Desk,
  change: Change,
  steps: Size,
  switches: Switches,
) -> Bool {
  claim result

  (site, waiting) = (change.site, start.booking else return true)
  if waiting.origin.own_among(waiting.changes).any(own => own.site == site) { return true }
  if not start.own_changes().has(change) or change.route == :normal { return true }
  if site >= start.shift.network.routes.size or not start.can_apply() { return true }
  var desk = copy start
  desk.apply()
  for _ in 0..steps {
    invariant if desk.booking is some(booking) {
      booking.changes == waiting.changes
        and booking.origin == waiting.origin
        and booking.chosen_since.has(site)
    }

    invariant desk.shift.network.routes.get(site) == change.route and desk.set_by_hand.has(site)

    if desk.shift.network.strains[site] == fuse_steps - 1 { return true }
    desk.tick(switches)
  }

  desk.shift.network.routes[site] == change.route and desk.set_by_hand.has(site)
}

fn stays_healthy(before: Snapshot, after: Snapshot, site: Site) -> Bool {
  (was, now) = (before.of(site), after.of(site))
  was.site == site and now.site == site and (was.load > was.capacity or now.load <= now.capacity)
}
