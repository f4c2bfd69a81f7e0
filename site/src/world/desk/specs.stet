// The spec functions that the desk's claims are written in. They never run, and they check the
// code, so they stay apart from it however alike the two look.
part of desk

// A drill can spoil a suggestion or a plan while it's being previewed.
pub spec fn is_spoiled(desk: Desk) -> Bool {
  are_spoiled(desk.draft, desk.origin, desk.shift.network)
}

// Every change is made and no other, at the same demand. The operator's own are marked unless
// they're back to normal, a suggestion's lose their marks unless they're in `chosen_since`, and all
// other marks stay.
spec fn has_applied(
  later: Desk,
  earlier: Desk,
  changes: [Change],
  origin: Origin,
  chosen_since: [Size],
) -> Bool {
  later.shift.network.routes == with_changes(earlier.shift.network.routes, changes)
    and stands_still(later.shift, earlier.shift)
    and later.shift.network.strains == earlier.shift.network.strains
    and later.draft == earlier.draft
    and (every change in changes {
      later.set_by_hand.has(change.site)
        == if origin.own_among(changes).has(change) {
          change.route != :normal
        } else {
          earlier.set_by_hand.has(change.site)
            and (origin != :suggestion or chosen_since.has(change.site))
        }
    })
    and every site: Size {
      if changes.all(change => change.site != site) {
        later.set_by_hand.has(site) == earlier.set_by_hand.has(site)
      }
    }
}

// Any booking is as it was, except that it has noted the sites of the operator's `own` changes.
spec fn has_noted(later: Booking?, earlier: Booking?, own: [Change]) -> Bool {
  was = earlier else return later is none
  now = later else return false
  now == Booking { ..was, chosen_since: now.chosen_since } and every site: Size {
    now.chosen_since.has(site)
      == (was.chosen_since.has(site) or any change in own { change.site == site })
  }
}

// No site has gained a mark, and just those that are toppled have lost one.
spec fn keeps_marks(later: Desk, earlier: Desk) -> Bool {
  every site: Size {
    later.set_by_hand.has(site)
      == (earlier.set_by_hand.has(site) and later.shift.network.routes.get(site) != some(:toppled))
  }
}

spec fn followed_routes(desk: Desk, switches: Switches) -> [Route] {
  routes = desk.shift.network.routes
  if followed_changes(desk, switches) is some(changes) {
    with_changes(routes, changes)
  } else {
    routes
  }
}

// Its suggestion is the one that comes first if the routes that are set by hand can't be changed.
spec fn followed_changes(desk: Desk, switches: Switches) -> List<Change>? {
  if not desk.can_run() or not switches.is_autopilot_on or switches.is_demand_held { return none }
  network = desk.shift.network
  offered = if switches.follows_plans { desk.offered_plan() } else { none }
  best = suggest(network, fixed: desk.set_by_hand).first() else return offered
  is_losing = lost_by_definition(network.conditions, network.routes) > 0
  saves_everything =
    lost_by_definition(network.conditions, with_changes(network.routes, best.changes)) == 0
  if offered is not none and is_losing and not saves_everything { offered } else { best.changes }
}

// The desk as a tick leaves it, short of applying or refusing a booking that has come due.
spec fn before_any_booking(start: Desk, switches: Switches, known: Options?) -> Desk {
  var desk = copy start
  if desk.is_booking_due(switches) { desk.booking = none }
  desk.follow_advice_and_pass_time(switches, known)
  desk
}

// The booking, if the clock reads its time.
spec fn came_due(booking: Booking?, minute: Int) -> Booking? {
  if booking?.minute == minute { booking } else { none }
}

// A booking is applied whole, or else it's refused and only the log changes.
spec fn has_met(later: Desk, earlier: Desk, booking: Booking) -> Bool {
  if is_refused(booking, earlier.shift.network, earlier.set_by_hand) {
    is_same_but_for_log(later.shift, earlier.shift) and later.set_by_hand == earlier.set_by_hand
  } else {
    has_applied(later, earlier, booking.changes, booking.origin, booking.chosen_since)
  }
}

// A refusal sets off an alarm that gives its time. A booking that's applied sets one off just if a
// site is then over capacity, or is toppled and wasn't in `before`.
spec fn is_right_alarm(
  alarm: Alarm?,
  later: Desk,
  earlier: Desk,
  booking: Booking,
  before: [Route],
) -> Bool {
  if is_refused(booking, earlier.shift.network, earlier.set_by_hand) {
    alarm is some(:refusal(refused)) and refused.minute == booking.minute
  } else {
    alarm == if is_alarming(later.shift.network, before) { some(:booking) } else { none }
  }
}

// A booked suggestion pushes no healthy site over capacity.
spec fn suggestion_swamps_nobody(later: Desk, earlier: Desk, booking: Booking) -> Bool {
  (now, was) = (later.shift.network, earlier.shift.network)
  booking.origin != :suggestion or every site, capacity in now.conditions.capacities {
    load_at(was.conditions.providers, was.routes, site) > capacity
      or load_at(now.conditions.providers, now.routes, site) <= capacity
  }
}

// A booked plan loses nothing, and moves no route that's set by hand.
spec fn plan_loses_nothing(later: Desk, earlier: Desk, booking: Booking) -> Bool {
  if booking.origin is :operator | :suggestion { return true }
  (now, was) = (later.shift.network, earlier.shift.network)
  own = booking.origin.own_among(booking.changes)
  (now.routes == was.routes or lost_by_definition(now.conditions, now.routes) == 0)
    and every site in earlier.set_by_hand {
      now.routes.get(site) == was.routes.get(site) or any change in own { change.site == site }
    }
}

// Only the operator's own booked changes can change or unmark a route that they set by hand after
// booking.
spec fn later_marks_stay(later: Desk, earlier: Desk, booking: Booking) -> Bool {
  (now, was) = (later.shift.network, earlier.shift.network)
  own = booking.origin.own_among(booking.changes)
  every site in earlier.set_by_hand {
    if booking.chosen_since.has(site) and own.all(change => change.site != site) {
      now.routes.get(site) == was.routes.get(site) and later.set_by_hand.has(site)
    }
  }
}

// Either the booking's changes are made, or there's an alarm that the autopilot can't take.
spec fn is_never_dropped_quietly(
  alarm: Alarm?,
  later: Desk,
  earlier: Desk,
  booking: Booking,
) -> Bool {
  later.shift.network.routes == with_changes(earlier.shift.network.routes, booking.changes)
    or alarm is not (none | some(:step))
}
