// What happens by itself as the clock runs.
part of desk

pub fn Desk.can_run(self) -> Bool { @draft.is_empty() and not @shift.is_over() }

// All that happens by itself at a beat of the page's timer: the autopilot's turn, five minutes of
// the shift, and then any booking that has come due. Returns the alarm that it set off, if any.
pub fn Desk.tick(edit self, switches: Switches, known: Options? = none) -> ignorable Alarm? {
  spec stepped = before_any_booking(old self, switches, known)
  spec due = came_due(old @booking, stepped.shift.minute)
  spec before = old @shift.network.routes
  claim @draft == old @draft
  claim if due is none and not switches.is_autopilot_on { follows(@shift.network.routes, before) }
  claim if has_topple(@shift.network.routes, before) { result is not none }

  // Until it comes due, a booking does nothing but wait.
  claim if due is none {
    @booking == old @booking
      and identical(self, Desk { ..stepped, booking: @booking })
      and result is none | some(:step)
  }

  claim if due is some(booking) {
    @booking is none
      and has_met(self, stepped, booking)
      and is_right_alarm(result, self, stepped, booking, before)
  }

  // However the day has gone, a booking does none of these harms.
  claim if due is some(booking) {
    suggestion_swamps_nobody(self, stepped, booking)
      and plan_loses_nothing(self, stepped, booking)
      and later_marks_stay(self, stepped, booking)
      and is_never_dropped_quietly(result, self, stepped, booking)
  }

  routes = @shift.network.routes
  taken = if @is_booking_due(switches) { @booking.take() } else { none }
  has_alarm = @follow_advice_and_pass_time(switches, known)
  booking = taken else return if has_alarm { :step } else { none }
  refusal = @apply_booking(booking)
  booking_alarm(booking, refusal, routes, @shift)
}

// Whether the next tick brings the clock to the booked time.
fn Desk.is_booking_due(self, switches: Switches) -> Bool {
  @can_run() and not switches.is_demand_held and @booking?.minute == @shift.minute + step_minutes
}

// All of a tick but its booking. Returns true if that set off an alarm.
fn Desk.follow_advice_and_pass_time(
  edit self,
  switches: Switches,
  known: Options?,
) -> ignorable Bool {
  proved require not @is_booking_due(switches)
  claim @draft == old @draft
  claim keeps_marks(self, old self)

  // A route that's set by hand changes only by toppling, at the end of its fuse.
  claim every site in old @set_by_hand {
    route = @shift.network.routes.get(site)
    route == (old @shift.network.routes).get(site)
      or (route == some(:toppled) and (old @shift.network.strains).get(site) == fuse_steps - 1)
  }

  // Apart from the sites that topple, the routes change by the autopilot's one suggestion or plan,
  // or not at all.
  claim follows(@shift.network.routes, followed_routes(old self, switches))

  claim result or not has_topple(@shift.network.routes, old @shift.network.routes)

  // With demand held, only the fuses burn. Anything more would lead away from what was previewed.
  claim if switches.is_demand_held and (old self).can_run() {
    stands_still(@shift, old @shift) and is_one_step(@shift.network, old @shift.network)
  }

  @follow_advice(switches, known: known)
  @pass_time(switches)
}

// The autopilot's turn: it applies the whole of one suggestion or plan, if any is open to it.
// `known` only saves it a search, and is ignored if it's out of date.
pub fn Desk.follow_advice(edit self, switches: Switches, known: Options? = none) {
  spec before = old @shift.network
  claim stands_still(@shift, old @shift) and @draft == old @draft
  claim if followed_changes(old self, switches) is some(changes) {
    @shift.network.routes == with_changes(before.routes, changes)
  } else {
    identical(self, old self)
  }

  claim every site in @set_by_hand { @shift.network.routes.get(site) == before.routes.get(site) }

  if not @can_run() or not switches.lets_autopilot_act() { return }
  options = match known {
    some(found) if found.are_for(@shift.network, @set_by_hand) => found
    else => Options(Advice(@shift.network, @set_by_hand))
  }

  changes = options.next_move(switches) else return
  @shift.apply(changes)
}

// The fuses burn for five minutes, and unless demand is held, the clock moves on by as much.
// Returns true if that set off an alarm.
fn Desk.pass_time(edit self, switches: Switches) -> ignorable Bool {
  proved require not @is_booking_due(switches)
  claim @draft == old @draft
  claim keeps_marks(self, old self)
  claim if (old self).can_run() {
    is_one_step(@shift.network, old @shift.network)
  } else {
    identical(self, old self)
  }

  claim if switches.is_demand_held { stands_still(@shift, old @shift) }
  claim if (old self).can_run() and not switches.is_demand_held {
    @shift.minute == old @shift.minute + step_minutes
  }

  if not @can_run() { return false }
  has_alarm = if switches.is_demand_held { @shift.step_in_place() } else { @shift.advance() }
  @set_by_hand.retain(site => @shift.network.routes[site] != :toppled)
  has_alarm
}
