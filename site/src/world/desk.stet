// A shift, and the changes that are being previewed or are booked on it. The page reaches the shift
// only through these methods, so no handler can apply anything but a whole draft, suggestion or
// plan.
import ../rules/advice { suggest }
import ../rules/cascade { follows }
import ../rules/network { Change, Choice, changes_add_up, fuse_steps, is_one_step, with_changes }
import ../rules/plan { find_plan, has_no_solution, offered_plan, serves_everyone }
import ../rules/routing { Route, load_at }
import ../rules/safety { lost_after, lost_by_definition }
import ./alarm { Alarm, booking_alarm, is_alarming }
import ./atlas { Site }
import ./autopilot { Options, Switches }
import ./booking { Booking, Refusal, is_refused, times_between }
import ./forecast { Forecast }
import ./incidents { Percent }
import ./marks { marks_after }
import ./origin { Origin, are_spoiled, is_made_up_of }
import ./scenarios { Scenario }
import ./shift { Shift, has_topple, is_same_but_for_log, stands_still, step_minutes }

pub type Desk {
  pub readonly shift: Shift,
  pub readonly draft: List<Change> = [],
  pub readonly origin: Origin = :operator,
  // The sites whose routes came from a draft of the operator's own.
  pub readonly set_by_hand: List<Size> = [],
  pub readonly booking: Booking? = none,
}
  claim @draft.all_distinct(change => change.site)
  claim @draft.is_empty() or not @shift.is_over()
  claim @origin == :operator or not @draft.is_empty()
  claim if @origin == :plan {
    every change in @draft { not @set_by_hand.has(change.site) }
  }
  claim if @origin is :completion(own) {
    not own.is_empty()
      and own.all_distinct(change => change.site)
      and (every change in own { @draft.has(change) })
      and every change in @draft { own.has(change) or not @set_by_hand.has(change.site) }
  }
  claim every site in @set_by_hand {
    @shift.network.routes.get(site) is not some(:normal | :toppled)
  }
  // The clock never passes a booking, and the shift never ends with one waiting.
  claim @shift.minute % step_minutes == 0
  claim if @booking is some(waiting) {
    @shift.minute < waiting.minute < @shift.end() and waiting.minute % 30 == 0
  }
  claim if @booking is some(waiting) { is_made_up_of(waiting.changes, waiting.origin) }
  // The network waits for a preview, so what's applied is what was shown.
  claim every method except [apply, drill, book, cancel_booking] {
    (old self).draft.is_empty() or identical(@shift, (old self).shift)
  }
  claim every method except [
    apply,
    apply_booking,
    change_routes,
    tick,
    follow_advice_and_pass_time,
    pass_time,
  ] { @set_by_hand == old @set_by_hand }
  claim every method except [apply, book, cancel_booking, tick] { @booking == old @booking }

pub fn Desk.new(scenario: Scenario, seed: u64 = 0) -> Desk {
  claim result.set_by_hand.is_empty() and result.booking is none

  Desk { shift: Shift(scenario, seed) }
}

// The routes that the sites would have once the draft was applied.
pub fn Desk.drafted_routes(self) -> List<Route> { with_changes(@shift.network.routes, @draft) }

pub fn Desk.forecast(self) -> Forecast? {
  claim (result is none) == @draft.is_empty()

  if @draft.is_empty() { none } else { Forecast(@shift.network, @draft) }
}

pub fn Desk.can_run(self) -> Bool { @draft.is_empty() and not @shift.is_over() }

// The drafted changes that the operator chose.
pub fn Desk.own_changes(self) -> List<Change> { @origin.own_among(@draft) }

pub fn Desk.has_own_changes(self) -> Bool { not @own_changes().is_empty() }

pub fn Desk.offered_plan(self) -> List<Change>? {
  spec now = @shift.network
  claim if result is none and lost_by_definition(now.conditions, now.routes) > 0 {
    has_no_solution(now.conditions, now.routes, @set_by_hand)
  }

  offered_plan(@shift.network, @set_by_hand)
}

// A site only topples if it's over capacity, so a draft that would topple one loses traffic first.
pub fn Desk.can_complete(self) -> Bool {
  @has_own_changes() and lost_after(@shift.network, @draft) > 0
}

// The plan for the other sites, if the operator's changes were made and set by hand.
pub fn Desk.completion(self) -> List<Change>? {
  spec drafted = with_changes(@shift.network.routes, @own_changes())
  claim if result is none {
    every routes: List<Route> {
      if serves_everyone(@shift.network.conditions, routes) {
        any site in 0..routes.size {
          routes[site] != drafted[site]
            and (@set_by_hand.has(site) or any change in @own_changes() { change.site == site })
        }
      }
    }
  }

  claim if result is some(added) {
    serves_everyone(@shift.network.conditions, with_changes(drafted, added))
      and added.all_distinct(change => change.site)
      and every change in added {
        not @set_by_hand.has(change.site)
          and every kept in @own_changes() { kept.site != change.site }
      }
  }

  (network, own) = (@shift.network, @own_changes())
  fixed = own.map(change => change.site) + @set_by_hand
  find_plan(network.conditions, with_changes(network.routes, own), fixed)
}

// A drill can spoil a suggestion or a plan while it's being previewed.
pub spec fn is_spoiled(desk: Desk) -> Bool {
  are_spoiled(desk.draft, desk.origin, desk.shift.network)
}

pub fn Desk.can_apply(self) -> Bool {
  claim result == not is_spoiled(self)

  @origin.allows(@draft, @shift.network)
}

// Choosing the route that a site already has takes it out of the draft.
pub fn Desk.choose(edit self, site: Site, route: Choice) {
  claim identical(@shift, old @shift) and @origin == :operator
  claim @shift.is_over()
    or @drafted_routes() == (old self).drafted_routes().with_item_at(Int(site), route)

  if @shift.is_over() { return }
  @leave_out(site)
  if route != @shift.network.routes[Int(site)] { @draft.push(Change { site: Int(site), route }) }
}

pub fn Desk.leave_out(edit self, site: Site) {
  claim identical(@shift, old @shift) and @origin == :operator
  claim @draft == (old @draft).filter(change => change.site != Int(site))

  @draft.retain(change => change.site != Int(site))
  @origin = :operator
}

// `index` counts from 0. The page names a suggestion, and never handles its changes, since only the
// whole of one is safe. It never replaces a draft of the operator's own.
pub fn Desk.draft_suggestion(edit self, index: Size) {
  spec suggestions = suggest(old @shift.network)
  claim identical(@shift, old @shift)
  spec is_free = old @draft.is_empty() or (old @origin) is :suggestion | :plan
  claim if index < suggestions.size and not @shift.is_over() and is_free {
    @draft == suggestions[index].changes and @origin == :suggestion and not is_spoiled(self)
  } else {
    identical(self, old self)
  }

  if @shift.is_over() or @has_own_changes() { return }
  suggestion = suggest(@shift.network).get(index) else return
  @draft = suggestion.changes
  @origin = :suggestion
}

// Like a suggestion, the plan never replaces a draft of the operator's own.
pub fn Desk.draft_plan(edit self) {
  claim identical(@shift, old @shift)
  spec is_free = old @draft.is_empty() or (old @origin) is :suggestion | :plan
  claim if (old self).offered_plan() is some(changes) and not @shift.is_over() and is_free {
    @draft == changes and @origin == :plan and not is_spoiled(self)
  } else {
    identical(self, old self)
  }

  if @shift.is_over() or @has_own_changes() { return }
  changes = @offered_plan() else return
  @draft = changes
  @origin = :plan
}

// If a drill has spoiled an earlier completion, this replaces the changes that it added.
pub fn Desk.complete_draft(edit self) {
  claim identical(@shift, old @shift) and @own_changes() == (old self).own_changes()
  claim if (old self).can_complete() and (old self).completion() is some(added) {
    @draft == @own_changes() + added and @origin is :completion(_) and not is_spoiled(self)
  } else {
    identical(self, old self)
  }

  if not @can_complete() { return }
  added = @completion() else return
  own = @own_changes()
  @draft = copy own + copy added
  proof changes_add_up(@shift.network.routes, own, added, @draft)
  @origin = :completion(own)
}

// After a wide cascade, any few sites that came back alone would be crushed at once.
pub fn Desk.draft_all_normal(edit self) {
  claim identical(@shift, old @shift) and @origin == :operator
  claim @shift.is_over() or every route in @drafted_routes() { route == :normal }

  if @shift.is_over() { return }
  var changes = List<Change>()
  for site, route in @shift.network.routes {
    invariant every change in changes { change.site < site and change.route == :normal }
    invariant every done in 0..site {
      @shift.network.routes[done] == :normal or changes.has(Change { site: done, route: :normal })
    }

    if route != :normal { changes.push(Change { site, route: :normal }) }
  }

  @draft = changes
  @origin = :operator
}

pub fn Desk.discard(edit self) {
  claim identical(@shift, old @shift) and @draft.is_empty()

  @draft.clear()
  @origin = :operator
}

pub fn Desk.apply(edit self) {
  claim if is_spoiled(old self) {
    identical(self, old self)
  } else {
    @shift.network.routes == (old self).drafted_routes() and @draft.is_empty()
  }

  claim stands_still(@shift, old @shift) and @shift.network.strains == old @shift.network.strains

  // A site that's changed is marked just if the operator chose a route for it that isn't normal.
  claim is_spoiled(old self) or every change in old @draft {
    @set_by_hand.has(change.site)
      == ((old self).own_changes().has(change) and change.route != :normal)
  }

  claim every site: Size {
    if (old @draft).all(change => change.site != site) {
      @set_by_hand.has(site) == (old @set_by_hand).has(site)
    }
  }

  claim is_spoiled(old self) or has_noted(@booking, old @booking, (old self).own_changes())

  if not @can_apply() { return }
  (changes, origin) = (copy @draft, copy @origin)
  chosen = @own_changes().map(change => change.site)
  if edit @booking is some(waiting) { waiting.chosen_since += chosen }
  @discard()
  @change_routes(changes, origin)
}

// Any booking is as it was, except that it has noted the sites of the operator's `own` changes.
spec fn has_noted(later: Booking?, earlier: Booking?, own: [Change]) -> Bool {
  was = earlier else return later is none
  now = later else return false
  now == Booking { ..was, chosen_since: now.chosen_since } and every site: Size {
    now.chosen_since.has(site)
      == (was.chosen_since.has(site) or any change in own { change.site == site })
  }
}

// What Apply does with changes that it takes, whether they're drafted or booked.
fn Desk.change_routes(edit self, changes: [Change], origin: Origin, chosen_since: [Size] = []) {
  proved require @draft.is_empty() and is_made_up_of(changes, origin)
  proved require every change in changes {
    origin.own_among(changes).has(change)
      or not @set_by_hand.has(change.site)
      or (origin == :suggestion and not chosen_since.has(change.site))
      or @shift.network.routes.get(change.site) is none
      or @shift.network.routes[change.site] == change.route
  }

  claim has_applied(self, old self, changes, origin, chosen_since)

  @shift.apply(changes)
  @set_by_hand = marks_after(@set_by_hand, changes, origin, chosen_since)
}

// Every change is made and no other, at the same demand. The operator's own are marked unless
// they're back to normal, a suggestion's lose their marks unless they're in `chosen_since`, and all
// other marks stay.
spec fn has_applied(
  later: Desk,
  earlier: Desk,
  changes: [Change],
  origin: Origin,
  chosen_since: [Size],
) -> Bool {
  later.shift.network.routes == with_changes(earlier.shift.network.routes, changes)
    and stands_still(later.shift, earlier.shift)
    and later.shift.network.strains == earlier.shift.network.strains
    and later.draft == earlier.draft
    and (every change in changes {
      later.set_by_hand.has(change.site)
        == if origin.own_among(changes).has(change) {
          change.route != :normal
        } else {
          earlier.set_by_hand.has(change.site)
            and (origin != :suggestion or chosen_since.has(change.site))
        }
    })
    and every site: Size {
      if changes.all(change => change.site != site) {
        later.set_by_hand.has(site) == earlier.set_by_hand.has(site)
      }
    }
}

pub fn Desk.booking_times(self) -> List<Int> { times_between(@shift.minute, @shift.end()) }

// Puts the draft aside until `minute`, in place of any earlier booking.
pub fn Desk.book(edit self, minute: Int) {
  spec is_on_offer = old @shift.minute < minute < (old @shift).end() and minute % 30 == 0
  claim is_same_but_for_log(@shift, old @shift)
  claim if is_on_offer and not old @draft.is_empty() and not is_spoiled(old self) {
    @booking == Booking { minute, changes: old @draft, origin: old @origin } and @draft.is_empty()
  } else {
    identical(self, old self)
  }

  if @draft.is_empty() or not @can_apply() or not @booking_times().has(minute) { return }
  @shift.note_booking(
    if @booking is some(earlier) { :replaced(earlier.minute, minute) } else { :made(minute) }
  )

  @booking = Booking { minute, changes: @draft, origin: @origin }
  @discard()
}

pub fn Desk.cancel_booking(edit self) {
  claim @booking is none and is_same_but_for_log(@shift, old @shift)
  claim @draft == old @draft and @origin == old @origin

  cancelled = @booking.take() else return
  @shift.note_booking(:cancelled(cancelled.minute))
}

// Whether the next tick brings the clock to the booked time.
fn Desk.is_booking_due(self, switches: Switches) -> Bool {
  @can_run() and not switches.is_demand_held and @booking?.minute == @shift.minute + step_minutes
}

// All that happens by itself at a beat of the page's timer: the autopilot's turn, five minutes of
// the shift, and then any booking that has come due. Returns the alarm that it set off, if any.
pub fn Desk.tick(edit self, switches: Switches, known: Options? = none) -> ignorable Alarm? {
  spec stepped = before_any_booking(old self, switches, known)
  spec due = came_due(old @booking, stepped.shift.minute)
  spec before = old @shift.network.routes
  claim @draft == old @draft
  claim if due is none and not switches.is_autopilot_on { follows(@shift.network.routes, before) }
  claim if has_topple(@shift.network.routes, before) { result is not none }

  // Until it comes due, a booking does nothing but wait.
  claim if due is none {
    @booking == old @booking
      and identical(self, Desk { ..stepped, booking: @booking })
      and result is none | some(:step)
  }

  claim if due is some(booking) {
    @booking is none
      and has_met(self, stepped, booking)
      and is_right_alarm(result, self, stepped, booking, before)
  }

  // However the day has gone, a booking does none of these harms.
  claim if due is some(booking) {
    suggestion_swamps_nobody(self, stepped, booking)
      and plan_loses_nothing(self, stepped, booking)
      and later_marks_stay(self, stepped, booking)
      and is_never_dropped_quietly(result, self, stepped, booking)
  }

  routes = @shift.network.routes
  taken = if @is_booking_due(switches) { @booking.take() } else { none }
  has_alarm = @follow_advice_and_pass_time(switches, known)
  booking = taken else return if has_alarm { :step } else { none }
  refusal = @apply_booking(booking)
  booking_alarm(booking, refusal, routes, @shift)
}

// The booking, if the clock reads its time.
spec fn came_due(booking: Booking?, minute: Int) -> Booking? {
  if booking?.minute == minute { booking } else { none }
}

// A refusal sets off an alarm that gives its time. A booking that's applied sets one off just if a
// site is then over capacity, or is toppled and wasn't in `before`.
spec fn is_right_alarm(
  alarm: Alarm?,
  later: Desk,
  earlier: Desk,
  booking: Booking,
  before: [Route],
) -> Bool {
  if is_refused(booking, earlier.shift.network, earlier.set_by_hand) {
    alarm is some(:refusal(refused)) and refused.minute == booking.minute
  } else {
    alarm == if is_alarming(later.shift.network, before) { some(:booking) } else { none }
  }
}

// A booked suggestion pushes no healthy site over capacity.
spec fn suggestion_swamps_nobody(later: Desk, earlier: Desk, booking: Booking) -> Bool {
  (now, was) = (later.shift.network, earlier.shift.network)
  booking.origin != :suggestion or every site, capacity in now.conditions.capacities {
    load_at(was.conditions.providers, was.routes, site) > capacity
      or load_at(now.conditions.providers, now.routes, site) <= capacity
  }
}

// A booked plan loses nothing, and moves no route that's set by hand.
spec fn plan_loses_nothing(later: Desk, earlier: Desk, booking: Booking) -> Bool {
  if booking.origin is :operator | :suggestion { return true }
  (now, was) = (later.shift.network, earlier.shift.network)
  own = booking.origin.own_among(booking.changes)
  (now.routes == was.routes or lost_by_definition(now.conditions, now.routes) == 0)
    and every site in earlier.set_by_hand {
      now.routes.get(site) == was.routes.get(site) or any change in own { change.site == site }
    }
}

// Only the operator's own booked changes can change or unmark a route that they set by hand after
// booking.
spec fn later_marks_stay(later: Desk, earlier: Desk, booking: Booking) -> Bool {
  (now, was) = (later.shift.network, earlier.shift.network)
  own = booking.origin.own_among(booking.changes)
  every site in earlier.set_by_hand {
    if booking.chosen_since.has(site) and own.all(change => change.site != site) {
      now.routes.get(site) == was.routes.get(site) and later.set_by_hand.has(site)
    }
  }
}

// Either the booking's changes are made, or there's an alarm that the autopilot can't take.
spec fn is_never_dropped_quietly(
  alarm: Alarm?,
  later: Desk,
  earlier: Desk,
  booking: Booking,
) -> Bool {
  later.shift.network.routes == with_changes(earlier.shift.network.routes, booking.changes)
    or alarm is not (none | some(:step))
}

// The desk as a tick leaves it, short of applying or refusing a booking that has come due.
spec fn before_any_booking(start: Desk, switches: Switches, known: Options?) -> Desk {
  var desk = copy start
  if desk.is_booking_due(switches) { desk.booking = none }
  desk.follow_advice_and_pass_time(switches, known)
  desk
}

// A booking is applied whole, or else it's refused and only the log changes.
spec fn has_met(later: Desk, earlier: Desk, booking: Booking) -> Bool {
  if is_refused(booking, earlier.shift.network, earlier.set_by_hand) {
    is_same_but_for_log(later.shift, earlier.shift) and later.set_by_hand == earlier.set_by_hand
  } else {
    has_applied(later, earlier, booking.changes, booking.origin, booking.chosen_since)
  }
}

// Returns why it was refused, if it was.
fn Desk.apply_booking(edit self, booking: Booking) -> Refusal? {
  proved require @draft.is_empty() and is_made_up_of(booking.changes, booking.origin)
  claim has_met(self, old self, booking) and @draft.is_empty()
  claim (result is not none) == is_refused(booking, old @shift.network, old @set_by_hand)

  if booking.refusal(@shift.network, @set_by_hand) is some(refusal) {
    @shift.note_booking(:refused(booking.minute, refusal))
    return refusal
  }

  @shift.note_booking(:applied(booking.minute))
  @change_routes(booking.changes, booking.origin, chosen_since: booking.chosen_since)
  none
}

// All of a tick but its booking. Returns true if that set off an alarm.
fn Desk.follow_advice_and_pass_time(
  edit self,
  switches: Switches,
  known: Options?,
) -> ignorable Bool {
  proved require not @is_booking_due(switches)
  claim @draft == old @draft
  claim keeps_marks(self, old self)

  // A route that's set by hand changes only by toppling, at the end of its fuse.
  claim every site in old @set_by_hand {
    route = @shift.network.routes.get(site)
    route == (old @shift.network.routes).get(site)
      or (route == some(:toppled) and (old @shift.network.strains).get(site) == fuse_steps - 1)
  }

  // Apart from the sites that topple, the routes change by the autopilot's one suggestion or plan,
  // or not at all.
  claim follows(@shift.network.routes, followed_routes(old self, switches))

  claim result or not has_topple(@shift.network.routes, old @shift.network.routes)

  // With demand held, only the fuses burn. Anything more would lead away from what was previewed.
  claim if switches.is_demand_held and (old self).can_run() {
    stands_still(@shift, old @shift) and is_one_step(@shift.network, old @shift.network)
  }

  @follow_advice(switches, known: known)
  @pass_time(switches)
}

// No site has gained a mark, and just those that are toppled have lost one.
spec fn keeps_marks(later: Desk, earlier: Desk) -> Bool {
  every site: Size {
    later.set_by_hand.has(site)
      == (earlier.set_by_hand.has(site) and later.shift.network.routes.get(site) != some(:toppled))
  }
}

spec fn followed_routes(desk: Desk, switches: Switches) -> [Route] {
  routes = desk.shift.network.routes
  if followed_changes(desk, switches) is some(changes) {
    with_changes(routes, changes)
  } else {
    routes
  }
}

// Its suggestion is the one that comes first if the routes that are set by hand can't be changed.
spec fn followed_changes(desk: Desk, switches: Switches) -> List<Change>? {
  if not desk.can_run() or not switches.is_autopilot_on or switches.is_demand_held { return none }
  network = desk.shift.network
  offered = if switches.follows_plans { desk.offered_plan() } else { none }
  best = suggest(network, fixed: desk.set_by_hand).first() else return offered
  is_losing = lost_by_definition(network.conditions, network.routes) > 0
  saves_everything =
    lost_by_definition(network.conditions, with_changes(network.routes, best.changes)) == 0
  if offered is not none and is_losing and not saves_everything { offered } else { best.changes }
}

// The autopilot's turn: it applies the whole of one suggestion or plan, if any is open to it.
// `known` only saves it a search, and is ignored if it's out of date.
pub fn Desk.follow_advice(edit self, switches: Switches, known: Options? = none) {
  spec before = old @shift.network
  claim stands_still(@shift, old @shift) and @draft == old @draft
  claim if followed_changes(old self, switches) is some(changes) {
    @shift.network.routes == with_changes(before.routes, changes)
  } else {
    identical(self, old self)
  }

  claim every site in @set_by_hand { @shift.network.routes.get(site) == before.routes.get(site) }

  if not @can_run() or not switches.lets_autopilot_act() { return }
  options = match known {
    some(found) if found.are_for(@shift.network, @set_by_hand) => found
    else => Options(@shift.network, @set_by_hand)
  }

  changes = options.next_move(switches) else return
  @shift.apply(changes)
}

// The fuses burn for five minutes, and unless demand is held, the clock moves on by as much.
// Returns true if that set off an alarm.
fn Desk.pass_time(edit self, switches: Switches) -> ignorable Bool {
  proved require not @is_booking_due(switches)
  claim @draft == old @draft
  claim keeps_marks(self, old self)
  claim if (old self).can_run() {
    is_one_step(@shift.network, old @shift.network)
  } else {
    identical(self, old self)
  }

  claim if switches.is_demand_held { stands_still(@shift, old @shift) }
  claim if (old self).can_run() and not switches.is_demand_held {
    @shift.minute == old @shift.minute + step_minutes
  }

  if not @can_run() { return false }
  has_alarm = if switches.is_demand_held { @shift.step_in_place() } else { @shift.advance() }
  @set_by_hand.retain(site => @shift.network.routes[site] != :toppled)
  has_alarm
}

// The draft stays, and its forecast follows the new capacity. Returns true if that set off an
// alarm.
pub fn Desk.drill(edit self, site: Site, knocked_out: Percent) -> ignorable Bool {
  claim @draft == old @draft and @origin == old @origin
  claim @shift.minute == old @shift.minute and @shift.network.routes == old @shift.network.routes

  @shift.drill(site, knocked_out)
}
