// Applying changes: the draft now, or a booking at its time.
part of desk

pub fn Desk.can_apply(self) -> Bool {
  claim result == not is_spoiled(self)

  @origin.allows(@draft, @shift.network)
}

pub fn Desk.apply(edit self) {
  claim if is_spoiled(old self) {
    identical(self, old self)
  } else {
    @shift.network.routes == (old self).drafted_routes() and @draft.is_empty()
  }

  claim stands_still(@shift, old @shift) and @shift.network.strains == old @shift.network.strains

  // A site that's changed is marked just if the operator chose a route for it that isn't normal.
  claim is_spoiled(old self) or every change in old @draft {
    @set_by_hand.has(change.site)
      == ((old self).own_changes().has(change) and change.route != :normal)
  }

  claim every site: Size {
    if (old @draft).all(change => change.site != site) {
      @set_by_hand.has(site) == (old @set_by_hand).has(site)
    }
  }

  claim is_spoiled(old self) or has_noted(@booking, old @booking, (old self).own_changes())

  if not @can_apply() { return }
  (changes, origin) = (copy @draft, copy @origin)
  chosen = @own_changes().map(change => change.site)
  if edit @booking is some(waiting) { waiting.chosen_since += chosen }
  @discard()
  @change_routes(changes, origin)
}

// What Apply does with changes that it takes, whether they're drafted or booked.
fn Desk.change_routes(edit self, changes: [Change], origin: Origin, chosen_since: [Size] = []) {
  proved require @draft.is_empty() and is_made_up_of(changes, origin)
  proved require every change in changes {
    origin.own_among(changes).has(change)
      or not @set_by_hand.has(change.site)
      or (origin == :suggestion and not chosen_since.has(change.site))
      or @shift.network.routes.get(change.site) is none
      or @shift.network.routes[change.site] == change.route
  }

  claim has_applied(self, old self, changes, origin, chosen_since)

  @shift.apply(changes)
  @set_by_hand = marks_after(@set_by_hand, changes, origin, chosen_since)
}

pub fn Desk.booking_times(self) -> List<Int> { times_between(@shift.minute, @shift.end()) }

// Puts the draft aside until `minute`, in place of any earlier booking.
pub fn Desk.book(edit self, minute: Int) {
  spec is_on_offer = old @shift.minute < minute < (old @shift).end() and minute % 30 == 0
  claim is_same_but_for_log(@shift, old @shift)
  claim if is_on_offer and not old @draft.is_empty() and not is_spoiled(old self) {
    @booking == Booking { minute, changes: old @draft, origin: old @origin } and @draft.is_empty()
  } else {
    identical(self, old self)
  }

  if @draft.is_empty() or not @can_apply() or not @booking_times().has(minute) { return }
  @shift.note_booking(
    if @booking is some(earlier) { :replaced(earlier.minute, minute) } else { :made(minute) }
  )

  @booking = Booking { minute, changes: @draft, origin: @origin }
  @discard()
}

pub fn Desk.cancel_booking(edit self) {
  claim @booking is none and is_same_but_for_log(@shift, old @shift)
  claim @draft == old @draft and @origin == old @origin

  cancelled = @booking.take() else return
  @shift.note_booking(:cancelled(cancelled.minute))
}

// Returns why it was refused, if it was.
fn Desk.apply_booking(edit self, booking: Booking) -> Refusal? {
  proved require @draft.is_empty() and is_made_up_of(booking.changes, booking.origin)
  claim has_met(self, old self, booking) and @draft.is_empty()
  claim (result is not none) == is_refused(booking, old @shift.network, old @set_by_hand)

  if booking.refusal(@shift.network, @set_by_hand) is some(refusal) {
    @shift.note_booking(:refused(booking.minute, refusal))
    return refusal
  }

  @shift.note_booking(:applied(booking.minute))
  @change_routes(booking.changes, booking.origin, chosen_since: booking.chosen_since)
  none
}
