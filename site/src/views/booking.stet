// Picking a time for the draft, the booking that's then waiting, and the notice if it's refused.
import icons { Icon }
import widgets/dialog { Dialog }
import ../console
import ../world/booking { Booking, RefusedBooking }
import ../world/daylight { clock_text }
import ../world/words { refusal_sentence }

pub view TimePicker() {
  var minute = console.booking_times[0]

  <Dialog aria-label="Pick a time" on.close={console.close()}>
    <h2>"Apply later"</h2>
    <form
      on.submit={
        console.book(@minute)
        Window.focus("booking")
      }
    >
      <label>
        "Time"
        <select autofocus value={edit @minute}>
          for time in console.booking_times {
            <option value={time}>{clock_text(time)}</option>
          }
        </select>
      </label>
      <p id="caution" class="muted">
        "The preview is for the demand now. "
        if console.origin == :operator {
          "This draft is your own, so it will be applied whatever the demand is then."
        } else {
          "These changes will be checked again then, and refused if they no longer pass."
        }
      </p>
      if console.booking is some(earlier) {
        <p id="replaces" class="alert warning">
          "This replaces the booking for {clock_text(earlier.minute)}."
        </p>
      }
      <footer>
        <button type="button" on.click={console.close()}>"Back"</button>
        <button class="primary">"Book"</button>
      </footer>
    </form>
  </Dialog>
}

pub view BookingPanel(booking: Booking) {
  <section id="booking" class="panel" aria-label="Booking" tabindex="-1">
    <div class="heading">
      <div>
        <h2><Icon name={icons.clock}/>"Booked for {clock_text(booking.minute)}"</h2>
        // On a short screen even a few changes scroll, and a phone doesn't show that there's more.
        <small class="muted">{booking.changes.size.with_noun("change", "changes")}</small>
      </div>
      <button class="small" on.click={console.cancel_booking()}>"Cancel booking"</button>
    </div>
    <ul tabindex="0" aria-label="Booked changes">
      for change in booking.changes key change.site {
        <li>{console.describe(change)}</li>
      }
    </ul>
  </section>
}

pub view RefusalNotice(refused: RefusedBooking) {
  <section id="refusal" class="panel" role="alert">
    <h2><Icon name={icons.triangle_alert}/>"Booking for {clock_text(refused.minute)} refused"</h2>
    <p>{refusal_sentence(refused.reason)}</p>
  </section>
}
