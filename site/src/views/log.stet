// What has happened on this shift, with the newest first.
import ../console
import ../world/atlas { Site }
import ../world/booking { BookingNews }
import ../world/daylight { clock_text }
import ../world/shift { Event }
import ../world/words { incident_text, refusal_clause, route_label }

pub view Log() {
  <section class="panel" aria-label="Log">
    <h3>"Log"</h3>
    if console.shift.log.is_empty() { <p class="muted">"Nothing has happened yet."</p> }
    <ol id="log" tabindex="0" aria-label="Events">
      for index, entry in reverse console.shift.log key index {
        <li class={tone_of(entry.event)}>
          <time>{clock_text(entry.minute)}</time>
          " "
          <span>{describe(entry.event)}</span>
        </li>
      }
    </ol>
  </section>
}

fn describe(event: Event) -> Text {
  match event {
    :began(incident) => incident_text(incident)
    :ended(incident) => match incident.trouble {
      :outage(_) => "Repairs at {incident.site.title} are finished."
      :surge(_) => "The surge round {incident.site.title} has passed."
    }
    :worsened(site, :toppled) => "{site.title} has toppled."
    :worsened(site, health) => "{site.title} is {health.label.lower_ascii()}."
    :changed(change) => {
      "Route for {Site.all[change.site].title}: {route_label(change.route).lower_ascii()}."
    }
    :booking(news) => booking_text(news)
  }
}

fn booking_text(news: BookingNews) -> Text {
  match news {
    :made(minute) => "A booking is made for {clock_text(minute)}."
    :replaced(was, now) =>
      "The booking for {clock_text(was)} is replaced by one for {clock_text(now)}."
    :cancelled(minute) => "The booking for {clock_text(minute)} is cancelled."
    :applied(minute) => "The booking for {clock_text(minute)} is applied."
    :refused(minute, why) =>
      "The booking for {clock_text(minute)} is refused, since {refusal_clause(why)}."
  }
}

table tone_of(event: Event) -> Literal {
  :began(_)                => "incident"
  :ended(_)                => "mended"
  :worsened(_, _)          => "alarm"
  :changed(_)              => "change"
  :booking(:refused(_, _)) => "alarm"
  :booking(_)              => "booked"
}
