// What's wrong, what will happen if nobody acts, and the console's suggestions and plan.
import ../console
import ../rules/advice { Suggestion }
import ../rules/network { Change }
import ../world/forecast { Forecast }
import ../world/outlook { how_long_it_holds }
import ../world/snapshot { SiteReading, landing_text }
import ../world/words { incident_text, listed, named }

pub view AdvicePanel() {
  <section id="advice" class="panel" aria-label="Advice">
    <Situation/>
    <h3>"Suggestions"</h3>
    for index, suggestion in console.suggestions key index {
      <Suggested suggestion={suggestion} index={index}/>
    }
    if console.suggestions.is_empty() { <p id="no-advice" class="muted">{why_no_advice()}</p> }
    if console.offered_plan is some(changes) {
      if not is_suggested(changes) { <Plan changes={changes}/> }
    } else if console.now.lost > 0 {
      <NoPlan/>
    }
    <label class="autopilot">
      <input
        type="checkbox"
        role="switch"
        checked={console.switches.is_autopilot_on}
        on.change={console.set_autopilot(checked)}
      />
      "Follow the first suggestion automatically"
    </label>
    <label class="autopilot">
      <input
        type="checkbox"
        role="switch"
        checked={console.switches.follows_plans}
        on.change={console.set_follows_plans(checked)}
      />
      "Follow plans too"
    </label>
    if console.switches.is_autopilot_on and console.switches.is_demand_held {
      <p id="autopilot-waits" class="muted">"It waits while demand is held."</p>
    }
    if console.switches.is_autopilot_on { <LeftAlone/> }
    if console.now.sites.count(reading => reading.route != :normal) > 1 {
      <h3>"Reset the routes"</h3>
      <p class="muted">"Unlike a suggestion, this may swamp a site."</p>
      <button on.click={console.propose_all_normal()}>"Preview every site back to normal"</button>
    }
  </section>
}

view LeftAlone() {
  sites = console.sites_set_by_hand

  if sites.is_empty() { return }

  is_one = sites.size == 1

  <p id="left-alone" class="muted">
    "{named(sites)} {if is_one { "is" } else { "are" }} set by hand, and being left alone."
  </p>
  if console.is_relief_up_to_operator {
    <p id="your-choice" class="alert warning" role="status">
      "Every safe relief would change {if is_one { named(sites) } else { "one of them" }}, "
      "so the choice is yours."
    </p>
  }
}

view Situation() {
  live doomed = Forecast(console.shift.network, []).fallen()
  live toppled = console.now.sites.filter(it => it.health == :toppled).map(it => it.site)
  live unserved = console.now.isps.count(reading => reading.site is none)

  <h2>{headline()}</h2>
  for index, incident in console.shift.incidents key index {
    if incident.is_active(console.shift.minute) {
      <p class="incident muted">{incident_text(incident)}</p>
    }
  }
  <ul id="troubles" aria-live="polite">
    for reading in console.now.sites {
      if reading.is_over() {
        <li class.warning={reading.health == :over}>{trouble_text(reading)}</li>
      }
    }
    if @doomed.size > 1 {
      <li>"Left alone at this demand, {listed(@doomed)} will topple."</li>
    }
    if not @toppled.is_empty() { <li>"{listed(@toppled)} toppled, and can be restarted."</li> }
    if @unserved > 0 {
      <li>"{@unserved.with_noun("provider is", "providers are")} unserved."</li>
    }
  </ul>
}

fn headline() -> Text {
  if console.now.most_urgent() is some(reading) { return "{reading.site.title} needs relief" }
  if console.now.lost > 0 { "Traffic has nowhere to land" } else { "All traffic is being served" }
}

fn trouble_text(reading: SiteReading) -> Text {
  title = reading.site.title
  if reading.health == :over {
    return "{title} is at {reading.fullness()}, and is dropping {reading.load - reading.capacity} Gb/s."
  }

  state = if reading.capacity == 0 { "has no capacity" } else { "is at {reading.fullness()}" }
  "{title} {state}, and topples in {console.shift.minutes_left(reading.site)} minutes."
}

fn why_no_advice() -> Text {
  if console.now.lost == 0 {
    return "Nothing needs changing. Pick any site to try a route of your own."
  }

  found_none = "The console found no small change that helps and is safe for every healthy site."
  if console.offered_plan is none {
    "{found_none} You may have to choose who suffers."
  } else {
    found_none
  }
}

view Suggested(suggestion: Suggestion, index: Size) {
  <Offer
    class="suggestion"
    changes={suggestion.changes}
    label="Preview suggestion {index + 1}"
    is_urgent={index == 0 and suggestion.purpose == :relief}
    on.preview={console.propose_suggestion(index)}
  />
}

view Plan(changes: List<Change>) {
  <h3>"A plan that serves everyone"</h3>
  <Offer
    id="plan"
    changes={changes}
    label="Preview the plan"
    is_urgent={console.now.lost > 0}
    says_how_long={true}
    on.preview={console.propose_plan()}
  />
}

// The card for a suggestion or a plan: its changes, what they'd do, and a button to preview them.
view Offer(
  changes: List<Change>,
  label: Str,
  is_urgent: Bool,
  says_how_long: Bool = false,
  on.preview,
  ...div,
) {
  live forecast = Forecast(console.shift.network, changes)

  <div class="offer" ...>
    <div>
      for change in changes key change.site { <b>{console.describe(change)}</b> }
      <small>{effect_text(@forecast)}</small>
      if says_how_long {
        <small class="holds">{how_long_it_holds(console.shift, @forecast.settled)}</small>
      }
    </div>
    <button
      class="small"
      class.primary={is_urgent}
      aria-label={label}
      on.click={
        on.preview()
        Window.focus("preview")
      }
    >
      "Preview"
    </button>
  </div>
}

fn is_suggested(changes: [Change]) -> Bool {
  console.suggestions.any(it => {
    it.changes.size == changes.size and changes.all(change => it.changes.has(change))
  })
}

view NoPlan() {
  sites = console.sites_set_by_hand

  <p id="no-plan">
    "No routes can serve everyone at this demand"
    if not sites.is_empty() { ", with {named(sites)} set by hand" }
    "."
  </p>
}

fn effect_text(forecast: Forecast) -> Text {
  moves = forecast.moves
  if moves.is_empty() { return "Moves nobody." }
  moved = if moves.size <= 2 {
    moves.map(move => "{move.isp.title} to {landing_text(move.to)}").join(" and ")
  } else {
    moves.size.with_noun("provider", "providers")
  }

  saved = forecast.now.lost - forecast.settled.lost
  if saved == 0 { return "Moves {moved}." }
  "Moves {moved}, saving {if forecast.settled.lost == 0 { "all " } else { "" }}{saved.with_commas()} Gb/s."
}
