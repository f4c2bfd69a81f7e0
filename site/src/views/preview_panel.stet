// What the drafted changes would do, with the buttons to apply, book or discard them.
import icons { Icon }
import ../console
import ../world/atlas { Site }
import ../world/forecast { Forecast, Move, Wave }
import ../world/outlook { how_long_it_holds }
import ../world/words { spoiled_draft_text }
import ./parts { LoadBar, SiteName }

pub view PreviewPanel(forecast: Forecast) {
  live verdict = forecast.verdict()

  <section id="preview" class="panel" aria-label="Preview" tabindex="-1">
    <div class="heading">
      <h2>"Preview"</h2>
      <button class="ghost" on.click={console.discard()}>"Discard"</button>
      if not console.booking_times.is_empty() {
        <button disabled={not console.can_apply} on.click={console.pick_time()}>
          "Apply later"
        </button>
      }
      <button
        class={if @verdict.tone == :danger { "danger" } else { "primary" }}
        disabled={not console.can_apply}
        on.click={console.apply()}
      >
        "Apply"
      </button>
    </div>
    <Changes/>
    if console.origin is :operator | :completion(_) {
      <p id="own-draft" class="muted">
        if console.origin == :operator {
          "This draft is your own. "
        } else {
          "A plan completes your draft. "
        }
        "To preview a suggestion, apply or discard it first."
      </p>
    }
    if not console.can_apply {
      <p id="unsafe" role="alert">{spoiled_draft_text(console.origin)}</p>
    }
    <p
      id="verdict"
      class="alert"
      class.success={@verdict.tone == :success}
      class.warning={@verdict.tone == :warning}
      class.danger={@verdict.tone == :danger}
      role="status"
    >
      {@verdict.text}
    </p>
    <p id="loss" class="figures">
      "Traffic lost "
      <b>"{forecast.now.lost.with_commas()} → {forecast.settled.lost.with_commas()} Gb/s"</b>
    </p>
    if forecast.is_lossless() {
      <p id="holds">{how_long_it_holds(console.shift, forecast.settled)}</p>
    }
    if console.can_complete { <Complete/> }
    if not forecast.waves.is_empty() { <Waves waves={forecast.waves}/> }
    <Moves moves={forecast.moves_after(console.waves_shown)}/>
    <Loads forecast={forecast}/>
  </section>
}

view Changes() {
  <ul id="changes">
    for change in console.draft key change.site {
      text = console.describe(change)
      <li>
        {text}
        if console.origin is :completion(own) and own.has(change) {
          " "
          <span class="badge primary yours">"Yours"</span>
        }
        <button
          class="ghost icon small"
          aria-label="Leave out: {text}"
          on.click={console.leave_out(Site.all[change.site])}
        >
          <Icon name={icons.x}/>
        </button>
      </li>
    }
  </ul>
}

view Complete() {
  <button
    on.click={
      console.complete_draft()
      Window.focus("preview")
    }
  >
    "Complete with a plan"
  </button>
  if console.has_no_completion {
    <p id="no-completion" role="alert">
      "There's no plan. With your changes, and any routes that are set by hand, no routes can serve "
      "everyone at this demand."
    </p>
  }
}

view Waves(waves: List<Wave>) {
  <h3>"The cascade"</h3>
  <ol id="waves">
    for index, wave in waves key index {
      <li>
        <button aria-pressed={console.waves_shown == index} on.click={console.show_waves(index)}>
          {wave.falling.map(reading => "{reading.site.title} {reading.fullness()}").join(", ")}
        </button>
      </li>
    }
    <li>
      <button
        aria-pressed={console.waves_shown >= waves.size}
        on.click={console.show_waves(waves.size)}
      >
        "Settled"
      </button>
    </li>
  </ol>
}

view Moves(moves: List<Move>) {
  <h3>"Who jumps where"</h3>
  if moves.is_empty() {
    <p class="muted">"Nobody. Every provider stays where it is."</p>
  }
  <ul id="moves">
    for move in moves {
      <li>
        <span>{move.isp.title} " " <small>"{move.demand} Gb/s"</small></span>
        " "
        <span><SiteName site={move.from}/> " → " <SiteName site={move.to}/></span>
      </li>
    }
  </ul>
}

view Loads(forecast: Forecast) {
  live changed = forecast.settled.sites.filter(after => {
    before = forecast.now.of(after.site)
    after.load != before.load or after.health != before.health
  })

  if not @changed.is_empty() { <h3>"Sites, once settled"</h3> }
  <ul id="loads">
    for after in @changed {
      <li>
        <SiteName site={after.site}/>
        <LoadBar reading={after}/>
        " "
        <span class="shift">"{forecast.now.of(after.site).fullness()} → {after.fullness()}"</span>
      </li>
    }
  </ul>
}
