// The clock, and the controls that run it.
import icons { Icon }
import ../console
import ../world/daylight { clock_text }

pub view Toolbar() {
  <header>
    <h1><Icon name={icons.radio_tower}/>"Where the Traffic Lands"</h1>
    <button
      class="shift"
      aria-label="Shift: {console.shift.scenario.title}"
      on.click={console.open(:shifts)}
    >
      {console.shift.scenario.title}
      <Icon name={icons.chevron_down}/>
    </button>
    <div class="clock">
      <time>{clock_text(console.shift.minute)}</time>
      <span id="pace" class.alarmed={console.pace == :alarmed}>{pace_text()}</span>
    </div>
    <div class="row">
      <button class="run" disabled={not console.can_run} on.click={console.toggle_running()}>
        if console.pace == :running and not console.shift.is_over() {
          <Icon name={icons.pause}/>
          "Pause"
        } else {
          <Icon name={icons.play}/>
          "Run"
        }
      </button>
      <button class="ghost" aria-pressed={console.is_fast} on.click={console.toggle_fast()}>
        <Icon name={icons.fast_forward}/>
        "Fast"
      </button>
      <button
        class="ghost"
        aria-pressed={console.switches.is_demand_held}
        data-tip="Stop the sun, and watch the network settle"
        on.click={console.toggle_hold()}
      >
        <Icon name={icons.snowflake}/>
        "Hold demand"
      </button>
      <button
        class="ghost icon"
        aria-label="How it works"
        data-tip="How it works"
        on.click={console.open(:help)}
      >
        <Icon name={icons.circle_question_mark}/>
      </button>
    </div>
  </header>
}

fn pace_text() -> Str {
  if console.shift.is_over() { return "Shift over" }
  if console.forecast is not none { return "Waiting on the preview" }
  match console.pace {
    :paused => "Paused"
    :alarmed => "Stopped by an alarm"
    :running if not console.switches.is_demand_held => "Running"
    :running => if console.shift.network.is_settled() { "Settled" } else { "Settling" }
  }
}
