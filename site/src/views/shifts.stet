// Choosing a shift, and the report at the end of one.
import icons { Icon }
import widgets/dialog { Dialog }
import ../console
import ../world/scenarios { Scenario }

pub view ShiftPicker() {
  <Dialog aria-label="Choose a shift" on.close={console.close()}>
    <h2>"Choose a shift"</h2>
    <p class="muted">"Each lasts a day. Starting one ends the shift that you're on."</p>
    <div class="scenarios">
      for scenario in Scenario.all {
        <button
          class="plain scenario"
          aria-label="Start {scenario.title}"
          on.click={console.start(scenario)}
        >
          <Icon name={icon_of(scenario)}/>
          <b>{scenario.title}</b>
          <small>{scenario.summary}</small>
        </button>
      }
    </div>
    <footer><button on.click={console.close()}>"Cancel"</button></footer>
  </Dialog>
}

table icon_of(scenario: Scenario) -> icons.Drawing {
  :first_night  => icons.moon
  :cup_final    => icons.trophy
  :bad_firmware => icons.bug
  :storm_season => icons.cloud_lightning
  :surprise     => icons.dices
  :quiet_day    => icons.coffee
}

pub view Report() {
  live shift = console.shift

  <section id="report" class="panel" aria-label="Report">
    <h2>"{@shift.scenario.title} is over"</h2>
    <p class="score"><b>{@shift.served()}</b> " of the day's traffic was served."</p>
    <dl>
      <div><dt>"With nobody at the console"</dt><dd>{@shift.served_unattended()}</dd></div>
      <div>
        <dt>"Times that a site toppled"</dt>
        <dd>{@shift.falls()}</dd>
      </div>
      <div>
        <dt>"Routes changed"</dt>
        <dd>{@shift.changes_made()}</dd>
      </div>
    </dl>
    <div class="row">
      <button class="primary" on.click={console.open(:shifts)}>"Choose another shift"</button>
      <button on.click={console.start(@shift.scenario)}>"Try again"</button>
    </div>
  </section>
}
