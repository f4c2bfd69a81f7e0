// The figures for the whole network, and a chart of the day so far.
import ../console
import ../world/daylight { clock_text, day }
import ../world/shift { Sample, step_minutes }

const steps = day / step_minutes
const chart_height = 48

pub view Vitals() {
  live start = console.shift.scenario.start()

  <section class="panel" aria-label="The whole network">
    <dl>
      <div>
        <dt>"Demand"</dt>
        <dd id="demand">{console.now.demand.with_commas()}<small>" Gb/s"</small></dd>
      </div>
      <div>
        <dt>"Being lost"</dt>
        <dd id="lost" class.danger={console.now.lost > 0}>
          {console.now.lost.with_commas()}
          <small>" Gb/s"</small>
        </dd>
      </div>
      <div><dt>"Served today"</dt><dd id="served">{console.shift.served()}</dd></div>
    </dl>
    <DayChart samples={console.shift.samples}/>
    <div class="axis">
      <span>{clock_text(@start)}</span>
      <span class="key served">"Served"</span>
      <span class="key unattended">"With nobody here"</span>
      <span>{clock_text(@start)}</span>
    </div>
  </section>
}

view DayChart(samples: List<Sample>) {
  live served = outline(samples, sample => sample.lost)

  <svg
    viewBox="0 0 {steps} {chart_height}"
    preserveAspectRatio="none"
    role="img"
    aria-label="The share of traffic that was served through the day"
  >
    <rect class="missed" width={samples.size} height={chart_height}/>
    <path class="area" d="{@served}V{chart_height}H0z"/>
    <path class="baseline" d={outline(samples, sample => sample.lost_unattended)}/>
  </svg>
}

// A path with a flat step for each sample. It runs along the top while nothing is lost.
fn outline(samples: [Sample], lost: fn(Sample) -> Int) -> Text {
  var path = "M0 0"
  for sample in samples {
    path.add("V{(lost(sample) * chart_height).ceil_div(sample.demand)}h1")
  }

  path
}
