// The selected site's load over the coming hours, against its capacity.
import ../console
import ../world/daylight { clock_text }
import ../world/outlook { Outlook, hours_ahead }

const chart_height = 100

pub view OutlookChart() {
  live present = Outlook(console.shift, console.now, console.selected)
  live drafted = console.forecast.map(it => Outlook(console.shift, it.settled, console.selected))
  live top = max(highest(@present), highest(@drafted else @present)) * 11 / 10 + 1
  live last = @present.loads.size - 1

  <div class="outlook">
    <h3>"The next {hours_ahead} hours"</h3>
    <svg viewBox="0 0 {@last} {chart_height}" preserveAspectRatio="none" aria-hidden="true">
      <path class="present" d="{line(@present, @top)}V{chart_height}H0z"/>
      if @drafted is some(outlook) { <path class="drafted" d={line(outlook, @top)}/> }
      <path class="capacity" d="M0 {y_of(@present.capacity, @top)}H{@last}"/>
    </svg>
    <div class="axis">
      <span>{clock_text(@present.from)}</span>
      <span class="key">"Capacity"</span>
      <span>{clock_text(@present.from + hours_ahead * 60)}</span>
    </div>
    <p id="outlook">
      if @drafted is some(outlook) {
        <b>"With the preview: "</b>
        {outlook.summary().lower_ascii()}
      } else {
        {@present.summary()}
      }
    </p>
  </div>
}

fn highest(outlook: Outlook) -> Int { max(outlook.capacity, outlook.loads.max() else 0) }

fn y_of(gbps: Int, top: Int) -> Text { (F64((top - gbps) * chart_height) / F64(top)).to_fixed(1) }

fn line(outlook: Outlook, top: Int) -> Text {
  var path = "M"
  for step, load in outlook.loads { path.add(" {step} {y_of(load, top)}") }
  path
}
