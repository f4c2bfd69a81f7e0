// The selected site: how it's doing, who lands there, and the route that it advertises.
import ../console
import ../rules/network { choices }
import ../world/atlas { Site }
import ../world/snapshot { IspReading, SiteReading, landing_text }
import ../world/words { route_label }
import ./outlook_chart { OutlookChart }
import ./parts { HandBadge, HealthBadge, LoadBar, SiteName }

pub view SitePanel() {
  live reading = console.now.of(console.selected)

  <section id="site" class="panel" aria-label="Selected site" tabindex="-1">
    <div class="part">
      <div class="heading">
        <h2><SiteName site={@reading.site}/></h2>
        <HealthBadge health={@reading.health}/>
        <span id="site-load">"{@reading.load.with_commas()} of {@reading.capacity} Gb/s"</span>
      </div>
      <LoadBar reading={@reading}/>
      <RoutePicker reading={@reading}/>
      <Drill site={@reading.site} key={@reading.site}/>
    </div>
    <OutlookChart/>
    <Visitors visitors={console.now.isps.filter(isp => isp.site == console.selected)}/>
  </section>
}

view RoutePicker(reading: SiteReading) {
  <div class="heading route">
    <h3>
      if reading.route == :toppled { "Restart with this route" } else { "Route" }
    </h3>
    if console.is_set_by_hand(reading.site) { <HandBadge/> }
  </div>
  <div class="segmented" role="group" aria-label="Route">
    for route in choices {
      <button
        class.current={route == reading.route}
        aria-pressed={route == console.drafted_route(reading.site)}
        disabled={console.shift.is_over()}
        on.click={console.choose(reading.site, route)}
      >
        if route == :withdrawn { "Withdraw" } else { {route_label(route)} }
      </button>
    }
  </div>
}

view Drill(site: Site) {
  live knocked_out = console.shift.drills[Int(site)]

  <div class="drill">
    <label for="drill">"Knock out capacity"</label>
    <input
      id="drill"
      type="range"
      min="0"
      max="100"
      step="5"
      disabled={console.shift.is_over()}
      value={@knocked_out}
      on.input={console.drill(site, value)}
    />
    <span>"{@knocked_out}%"</span>
  </div>
}

view Visitors(visitors: List<IspReading>) {
  <div class="part">
    <h3>"Who lands here"</h3>
    if visitors.is_empty() { <p class="muted">"No provider sends its traffic here."</p> }
    <ul id="visitors">
      for visitor in visitors {
        <li>
          <b>{visitor.isp.title}</b>
          " "
          <span>"{visitor.demand} Gb/s"</span>
          " "
          <small>"or else {landing_text(visitor.fallback)}"</small>
        </li>
      }
    </ul>
  </div>
}
