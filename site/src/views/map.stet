// The world, with each provider's land in the color of the site where its traffic lands.
import extra/zoomable { Zoomable }
import ../console
import ../rules/routing
import ../world/atlas { Isp, Point }
import ../world/incidents { homes }
import ../world/snapshot { IspReading, SiteReading }
import ../world/terrain { territories }
import ./help { Welcome }
import ./parts { color_of }
import ./sky { Sky }

pub view WorldMap() {
  live shown = console.pictured

  <section
    class="map"
    class.ticking={console.is_ticking}
    class.previewing={console.forecast is not none}
    aria-label="Map"
  >
    <Zoomable label="World map" most={4.0}>
      <div class="layers">
        // The land is a picture of its own, so that the moving traffic doesn't have it repainted.
        <svg class="land" viewBox="0 0 {atlas.width} {atlas.height}" aria-hidden="true">
          <Sky minute={console.shift.minute}/>
          for reading in @shown.isps { <Territory reading={reading}/> }
        </svg>
        <svg
          class="traffic"
          viewBox="0 0 {atlas.width} {atlas.height}"
          role="group"
          aria-label="Sites"
        >
          for reading in @shown.isps { <Flow reading={reading}/> }
          for reading in @shown.isps {
            if is_named(reading) { <Name isp={reading.isp}/> }
          }
          for reading in @shown.sites { <Marker reading={reading}/> }
        </svg>
      </div>
    </Zoomable>
    <Welcome/>
    if console.forecast is some(forecast) { <p class="caption">{caption(forecast.waves.size)}</p> }
  </section>
}

fn caption(waves: Size) -> Text {
  if console.waves_shown >= waves { return "Preview: the settled result" }
  if console.waves_shown == 0 { return "Preview: straight after the change" }
  "Preview: after wave {console.waves_shown} of {waves}"
}

fn has_jumped(reading: IspReading) -> Bool {
  reading.site != console.now.isps[Int(reading.isp)].site
}

// Naming every provider would hide the map, so only those of interest are named.
fn is_named(reading: IspReading) -> Bool {
  if console.forecast is none { return reading.site == console.selected }
  has_jumped(reading) and console.waves_shown == 0
}

// A name leans away from the nearest site, to keep clear of that site's own.
view Name(isp: Isp) {
  home = homes[Int(isp)]
  x = isp.x + ((isp.x - home.x) / 2).clamp(-26, 26)

  <text class="name" x={x} y={isp.y + (if isp.y < home.y { -10 } else { 19 })}>
    {isp.title}
  </text>
}

view Territory(reading: IspReading) {
  <g
    id="land-{reading.isp.name}"
    class="territory"
    role="presentation"
    class.jumped={has_jumped(reading)}
    class.unserved={reading.site is none}
    style.color={color_of(reading.site)}
    data-tip={describe(reading)}
    on.click={if reading.site is some(site) { console.select(site) }}
  >
    <path class="cells" d={territories[Int(reading.isp)].cells} fill-opacity={glow(reading)}/>
    <path class="border" d={territories[Int(reading.isp)].border}/>
  </g>
}

// Land lights up as its evening comes.
fn glow(reading: IspReading) -> F64 {
  F64(6 + min(reading.demand * 44 / reading.isp.peak, 60)) / 100.0
}

fn describe(reading: IspReading) -> Text {
  site = reading.site else return "{reading.isp.title}: {reading.demand} Gb/s unserved"
  "{reading.isp.title}: {reading.demand} Gb/s to {site.title}"
}

view Flow(reading: IspReading) {
  (x, y) = (reading.isp.x, reading.isp.y)

  <g
    id="flow-{reading.isp.name}"
    class="flow-line"
    class.jumped={has_jumped(reading)}
    style.color={color_of(reading.site)}
  >
    if reading.site is some(site) {
      path = arc(reading.isp.place(), site.place())
      <path class="pipe" d={path} stroke-width={1.0 + F64(reading.demand) / 28.0}/>
      <path class="packets" d={path}/>
      <circle cx={x} cy={y} r="3.5"/>
    } else {
      <path class="cross" d="M{x - 4} {y - 4}l8 8m0-8l-8 8"/>
    }
  </g>
}

// A gentle curve keeps a long path clear of the sites that it passes.
fn arc(from: Point, to: Point) -> Text {
  bend_x = (from.x + to.x) / 2.0 + (to.y - from.y) / 6.0
  bend_y = (from.y + to.y) / 2.0 - (to.x - from.x) / 6.0
  "M{from.x} {from.y}Q{bend_x.round()} {bend_y.round()} {to.x} {to.y}"
}

view Marker(reading: SiteReading) {
  site = reading.site

  <g
    id="site-{site.name}"
    class="marker is-{reading.health.name}"
    transform="translate({site.x} {site.y})"
    style.color={site.color}
    role="button"
    tabindex="0"
    aria-label="{site.title}, {reading.fullness()}"
    aria-pressed={console.selected == site}
    on.click={console.select(site)}
    on.keydown.enter={console.select(site)}
    on.keydown.space.prevent={console.select(site)}
  >
    <g class="body">
      <circle class="halo" r="28"/>
      <circle class="disc" r="21"/>
      <circle class="gauge" r="21" pathLength="100" stroke-dasharray="{gauge(reading)} 100"/>
      <text class="figure" y="4.5">{figure(reading)}</text>
      <text class="title" y="42">{site.title}</text>
      if reading.capacity < site.capacity {
        <path class="damage" d="M-24-33l-9 13h6l-3 10l10-14h-6z"/>
      }
      if routing.padding(reading.route) is some(padding) and padding > 0 {
        <rect class="tag" x="11" y="-31" width="34" height="18" rx="9"/>
        <text class="padding" x="28" y="-17.5">"+{padding}"</text>
      }
    </g>
  </g>
}

fn gauge(reading: SiteReading) -> Int { min(reading.pressure(), 100) }

fn figure(reading: SiteReading) -> Text {
  if reading.health == :toppled { return "down" }
  if reading.health == :withdrawn { return "off" }
  percent = reading.percent() else return "dead"
  if percent > 999 { "999+" } else { "{percent}%" }
}
