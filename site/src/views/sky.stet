// Day and night on the sea, and a ruler of local times that slides west with them.
import ../world/atlas { width }
import ../world/daylight { clock_text, day }

pub view Sky(minute: Int) {
  <defs>
    <linearGradient
      id="night"
      gradientUnits="userSpaceOnUse"
      spreadMethod="repeat"
      x1={x_where(0, minute)}
      x2={x_where(0, minute) + width}
    >
      <stop offset="0.15" stop-color="#060a18"/>
      <stop offset="0.34" stop-color="#10203f"/>
      <stop offset="0.68" stop-color="#10203f"/>
      <stop offset="0.83" stop-color="#1b1834"/>
      <stop offset="0.98" stop-color="#060a18"/>
    </linearGradient>
  </defs>
  <rect width={width} height={atlas.height} fill="url(#night)"/>
  for hour in 0..24 by 3 {
    x = x_where(hour * 60, minute)
    <line class="meridian" x1={x} x2={x} y1="28" y2={atlas.height}/>
    <text class="hour" class.peak={hour == 21} x={x} y="19">
      if hour == 21 { "21:00 peak" } else { {clock_text(hour * 60)} }
    </text>
  }
}

// Where on the map the local time is `local`, when the console's is `minute`.
fn x_where(local: Int, minute: Int) -> Int {
  (width / 2 + (local - minute).floor_mod(day) * width / day) % width
}

expect daylight.local_minute(x_where(21 * 60, 60), 60) == 21 * 60
expect x_where(21 * 60, 19 * 60) == 700
