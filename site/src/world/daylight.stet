// Demand follows the evening round the world. Times are in minutes, by the console's clock.
import ./atlas { Isp }

pub const day = 24 * 60

// The share of its peak that a provider sends at each hour of its own day, from midnight.
const percent_by_hour = [
  66, 54, 44, 38, 35, 36, 41, 48, 55, 60, 63, 65, 67, 67, 68, 70, 73, 78, 85, 92, 98, 100, 94, 80,
]

// The console keeps the time of the middle of the map, and the map is one day wide.
pub fn local_minute(x: Int, minute: Int) -> Int {
  (minute + (x - atlas.width / 2) * day / atlas.width).floor_mod(day)
}

pub fn usual_demand(isp: Isp, minute: Int) -> Int {
  local = local_minute(isp.x, minute)
  (hour, past) = (local / 60, local % 60)
  blend = percent_by_hour[hour] * (60 - past) + percent_by_hour[(hour + 1) % 24] * past
  isp.peak * blend / (100 * 60)
}

pub fn clock_text(minute: Int) -> Text {
  "{(minute.floor_mod(day) / 60).zero_pad(2)}:{minute.floor_mod(60).zero_pad(2)}"
}
