// A site's load over the coming hours, if the routes and the incidents stayed as they are.
import ./atlas { Site }
import ./daylight { clock_text }
import ./incidents { demand }
import ./shift { Shift, step_minutes }
import ./snapshot { Snapshot }
import ./words { named }

pub const hours_ahead = 12

// `loads` has one for now, and one for each step after that.
pub data Outlook { from: Int, capacity: Int, loads: List<Int> }

// It knows nothing of incidents that are still to come, or of when the present ones will end.
pub fn Outlook.new(shift: Shift, snapshot: Snapshot, site: Site) -> Outlook {
  active = shift.incidents.filter(incident => incident.is_active(shift.minute))
  visitors = snapshot.isps.filter(reading => reading.site == site)
  loads = List.filled_by(hours_ahead * 60 / step_minutes + 1, step => {
    visitors.sum(visitor => demand(visitor.isp, shift.minute + step * step_minutes, active))
  })

  Outlook { from: shift.minute, capacity: snapshot.of(site).capacity, loads }
}

pub fn Outlook.summary(self) -> Text {
  if @loads.all(load => load == 0) { return "Carries no traffic" }
  fills = @first_step_over() else return "Has room throughout"
  if fills > 0 { return "Runs out of room at {@time_of(fills)}" }
  clears = @loads.find_where(load => load <= @capacity) else return "Over capacity throughout"
  "Over capacity until {@time_of(clears)}"
}

// For routes that lose nothing now: when a site would first be over capacity, and each that is
// then.
pub fn how_long_it_holds(shift: Shift, snapshot: Snapshot) -> Text {
  steps = Site.all.map(site => Outlook(shift, snapshot, site).first_step_over())
  first = steps.filter_map(step => step).min() else return "Holds for the next {hours_ahead} hours."
  full = Site.all.filter(site => steps[Int(site)] == first)
  (time, run) =
    (clock_text(shift.minute + first * step_minutes), if full.size == 1 { "runs" } else { "run" })
  "Holds until {time}, when {named(full)} {run} out of room."
}

fn Outlook.first_step_over(self) -> Size? { @loads.find_where(load => load > @capacity) }

fn Outlook.time_of(self, step: Int) -> Text { clock_text(@from + step * step_minutes) }
