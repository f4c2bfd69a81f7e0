// The console's state, and everything that an operator can do to it.
import ./world/atlas { Site }
import ./world/shift { Shift }
import ./world/snapshot { Snapshot }

pub var shift = Shift(:first_night)
pub var selected = Site.brandmoor

pub live now = Snapshot(@shift.network.conditions, @shift.network.routes)

pub fn select(site: Site) { @selected = site }
