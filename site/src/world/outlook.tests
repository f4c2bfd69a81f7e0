fn summary_of(loads: List<Int>) -> Text { Outlook { from: 60, capacity: 100, loads }.summary() }

expect summary_of([90, 100, 90]) == "Has room throughout"
expect summary_of([90, 100, 101]) == "Runs out of room at 01:10"
expect summary_of([101, 100, 101]) == "Over capacity until 01:05"
expect summary_of([101, 102]) == "Over capacity throughout"

test "on a quiet day, the outlook is what then happens" {
  var shift = Shift(:quiet_day)
  outlook = Outlook(shift, Snapshot(shift.network.conditions, shift.network.routes), :karsk)
  for load in outlook.loads {
    expect shift.network.traffic().loads[Int(Site.karsk)] == load
    shift.advance()
  }
}

// A quiet day has no incidents, so running it shows what the outlook should have said.
test "routes hold until just when a site goes over, and each that does then is named" {
  var shift = Shift(:quiet_day)
  knocked_out = each(0, 10, 15, 20)
  for site in [Site.norhaven, Site.vesper, Site.zanbar, Site.brandmoor] {
    shift.drill(site, knocked_out)
  }

  said = how_long_it_holds(shift, shift.snapshot())
  for _ in 0..144 {
    shift.advance()
    over = shift.snapshot().sites.filter(reading => reading.is_over()).map(reading => reading.site)
    if not over.is_empty() {
      expect said.starts_with("Holds until {clock_text(shift.minute)}, when {named(over)} run")
      return
    }
  }

  expect said == "Holds for the next 12 hours."
}

test "sites that fill at the same step are all named, however many there are" {
  shift = Shift(:quiet_day)
  var snapshot = shift.snapshot()
  for site in [Site.brandmoor, Site.norhaven, Site.vesper, Site.karsk] {
    snapshot.sites[Int(site)].capacity = Outlook(shift, snapshot, site).loads[12] - 1
  }

  expect how_long_it_holds(shift, snapshot)
    == "Holds until 16:00, when Brandmoor, Norhaven, Vesper and Karsk run out of room."
}
