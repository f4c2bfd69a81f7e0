fn summary_of(loads: List<Int>) -> Text { Outlook { from: 60, capacity: 100, loads }.summary() }

expect summary_of([90, 100, 90]) == "Has room throughout"
expect summary_of([90, 100, 101]) == "Runs out of room at 01:10"
expect summary_of([101, 100, 101]) == "Over capacity until 01:05"
expect summary_of([101, 102]) == "Over capacity throughout"

test "on a quiet day, the outlook is what then happens" {
  var shift = Shift(:quiet_day)
  outlook = Outlook(shift, Snapshot(shift.network.conditions, shift.network.routes), :karsk)
  for load in outlook.loads {
    expect shift.network.traffic().loads[Int(Site.karsk)] == load
    shift.advance()
  }
}
