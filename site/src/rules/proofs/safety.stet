part of safety

// A change that harms nobody can't lose more traffic, so a restoration still loses none.
pub proof fn loses_no_more(conditions: Conditions, before: [Route], after: [Route]) {
  require does_no_harm(conditions, before, after)
  claim 0 <= lost_by_definition(conditions, after) <= lost_by_definition(conditions, before)
}
