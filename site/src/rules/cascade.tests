import ./examples { all_normal, row_of_sites }

test "a site stands at exactly 120% of its capacity, and topples past that" {
  expect settle(row_of_sites([120, 0, 0, 0]), all_normal).waves.is_empty()
  expect settle(row_of_sites([121, 0, 0, 0]), all_normal).routes[0] == :toppled
}

test "a site with no capacity topples under any traffic, but not under none" {
  expect is_overwhelming(1, 0) and not is_overwhelming(0, 0)
}

test "a withdrawal topples the next site, and then the one after" {
  conditions = Conditions { ..row_of_sites([70, 60, 10, 5]), capacities: [100, 100, 100, 200] }
  expect settle(conditions, [:withdrawn, :normal, :normal, :normal])
    == Cascade { routes: [:withdrawn, :toppled, :toppled, :normal], waves: [[1], [2]] }
}

test "sites that are overwhelmed together fall in one wave" {
  expect settle(row_of_sites([130, 0, 0, 130]), all_normal).waves == [[0, 3], [1, 2]]
}
