import ./examples { row_of_sites }

test "an overwhelmed site topples on its sixth step" {
  var network = Network(row_of_sites([130, 0, 0, 0]))
  for _ in 0..5 { expect network.step().is_empty() }
  expect network.step() == [0]
  expect network.traffic().loads == [0, 130, 0, 0]
}

test "a moment's relief gives a site a whole new fuse" {
  var network = Network(row_of_sites([130, 0, 0, 0]))
  for _ in 0..5 { network.step() }
  network.face(row_of_sites([110, 0, 0, 0]))
  network.step()
  expect network.strains == [0, 0, 0, 0]
}

test "the last change to a site wins, and restarts it" {
  changes = [Change { site: 1, route: :withdrawn }, Change { site: 1, route: :plus_10 }]
  expect with_changes([:plus_20, :toppled], changes) == [:plus_20, :plus_10]
}
