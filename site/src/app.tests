import test_tabs { css, open_tab }

with test_tabs

test "the map shows how full each site is, and where each provider lands" {
  tab = open_tab("/")

  // Brandmoor has 55% of its 620 Gb/s left, and its four providers send it 479.
  expect tab.texts(css("#site-brandmoor .figure")) == ["141%"]
  expect tab.count(css(".marker")) == 12 and tab.count(css(".pipe")) == 46
  expect tab.attribute(css("#land-beacon"), "data-tip") == "Beacon: 137 Gb/s to Brandmoor"
}

test "the page fits a phone, with the preview's buttons in sight" {
  tab = open_tab("/")
  tab.resize(390, 800)
  expect not tab.overflows_horizontally(css("html"))
  tab.click("Withdraw")
  box = tab.bounding_box("Apply")
  expect box.x + box.width <= 390.0 and 0.0 <= box.y <= 800.0 - box.height
}

test "nothing that's done at random breaks the page" {
  set_time_limit(120s)
  open_tab("/").run_random_steps(80)
}
