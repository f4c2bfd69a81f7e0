import test_tabs { css, open_tab }
import ./operator { wait_for_waves, wait_steps }

with test_tabs

test "the map shows how full each site is, and where each provider lands" {
  tab = open_tab("/")

  // Brandmoor has 55% of its 620 Gb/s left, and its four providers send it 479.
  expect tab.texts(css("#site-brandmoor .figure")) == ["141%"]
  expect tab.count(css(".marker")) == 12 and tab.count(css(".pipe")) == 46
  expect tab.attribute(css("#land-beacon"), "data-tip") == "Beacon: 137 Gb/s to Brandmoor"
  expect tab.attribute(css("#site-tamarind .gauge"), "stroke-dasharray") == "81 100"
  expect tab.attribute(css("#site-brandmoor .gauge"), "stroke-dasharray") == "100 100"

  // A line is 1 wide, and 1 more for every 28 Gb/s. Mesa sends 84.
  expect tab.attribute(css("#flow-mesa .pipe"), "stroke-width") == "4"

  // A bar runs to 150%.
  expect (tab.attribute(css("#site .load-bar span"), "style") else "").contains("94%")
}

test "the evening's peak moves west by 50 units an hour" {
  tab = open_tab("/")
  expect tab.attribute(css(".hour.peak"), "x") == "400"
  tab.click("+10 ms")
  tab.click("Apply")
  wait_steps(12)
  expect tab.attribute(css(".hour.peak"), "x") == "350"
}

test "a provider's land and line follow it to a new site, and to none" {
  tab = open_tab("/")
  (line, land) = (css("#flow-lakeland .pipe"), css("#land-lakeland"))
  expect (tab.attribute(line, "d") else "").ends_with(" 322 142")
  tab.click("Withdraw")

  // Halcyon is at 140, 168, and its color is #4cc9f0.
  expect tab.attribute(line, "d") == "M255 108Q208 157 140 168"
  expect (tab.attribute(land, "style") else "").contains("rgb(76, 201, 240)")
  expect tab.count(css(".territory.jumped")) == 4

  wait_for_waves()
  expect tab.count(css(".pipe")) == 0 and tab.count(css(".cross")) == 46
  expect tab.attribute(land, "data-tip") == "Lakeland: 77 Gb/s unserved"
}

test "nothing that's done at random breaks the page" {
  set_time_limit(120s)
  open_tab("/").run_random_steps(80)
}
