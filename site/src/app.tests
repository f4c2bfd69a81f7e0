import test_tabs { css, open_tab }

with test_tabs

test "the map shows how full each site is, and where each provider lands" {
  tab = open_tab("/")

  // Brandmoor has 55% of its 620 Gb/s left, and its four providers send it 479.
  expect tab.texts(css("#site-brandmoor .figure")) == ["141%"]
  expect tab.count(css(".marker")) == 12 and tab.count(css(".pipe")) == 46
  expect tab.attribute(css("#land-beacon"), "data-tip") == "Beacon: 137 Gb/s to Brandmoor"
}
