import test_tabs { css, open_tab }
import ../operator { run_for, wait_steps }

test "the figures and the chart count what Brandmoor has no room for" with test_tabs {
  tab = open_tab("/")
  expect tab.texts(css("#demand, #lost, #served")) == ["3,365 Gb/s", "138 Gb/s", "100%"]
  run_for(tab, 1)

  // 138 of 3,365 is 4.101%, which is just under 2 of the chart's 48 units.
  expect tab.texts(css("#served")) == ["95.89%"]
  expect tab.attribute(css(".area"), "d") == "M0 0V2h1V48H0z"
}

test "the outline has a step for each sample" {
  samples = [0, 50, 100].map(lost => Sample { demand: 100, lost, lost_unattended: 0 })
  expect outline(samples, sample => sample.lost) == "M0 0V0h1V24h1V48h1"
}

test "the chart's line shows what would have been lost with nobody at the console" with test_tabs {
  tab = open_tab("/")
  tab.click("+10 ms")
  tab.click("Apply")
  wait_steps(1)
  expect tab.attribute(css(".area"), "d") == "M0 0V0h1V48H0z"
  expect tab.attribute(css(".baseline"), "d") == "M0 0V2h1"
}
