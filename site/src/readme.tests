// The example in README.md, step by step. If one of them changes, change the other.
import test_tabs { css, open_tab, wait }
import ./operator { clock, fullness, logged, routes }

test "relieving Brandmoor on First night goes as the README says" with test_tabs {
  set_time_limit(120s)
  tab = open_tab("/")
  expect clock(tab) == "01:00 Stopped by an alarm"
  expect tab.texts(css("#site h2, #site-load")) == ["Brandmoor", "479 of 341 Gb/s"]
  expect tab.is_visible("Brandmoor is at 141%, and topples in 30 minutes.")

  tab.click("Withdraw")
  expect tab.texts(css("#verdict")) == ["11 sites would topple. 46 providers would be unserved."]
  tab.click("Discard")

  tab.click("+10 ms")
  expect tab.texts(css("#moves li"))
    == ["Lakeland 77 Gb/s Brandmoor → Halcyon", "Ironbridge 107 Gb/s Brandmoor → Solano"]
  expect tab.texts(css("#verdict, #loss b"))
    == ["Every provider is served, and every site has room.", "138 → 0 Gb/s"]

  tab.click("Apply")
  expect fullness(tab, [:brandmoor]) == ["87%"] and routes(tab) == ["Brandmoor: +10 ms Set by hand"]
  expect clock(tab) == "01:00 Running"

  // A reader may be quick or slow to go on.
  wait(each(31s, 60s))
  expect logged(tab).has("06:00 Repairs at Brandmoor are finished.")
  expect tab.texts(css(".suggestion b")) == ["Put Brandmoor back to normal"]
  tab.click("Preview suggestion 1")
  tab.click("Apply")
  expect routes(tab).is_empty()
}
