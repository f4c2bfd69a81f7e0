import test_tabs { css, open_tab }
import ../operator { run_for, wait_fast_steps, wait_steps }

with test_tabs

test "the clock waits to be run, and stops when a site topples" {
  tab = open_tab("/")
  wait_steps(10)
  expect tab.texts(css(".clock time")) == ["01:00"]
  run_for(tab, 2)
  expect tab.texts(css(".clock time")) == ["01:10"]
  tab.click("Pause")
  wait_steps(10)
  expect tab.texts(css(".clock time")) == ["01:10"] and tab.texts(css("#pace")) == ["Paused"]

  tab.click("Fast")
  tab.click("Run")
  wait_fast_steps(10)
  expect tab.texts(css(".clock time")) == ["01:30"]
  expect tab.texts(css("#pace")) == ["Stopped by an alarm"]
  expect tab.texts(css("#site-brandmoor .figure")) == ["down"]
  expect tab.attribute(css("#site-solano"), "aria-pressed") == "true"
}

test "with demand held, a site still topples" {
  tab = open_tab("/")
  tab.click("Hold demand")
  tab.click("Run")
  expect tab.texts(css("#pace")) == ["Settling"]
  wait_steps(8)
  expect tab.texts(css(".clock time")) == ["01:00"] and tab.texts(css("#demand")) == ["3,365 Gb/s"]
  expect tab.texts(css("#site-brandmoor .figure")) == ["down"]
}
