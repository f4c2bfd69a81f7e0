import test_tabs { css, open_tab, wait }

with test_tabs

test "the clock waits to be run, and stops when a site topples" {
  tab = open_tab("/")
  wait(5s)
  expect tab.texts(css(".clock time")) == ["01:00"]
  tab.click("Run")
  wait(1100ms)
  expect tab.texts(css(".clock time")) == ["01:10"]
  tab.click("Pause")
  wait(5s)
  expect tab.texts(css(".clock time")) == ["01:10"] and tab.texts(css("#pace")) == ["Paused"]

  tab.click("Fast")
  tab.click("Run")
  wait(1s)
  expect tab.texts(css(".clock time")) == ["01:30"]
  expect tab.texts(css("#pace")) == ["Stopped by an alarm"]
  expect tab.texts(css("#site-brandmoor .figure")) == ["down"]
  expect tab.attribute(css("#site-solano"), "aria-pressed") == "true"
}

test "with demand held, a site still topples" {
  tab = open_tab("/")
  tab.click("Hold demand")
  tab.click("Run")
  expect tab.texts(css("#pace")) == ["Settling"]
  wait(4s)
  expect tab.texts(css(".clock time")) == ["01:00"] and tab.texts(css("#demand")) == ["3,365 Gb/s"]
  expect tab.texts(css("#site-brandmoor .figure")) == ["down"]
}
