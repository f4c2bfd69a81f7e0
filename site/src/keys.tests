import test_tabs { css, open_tab }
import ./operator { drafted, select, wait_fast_steps, wait_steps }

with test_tabs

test "an alarm can be dealt with from the keyboard" {
  tab = open_tab("/")
  tab.press("k")
  tab.press("k")
  expect tab.texts(css("#site h2")) == ["Oriel"]
  tab.press("w")
  expect drafted(tab) == ["Withdraw Oriel"]
  tab.press("escape")
  tab.press("s")
  expect drafted(tab) == ["Make Brandmoor look 10 ms further"]
  tab.press("a")
  tab.press("a")
  expect tab.count(css("#log .change")) == 1 and tab.texts(css("#lost")) == ["0 Gb/s"]
}

test "`s` leaves a draft of the operator's own alone, and the preview says what to do" {
  tab = open_tab("/")
  select(tab, :karsk)
  tab.press("w")
  tab.press("s")
  expect drafted(tab) == ["Withdraw Karsk"]
  expect tab.has_text(css("#own-draft"), "apply or discard it first")

  tab.click("Discard")
  tab.press("s")
  expect tab.texts(css("#changes li, #own-draft")) == ["Make Brandmoor look 10 ms further"]

  // Once it's edited, a suggestion is the operator's own.
  select(tab, :oriel)
  tab.press("1")
  tab.press("s")
  expect drafted(tab) == ["Make Brandmoor look 10 ms further", "Make Oriel look 10 ms further"]
}

test "`s` doesn't even replay the cascade of the operator's own draft" {
  tab = open_tab("/")
  tab.press("w")
  tab.click("Settled")
  tab.press("s")
  expect tab.texts(css(".caption")) == ["Preview: the settled result"]
}

test "each route's key drafts the route that its button does" {
  tab = open_tab("/")
  for (key, button) in [
    ("1", "+10 ms"), ("2", "+20 ms"), ("3", "+30 ms"), ("w", "Withdraw"), ("n", "Normal"),
  ] {
    tab.press(key)
    expect tab.texts(css(".segmented [aria-pressed=true]")) == [button]
  }
}

test "the keys hold demand, run the clock and speed it up" {
  tab = open_tab("/")
  tab.press("h")
  tab.press("f")
  tab.press("r")
  wait_fast_steps(2)
  expect tab.texts(css(".clock time")) == ["01:00"]
  tab.press("h")
  wait_fast_steps(2)
  expect tab.texts(css(".clock time")) == ["01:10"]
}

test "a preview can't be applied from behind a dialog" {
  tab = open_tab("/")
  tab.press("w")
  tab.press("?")
  tab.press("a")
  tab.press("escape")
  expect drafted(tab) == ["Withdraw Brandmoor"] and tab.count(css("#log .change")) == 0
}

test "the run key does nothing during a preview, like its button" {
  tab = open_tab("/")
  tab.press("w")
  tab.press("r")
  tab.press("escape")
  wait_steps(4)
  expect tab.texts(css(".clock time")) == ["01:00"]
}

test "the welcome leads to a preview, and the help gives the rule for toppling" {
  tab = open_tab("/")
  tab.click("What if you withdraw Brandmoor?")
  expect drafted(tab) == ["Withdraw Brandmoor"] and tab.count(css(".welcome")) == 0
  tab.press("?")
  expect tab.has_text(css("dialog"), "After 30 minutes above 120%")
  expect tab.has_text(css("dialog"), "A route from a draft of your own is set by hand")
  expect tab.has_text(css("dialog"), "A plan changes any number of routes at once")
  expect tab.has_text(css("dialog"), "Apply later books a preview")
  tab.press("escape")
  expect tab.count(css("dialog")) == 0 and tab.count(css("#preview")) == 1
}

test "Escape in the search box doesn't throw the draft away" {
  tab = open_tab("/")
  tab.press("1")
  tab.click(css("[role=tab]", text: "Providers"))
  tab.type("Find a provider or a site", "lakeland")
  tab.press("escape")
  expect drafted(tab) == ["Make Brandmoor look 10 ms further"]
}

test "no shortcut acts on the console from inside the search box" {
  tab = open_tab("/")
  tab.press("2")
  tab.click(css("[role=tab]", text: "Providers"))
  state = css("#changes li, #pace, #site h2, #log li, header [aria-pressed=true], dialog")
  before = tab.texts(state)
  expect before.has("Make Brandmoor look 20 ms further")
  for command in commands {
    tab.press_in("Find a provider or a site", command.keys)
    expect tab.texts(state) == before
  }
}

test "a change can be booked and cancelled from the keyboard" {
  tab = open_tab("/")
  tab.press("l")
  expect tab.count(css("dialog")) == 0
  tab.press("w")
  tab.press("l")
  expect tab.is_focused("Time")

  // Keys in the dialog are its own, and Escape closes it without discarding the draft.
  tab.press("a")
  tab.press("escape")
  expect tab.count(css("dialog")) == 0 and drafted(tab) == ["Withdraw Brandmoor"]

  for key in ["l", "down", "tab", "tab", "enter"] { tab.press(key) }
  expect tab.texts(css("#booking h2")) == ["Booked for 02:00"] and tab.is_focused(css("#booking"))
  tab.press("c")
  expect tab.count(css("#booking")) == 0 and tab.count(css("#log .booked")) == 2
}
