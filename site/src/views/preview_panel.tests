import test_tabs { css, open_tab, wait }
import ../operator {
  autopilot, draft, drafted, drill, run_until_settled, wait_for_waves, wait_steps,
}

with test_tabs

test "a longer route is previewed, and then does just what was shown" {
  tab = open_tab("/")
  tab.click("+10 ms")
  expect drafted(tab) == ["Make Brandmoor look 10 ms further"]
  expect tab.texts(css("#verdict")) == ["Every provider is served, and every site has room."]
  expect tab.texts(css("#loss b")) == ["138 → 0 Gb/s"]
  expect tab.texts(css("#moves li"))
    == ["Lakeland 77 Gb/s Brandmoor → Halcyon", "Ironbridge 107 Gb/s Brandmoor → Solano"]
  expect tab.texts(css("#loads li"))
    == ["Halcyon 62% → 76%", "Brandmoor 141% → 87%", "Solano 67% → 89%"]
  expect tab.texts(css(".name")) == ["Lakeland", "Ironbridge"]
  expect tab.texts(css("#site-load")) == ["479 of 341 Gb/s"]

  promised = tab.texts(css(".figure"))
  tab.click("Apply")
  expect tab.count(css("#preview")) == 0 and tab.texts(css(".figure")) == promised
  expect tab.texts(css("#site-load")) == ["295 of 341 Gb/s"]
  expect tab.texts(css("#visitors li"))
    == ["Beacon 137 Gb/s or else Norhaven", "Harborlight 158 Gb/s or else Solano"]
  expect tab.texts(css("#pace")) == ["Running"]
}

test "a withdrawal's cascade plays out on the map, and really ends as it did there" {
  set_time_limit(120s)
  tab = open_tab("/")
  tab.click("Withdraw")
  expect tab.texts(css("#waves li"))[..2] == ["Solano 122%", "Tamarind 129%, Norhaven 121%"]
  expect tab.texts(css("#verdict")) == ["11 sites would topple. 46 providers would be unserved."]
  expect tab.texts(css(".caption")) == ["Preview: straight after the change"]
  expect tab.texts(css("#site-solano .figure")) == ["122%"]
  wait_for_waves()
  expect tab.texts(css(".caption")) == ["Preview: the settled result"]
  promised = tab.texts(css(".figure"))

  tab.click("Hold demand")
  tab.click("Apply")
  expect tab.texts(css("#pace")) == ["Stopped by an alarm"]
    and tab.texts(css(".figure")) != promised
  run_until_settled(tab)
  expect tab.texts(css(".figure")) == promised and tab.texts(css("#lost")) == ["3,365 Gb/s"]
}

test "choosing a wave stops the map there" {
  tab = open_tab("/")
  tab.click("Withdraw")
  wait(3s)  // The map is partway through the waves.
  tab.click("Solano 122%")
  wait_for_waves()
  expect tab.texts(css(".caption")) == ["Preview: straight after the change"]
}

test "the clock waits for a preview, and a discarded one changes nothing" {
  tab = open_tab("/")
  tab.click("Run")
  tab.click("Withdraw")
  wait_steps(40)
  expect tab.texts(css(".clock time")) == ["01:00"] and tab.is_disabled("Pause")
  tab.click("Discard")
  expect tab.texts(css("#site-brandmoor .figure")) == ["141%"]
  wait_steps(1)
  expect tab.texts(css(".clock time")) == ["01:05"]
}

test "a draft can hold several sites, and choosing the current route takes one out" {
  tab = open_tab("/")
  tab.click("+20 ms")
  tab.click("+10 ms")
  draft(tab, :karsk, "Withdraw")
  expect drafted(tab) == ["Make Brandmoor look 10 ms further", "Withdraw Karsk"]
  tab.click("Normal")
  expect tab.count(css("#changes li")) == 1
  tab.click("Leave out: Make Brandmoor look 10 ms further")
  expect tab.count(css("#preview")) == 0
}

test "a change that's left out isn't applied, and the others are" {
  tab = open_tab("/")
  tab.click("+10 ms")
  draft(tab, :karsk, "+30 ms")
  draft(tab, :lumen, "+30 ms")
  tab.click("Leave out: Make Karsk look 30 ms further")
  tab.click("Apply")
  expect tab.texts(css("#log .change"))
    == ["01:00 Route for Lumen: +30 ms.", "01:00 Route for Brandmoor: +10 ms."]
}

test "the autopilot and the clock wait for a preview, however long it's left" {
  tab = open_tab("/")
  tab.click(autopilot)
  wait(300ms)  // The first step is yet to come.
  tab.click("+20 ms")
  wait_steps(40)
  promised = tab.texts(css(".figure"))
  tab.click("Apply")
  expect tab.texts(css("#log .change")) == ["01:00 Route for Brandmoor: +20 ms."]
  expect tab.texts(css("#demand")) == ["3,365 Gb/s"] and tab.texts(css(".figure")) == promised
}

test "the verdict has the color of the worst that would happen" {
  tab = open_tab("/")
  tab.click("Withdraw")
  expect tab.attribute(css("#verdict"), "class") == "alert danger"
  tab.click("+10 ms")
  expect tab.attribute(css("#verdict"), "class") == "alert success"
  drill(tab, :solano, 20)
  expect tab.attribute(css("#verdict"), "class") == "alert warning"
}

// With Karsk withdrawn nothing is lost, so the first suggestion is to put it back.
test "with demand held, the network settles as previewed even if the autopilot is on" {
  tab = open_tab("/")
  tab.click(autopilot)
  wait_steps(1)
  tab.click("Hold demand")
  draft(tab, :karsk, "Withdraw")
  expect tab.texts(css(".caption")) == ["Preview: the settled result"]
  promised = tab.texts(css(".figure"))

  tab.click("Apply")
  wait_steps(6)
  expect tab.texts(css("#pace")) == ["Settled"]
  expect tab.texts(css(".figure")) == promised
}

test "a change between two lengthened routes says which way it goes" {
  tab = open_tab("/")
  tab.click("+30 ms")
  tab.click("Apply")
  expect tab.texts(css(".suggestion b"))[0] == "Shorten Brandmoor from +30 to +10 ms"
  tab.click("Preview suggestion 1")
  expect drafted(tab) == ["Shorten Brandmoor from +30 to +10 ms"]
  tab.click("Apply")
  expect tab.texts(css("#site-brandmoor .figure")) == ["87%"]
  tab.click("+20 ms")
  expect drafted(tab) == ["Lengthen Brandmoor from +10 to +20 ms"]
}

test "a preview says how long it holds, unless it loses traffic or topples a site" {
  tab = open_tab("/")
  tab.click("+10 ms")
  expect tab.texts(css("#holds")) == ["Holds for the next 12 hours."]
  drill(tab, :solano, 10)
  time = tab.texts(css("#outlook"))[0].cut_last(' ').1 else panic("no time")
  expect tab.texts(css("#holds")) == ["Holds until {time}, when Solano runs out of room."]
  drill(tab, :solano, 20)
  expect tab.count(css("#holds")) == 0

  drill(tab, :solano, 0)
  drill(tab, :karsk, 100)
  expect tab.texts(css("#verdict, #loss b, #holds")) == ["Karsk would topple.", "340 → 0 Gb/s"]
}

test "who jumps where follows the wave that the map shows" {
  tab = open_tab("/")
  tab.click("Withdraw")
  tab.click("Solano 122%")
  expect tab.texts(css("#moves li")) == [
    "Lakeland 77 Gb/s Brandmoor → Halcyon",
    "Ironbridge 107 Gb/s Brandmoor → Solano",
    "Beacon 137 Gb/s Brandmoor → Norhaven",
    "Harborlight 158 Gb/s Brandmoor → Solano",
  ]

  tab.click("Settled")
  moves = tab.texts(css("#moves li"))
  expect moves.size == 46 and moves.all(move => move.ends_with("→ Unserved"))
}
