import test_tabs { css, open_tab }
import ../operator { drill, set_by_hand, wait_for_waves }

with test_tabs

test "the outlook follows the selected site, and then the preview" {
  tab = open_tab("/")
  expect tab.texts(css("#outlook")) == ["Over capacity until 05:25"]

  // The chart's top is a tenth above the peak of 490, so 479 and 341 are this far down it.
  expect (tab.attribute(css(".present"), "d") else "").starts_with("M 0 11.3 ")
  expect tab.attribute(css(".capacity"), "d") == "M0 36.9H144"
  tab.click("+10 ms")
  expect tab.texts(css("#outlook")) == ["With the preview: has room throughout"]
  expect (tab.attribute(css(".drafted"), "d") else "").starts_with("M 0 45.4 ")
  tab.click("Withdraw")
  expect tab.texts(css("#outlook")) == ["With the preview: carries no traffic"]
}

// This test works the map and the slider itself, since it's about them. The others call `drill`.
test "a drill takes capacity from one site, and gives it back" {
  tab = open_tab("/")
  tab.click(css("#land-taiga"))
  tab.type("Knock out capacity", "70")
  expect tab.texts(css("#site-load")) == ["202 of 192 Gb/s"]
  expect tab.texts(css("#troubles li")).has("Karsk is at 106%, and is dropping 10 Gb/s.")
  expect tab.count(css("#site-karsk .damage")) == 1

  tab.press_in(css("#site-oriel"), "enter")
  expect tab.value("Knock out capacity") == "0"
  tab.click(css("#site-karsk"))
  tab.type("Knock out capacity", "100")
  expect tab.texts(css("#troubles li")).has("Karsk has no capacity, and topples in 30 minutes.")
  tab.type("Knock out capacity", "0")
  expect tab.texts(css("#site-load")) == ["202 of 640 Gb/s"]
}

test "a drill during a preview changes the preview" {
  tab = open_tab("/")
  tab.click("Preview suggestion 1")
  drill(tab, :solano, 20)
  expect tab.texts(css("#verdict")) == ["Solano would be pushed over capacity."]
  drill(tab, :solano, 80)
  wait_for_waves()
  expect tab.texts(css("#site-solano .figure")) == ["down"]
  expect tab.texts(css(".caption")) == ["Preview: the settled result"]
}

test "a drill stops a running clock if it sets off an alarm, and only then" {
  tab = open_tab("/")
  tab.click("Run")
  drill(tab, :karsk, 50)
  expect tab.texts(css("#pace")) == ["Running"]
  drill(tab, :karsk, 70)
  expect tab.texts(css("#pace")) == ["Stopped by an alarm"]
}

test "a suggestion that was previewed before a drill still swamps no healthy site" {
  tab = open_tab("/")
  tab.click("Preview suggestion 1")
  drill(tab, :solano, 20)
  expect tab.texts(css("#site-load")) == ["318 of 384 Gb/s"]
  tab.press("a")
  expect tab.texts(css("#site-load")) == ["318 of 384 Gb/s"]
}

test "a suggestion that a drill has made unsafe says so, until the drill is eased" {
  tab = open_tab("/")
  tab.click("Preview suggestion 1")
  drill(tab, :solano, 15)
  expect tab.is_disabled("Apply") and tab.has_text(css("#unsafe"), "no longer a safe suggestion")
  drill(tab, :solano, 10)
  expect tab.count(css("#unsafe")) == 0
  tab.click("Apply")
  expect tab.texts(css("#site-load")) == ["425 of 432 Gb/s"]
}

test "an operator can still choose a change that's no longer a safe suggestion" {
  tab = open_tab("/")
  tab.click("Preview suggestion 1")
  drill(tab, :solano, 20)
  set_by_hand(tab, :brandmoor, "+10 ms")
  expect tab.texts(css("#site-solano .figure")) == ["111%"]
}
