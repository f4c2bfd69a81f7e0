import test_tabs { becomes_true, css, open_tab }

with test_tabs

test "the table of sites has each one's figures, and leads to its panel" {
  tab = open_tab("/")
  expect tab.texts(css("tbody td"))[7..14]
    == ["Brandmoor", "About to topple", "Normal", "4", "479 Gb/s", "341 Gb/s", "141%"]
  tab.click(css("td button", text: "Zanbar"))
  expect tab.texts(css("#site h2")) == ["Zanbar"] and tab.is_focused(css("#site"))
}

test "a provider's delay is the real one, however long the route looks" {
  tab = open_tab("/")
  tab.click("+10 ms")
  tab.click("Apply")
  tab.click("Pause")
  tab.click(css("[role=tab]", text: "Providers"))
  tab.type("Find a provider or a site", "brandmoor")
  expect becomes_true(
    2s,
    () => tab.texts(css("tbody td")) == [
      "Beacon", "137", "Brandmoor", "10", "Norhaven", "Harborlight", "158", "Brandmoor", "11",
      "Solano",
    ],
  )
}

test "a site that has traffic and no capacity sorts as the fullest" {
  tab = open_tab("/")
  tab.click(css("#site-karsk"))
  tab.type("Knock out capacity", "100")
  tab.click(css("th button", text: "How full"))
  tab.click(css("th button", text: "How full"))
  expect tab.texts(css("td button"))[..3] == ["Karsk", "Brandmoor", "Tamarind"]
}
