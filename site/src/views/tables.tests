import test_tabs { BrowserTab, becomes_true, css, open_tab }
import ../operator { draft, drill }

with test_tabs

test "the table of sites has each one's figures, and leads to its panel" {
  tab = open_tab("/")
  expect tab.texts(css("tbody td"))[7..14]
    == ["Brandmoor", "About to topple", "Normal", "4", "479 Gb/s", "341 Gb/s", "141%"]
  tab.click(css("td button", text: "Zanbar"))
  expect tab.texts(css("#site h2")) == ["Zanbar"] and tab.is_focused(css("#site"))
}

test "a provider's delay is the real one, however long the route looks" {
  tab = open_tab("/")
  tab.click("+10 ms")
  tab.click("Apply")
  tab.click("Pause")
  tab.click(css("[role=tab]", text: "Providers"))
  tab.type("Find a provider or a site", "brandmoor")
  expect becomes_true(
    2s,
    () => tab.texts(css("tbody td")) == [
      "Beacon", "137", "Brandmoor", "10", "Norhaven", "Harborlight", "158", "Brandmoor", "11",
      "Solano",
    ],
  )
}

test "a site that has traffic and no capacity sorts as the fullest" {
  tab = open_tab("/")
  drill(tab, :karsk, 100)
  tab.click(css("th button", text: "How full"))
  tab.click(css("th button", text: "How full"))
  expect tab.texts(css("td button"))[..3] == ["Karsk", "Brandmoor", "Tamarind"]
}

fn gbps_in(tab: BrowserTab, column: Int) -> List<Int> {
  tab.texts(css("tbody td:nth-child({column})"))
    .map(text => text.strip_suffix(" Gb/s")?.to_int() else panic("not a figure"))
}

// Karsk has traffic and no capacity, Lumen has neither, and Oriel is withdrawn.
test "the table, the bars and the gauges all rank the sites by their load for their capacity" {
  tab = open_tab("/")
  for (site, is_dead, is_withdrawn) in [
    (Site.karsk, true, false),
    (Site.lumen, true, true),
    (Site.oriel, false, true),
  ] {
    if is_dead { drill(tab, site, 100) }
    if is_withdrawn { draft(tab, site, "Withdraw") }
  }

  tab.click("Apply")
  for is_descending in [false, true] {
    tab.click(css("th button", text: "How full"))
    (loads, capacities) = (gbps_in(tab, 5), gbps_in(tab, 6))

    // With 1 Mb/s more capacity, every site has a share.
    shares = List.filled_by(12, row => (loads[row] * 100_000).ceil_div(capacities[row] * 1000 + 1))
    expect shares == if is_descending { shares.sorted().reversed() } else { shares.sorted() }
    for row, title in tab.texts(css("td button")) {
      expect tab.attribute(css("#site-{title.lower_ascii()} .gauge"), "stroke-dasharray")
        == "{min(shares[row], 100)} 100"
      bar = css("tbody tr[aria-rowindex=\"{row + 2}\"] .load-bar span")
      expect (tab.attribute(bar, "style") else "").contains(" {min(shares[row], 150) * 100 / 150}%")
    }
  }
}
