import ./incidents { Incident, Percent, conditions_at }

// At 01:00, Brandmoor is sent 479 Gb/s. Looking 10 ms further, it keeps 295 and Solano has 425.
fn verdict_on(outages: [(Site, Percent)], changes: [Change]) -> Text {
  incidents = outages.map(((site, lost)) => {
    Incident { site, trouble: :outage(lost), from: 0, until: 99, cause: "" }
  })

  Forecast(Network(conditions_at(60, incidents)), changes).verdict().text
}

const longer: List<Change> = [Change { site: Int(Site.brandmoor), route: :plus_10 }]

expect verdict_on([(:solano, 20)], longer) == "Solano would be pushed over capacity."
expect verdict_on([(:brandmoor, 55)], longer) == "Brandmoor would still be over capacity."
expect verdict_on([(:karsk, 100)], longer) == "Karsk would topple."

test "a provider that can reach none of the sites that are left is called unserved" {
  changes = [Site.halcyon, Site.solano, Site.tamarind].map(site => {
    Change { site: Int(site), route: :withdrawn }
  })

  var conditions = conditions_at(60, [])
  conditions.capacities.fill(9999)
  expect Forecast(Network(conditions), changes).verdict().text == "1 provider would be unserved."
}
