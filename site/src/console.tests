// The whole page against a plain model: every provider, every site and every wave.
import test_tabs { BrowserTab, css, open_tab }
import ./operator { draft, run_until_settled, wait_fast_steps }
import ./plain_world { PlainWorld, capacity, demand }
import ./world/atlas { Isp }

with test_tabs

// The milliseconds to add at each site, or none to withdraw it.
type Draft = List<(Site, Int?)>

const calm: Draft = [(:brandmoor, 10), (:karsk, 30), (:lumen, 20)]
const collapsing: Draft = [(:brandmoor, none)]
const stranding: Draft = [(:halcyon, none), (:solano, none), (:tamarind, none)]

fn enter(tab: BrowserTab, changes: Draft) -> PlainWorld {
  var world = PlainWorld {}
  for (site, extra) in changes {
    label = if extra is some(ms) { "+{ms} ms" } else { "Withdraw" }
    draft(tab, site, label)
    expect tab.texts(css(".segmented [aria-pressed=true]")) == [label]
    if extra is some(ms) { world.extra_ms[site] = ms } else { _ = world.extra_ms.swap_remove(site) }
  }

  world
}

fn expect_sites_on_map(tab: BrowserTab, world: PlainWorld) {
  figures =
    tab.texts(css(".figure")).map(figure => if figure == "off" { "down" } else { copy figure })
  expect figures == Site.all.map(site => {
    if world.extra_ms.has(site) { "{world.percent(site)}%" } else { "down" }
  })

  expect tab.count(css(".cross")) == world.visitors(none).size
}

fn expect_providers_on_map(tab: BrowserTab, world: PlainWorld) {
  for isp in Isp.all {
    ending = if world.landing(isp) is some(site) { "to {site.title}" } else { "unserved" }
    expect tab.attribute(css("#land-{isp.name}"), "data-tip")
      == "{isp.title}: {demand(isp)} Gb/s {ending}"
  }
}

fn expect_moves(tab: BrowserTab, before: PlainWorld, after: PlainWorld) {
  expect tab.texts(css("#moves li"))
    == Isp.all
      .filter(isp => before.landing(isp) != after.landing(isp))
      .map(isp => "{isp.title} {demand(isp)} Gb/s {before.lands_at(isp)} → {after.lands_at(isp)}")
}

fn column(tab: BrowserTab, number: Int) -> List<Text> {
  tab.texts(css("tbody td:nth-child({number})"))
}

test "a preview lists every move and every wave, and the map shows each wave" {
  set_time_limit(120s)
  tab = open_tab("/")
  stages = enter(tab, each(calm, collapsing, stranding)).stages()
  (before, settled) = (PlainWorld {}, stages[stages.size - 1])
  expect tab.texts(css("#loss b")) == ["{before.lost()} → {settled.lost().with_commas()} Gb/s"]

  waves = stages[..stages.size - 1].map(stage => {
    stage.falling().map(site => "{site.title} {stage.percent(site)}%").join(", ")
  })

  buttons = if waves.is_empty() { waves } else { waves + ["Settled"] }
  expect tab.texts(css("#waves li")) == buttons
  for index, button in buttons {
    tab.click(button)
    expect_sites_on_map(tab, stages[index])
    expect_moves(tab, before, stages[index])
  }

  expect_sites_on_map(tab, settled)
  expect_providers_on_map(tab, settled)
  expect_moves(tab, before, settled)
}

test "once it's applied, the map and the tables have every provider at its site, or unserved" {
  set_time_limit(120s)
  tab = open_tab("/")
  world = enter(tab, each(calm, stranding))
  tab.click("Hold demand")
  tab.click("Apply")
  expect_sites_on_map(tab, world)
  expect_providers_on_map(tab, world)
  expect tab.texts(css("#lost")) == ["{world.lost().with_commas()} Gb/s"]
  expect column(tab, 4) == Site.all.map(site => "{world.visitors(site).size}")
  expect column(tab, 5) == Site.all.map(site => "{world.load(site)} Gb/s")
  expect column(tab, 6) == Site.all.map(site => "{capacity(site)} Gb/s")

  tab.click(css("[role=tab]", text: "Providers"))
  by_title = Isp.all.sorted_by(isp => isp.title)
  expect column(tab, 1) == by_title.map(isp => Text(isp.title))
  expect column(tab, 3) == by_title.map(isp => world.lands_at(isp))
}

test "with demand held, the network ends as the model does, and stays so" {
  set_time_limit(120s)
  tab = open_tab("/")
  stages = enter(tab, each(calm, stranding)).stages()
  tab.click("Hold demand")
  tab.click("Fast")
  tab.click("Apply")
  run_until_settled(tab)
  wait_fast_steps(20)
  expect_sites_on_map(tab, stages[stages.size - 1])
}
