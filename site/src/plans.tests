// Plans, as the advice offers them and the preview applies them.
import test_tabs { BrowserTab, css, open_tab }
import ./operator {
  draft, drafted, drill, drill_until_only_a_plan_helps, open_quiet_day, routes, run_until_settled,
  select, set_by_hand,
}
import ./world/atlas { Site }

with test_tabs

const five_changes: List<Text> = [
  "Make Halcyon look 30 ms further",
  "Make Brandmoor look 30 ms further",
  "Make Solano look 30 ms further",
  "Make Tamarind look 20 ms further",
  "Make Norhaven look 10 ms further",
]

fn offered(tab: BrowserTab) -> List<Text> { tab.texts(css("#plan b, #no-plan")) }

test "a plan serves everyone where no suggestion helps, and marks nothing" {
  tab = open_tab("/")
  expect offered(tab).is_empty()
  drill_until_only_a_plan_helps(tab)
  expect tab.texts(css("#lost")) == ["138 Gb/s"] and tab.count(css(".suggestion")) == 0
  expect tab.texts(css("#no-advice"))
    == ["The console found no small change that helps and is safe for every healthy site."]
  expect offered(tab) == five_changes
  holds = tab.texts(css("#plan .holds"))
  expect holds == ["Holds until 02:35, when Solano runs out of room."]

  tab.press("p")
  expect drafted(tab) == five_changes and tab.texts(css("#holds")) == holds
  tab.click("Apply")
  expect tab.texts(css("#site-brandmoor .figure, #site-vesper .figure, #lost"))
    == ["95%", "85%", "0 Gb/s"]
  expect routes(tab).size == 5 and tab.count(css(".by-hand")) == 0
}

test "a plan undoes several routes together, once that leaves room to spare" {
  tab = open_tab("/")
  drill_until_only_a_plan_helps(tab)
  tab.press("p")
  tab.click("Apply")
  tab.click("Pause")
  drill(tab, :solano, 0)
  drill(tab, :halcyon, 20)
  tab.press("p")
  expect offered(tab).is_empty() and drafted(tab).is_empty()

  drill(tab, :halcyon, 0)
  expect offered(tab) == [
    "Put Halcyon back to normal",
    "Shorten Brandmoor from +30 to +10 ms",
    "Put Solano back to normal",
    "Put Tamarind back to normal",
    "Put Norhaven back to normal",
  ]
  expect tab.texts(css("#plan .holds")) == ["Holds for the next 12 hours."]
}

test "Apply refuses a plan that would lose any traffic since a drill" {
  tab = open_tab("/")
  drill_until_only_a_plan_helps(tab)
  tab.click("Preview the plan")
  drill(tab, :solano, 40)
  expect tab.texts(css("#loss b"))[0].ends_with("→ 17 Gb/s") and tab.is_disabled("Apply")
  expect tab.has_text(css("#unsafe"), "Since the drill, this plan would lose traffic.")
  tab.press("a")
  expect drafted(tab) == five_changes and routes(tab).is_empty()

  drill(tab, :solano, 35)
  tab.click("Apply")
  expect routes(tab).size == 5 and tab.texts(css("#lost")) == ["0 Gb/s"]
}

test "a plan leaves alone the routes that are set by hand, which are named if there's none" {
  tab = open_tab("/")
  set_by_hand(tab, :oriel, "+10 ms")
  drill_until_only_a_plan_helps(tab)
  expect offered(tab) == five_changes
  set_by_hand(tab, :tamarind, "+10 ms")
  expect offered(tab)
    == ["No routes can serve everyone at this demand, with Tamarind and Oriel set by hand."]
  expect tab.has_text(css("#no-advice"), "choose who suffers")
}

test "there's no plan when a provider can only reach sites with no capacity" {
  tab = open_tab("/")
  for site in [Site.halcyon, Site.solano, Site.tamarind] { drill(tab, site, 100) }
  tab.press("p")
  expect offered(tab) == ["No routes can serve everyone at this demand."]
}

test "a plan restarts the toppled sites, apart from one with no capacity" {
  set_time_limit(120s)
  tab = open_tab("/")
  tab.click("Hold demand")
  run_until_settled(tab)
  restarts = Site.all.map(site => {
    "Restart {site.title}{if site == :brandmoor { ", looking 10 ms further" } else { "" }}"
  })

  expect offered(tab) == restarts
  drill(tab, :oriel, 100)
  expect offered(tab) == restarts[..11]
  expect tab.texts(css("#plan .holds")) == ["Holds until 08:05, when Lumen runs out of room."]
  tab.press("p")
  tab.click("Apply")
  expect routes(tab) == ["Brandmoor: +10 ms", "Oriel: Toppled"]
}

test "a plan isn't shown if a suggestion has its changes in another order, but `p` previews it" {
  tab = open_tab("/")
  drill(tab, :oriel, 100)
  expect offered(tab).is_empty()
  expect tab.texts(css(".suggestion b"))[..2]
    == ["Withdraw Oriel", "Make Brandmoor look 10 ms further"]
  tab.press("p")
  expect drafted(tab) == ["Make Brandmoor look 10 ms further", "Withdraw Oriel"]
}

// Here the plan is the same as the third suggestion.
test "`s` and `p` replace each other's drafts, until one is edited" {
  tab = open_tab("/")
  drill(tab, :oriel, 60)
  expect offered(tab).is_empty()
  tab.press("p")
  planned = drafted(tab)
  expect planned == ["Make Brandmoor look 10 ms further", "Make Oriel look 20 ms further"]
  tab.press("s")
  expect drafted(tab) == ["Make Brandmoor look 10 ms further", "Make Oriel look 30 ms further"]
  tab.press("p")
  expect drafted(tab) == planned

  select(tab, :karsk)
  tab.press("1")
  for key in ["s", "p"] {
    tab.press(key)
    expect drafted(tab) == planned + ["Make Karsk look 10 ms further"]
  }

  tab.click("Apply")
  expect tab.count(css("td .by-hand")) == 3
}

const complete = "Complete with a plan"

test "a plan completes a draft, if there is one, and only the operator's change is marked" {
  tab = open_quiet_day()
  draft(tab, :ishiro, "Withdraw")
  tab.click(complete)
  expect tab.has_text(css("#no-completion"), "There's no plan.")
    and drafted(tab) == ["Withdraw Ishiro"]
  tab.click("Discard")

  draft(tab, :karsk, "Withdraw")
  expect tab.texts(css("#loss b, #no-completion")) == ["0 → 34 Gb/s"]
  tab.click(complete)
  completed = drafted(tab)
  expect completed == [
    "Withdraw Karsk Yours",
    "Make Norhaven look 20 ms further",
    "Make Vesper look 20 ms further",
    "Make Zanbar look 20 ms further",
    "Make Ishiro look 30 ms further",
    "Make Meridew look 30 ms further",
    "Make Lumen look 20 ms further",
    "Make Oriel look 10 ms further",
  ]
  expect tab.texts(css("#holds")) == ["Holds until 16:40, when Norhaven runs out of room."]
  for key in ["s", "p"] {
    tab.press(key)
    expect drafted(tab) == completed and not tab.is_visible(complete)
  }

  tab.click("Apply")
  expect tab.texts(css("#lost")) == ["0 Gb/s"]
  expect routes(tab).filter(route => route.contains("hand")) == ["Karsk: Withdrawn Set by hand"]
}

const round_brandmoor: List<Text> = [
  "Withdraw Brandmoor Yours",
  "Make Halcyon look 10 ms further",
  "Make Solano look 10 ms further",
  "Make Norhaven look 10 ms further",
]

fn open_completed_draft() -> BrowserTab {
  tab = open_tab("/")
  tab.press("w")
  tab.press("p")
  expect drafted(tab) == round_brandmoor
  tab
}

test "`p` completes a draft that would topple sites, and `s` doesn't replace it" {
  tab = open_completed_draft()
  expect tab.texts(css("#holds, #waves li")) == ["Holds for the next 12 hours."]
  tab.press("s")
  expect drafted(tab) == round_brandmoor
}

test "once it's edited, all of a completed draft is the operator's own" {
  tab = open_completed_draft()
  tab.click("Leave out: Make Norhaven look 10 ms further")
  expect tab.count(css(".yours")) == 0
  tab.click("Apply")
  expect routes(tab) == [
    "Halcyon: +10 ms Set by hand",
    "Brandmoor: Withdrawn Set by hand",
    "Solano: +10 ms Set by hand",
  ]
}

test "a completed draft that a drill spoils is refused, and can be completed afresh" {
  tab = open_completed_draft()
  drill(tab, :oriel, 60)
  expect tab.is_disabled("Apply") and tab.has_text(css("#unsafe"), "would lose traffic")
  tab.press("p")
  expect drafted(tab) == round_brandmoor + ["Make Oriel look 20 ms further"]
  tab.click("Apply")
  expect tab.texts(css("#lost")) == ["0 Gb/s"] and tab.count(css("td .by-hand")) == 1
}

test "a draft that topples a site can be completed, even if nothing is lost in the end" {
  tab = open_tab("/")
  tab.press("1")
  expect not tab.is_visible(complete)
  drill(tab, :karsk, 100)
  expect tab.texts(css("#loss b")) == ["340 → 0 Gb/s"]
  tab.click(complete)
  expect drafted(tab) == ["Make Brandmoor look 10 ms further Yours", "Withdraw Karsk"]
}

test "the preview stops saying that there's no plan once a drill's end allows one" {
  tab = open_tab("/")
  tab.press("w")
  drill(tab, :tamarind, 60)
  tab.press("p")
  expect tab.count(css("#no-completion")) == 1
  drill(tab, :tamarind, 0)
  expect tab.count(css("#no-completion")) == 0 and drafted(tab) == ["Withdraw Brandmoor"]
}
