import test_tabs { BrowserTab, css, open_tab }
import ../operator {
  autopilot, draft, drafted, drill, run_for, run_until_settled, wait_fast_steps, wait_steps,
}
import ../world/atlas { Site }

with test_tabs

test "the console says what's wrong, and counts down to the fall" {
  tab = open_tab("/")
  expect tab.texts(css("#advice h2")) == ["Brandmoor needs relief"]
  expect tab.texts(css("#advice .incident"))
    == ["A row of racks overheats, and Brandmoor loses 45% of its capacity."]
  expect tab.texts(css("#troubles li")) == [
    "Brandmoor is at 141%, and topples in 30 minutes.",
    "Left alone at this demand, 12 sites will topple.",
  ]

  tab.click("Hold demand")
  run_for(tab, 5)
  expect tab.texts(css("#troubles li"))[0] == "Brandmoor is at 141%, and topples in 5 minutes."
  wait_steps(1)
  expect tab.texts(css("#troubles li")).has("Brandmoor toppled, and can be restarted.")
}

test "a suggestion does what it says" {
  tab = open_tab("/")
  expect tab.texts(css(".suggestion b"))[0] == "Make Brandmoor look 10 ms further"
  expect tab.texts(css(".suggestion small"))[0]
    == "Moves Lakeland to Halcyon and Ironbridge to Solano, saving all 138 Gb/s."
  tab.click("Preview suggestion 1")
  tab.click("Apply")
  expect tab.texts(css("#advice h2")) == ["All traffic is being served"]
  expect tab.has_text(css("#no-advice"), "Nothing needs changing")
}

// With Tamarind weakened too, there are three suggestions, and they differ in their first change.
fn open_with_three_suggestions() -> BrowserTab {
  tab = open_tab("/")
  drill(tab, :tamarind, 35)
  expect tab.texts(css(".suggestion b")) == three_suggestions.flat_map(changes => changes)
  tab
}

const three_suggestions: List<List<Text>> = [
  [
    "Make Tamarind look 30 ms further",
    "Make Solano look 10 ms further",
    "Make Brandmoor look 10 ms further",
  ],
  ["Withdraw Tamarind", "Make Solano look 10 ms further", "Make Brandmoor look 10 ms further"],
  [
    "Make Tamarind look 20 ms further",
    "Make Solano look 10 ms further",
    "Make Brandmoor look 10 ms further",
  ],
]

test "each suggestion's button previews the whole of that suggestion" {
  tab = open_with_three_suggestions()
  for index, changes in three_suggestions {
    tab.click("Preview suggestion {index + 1}")
    expect drafted(tab) == changes
    tab.click("Discard")
  }
}

test "the `s` key previews the whole of the first suggestion, in place of any other suggestion" {
  tab = open_with_three_suggestions()
  tab.click("Preview suggestion 2")
  expect drafted(tab) == three_suggestions[1]
  tab.press("s")
  expect drafted(tab) == three_suggestions[0]
}

// Its first change alone would take Zanbar from 76% to 133%, and Norhaven from 83% to 116%.
test "the suggestion for Vesper at 21:00 is applied whole, and swamps neither neighbor" {
  set_time_limit(120s)
  tab = open_tab("/")
  tab.click("Fast")
  tab.click(autopilot)
  wait_fast_steps(230)
  tab.click(autopilot)
  wait_fast_steps(20)
  expect tab.texts(css(".clock time, #pace")) == ["21:00", "Stopped by an alarm"]
  expect tab.texts(css("#site-norhaven .figure, #site-zanbar .figure")) == ["83%", "76%"]

  tab.click("Preview suggestion 1")
  promised = tab.texts(css(".figure"))
  tab.click("Apply")
  expect tab.texts(css(".padding")) == ["+10", "+20", "+10"]
  expect tab.texts(css(".figure")) == promised and tab.texts(css("#lost")) == ["0 Gb/s"]
}

test "after every site has toppled, they can all be brought back together" {
  set_time_limit(120s)
  tab = open_tab("/")
  tab.click("Hold demand")
  run_until_settled(tab)
  expect tab.texts(css("#troubles li"))
    == ["12 sites toppled, and can be restarted.", "46 providers are unserved."]
  tab.click("Preview every site back to normal")
  draft(tab, :brandmoor, "+10 ms")
  expect tab.count(css("#changes li")) == 12
  tab.click("Apply")
  expect tab.texts(css("#lost")) == ["0 Gb/s"]
}

// The buttons between the heading "Suggestions" and the next one.
fn offered_as_suggestions(tab: BrowserTab) -> List<Text> {
  headings = tab.texts(css("#advice h3"))
  var heading = "", offered = List<Text>()
  for text in tab.texts(css("#advice h3, #advice button")) {
    if headings.has(text) {
      heading = text
    } else if heading.equals_no_case_ascii("Suggestions") {
      offered.push(text)
    }
  }

  offered
}

test "putting every site back to normal isn't offered as a suggestion, as it may topple them all" {
  tab = open_with_three_suggestions()
  tab.click("Preview suggestion 1")
  tab.click("Apply")
  offered = offered_as_suggestions(tab)
  tab.click("Preview every site back to normal")
  expect tab.texts(css("#verdict")) == ["12 sites would topple. 46 providers would be unserved."]
  expect offered.is_empty()
}

// How full each site is on the map. One that's off or down has no load.
fn percents(tab: BrowserTab) -> List<Int> {
  tab.texts(css(".figure")).map(figure => figure.strip_suffix("%")?.to_int() else 0)
}

test "no button under Suggestions takes a healthy site over capacity, however the routes stand" {
  set_time_limit(120s)
  tab = open_tab("/")
  var pressed = 0
  for (site, knocked_out) in [(Site.karsk, 75), (:tamarind, 35), (:tamarind, 0), (:karsk, 0)] {
    drill(tab, site, knocked_out)
    before = percents(tab)
    for index, text in offered_as_suggestions(tab) {
      tab.click(if text == "Preview" { "Preview suggestion {index + 1}" } else { copy text })
      for id, percent in percents(tab) { expect before[id] > 100 or percent <= 100 }
      tab.click("Discard")
      pressed += 1
    }

    tab.press("s")
    tab.press("a")
  }

  expect pressed >= 3
}
