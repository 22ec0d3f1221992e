import test_tabs { BrowserTab, css, open_tab }
import ./helpers {
  choose, diameter, drawn_tags, finish_studies, headline, open_loose_tip, open_with, pin, prices,
  start_from,
}
import ./units { mm }

with test_tabs

// Waits for the prices, none of which may be negative.
fn settled_diameter(tab: BrowserTab) -> Int {
  finish_studies()
  expect not prices(tab).is_empty()
  expect prices(tab).filter(price => price == "…" or price.starts_with("−")) == []
  diameter(tab)
}

test "a sample takes the thinner tip that pricing a jet turns up" {
  set_time_limit(120s)
  tab = open_tab("/")
  start_from(tab, "Two-channel therapeutic")
  expect settled_diameter(tab) <= 8810
}

test "the drawing, the costs, the chart, the sheet and the saved work follow a thinner tip" {
  set_time_limit(120s)
  tab = open_loose_tip()
  thinner = settled_diameter(tab)
  expect thinner <= 8880
  expect tab.texts(css("#stage .dimension")) == ["Ø {mm(thinner)}"]
  expect tab.texts(css(".waterfall .figure")).last() == "Ø {mm(thinner)}"
  expect tab.texts(css("#trial-channel_37")) == [mm(thinner)]

  tab.click("Concept sheet")
  expect diameter(tab) == thinner and tab.count(css(".parts tbody tr")) == 12
  expect tab.texts(css(".waterfall .figure")).last() == "Ø {mm(thinner)}"
  tab.reload()
  expect diameter(tab) == thinner
}

test "a thinner tip is no step for Undo, and leaves Redo alone" {
  set_time_limit(120s)
  tab = open_loose_tip()
  finish_studies()
  tab.click("Undo")
  expect drawn_tags(tab).size == 11 and settled_diameter(tab) <= 8810
  tab.click("Redo")
  expect drawn_tags(tab).size == 12 and diameter(tab) <= 8880
  expect settled_diameter(tab) <= 8880
}

test "a transnasal scope with a second camera takes a thinner tip" {
  set_time_limit(120s)
  tab = open_tab("/")
  start_from(tab, "Transnasal gastroscope")
  choose(tab, "Add Hitomi Nano")
  expect settled_diameter(tab) <= 5520
}

test "a pinned part stays put in a thinner tip" {
  set_time_limit(120s)
  tab = open_tab("/")
  start_from(tab, "Two-channel therapeutic")
  pin(tab, "C1 Hitomi 4K", "-0.90", "1.90")
  choose(tab, "Add Hotaru Bright")
  expect settled_diameter(tab) <= 9010
  tab.click("Concept sheet")
  expect tab.texts(css(".parts td"))[..5].join(" | ")
    == "C1 | Hitomi 4K (pinned) | 3.4 × 2.6 | -0.900 | 1.900"
}

test "where nothing thinner turns up, nothing moves" {
  tab = open_with(["2.8 mm channel"])
  expect settled_diameter(tab) == 3800 and tab.texts(css("#price-suction")) == ["+2.01"]
  choose(tab, "Add Suction")
  saved = tab.stored(:local, "concept")
  expect settled_diameter(tab) == 5810 and tab.texts(css("#price-fiber_slim")) == ["free"]
  expect tab.stored(:local, "concept") == saved
}
