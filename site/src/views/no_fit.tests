import test_tabs { css }
import ../helpers { choose, finish_search, headline, open_page_at_rest, open_with, pin }

with test_tabs

test "pins that are too close give no fit found, with no diameter, until one is released" {
  tab = open_with(["Suction", "Forward water", "Akari LED"])
  pin(tab, "S1 Suction", "0.01", "0.01")
  pin(tab, "S2 Forward water", "1.60", "0.01")
  expect headline(tab) == "No fit found" and tab.count(css("#stage .dimension")) == 0
  expect tab.texts(css(".faults div")) == ["Minimum wall between S1 and S2"]
  expect tab.texts(css(".at-fault")) == ["S1", "S2"]

  choose(tab, "Search longer")
  expect tab.is_visible("There's still no fit found.")
  expect tab.screen().contains("one may still exist") and not tab.screen().contains("mpossible")
  choose(tab, "Release S2")
  expect headline(tab).starts_with("Ø") and tab.count(css(".at-fault")) == 0
}

test "a jet that's pinned far from its pinned lens fits once the rule is dropped" {
  tab = open_with(["Hitomi Nano", "Shizuku Slim"])
  pin(tab, "C1 Hitomi Nano", "0.1", "0.1")
  pin(tab, "J1 Shizuku Slim", "3", "4")
  tab.click("Rules")
  expect tab.is_visible("Not met")
  choose(tab, "Drop rule J1 next to C1")
  expect headline(tab) == "Ø 11.50 mm"
}

test "a longer search keeps a tip that it can't beat" {
  tab = open_with(["2.8 mm channel", "Suction"])
  choose(tab, "Search longer")
  expect tab.is_visible("No thinner tip found this time.") and headline(tab) == "Ø 5.81 mm"
}

test "a change abandons a longer search" {
  tab = open_with(["2.8 mm channel"])
  tab.click("Search longer")
  choose(tab, "Add Suction")
  finish_search()
  expect not tab.is_visible("No thinner tip found this time.") and headline(tab) == "Ø 5.81 mm"
}

test "a longer search goes on through a new target, and is no step for Undo" {
  set_time_limit(240s)
  tab = open_page_at_rest()
  tab.click("Target and walls")
  tab.click("Search longer")
  tab.type("Target diameter", "7.50")
  tab.press("enter")
  expect tab.attribute("Search longer", "aria-busy") == "true"
  finish_search()
  expect tab.is_visible("No thinner tip found this time.")
  expect headline(tab) == "Ø 6.65 mm" and tab.is_visible("0.85 mm under target")
  tab.click("Undo")
  expect tab.value("Target diameter") == "7.00" and tab.is_disabled("Undo")
}
