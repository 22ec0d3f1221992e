import test_tabs { css }
import ../helpers { choose, finish_search, open_with }

with test_tabs

test "the costs are listed in the order added, and their bars run end to end" {
  set_time_limit(120s)
  tab = open_with(["2.8 mm channel", "Suction", "Hotaru Slim"])
  finish_search()
  expect tab.texts(css(".waterfall .name"))
    == ["Outer wall", "T1 2.8 mm channel", "S1 Suction", "L1 Hotaru Slim", "Whole tip"]
  expect tab.texts(css(".waterfall .figure")) == ["0.80", "+3.00", "+2.01", "free", "Ø 5.81"]

  // Suction runs from 3.80 to 5.81.
  bar = tab.attribute(css(".waterfall li:nth-child(3) .bar"), "style") else ""
  expect bar.contains("left: 65.4%") and bar.contains("width: 34.6%")
}

test "costs are dimmed until they've caught up with a change" {
  tab = open_with(["2.8 mm channel"])
  finish_search()
  choose(tab, "Add Suction")
  expect tab.count(css(".stale")) == 1
  finish_search()
  expect tab.count(css(".stale")) == 0
}
