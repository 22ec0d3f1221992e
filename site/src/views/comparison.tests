import test_tabs { BrowserTab, css }
import ../helpers { choose, headline, open_with, pin }

with test_tabs

fn keep_two() -> BrowserTab {
  tab = open_with(["Suction", "Suction"])
  tab.click("Keep")
  expect tab.is_disabled("Kept")
  choose(tab, "Remove S2 Suction")
  tab.click("Keep")
  tab.reload()
  tab.click("Shortlist (2)")
  tab
}

test "kept concepts are compared at one scale, and can be opened again" {
  tab = keep_two()
  expect tab.texts(css(".card strong, .card .badge"))
    == ["Ø 2.60 mm", "thinnest", "Ø 4.61 mm", "+2.01"]
  expect tab.texts(css(".card .hint")) == ["Suction, 0.20 mm walls", "2 × Suction, 0.20 mm walls"]

  // The frame is 5 mm, so a millimeter is 96 units.
  expect tab.attribute(css(".card:first-child .tube"), "r") == "124.8"
  expect tab.attribute(css(".card:last-child .tube"), "r") == "221.28"
  tab.click(css(".card:last-child button", text: "Open"))
  expect headline(tab) == "Ø 4.61 mm"
}

test "a discarded concept can be put back" {
  tab = keep_two()
  tab.click(css(".card:first-child button", text: "Discard"))
  expect tab.texts(css(".card strong")) == ["Ø 4.61 mm"]
  tab.click("Put back")
  expect tab.texts(css(".card strong")) == ["Ø 2.60 mm", "Ø 4.61 mm"]
}

test "a concept with no fit can't be kept" {
  tab = open_with(["Up/down wires"])
  pin(tab, "WU Up/down wires", "2", "-2")
  expect tab.is_disabled("Keep")
  tab.click("Shortlist")
  expect tab.screen().contains("Nothing is kept yet.")
}

test "a double click discards one concept" {
  set_time_limit(120s)
  tab = keep_two()
  tab.set_reduced_motion(true)
  tab.double_click(css(".card:first-child button", text: "Discard"))
  expect tab.texts(css(".card strong")) == ["Ø 4.61 mm"]
}
