import test_tabs { BrowserTab, css }
import ../helpers { add_rule, choose, headline, open_page, open_with, pin }
import ../presets { Preset }

with test_tabs

fn warnings(tab: BrowserTab) -> List<Text> { tab.texts(css(".jet-warnings .badge")) }

fn expect_on_both_screens(tab: BrowserTab, expected: [Text]) {
  expect warnings(tab) == expected
  tab.click("Concept sheet")
  expect tab.count(css(".paper")) == 1 and warnings(tab) == expected
  tab.click("Workbench")
}

test "a jet whose camera has gone gets a warning, until it's tied to another" {
  tab = open_page()
  choose(tab, "Add Hitomi Zoom")
  expect_on_both_screens(tab, [])
  choose(tab, "Remove C1 Hitomi HD")
  expect headline(tab).starts_with("Ø")
  expect_on_both_screens(tab, ["J1 isn't tied to a lens"])

  tab.click("Rules")
  expect not tab.texts(css(".rules span")).any(rule => rule.contains("J1"))
  add_rule(tab, "C2", "next_to", "J1")
  expect_on_both_screens(tab, [])
}

test "each jet has its own warning, which only a next-to rule with a camera ends" {
  tab = open_with(["Shizuku Slim", "Shizuku Dual", "Suction"])
  both: List<Text> = ["J1 isn't tied to a lens", "J2 isn't tied to a lens"]
  expect_on_both_screens(tab, both)
  choose(tab, "Add Hitomi Nano")
  expect_on_both_screens(tab, [])

  tab.click("Rules")
  choose(tab, "Drop J2 next to C1")
  add_rule(tab, "J2", "next_to", "S1")
  add_rule(tab, "J2", "opposite", "C1")
  expect_on_both_screens(tab, both[1..])
}

test "a tip with no fit still has its warning" {
  tab = open_with(["Shizuku Slim", "Up/down wires"])
  pin(tab, "WU Up/down wires", "2", "-2")
  expect headline(tab) == "No fit found" and warnings(tab) == ["J1 isn't tied to a lens"]
}

test "no sample has a warning" {
  expect Preset.all.all(preset => untied_jets(preset.design()).is_empty())
}
