import test_tabs
import ../helpers { enter, headline, open_with }

with test_tabs

test "the minimum wall counts once across two channels, and the outer wall twice" {
  tab = open_with(["2.8 mm channel", "Suction"])
  tab.click("Target and walls")
  enter(tab, "Minimum wall", "0.5")
  expect headline(tab) == "Ø 6.11 mm"
  enter(tab, "Outer wall", "0.25")
  expect headline(tab) == "Ø 5.81 mm"
  enter(tab, "Target diameter", "5.81")
  expect tab.is_visible("Exactly on target")

  enter(tab, "Slack", "0.1")
  tab.click("Rules")
  expect tab.screen().contains("Neighbors are at most 0.60 mm apart.")
}

test "a wall that's out of range, or isn't a number, changes nothing" {
  tab = open_with(["2.8 mm channel", "Suction"])
  tab.click("Target and walls")
  enter(tab, "Minimum wall", each("0", "1.51"))
  expect tab.is_visible("Enter 0.05 to 1.50 mm.") and tab.value("Minimum wall") == "0.20"
  enter(tab, "Minimum wall", "thin")
  expect headline(tab) == "Ø 5.81 mm"
}
