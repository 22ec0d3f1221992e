import test_tabs { BrowserTab, css, role }
import ../helpers { add_rule, choose, headline, open_with, pin }

with test_tabs

test "each rule is listed with what it measures" {
  tab = open_with(["Hitomi HD", "Shizuku Slim", "Up/down wires"])
  pin(tab, "C1 Hitomi HD", "-0.5", "0.1")
  pin(tab, "J1 Shizuku Slim", "1.16", "0.3")
  pin(tab, "WU Up/down wires", "0.21", "3")
  pin(tab, "WD Up/down wires", "-0.05", "-2.9")
  tab.click("Rules")
  expect tab.texts(css(".rules span"))
    == ["J1 next to C1", "WU opposite WD", "WU at the top rim", "WD at the bottom rim"]
  expect tab.texts(css(".rules small"))
    == ["0.31 mm apart", "177° apart", "0.00 mm in, 4° off", "0.10 mm in, 1° off"]
  expect tab.count(css("line.neighbors")) == 1 and tab.count(css("line.opposite")) == 1
}

test "a rule that's added is kept, at a cost, until it's dropped" {
  tab = open_with(["Suction", "Forward water"])
  pin(tab, "S2 Forward water", "0.3", "0.4")
  tab.click("Rules")

  // The suction channel can go 1.6 mm straight across from the pin, or else 1.97 mm up.
  expect headline(tab) == "Ø 4.81 mm"
  tab.type("Part", "S1")
  tab.type("Where it goes", "top")
  choose(tab, "Add rule")
  expect "Ø 6.40 mm" < headline(tab) < "Ø 6.55 mm"
  choose(tab, "Drop S1 at the top rim")
  expect headline(tab) == "Ø 4.81 mm"
}

test "a rule that's unfinished, circular or repeated is turned down" {
  tab = open_with(["Hitomi HD", "Shizuku Slim"])
  tab.click("Rules")
  tab.click("Add rule")
  expect tab.texts(role(:alert)) == ["Choose the parts that the rule is about."]
  add_rule(tab, "C1", "opposite", "C1")
  expect tab.texts(role(:alert)) == ["Choose two different parts."]
  add_rule(tab, "C1", "next_to", "J1")
  expect tab.texts(role(:alert)) == ["That rule is already in the list."]
  add_rule(tab, "C1", "opposite", "J1")
  expect tab.texts(css(".rules span")) == ["J1 next to C1", "C1 opposite J1"]
  expect tab.count(role(:alert)) == 0
}

test "wires that are pinned at the very limit of their rules fit" {
  tab = open_with(["Up/down wires"])
  pin(tab, "WU Up/down wires", "0", "3.2")

  // The first is exactly the slack from the outer wall, and the second is 4.98° off.
  (x, y) = each(("0", "-3"), ("0.27", "-3.1"))
  pin(tab, "WD Up/down wires", x, y)
  expect headline(tab) == "Ø 7.80 mm"
}

// Each rule, its reading and any badge.
fn rule_rows(tab: BrowserTab) -> List<Text> { tab.texts(css(".rules span, .rules small")) }

test "neighbors that are 0.402 mm apart don't read as the 0.40 that's allowed" {
  tab = open_with(["Hitomi Zoom", "Shizuku Slim"])
  pin(tab, "C1 Hitomi Zoom", "0", "0")
  pin(tab, "J1 Shizuku Slim", "2.65", "0.10")
  tab.click("Rules")
  expect headline(tab) == "No fit found"
  expect rule_rows(tab) == ["J1 next to C1", "0.41 mm apart", "Not met"]
}

fn open_two_lights(x: Str, y: Str) -> BrowserTab {
  tab = open_with(["Hotaru Slim", "Hotaru Slim"])
  pin(tab, "L1 Hotaru Slim", "2", "0")
  pin(tab, "L2 Hotaru Slim", x, y)
  tab.click("Rules")
  tab
}

test "lights that are 174.86° apart don't read as the 175° that's allowed" {
  tab = open_two_lights("-2", "0.18")
  expect headline(tab) == "No fit found"
  expect rule_rows(tab) == ["L1 opposite L2", "174° apart", "Not met"]

  pin(tab, "L2 Hotaru Slim", "-2", "0.17")
  expect headline(tab) == "Ø 5.52 mm" and rule_rows(tab) == ["L1 opposite L2", "175° apart"]
}

test "a light that's too near the axis is named" {
  tab = open_two_lights("-0.10", "0")
  expect headline(tab) == "No fit found"
  expect rule_rows(tab) == ["L1 opposite L2", "L2 is too near the axis", "Not met"]
}
