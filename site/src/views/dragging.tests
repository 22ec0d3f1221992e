import test_tabs { BrowserTab, css }
import ../helpers {
  choose, diameter, drawn_at, drawn_tags, finish_search, finish_prices, headline,
  open_badly_packed_tip, open_page, open_with,
}

// These tests need Chromium, which can be slow to start.
with test_tabs

// With a target of 6 mm, a millimeter is 80 units. So this drags the part 1.5 mm from the axis.
fn start_dragging() -> BrowserTab {
  tab = open_with(["Suction"])
  tab.point_at(css("#stage"), 10.0, 10.0)
  tab.pointer_down()
  tab.point_at(css("#stage"), 10.0 + 72.0, 10.0 - 96.0)
  tab
}

test "a drag shows the diameter as it goes, and pins the part where it's dropped" {
  set_time_limit(120s)
  tab = start_dragging()
  expect tab.texts(css("#stage .dimension")) == ["Ø 5.60"]
  tab.pointer_up()
  expect drawn_at(tab, "S1 Suction") == "translate(72 -96)"
  finish_search()
  expect headline(tab) == "Ø 5.60 mm" and (tab.value("X"), tab.value("Y")) == ("0.90", "1.20")

  tab.press("escape")
  choose(tab, "Release 1 pin")
  expect headline(tab) == "Ø 2.60 mm"
}

test "a whole drag is one step for Undo" {
  set_time_limit(120s)
  tab = start_dragging()
  tab.point_at(css("#stage"), -100.0, 0.0)
  tab.pointer_up()
  finish_search()
  tab.click("Undo")
  expect headline(tab) == "Ø 2.60 mm" and tab.count(css(".pin")) == 0
}

test "Escape abandons a drag" {
  set_time_limit(120s)
  tab = start_dragging()
  tab.press("escape")
  tab.point_at(css("#stage"), 100.0, 0.0)
  tab.pointer_up()
  expect headline(tab) == "Ø 2.60 mm" and tab.count(css(".pin")) == 0
}

test "a part can be deleted while it's held" {
  set_time_limit(120s)
  tab = start_dragging()
  tab.press("delete")
  finish_search()
  tab.point_at(css("#stage"), -400.0, 0.0)
  tab.pointer_up()
  choose(tab, "Add Suction")
  expect drawn_tags(tab) == ["S1"] and tab.count(css(".pin")) == 0
}

test "a touch that's interrupted pins nothing" {
  set_time_limit(120s)
  tab = open_with(["Suction"])
  tab.finger_down(css("#stage"), 0.0, 0.0)
  tab.finger_move(css("#stage"), 80.0, 0.0)
  expect tab.count(css(".pin")) == 1
  tab.cancel_touch()
  expect headline(tab) == "Ø 2.60 mm" and tab.count(css(".pin")) == 0
}

test "leaving the workbench abandons a drag" {
  set_time_limit(120s)
  tab = start_dragging()
  tab.press_in("Workbench", "right")
  tab.pointer_up()
  tab.click("Workbench")
  expect drawn_at(tab, "S1 Suction") == "translate(0 0)" and tab.count(css(".pin")) == 0
}

fn hold(tab: BrowserTab, part: Str) {
  tab.hover(part)
  tab.pointer_down()
}

fn large_parts(tab: BrowserTab) -> List<Text> {
  ["C1 Hitomi 4K", "T1 3.7 mm channel", "T2 2.8 mm channel"].map(part => drawn_at(tab, part))
}

test "a thinner tip that arrives during a drag moves nothing under the pointer" {
  set_time_limit(120s)
  tab = open_badly_packed_tip(may_glide: false)
  hold(tab, "L3 Hotaru Bright")
  tab.point_at(css("#stage"), 150.0, 0.0)
  (light, others) = (drawn_at(tab, "L3 Hotaru Bright"), large_parts(tab))
  finish_prices(tab)
  expect diameter(tab) <= 8880 and large_parts(tab) == others
  expect drawn_at(tab, "L3 Hotaru Bright") == light

  tab.pointer_up()
  expect tab.count(css(".pin")) == 1
  tab.click("Undo")
  expect diameter(tab) <= 8880 and tab.count(css(".pin")) == 0
}

test "a thinner tip that arrives during a press is drawn at its release" {
  set_time_limit(120s)
  tab = open_badly_packed_tip(may_glide: false)
  before = large_parts(tab)
  hold(tab, "L3 Hotaru Bright")
  finish_prices(tab)
  expect large_parts(tab) == before
  tab.pointer_up()
  expect diameter(tab) <= 8880 and tab.count(css(".pin")) == 0
  expect headline(tab) == "{tab.texts(css("#stage .dimension"))[0]} mm"
}

test "an Undo during a press is drawn at once" {
  set_time_limit(120s)
  tab = open_badly_packed_tip(may_glide: false)
  hold(tab, "C1 Hitomi 4K")
  tab.press("ctrl+z")
  expect drawn_tags(tab).size == 11
}

test "a flip during a drag is drawn at once, and abandons the drag" {
  set_time_limit(120s)
  tab = open_page()
  tab.set_reduced_motion(true)
  hold(tab, "C1 Hitomi HD")
  tab.point_at(css("#stage"), 150.0, 0.0)
  expect tab.count(css(".pin")) == 1
  tab.press_in("Flip left-right", "enter")
  expect drawn_at(tab, "T1 2.8 mm channel") == "translate(-68.3 -69.81)"
  tab.pointer_up()
  expect headline(tab) == "Ø 6.65 mm" and tab.count(css(".pin")) == 0
}
