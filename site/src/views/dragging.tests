import test_tabs { BrowserTab, css }
import ../helpers { choose, drawn_at, drawn_tags, finish_search, headline, open_with }

// These tests need Chromium, which can be slow to start.
with test_tabs

// With a target of 6 mm, a millimeter is 80 units. So this drags the part 1.5 mm from the axis.
fn start_dragging() -> BrowserTab {
  tab = open_with(["Suction"])
  tab.point_at(css("#stage"), 10.0, 10.0)
  tab.pointer_down()
  tab.point_at(css("#stage"), 10.0 + 72.0, 10.0 - 96.0)
  tab
}

test "a drag shows the diameter as it goes, and pins the part where it's dropped" {
  set_time_limit(120s)
  tab = start_dragging()
  expect tab.texts(css("#stage .dimension")) == ["Ø 5.60"]
  tab.pointer_up()
  expect drawn_at(tab, "S1 Suction") == "translate(72 -96)"
  finish_search()
  expect headline(tab) == "Ø 5.60 mm" and (tab.value("X"), tab.value("Y")) == ("0.90", "1.20")

  tab.press("escape")
  choose(tab, "Release 1 pin")
  expect headline(tab) == "Ø 2.60 mm"
}

test "a whole drag is one step for Undo" {
  set_time_limit(120s)
  tab = start_dragging()
  tab.point_at(css("#stage"), -100.0, 0.0)
  tab.pointer_up()
  finish_search()
  tab.click("Undo")
  expect headline(tab) == "Ø 2.60 mm" and tab.count(css(".pin")) == 0
}

test "Escape abandons a drag" {
  set_time_limit(120s)
  tab = start_dragging()
  tab.press("escape")
  tab.point_at(css("#stage"), 100.0, 0.0)
  tab.pointer_up()
  expect headline(tab) == "Ø 2.60 mm" and tab.count(css(".pin")) == 0
}

test "a part can be deleted while it's held" {
  set_time_limit(120s)
  tab = start_dragging()
  tab.press("delete")
  finish_search()
  tab.point_at(css("#stage"), -400.0, 0.0)
  tab.pointer_up()
  choose(tab, "Add Suction")
  expect drawn_tags(tab) == ["S1"] and tab.count(css(".pin")) == 0
}

test "a touch that's interrupted pins nothing" {
  set_time_limit(120s)
  tab = open_with(["Suction"])
  tab.finger_down(css("#stage"), 0.0, 0.0)
  tab.finger_move(css("#stage"), 80.0, 0.0)
  expect tab.count(css(".pin")) == 1
  tab.cancel_touch()
  expect headline(tab) == "Ø 2.60 mm" and tab.count(css(".pin")) == 0
}

test "leaving the workbench abandons a drag" {
  set_time_limit(120s)
  tab = start_dragging()
  tab.press_in("Workbench", "right")
  tab.pointer_up()
  tab.click("Workbench")
  expect drawn_at(tab, "S1 Suction") == "translate(0 0)" and tab.count(css(".pin")) == 0
}
