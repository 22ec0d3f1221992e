import random
import test_tabs { BrowserTab, css, open_blank_tab }
import ../changes { design_of }
import ../geometry { Point }
import ../layout { Proposal }
import ../helpers { finish_search, micrometers_in, open_at, enter, open_with, saved_concept }

with test_tabs

type Exit = background | finger | other_part | menu | other_panel | other_screen

fn leave_by(tab: BrowserTab, exit: Exit) {
  match exit {
    :background => {
      tab.point_at(css("#stage"), -250.0, 250.0)
      tab.pointer_down()
      tab.pointer_up()
    }
    :finger => {
      tab.finger_down(css("#stage"), -250.0, 250.0)
      tab.finger_up()
    }
    :other_part => tab.click("S2 Forward water")
    :menu => tab.click("Start from")
    :other_panel => tab.click("Rules")
    :other_screen => tab.click("Concept sheet")
  }
}

test "a typed length is saved, whatever is pressed next" {
  set_time_limit(120s)
  tab = open_with(["Suction", "Forward water"])
  tab.set_reduced_motion(true)
  tab.click("Target and walls")
  tab.focus("S1 Suction")
  is_place = each(true, false)
  tab.type(if is_place { "Y" } else { "Slack" }, "1.23")
  leave_by(tab, Exit.all[each(0..Exit.all.size)])

  design = saved_concept(tab).design
  expect if is_place { design.parts[0].pin?.y == 1230 } else { design.limits.slack == 1230 }
}

test "a field says what's allowed of anything that isn't a length, which stays until it's left" {
  tab = open_with(["Suction"])
  tab.click("Target and walls")
  tab.focus("S1 Suction")
  saved = saved_concept(tab)
  (field, range, shown) = each(("Slack", "0.05 to 1.50", "0.20"), ("X", "-50.00 to 50.00", "0.00"))
  typed = each("0,3", "0.333", "")
  enter(tab, field, typed)
  expect tab.value(field) == typed
  tab.press("tab")
  expect tab.texts(css("small[role=alert], .toast"))
    == ["Enter {range} mm, with a point and at most two decimals."]
  expect tab.value(field) == shown and saved_concept(tab) == saved

  enter(tab, field, "0.3")
  expect tab.count(css("small[role=alert]")) == 0 and tab.value(field) == "0.30"
}

test "a length may have full-width figures, or the comma of the browser's language" {
  (language, typed) = each(("ja", "０．３"), ("de", "0,3"), ("de", "0.3"))
  tab = open_blank_tab()
  tab.set_language(language)
  tab.visit("/")
  tab.click("Target and walls")
  enter(tab, "Slack", typed)
  expect saved_concept(tab).design.limits.slack == 300
}

fn type_over(tab: BrowserTab, text: Str) {
  tab.press("ctrl+a")
  for char in text.chars { tab.press("{char}") }
}

// Types in the field that has the focus, in one of ten ways. Returns the figure that was typed and
// is still there, if there is one.
fn type_somehow(tab: BrowserTab, way: Int, shown: Str, other: Str) -> Text? {
  (over, keys, figure): (Text?, List<Text>, Text?) = match way {
    0 => (other, [], other)
    1 => (shown, [], shown)
    2 => (other, ["ctrl+z"], none)
    3 => (shown, ["ctrl+z"], none)
    4 => (other, ["ctrl+z", "ctrl+shift+z"], other)
    5 => (other, ["home", "1", "ctrl+z"], other)
    6 => (none, ["end", "7", "7", "backspace", "backspace"], none)
    7 => (none, ["end", "7", "ctrl+z"], none)
    8 => (none, ["end", "backspace", "ctrl+z"], none)
    else => (shown, ["7", "backspace"], shown)
  }

  if over is some(text) { type_over(tab, text) }
  for key in keys { tab.press(key) }

  figure
}

test "through any typing, a field takes just a figure that was typed and is still in it" {
  set_time_limit(240s)
  var rng = random.new(each(0..3))
  var design = design_of([:suction])
  design.set_pin("S1", Point { x: 996, y: 0 })
  tab = open_at(Proposal { design, centers: [Point { x: 996, y: 0 }], diameter: 4600 })
  tab.set_reduced_motion(true)
  tab.focus("S1 Suction")

  // Each place that Undo can go back to, and then the present one.
  var places: List<Int> = [996]
  var has_entered = false
  for _ in 0..30 {
    tab.focus("X")
    shown = tab.value("X")
    figure = type_somehow(tab, rng.below(10), shown, "0.{1 + rng.below(9)}0")
    expect tab.value("X") == (figure else shown)
    match rng.below(3) {
      0 => tab.press("enter")
      1 => tab.press("tab")
      else => tab.click(css("#diameter"))
    }

    if figure is some(typed) {
      has_entered = true
      if places.last() != micrometers_in(typed) { places.push(micrometers_in(typed)) }
    }

    expect saved_concept(tab).design.parts[0].pin?.x == places.last()
    for _ in 0..rng.below(3) {
      tab.press_in("X", "ctrl+z")
      if has_entered and places.size > 1 { _ = places.pop() }
    }

    if rng.chance(0.5) { finish_search() }
    expect saved_concept(tab).design.parts[0].pin?.x == places.last()
  }
}

test "Ctrl+Z is Undo, and with Shift it's Redo, in each length field that has taken a figure" {
  set_time_limit(120s)
  tab = open_with(["Suction"])
  tab.click("Target and walls")
  tab.focus("S1 Suction")
  field = each("X", "Y", "Target diameter", "Minimum wall", "Outer wall", "Slack")
  (before, shown) = (saved_concept(tab), tab.value(field))
  tab.press_in(field, "ctrl+z")
  expect saved_concept(tab) == before

  enter(tab, field, "1.25")
  after = saved_concept(tab)
  tab.press("ctrl+z")
  expect saved_concept(tab) == before and tab.value(field) == shown
  tab.press("ctrl+shift+z")
  expect saved_concept(tab) == after and tab.value(field) == "1.25"

  // It's the same field to the planner when it's next shown.
  tab.click("Concept sheet")
  tab.click("Workbench")
  tab.click("Target and walls")
  tab.press_in(field, "ctrl+z")
  tab.press("tab")
  expect saved_concept(tab) == before
}

test "Ctrl+Z in another field doesn't bring back the figure that X had before" {
  set_time_limit(120s)
  tab = open_with(["Suction"])
  tab.set_reduced_motion(true)
  tab.focus("S1 Suction")
  tab.focus("X")
  type_over(tab, "0.50")
  for key in ["tab", "ctrl+z"] { tab.press(key) }

  tab.click(css("#diameter"))
  expect saved_concept(tab).design.parts[0].pin?.x == 500 and tab.value("X") == "0.50"
}
