import test_tabs { BrowserTab, css, open_blank_tab }
import ../helpers { enter, open_with, saved_concept }

with test_tabs

type Exit = background | finger | other_part | menu | other_panel | other_screen

fn leave_by(tab: BrowserTab, exit: Exit) {
  match exit {
    :background => {
      tab.point_at(css("#stage"), -250.0, 250.0)
      tab.pointer_down()
      tab.pointer_up()
    }
    :finger => {
      tab.finger_down(css("#stage"), -250.0, 250.0)
      tab.finger_up()
    }
    :other_part => tab.click("S2 Forward water")
    :menu => tab.click("Start from")
    :other_panel => tab.click("Rules")
    :other_screen => tab.click("Concept sheet")
  }
}

test "a typed length is saved, whatever is pressed next" {
  set_time_limit(120s)
  tab = open_with(["Suction", "Forward water"])
  tab.set_reduced_motion(true)
  tab.click("Target and walls")
  tab.focus("S1 Suction")
  is_place = each(true, false)
  tab.type(if is_place { "Y" } else { "Slack" }, "1.23")
  leave_by(tab, Exit.all[each(0..Exit.all.size)])

  design = saved_concept(tab).design
  expect if is_place { design.parts[0].pin?.y == 1230 } else { design.limits.slack == 1230 }
}

test "a field says what's allowed of anything that isn't a length, which stays until it's left" {
  tab = open_with(["Suction"])
  tab.click("Target and walls")
  tab.focus("S1 Suction")
  saved = saved_concept(tab)
  (field, range, shown) = each(("Slack", "0.05 to 1.50", "0.20"), ("X", "-50.00 to 50.00", "0.00"))
  typed = each("0,3", "0.333", "")
  enter(tab, field, typed)
  expect tab.value(field) == typed
  tab.press("tab")
  expect tab.texts(css("small[role=alert], .toast"))
    == ["Enter {range} mm, with a point and at most two decimals."]
  expect tab.value(field) == shown and saved_concept(tab) == saved

  enter(tab, field, "0.3")
  expect tab.count(css("small[role=alert]")) == 0 and tab.value(field) == "0.30"
}

test "a length may have full-width figures, or the comma of the browser's language" {
  (language, typed) = each(("ja", "０．３"), ("de", "0,3"), ("de", "0.3"))
  tab = open_blank_tab()
  tab.set_language(language)
  tab.visit("/")
  tab.click("Target and walls")
  enter(tab, "Slack", typed)
  expect saved_concept(tab).design.limits.slack == 300
}
