import json
import test_tabs { BrowserTab, css }
import ../concept { Concept }
import ../helpers { open_with }

with test_tabs

type Exit = background | finger | other_part | menu | other_panel | other_screen

fn leave_by(tab: BrowserTab, exit: Exit) {
  match exit {
    :background => {
      tab.point_at(css("#stage"), -250.0, 250.0)
      tab.pointer_down()
      tab.pointer_up()
    }
    :finger => {
      tab.finger_down(css("#stage"), -250.0, 250.0)
      tab.finger_up()
    }
    :other_part => tab.click("S2 Forward water")
    :menu => tab.click("Start from")
    :other_panel => tab.click("Rules")
    :other_screen => tab.click("Concept sheet")
  }
}

test "a typed length is saved, whatever is pressed next" {
  set_time_limit(120s)
  tab = open_with(["Suction", "Forward water"])
  tab.set_reduced_motion(true)
  tab.click("Target and walls")
  tab.focus("S1 Suction")
  is_place = each(true, false)
  tab.type(if is_place { "Y" } else { "Slack" }, "1.23")
  leave_by(tab, Exit.all[each(0..Exit.all.size)])

  design = json.decode<Concept>(tab.stored(:local, "concept") else "").design
  expect if is_place { design.parts[0].pin?.y == 1230 } else { design.limits.slack == 1230 }
}
