import test_tabs { BrowserTab, css, wait }
import ../helpers { choose, finish_search, open_with, pin }

with test_tabs

// Each list whose rows can be taken out. `first` finds the first row's button.
table Rows | rows: Str     | first: Str {
  kept     | ".card"       | ".card:first-child .ghost"
  rules    | ".rules li"   | ".rules li:first-child button"
  features | ".savings li" | ".savings li:first-child button"
  missed   | ".rules li"   | ".faults li:first-child button"
  pins     | ".pin"        | ".findings .row button:first-child"
}

fn open_showing(list: Rows) -> BrowserTab {
  tab = open_with(["Up/down wires"])
  tab.set_reduced_motion(true)
  tab.click("Keep")
  choose(tab, "Add Suction")
  tab.click("Keep")
  tab.click(if list == :kept { "Shortlist (2)" } else { "Rules" })
  if list is :missed | :pins {
    pin(tab, "WU Up/down wires", "2", "-2")
    pin(tab, "WD Up/down wires", "2", "2")
  }

  tab
}

// A row that was keyed by its position would hand its button on to the next.
test "one gesture takes one row out of any list" {
  set_time_limit(120s)
  list = Rows.all[each(0..Rows.all.size)]
  tab = open_showing(list)
  before = tab.count(css(list.rows))
  if each(true, false) {
    tab.double_click(css(list.first))
  } else {
    tab.focus(css(list.first))
    tab.key_down("enter")
    wait(500ms)
    tab.key_repeat("enter")
    tab.key_up("enter")
  }

  finish_search()
  expect tab.count(css(list.rows)) == before - 1
}
