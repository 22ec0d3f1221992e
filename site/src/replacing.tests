import test_tabs { BrowserTab, css, open_tab }
import ./helpers {
  come_to_rest, add_rule, choose, drawn_tags, enter, finish_search, headline, open_page, open_with,
  pin, saved_concept, start_from,
}

with test_tabs

const all_answers: List<Text> = ["Keep and replace", "Replace", "Cancel"]

fn answers(tab: BrowserTab) -> List<Text> { tab.texts(css(".confirm-buttons button")) }

fn open_kept(tab: BrowserTab) {
  tab.click("Shortlist (1)")
  choose(tab, "Open")
}

test "Start from and Open ask only when there's work to lose" {
  set_time_limit(120s)
  tab = open_page()
  start_from(tab, "Slim bronchoscope")
  expect answers(tab) == []
  choose(tab, "Add Suction")
  with_suction = drawn_tags(tab)
  start_from(tab, "Transnasal gastroscope")
  expect answers(tab) == all_answers

  // Undo's last step is still the suction.
  choose(tab, "Cancel")
  expect drawn_tags(tab) == with_suction and with_suction == ["C1", "L1", "T1", "WU", "WD", "S1"]
  tab.click("Undo")
  expect drawn_tags(tab) == with_suction[..5]
  tab.click("Redo")

  start_from(tab, "Transnasal gastroscope")
  choose(tab, "Keep and replace")
  tab.reload()
  tab.click("Concept sheet")
  expect tab.value("Concept name") == "Transnasal gastroscope"
  open_kept(tab)
  expect answers(tab) == [] and drawn_tags(tab) == with_suction

  choose(tab, "Add Forward water")
  open_kept(tab)
  expect answers(tab) == all_answers
  choose(tab, "Cancel")
  expect tab.texts(css(".card h3")) == ["Slim bronchoscope"]
  choose(tab, "Open")
  choose(tab, "Replace")
  expect drawn_tags(tab) == with_suction and tab.is_visible("Shortlist (1)")
}

test "a replacement is one step for Undo" {
  tab = open_with(["Suction"])
  start_from(tab, "Slim bronchoscope")
  choose(tab, each("Replace", "Keep and replace"))
  expect drawn_tags(tab).size == 5
  tab.click("Undo")
  expect drawn_tags(tab) == ["S1"] and headline(tab) == "Ø 2.60 mm"
}

test "Escape cancels, and no shortcut acts behind the question" {
  tab = open_with(["Suction", "Forward water"])
  tab.focus("S1 Suction")
  saved = saved_concept(tab)
  start_from(tab, "Empty tube")
  expect tab.is_focused("Cancel")
  tab.press("ctrl+z")
  tab.press("escape")
  expect answers(tab) == [] and saved_concept(tab) == saved
  expect tab.value("Model") == "suction" and tab.stored(:local, "shortlist") is none
}

test "work that has no accepted layout is asked about, but not offered a place on the shortlist" {
  tab = open_with(["Hitomi Zoom", "Shizuku Slim"])
  pin(tab, "C1 Hitomi Zoom", "0", "0")
  pin(tab, "J1 Shizuku Slim", "2.65", "0.10")
  start_from(tab, "Empty tube")
  expect answers(tab) == ["Replace", "Cancel"]
  tab.click("Cancel")

  tab.click("Release J1")
  tab.click("Start from")
  tab.click("Empty tube")
  expect answers(tab) == ["Replace", "Cancel"]
  finish_search()
  expect answers(tab) == all_answers
}

type Work = name | target | more_parts | fewer_parts | model | pin | more_rules | fewer_rules | wall

fn do(tab: BrowserTab, work: Work) {
  match work {
    :name => {
      tab.click("Concept sheet")
      enter(tab, "Concept name", "Mine")
    }
    :target | :wall => {
      tab.click("Target and walls")
      enter(tab, if work == :target { "Target diameter" } else { "Outer wall" }, "1.1")
    }
    :more_parts => choose(tab, "Add Suction")
    :fewer_parts => choose(tab, "Remove T1 1.2 mm channel")
    :model => choose(tab, "Swap to 2.0 mm channel")
    :pin => tab.press_in("C1 Hitomi Nano", "enter")
    :more_rules => {
      tab.click("Rules")
      add_rule(tab, "C1", "next_to", "L1")
    }
    :fewer_rules => {
      tab.click("Rules")
      choose(tab, "Drop WU opposite WD")
    }
  }

  finish_search()
}

test "any kind of work is asked about, until it's kept" {
  set_time_limit(120s)
  tab = open_with([])
  start_from(tab, "Slim bronchoscope")
  do(tab, Work.all[each(0..Work.all.size)])
  start_from(tab, "Empty tube")
  expect answers(tab) == all_answers
  choose(tab, "Keep and replace")
  open_kept(tab)
  start_from(tab, "Empty tube")
  expect answers(tab) == [] and drawn_tags(tab) == []
}

test "another arrangement, or the same rules in another order, is no work" {
  tab = open_with(["Up/down wires", "Suction"])
  tab.click("Keep")
  if each(true, false) {
    pin(tab, "S1 Suction", "3", "0")
    tab.press("escape")
    choose(tab, "Release 1 pin")
  } else {
    tab.click("Rules")
    choose(tab, "Drop WU opposite WD")
    add_rule(tab, "WD", "opposite", "WU")
  }

  expect not tab.is_disabled("Keep")
  start_from(tab, "Empty tube")
  expect answers(tab) == [] and drawn_tags(tab) == []
}

test "work that has been discarded from the shortlist is asked about again" {
  tab = open_with(["Suction"])
  tab.click("Keep")
  tab.click("Shortlist (1)")
  tab.click("Discard")
  start_from(tab, "Empty tube")
  expect answers(tab) == all_answers
}

test "Keep and replace replaces nothing until the browser has saved the shortlist" {
  tab = open_with(["Suction"])
  tab.set_storage_full(true)
  start_from(tab, "Empty tube")
  choose(tab, "Keep and replace")
  expect drawn_tags(tab) == ["S1"] and tab.screen().contains("couldn't be saved")

  tab.set_storage_full(false)
  start_from(tab, "Empty tube")
  choose(tab, "Keep and replace")
  tab.reload()
  expect drawn_tags(tab) == [] and tab.is_visible("Shortlist (1)")
}

test "Keep and replace keeps what another tab has added while the question was open" {
  first = open_with(["Suction"])
  second = open_tab("/")
  start_from(first, "Empty tube")
  choose(second, "Add Forward water")
  choose(first, "Keep and replace")
  second.click("Shortlist (1)")
  expect second.texts(css(".card .hint")) == ["Forward water, Suction, 0.20 mm walls"]
}

test "Undo brings a replaced concept back from behind 1,200 steps, and Replace names its limits" {
  set_time_limit(480s)
  tab = open_page()
  choose(tab, "Add Suction")
  come_to_rest(tab)
  expect headline(tab) == "Ø 7.13 mm"
  start_from(tab, "Slim bronchoscope")
  question = tab.texts(css("#replace-detail"))
  choose(tab, "Replace")
  tab.focus("T1 1.2 mm channel")
  for step in 0..1200 {
    tab.press(if step % 2 == 0 { "right" } else { "left" })
  }

  for _ in 0..1201 { tab.press("ctrl+z") }

  expect headline(tab) == "Ø 7.13 mm" and drawn_tags(tab).last() == "S1"
  tab.click("Undo")
  expect headline(tab) == "Ø 6.65 mm" and tab.is_disabled("Undo")
  expect question == [
    "It has changes that aren't on the shortlist. Undo can bring them back, but only until the page is reloaded or there's work in another tab.",
  ]
}
