import json
import random
import test_tabs { BrowserTab, open_blank_tab, open_tab, wait }
import ./changes { design_of }
import ./concept { Concept }
import ./design { Design }
import ./layout { Proposal }
import ./helpers {
  choose, come_to_rest, drawn_tags, enter, finish_search, headline, make, open_page,
  open_page_at_rest, open_with, place_on_sheet, saved_concept, start_from, suction_at,
}

with test_tabs

// In a real browser each tab has a copy of the storage, and hears of another's saves a moment late.
// A test's tabs hear at once, so these two are in separate browsers, and `exchange` carries their
// saves across. `agreed` is what they both had after that.
type Pair { first: BrowserTab, second: BrowserTab, agreed: Map<Text, Text> = Map() }

fn Pair.beside(first: BrowserTab) -> Pair {
  var pair = Pair { first, second: open_blank_tab(browser: "second") }
  pair.exchange(last: first)
  pair.second.visit("/")
  pair
}

fn all_saved(tab: BrowserTab) -> Map<Text, Text> {
  Map.of(tab.stored_keys(:local), key => (key, tab.stored(:local, key) else ""))
}

// Where both have saved under one key, `last` was the later, and its save stands.
fn Pair.exchange(edit self, last: BrowserTab) {
  both = [if last == @first { @second } else { @first }, last]
  copies = both.map(tab => all_saved(tab))
  before = copy @agreed
  for saved in copies {
    for key, text in saved {
      if before.get(key) != text { @agreed[key] = text }
    }
  }

  for index, tab in both {
    for key, text in @agreed {
      if copies[index].get(key) != text { tab.store(:local, key, text) }
    }
  }
}

fn undo(tab: BrowserTab, steps: Int) {
  for _ in 0..steps { tab.click("Undo") }
}

test "a tab that's left open loses none of 20 arrow steps, and Undo goes back through them all" {
  set_time_limit(240s)
  first = open_page()
  start_from(first, "Slim bronchoscope")
  choose(first, "Add Shizuku Slim")
  come_to_rest(first)
  expect headline(first) == "Ø 3.86 mm" and place_on_sheet(first, "T1") == "0.743, 0.366, loose"

  // A search takes 10 ms, so the second tab's ends just before each press, or each second one.
  pace = each(5ms, 10ms)
  var pair = Pair.beside(first)
  for _ in 0..20 {
    first.press_in("T1 1.2 mm channel", "right")
    pair.exchange(last: pair.second)
    wait(pace)
  }

  finish_search()
  pair.exchange(last: pair.second)
  for tab in [first, pair.second] { expect place_on_sheet(tab, "T1") == "2.743, 0.366, pinned" }

  undo(first, 22)
  expect first.is_disabled("Undo") and headline(first) == "Ø 6.65 mm"
}

test "a tab that's left open finishes the search of one that's closed" {
  set_time_limit(120s)
  first = open_page()
  second = open_tab("/")
  first.click("Target and walls")
  first.type("Minimum wall", "0.30")
  first.press("enter")
  expect headline(first) == "Packing…"
  first.close()
  come_to_rest(second)
  second.click("Target and walls")
  expect headline(second) == "Ø 6.90 mm" and second.value("Minimum wall") == "0.30"
}

// What the planner has set, as this tab would find it after a reload.
fn saved_work(tab: BrowserTab) -> (Int, Design) {
  saved = saved_concept(tab)
  (saved.target, saved.design)
}

test "however saves cross, a tab that's left open follows, and takes no change or step of Undo" {
  set_time_limit(240s)
  var rng = random.new(each(0..8))
  var pair = Pair.beside(open_with(["Suction", "Akari LED"]))
  tabs = [pair.first, pair.second]
  for tab in tabs { tab.click("Target and walls") }

  // The tab that's left open may have been the last to work, and still be searching.
  for turn in 0..3 {
    (working, idle) = (tabs[turn % 2], tabs[1 - turn % 2])
    var made: List<(Int, Design)> = [saved_work(working)]
    for step in 0..8 {
      match if step == 0 { 0 } else { rng.below(5) } {
        0..=1 => working.press_in("S1 Suction", "right")
        2 => working.press_in("L1 Akari LED", "enter")
        3 => {
          working.type("Target diameter", "{10 + turn}.{step}")
          working.press("enter")
        }
        else => if working.is_enabled("Flip left-right") {
          working.press_in("Flip left-right", "enter")
        }
      }

      if saved_work(working) != made.last() { made.push(saved_work(working)) }
      for _ in 0..rng.below(3) {
        wait(5ms * rng.below(4))
        if rng.chance(0.7) { pair.exchange(last: tabs[rng.below(2)]) }
        expect saved_work(working) == made.last()
      }
    }

    pair.exchange(last: idle)
    expect saved_work(idle) == made.last() and idle.is_disabled("Undo")

    // A flip is a step that sets nothing, so Undo may take more presses than there are changes.
    var reached: List<(Int, Design)> = [saved_work(working)]
    while working.is_enabled("Undo") and reached.size < made.size {
      working.press_in("Undo", "enter")
      if saved_work(working) != reached.last() { reached.push(saved_work(working)) }
    }

    expect reached.reversed() == made
    working.press_in("S1 Suction", "up")
    pair.exchange(last: idle)
    wait(5ms * rng.below(3))
  }

  for tab in tabs { come_to_rest(tab) }

  pair.exchange(last: tabs[rng.below(2)])
  expect headline(pair.first) == headline(pair.second)
  expect place_on_sheet(pair.first, "S1") == place_on_sheet(pair.second, "S1")
}

test "an answer that's saved late, wider or for another design, changes nothing" {
  tab = open_with(["Suction"])
  late = each(suction_at(100), Proposal { ..suction_at(0), design: design_of([:water]) })
  tab.store(:local, "answer", json.encode(late))
  expect headline(tab) == "Ø 2.60 mm" and tab.is_enabled("Undo")
  tab.reload()
  if late.design == design_of([:water]) { finish_search() }
  expect headline(tab) == "Ø 2.60 mm"
}

test "an earlier version of the page, which saves its answer with the concept, leaves Undo alone" {
  tab = open_with(["Suction"])
  found = suction_at(each(0, 100))
  tab.store(:local, "concept", json.encode(Concept { ..saved_concept(tab), proposal: found }))
  expect headline(tab) == "Ø 2.60 mm" and tab.is_enabled("Undo")
}

test "work in either tab shows in both, even during a search, and clears the other's Undo" {
  set_time_limit(120s)
  first = open_page()
  second = open_tab("/")
  choose(first, "Add Suction")
  expect headline(second) == "Ø 7.13 mm" and first.is_enabled("Undo")

  is_first_searching = each(false, true)
  if is_first_searching { first.click("Add Akari LED") }
  choose(second, "Add Forward water")
  added = if is_first_searching { "S1 L3 S2" } else { "S1 S2" }
  for tab in [first, second] { expect drawn_tags(tab)[9..].join(" ") == added }

  finish_search()
  expect headline(first) == headline(second)
  expect first.is_disabled("Undo") and second.is_enabled("Undo")
}

test "another tab's Keep and own part leave Undo alone, but its target or name alone clears it" {
  set_time_limit(480s)
  first = open_page_at_rest()
  second = open_tab("/")
  first.click("Add Suction")
  for tab in [first, second] { come_to_rest(tab) }

  expect headline(first) == "Ø 7.13 mm"
  second.click("Keep")
  make(second, "Lights", "Lamp", ["1.00"])
  for tab in [first, second] { come_to_rest(tab) }

  expect first.is_visible("Shortlist (1)") and first.is_enabled("Undo")
  (screen, field) = each(("Target and walls", "Target diameter"), ("Concept sheet", "Concept name"))
  second.click(screen)
  enter(second, field, "7.50")
  expect first.is_disabled("Undo") and second.is_enabled("Undo")
}

test "a change that the browser refuses to save outlasts another tab's answer" {
  first = open_with(["Suction"])
  first.set_storage_full(true)
  choose(first, "Add Forward water")
  first.set_storage_full(false)
  first.store(:local, "answer", json.encode(suction_at(0)))
  expect drawn_tags(first) == ["S1", "S2"] and first.is_enabled("Undo")
}
