import test_tabs { BrowserTab, open_blank_tab, open_tab, wait }
import ./helpers {
  choose, come_to_rest, drawn_tags, enter, finish_search, headline, on_sheet, open_page, start_from,
}

with test_tabs

// In a real browser each tab has a copy of the storage, and hears of another's saves a moment late.
// A test's tabs hear at once, so these two are in separate browsers, and `exchange` carries their
// saves across. `agreed` is what they both had after that.
type Pair { first: BrowserTab, second: BrowserTab, agreed: Map<Text, Text> = Map() }

fn Pair.beside(first: BrowserTab) -> Pair {
  var pair = Pair { first, second: open_blank_tab(browser: "second") }
  pair.exchange(last: first)
  pair.second.visit("/")
  pair
}

fn all_saved(tab: BrowserTab) -> Map<Text, Text> {
  Map.of(tab.stored_keys(:local), key => (key, tab.stored(:local, key) else ""))
}

// Where both have saved under one key, `last` was the later, and its save stands.
fn Pair.exchange(edit self, last: BrowserTab) {
  both = [if last == @first { @second } else { @first }, last]
  copies = both.map(tab => all_saved(tab))
  before = copy @agreed
  for saved in copies {
    for key, text in saved {
      if before.get(key) != text { @agreed[key] = text }
    }
  }

  for index, tab in both {
    for key, text in @agreed {
      if copies[index].get(key) != text { tab.store(:local, key, text) }
    }
  }
}

fn undo(tab: BrowserTab, steps: Int) {
  for _ in 0..steps { tab.click("Undo") }
}

test "a tab that's left open loses none of 20 arrow steps, and Undo goes back through them all" {
  set_time_limit(240s)
  first = open_page()
  start_from(first, "Slim bronchoscope")
  choose(first, "Add Shizuku Slim")
  come_to_rest(first)
  expect headline(first) == "Ø 3.86 mm" and on_sheet(first, "T1") == "0.743, 0.366, loose"

  // A search takes 10 ms, so the second tab's ends just before each press, or each second one.
  pace = each(5ms, 10ms)
  var pair = Pair.beside(first)
  for _ in 0..20 {
    first.press_in("T1 1.2 mm channel", "right")
    pair.exchange(last: pair.second)
    wait(pace)
  }

  finish_search()
  pair.exchange(last: pair.second)
  for tab in [first, pair.second] { expect on_sheet(tab, "T1") == "2.743, 0.366, pinned" }

  undo(first, 22)
  expect first.is_disabled("Undo") and headline(first) == "Ø 6.65 mm"
}

test "a tab that's left open finishes the search of one that's closed" {
  set_time_limit(120s)
  first = open_page()
  second = open_tab("/")
  first.click("Target and walls")
  first.type("Minimum wall", "0.30")
  first.press("enter")
  expect headline(first) == "Packing…"
  first.close()
  come_to_rest(second)
  second.click("Target and walls")
  expect headline(second) == "Ø 6.90 mm" and second.value("Minimum wall") == "0.30"
}
