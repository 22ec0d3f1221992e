import json
import test_tabs { BrowserTab, css, open_blank_tab, open_tab, wait }
import ./concept { Concept }
import ./helpers {
  choose, come_to_rest, drawn_tags, enter, finish_search, headline, open_page, open_with,
  place_on_sheet, sheet_lines, start_from,
}

with test_tabs

test "the first visit packs a gastroscope, and draws each of its parts once" {
  tab = open_tab("/")
  expect tab.texts(css("#diameter")) == ["Packing…"]
  wait(10ms)
  expect tab.texts(css("#diameter")) == ["Ø 6.65 mm"]
  expect tab.is_visible("0.35 mm under target")
  expect tab.texts(css("#stage .dimension")) == ["Ø 6.65"]
  expect tab.texts(css("#stage .tag")) == ["C1", "L1", "L2", "J1", "T1", "WU", "WD", "WL", "WR"]
}

test "each added part widens the tube, and Undo and Redo retrace that" {
  tab = open_with(["2.8 mm channel"])
  expect headline(tab) == "Ø 3.80 mm"

  // 3.0 + 0.2 + 1.8 + 0.8 is 5.8, and the search's margin rounds that up.
  choose(tab, "Add Suction")
  expect headline(tab) == "Ø 5.81 mm"
  tab.click("Undo")
  expect headline(tab) == "Ø 3.80 mm" and drawn_tags(tab) == ["T1"]
  tab.press("ctrl+shift+z")
  expect headline(tab) == "Ø 5.81 mm" and drawn_tags(tab) == ["T1", "S1"]
  expect tab.is_disabled("Redo")
}

test "a tip that's over its target says that no fit was found within it" {
  tab = open_with(["2.8 mm channel", "2.8 mm channel"])
  expect tab.is_visible("No fit found within target: 1.01 mm over")

  // The frame is 8 mm, so a millimeter is 60 units.
  expect tab.attribute(css("#stage .target circle"), "r") == "180"
  expect tab.attribute(css("#stage .tube"), "r") == "210.3"
}

test "parts that are added during a search all arrive, and no old diameter shows meanwhile" {
  tab = open_with(["Suction"])
  tab.click("Add Akari LED")
  wait(5ms)
  tab.click("Add Akari LED")
  wait(6ms)
  expect headline(tab) == "Packing…"
  finish_search()
  expect drawn_tags(tab) == ["S1", "L1", "L2"]
}

test "Undo during a search drops its answer" {
  tab = open_with(["Suction"])
  tab.click("Add Akari LED")
  choose(tab, "Undo")
  expect headline(tab) == "Ø 2.60 mm" and drawn_tags(tab) == ["S1"]
}

test "a pair of wires can be added only once" {
  tab = open_with(["Up/down wires"])
  expect tab.is_disabled("Add Up/down wires") and not tab.is_disabled("Add Left/right wires")
}

test "starting from a preset can be undone" {
  tab = open_page()
  start_from(tab, "Slim bronchoscope")
  expect drawn_tags(tab) == ["C1", "L1", "T1", "WU", "WD"]
  tab.press("ctrl+z")
  expect headline(tab) == "Ø 6.65 mm"
}

test "a reload keeps the work, even in the middle of a search" {
  tab = open_with(["2.8 mm channel"])
  tab.click("Add Suction")
  tab.reload()
  finish_search()
  expect headline(tab) == "Ø 5.81 mm"
}

test "a saved layout that was tampered with isn't accepted" {
  tab = open_with(["Suction"])

  // A search's answer is saved by itself, and then with the concept at the next change.
  key = each("answer", "concept")
  if key == "concept" {
    tab.click("Concept sheet")
    enter(tab, "Concept name", "Drain")
    tab.click("Workbench")
  }

  // An open page that heard of it would save its own answer again.
  saved = tab.stored(:local, key) else panic("nothing was saved")
  tab.store(:local, key, saved.replace(`"diameter":2600`, `"diameter":2590`), is_heard: false)
  tab.reload()
  expect headline(tab) == "No fit found"
}

fn notices(tab: BrowserTab) -> List<Text> { tab.texts(css(".toast")).map(text => text.cut('.').0) }

// Two concepts are kept, and the second is open.
fn open_saved_work() -> BrowserTab {
  tab = open_with(["Suction"])
  tab.click("Keep")
  choose(tab, "Add Forward water")
  tab.click("Keep")
  tab
}

// Gives a saved part a model that doesn't exist, and returns the text that's now saved.
fn spoil(tab: BrowserTab, key: Str) -> Text {
  spoiled = (tab.stored(:local, key) else panic("nothing was saved")).replace("water", "laser")
  tab.store(:local, key, spoiled)
  spoiled
}

test "a first visit has no notice, and nor has work that can be read" {
  expect notices(open_page()) == []
  tab = open_saved_work()
  tab.reload()
  finish_search()
  expect notices(tab) == []
}

// These are as the page saved them before it had own parts.
const earlier_concept =
  `{"title":"Empty tube","target":6000,"design":{"parts":[{"tag":"L1","model":"led"},`
    + `{"tag":"S1","model":"suction","pin":{"x":1500,"y":549}}],"rules":[],"limits":{"wall":200,`
    + `"outer_wall":400,"slack":200}},"proposal":{"design":{"parts":[{"tag":"L1","model":"led"},`
    + `{"tag":"S1","model":"suction","pin":{"x":1500,"y":549}}],"rules":[],"limits":{"wall":200,`
    + `"outer_wall":400,"slack":200}},"centers":[{"x":0,"y":-953},{"x":1500,"y":549}],`
    + `"diameter":5800},"is_draft":false}`

const earlier_shortlist =
  `[{"title":"Slim bronchoscope","target":4000,"design":{"parts":[{"tag":"C1",`
    + `"model":"camera_nano"},{"tag":"L1","model":"fiber_slim"},{"tag":"T1","model":"channel_12"},`
    + `{"tag":"WU","model":"up_down"},{"tag":"WD","model":"up_down"}],"rules":[{"opposite":["WU",`
    + `"WD"]},{"at_rim":["WU","top"]},{"at_rim":["WD","bottom"]}],"limits":{"wall":200,`
    + `"outer_wall":400,"slack":200}},"proposal":{"design":{"parts":[{"tag":"C1",`
    + `"model":"camera_nano"},{"tag":"L1","model":"fiber_slim"},{"tag":"T1","model":"channel_12"},`
    + `{"tag":"WU","model":"up_down"},{"tag":"WD","model":"up_down"}],"rules":[{"opposite":["WU",`
    + `"WD"]},{"at_rim":["WU","top"]},{"at_rim":["WD","bottom"]}],"limits":{"wall":200,`
    + `"outer_wall":400,"slack":200}},"centers":[{"x":-761,"y":-216},{"x":-705,"y":885},{"x":732,`
    + `"y":58},{"x":95,"y":1178},{"x":0,"y":-1182}],"diameter":3770},"is_draft":false}]`

test "work that was saved before there were own parts opens unchanged, with no notice" {
  tab = open_blank_tab()
  tab.store(:local, "concept", earlier_concept)
  tab.store(:local, "shortlist", earlier_shortlist)
  tab.visit("/")
  tab.click("Concept sheet")
  expect headline(tab) == "Ø 5.80 mm"
  expect sheet_lines(tab) == [
    "L1 | Akari LED | 1.2 × 0.8 | 0.000 | -0.953",
    "S1 | Suction (pinned) | Ø 1.8 | 1.500 | 0.549",
  ]

  tab.click("Shortlist (1)")
  expect tab.texts(css(".card strong, .card .hint"))
    == ["Ø 3.77 mm", "Hitomi Nano, 1.2 mm channel, Hotaru Slim, Up/down wires, 0.20 mm walls"]
  expect notices(tab) == []
    and json.encode(json.decode<Concept>(earlier_concept)) == earlier_concept
}

test "a notice says which saved work couldn't be read, until it's dismissed" {
  set_time_limit(120s)
  (keys, subject): (List<Text>, Text) = each(
    (["shortlist"], "The shortlist"),
    (["concept"], "The open concept"),
    (["concept", "shortlist"], "The open concept and the shortlist"),
  )

  tab = open_saved_work()
  spoiled = keys.map(key => spoil(tab, key))
  tab.reload()
  finish_search()
  expect notices(tab) == ["{subject} couldn't be read"]

  // The rest still opens.
  expect if keys.has("concept") {
    headline(tab) == "Ø 6.65 mm"
  } else {
    drawn_tags(tab) == ["S1", "S2"]
  }

  expect tab.is_visible(if keys.has("shortlist") { "Shortlist" } else { "Shortlist (2)" })

  // Saving over the old text loses neither that nor the notice.
  choose(tab, "Add Hotaru Slim")
  tab.click("Keep")
  wait(10m)
  expect keys.map(key => tab.stored(:local, "{key}.unread") else "") == spoiled
  expect notices(tab) == ["{subject} couldn't be read"]
  tab.click("Dismiss")
  choose(tab, "Add Suction")
  expect notices(tab) == []
}

test "a search's answer that can't be read gets no notice, and is found again" {
  set_time_limit(120s)
  tab = open_page()
  start_from(tab, "Slim bronchoscope")
  for is_spoiled in [false, true] {
    if is_spoiled {
      tab.store(:local, "answer", "\{", is_heard: false)
      tab.reload()
    }

    come_to_rest(tab)
    expect headline(tab) == "Ø 3.77 mm" and place_on_sheet(tab, "T1") == "0.732, 0.058, loose"
    expect notices(tab) == []
  }
}

test "work that's spoiled while the page is open gets one notice too" {
  tab = open_saved_work()
  _ = spoil(tab, "shortlist")
  _ = spoil(tab, "concept")
  finish_search()

  // The newest is first.
  expect notices(tab) == ["The open concept couldn't be read", "The shortlist couldn't be read"]
}

test "every screen fits a phone and a tablet" {
  set_time_limit(120s)
  tab = open_with(["2.8 mm channel", "4.2 mm channel"])
  tab.click("Keep")
  tab.focus("T1 2.8 mm channel")
  for width in [360, 800] {
    tab.resize(width, 800)
    for screen in ["Workbench", "Concept sheet", "Shortlist (1)"] {
      tab.click(screen)
      expect not tab.overflows_horizontally(css("html"))
    }
  }
}

test "random use never breaks the page, and leaves every part drawn once" {
  set_time_limit(480s)
  tab = open_with(["Hitomi Nano", "Shizuku Slim"])
  tab.run_random_steps(80)
  tab.reload()
  finish_search()
  saved = json.decode<Concept>(tab.stored(:local, "concept") else "")
  expect drawn_tags(tab) == saved.design.parts.map(part => part.tag)
}
