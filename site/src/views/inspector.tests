import test_tabs { BrowserTab, css, open_blank_tab, role, wait }
import ../layout { Proposal }
import ../units { mm }
import ../helpers {
  choose, come_to_rest, drawn_at, drawn_tags, enter, finish_prices, finish_search, finish_studies,
  headline, open_at, open_badly_packed_tip, open_page, open_with, place_on_sheet, saved_concept,
  start_from, suction_at,
}
import ../geometry { Point }

// These tests need Chromium, which can be slow to start.
with test_tabs

test "a typed place pins a part, and it stays there as others are added" {
  set_time_limit(120s)
  tab = open_with(["Forward water"])
  tab.click("S1 Forward water")
  enter(tab, "X", "-1.2")
  enter(tab, "Y", "1.6")

  // It's 2 mm from the axis, with a radius of 0.5 and a wall of 0.4. A millimeter is 80 units.
  expect headline(tab) == "Ø 5.80 mm"
  choose(tab, "Add 2.8 mm channel")
  choose(tab, "Add Hitomi Nano")
  expect headline(tab) == "Ø 5.80 mm" and tab.count(css(".pin")) == 1
  expect drawn_at(tab, "S1 Forward water") == "translate(-96 -128)"
}

test "whatever place is typed is the pin, even if it's the rounded one that was shown" {
  set_time_limit(120s)
  tab = open_at(Proposal { ..suction_at(each(0..10)), diameter: 4000 })
  typed = each(0, 10)
  tab.focus("S1 Suction")
  tab.type("X", mm(typed))
  tab.press(each("enter", "tab"))
  saved = saved_concept(tab)
  expect saved.design.parts[0].pin == Point { x: typed, y: 0 }
}

test "passing through the place's fields pins nothing, and nor does typing a word" {
  tab = open_with(["Suction"])
  tab.focus("S1 Suction")
  if each(false, true) { tab.type("X", "left") } else { tab.focus("X") }
  for key in ["enter", "tab", "tab"] { tab.press(key) }

  finish_search()
  expect tab.count(css(".pin")) == 0
}

test "a place that's half typed outlasts a thinner tip, and is one step for Undo" {
  set_time_limit(120s)
  tab = open_badly_packed_tip()
  tab.focus("L3 Hotaru Bright")
  tab.type("X", "1")
  finish_prices(tab)
  for key in [".", "5", "0", "enter", "tab"] { tab.press(key) }

  finish_search()
  expect tab.value("X") == "1.50" and tab.count(css(".pin")) == 1
  tab.click("Undo")
  expect tab.count(css(".pin")) == 0 and drawn_tags(tab).size == 12
}

test "pinning a part where it is moves nothing, and the pin can be released" {
  set_time_limit(120s)
  tab = open_page()
  before = drawn_at(tab, "T1 2.8 mm channel")
  tab.click("C1 Hitomi HD")
  choose(tab, "Pin")
  expect tab.count(css(".pin")) == 1 and drawn_at(tab, "T1 2.8 mm channel") == before
  choose(tab, "Pin")
  expect tab.count(css(".pin")) == 0 and headline(tab) == "Ø 6.65 mm"
}

test "a place that's out of range is turned down" {
  set_time_limit(120s)
  tab = open_with(["Suction"])
  tab.click("S1 Suction")
  enter(tab, "X", each("50.01", "-90000000000000000"))
  expect tab.is_visible("Enter -50.00 to 50.00 mm.")
  expect tab.value("X") == "0.00" and tab.count(css(".pin")) == 0
}

test "the keys move a part, release it and remove it" {
  set_time_limit(120s)
  tab = open_with(["Suction"])
  for _ in 0..3 { tab.press_in("S1 Suction", "up") }

  for _ in 0..4 { tab.press("left") }

  finish_search()
  expect (tab.value("X"), tab.value("Y")) == ("-0.40", "0.30") and headline(tab) == "Ø 3.60 mm"
  tab.press("enter")
  finish_search()
  expect headline(tab) == "Ø 2.60 mm"
  tab.press("delete")
  finish_search()
  expect tab.is_visible("The tube is empty. Add a camera or a channel from the parts.")
}

test "a part can be swapped for another of its family" {
  set_time_limit(120s)
  tab = open_with(["2.8 mm channel"])
  tab.click("T1 2.8 mm channel")
  tab.type("Model", "channel_42")
  finish_search()
  expect headline(tab) == "Ø 5.20 mm" and tab.is_visible("T1 4.2 mm channel")
}

test "removing a wire removes its pair, and they don't come back selected" {
  set_time_limit(120s)
  tab = open_with(["Suction", "Up/down wires"])
  tab.click("WD Up/down wires")
  choose(tab, "Remove")
  expect drawn_tags(tab) == ["S1"]
  choose(tab, "Add Up/down wires")
  expect not tab.is_visible("Remove")
}

test "a typed place is kept when the next click is on the drawing's background" {
  set_time_limit(120s)
  tab = open_with(["Suction"])
  tab.click("S1 Suction")
  tab.type("X", "1.5")
  tab.point_at(css("#stage"), -250.0, 250.0)
  tab.pointer_down()
  tab.pointer_up()
  finish_search()
  expect headline(tab) == "Ø 5.60 mm" and not tab.is_visible("Remove")
}

// Presses Tab until this has the focus.
fn tab_to(tab: BrowserTab, target: Str) {
  for _ in 0..60 {
    if not tab.is_focused(target) { tab.press("tab") }
  }

  expect tab.is_focused(target)
}

test "the keyboard can swap a camera that isn't the last part" {
  tab = open_with(["Hitomi HD", "Suction"])
  tab.press_in("C1 Hitomi HD", "space")
  tab_to(tab, "Model")
  expect tab.value("Model") == "camera_hd"
}

test "the keyboard reaches all that a click on a part offers, and changes nothing on the way" {
  set_time_limit(120s)
  tab = open_with(["1.2 mm channel", "2.0 mm channel", "Akari LED"])
  tab.set_reduced_motion(true)
  finish_studies()
  part = each("T1 1.2 mm channel", "T2 2.0 mm channel", "L1 Akari LED")
  tab.click(part)
  finish_studies()
  clicked = (tab.screen(), saved_concept(tab))

  tab.press("escape")
  tab.focus("Keep")
  tab_to(tab, part)
  tab.press("space")
  for control in ["Model", "X", "Y", "Pin", role(:button, "Remove"), "Swap to 4.2 mm channel"] {
    tab_to(tab, control)
  }

  expect (tab.screen(), saved_concept(tab)) == clicked
}

type Press = click | slow_click | tap | enter_key

// Presses something, and waits for the search that follows.
fn press_by(tab: BrowserTab, press: Press, target: Str) {
  match press {
    :click => tab.click(target)
    :slow_click => {
      tab.hover(target)
      tab.pointer_down()
      finish_search()
      tab.pointer_up()
    }
    :tap => tab.tap(target)
    :enter_key => tab.press_in(target, "enter")
  }

  finish_search()
}

// The gastroscope with T1 selected, for a mouse or on a phone.
fn open_channel(is_phone: Bool = false) -> BrowserTab {
  tab = open_blank_tab()
  if is_phone {
    tab.add_touch_screen()
    tab.resize(390, 800)
  }

  tab.set_reduced_motion(true)
  tab.visit("/")
  finish_search()
  press_by(tab, if is_phone { :tap } else { :click }, "T1 2.8 mm channel")
  tab
}

// T1's place, whether it's pinned there, and the headline.
fn place_and_headline(tab: BrowserTab) -> Text { "{place_on_sheet(tab, "T1")}, {headline(tab)}" }

const untouched = "0.996, 1.018, loose, Ø 6.65 mm"

test "the pin button pins at a place that's typed and not yet entered, or releases the pin" {
  set_time_limit(240s)
  press = each(Press.click, Press.tap)
  tab = open_channel(is_phone: press == :tap)
  tab.type("X", "0.00")
  press_by(tab, press, "Pin")
  expect place_and_headline(tab) == "0.000, 1.018, pinned, Ø 7.43 mm"
  press_by(tab, press, "Undo")
  expect place_and_headline(tab) == untouched and tab.is_disabled("Undo")

  press_by(tab, press, "Pin")
  tab.type("X", "0.00")
  expect tab.attribute("Pin", "data-tip") == "Release the pin"
  press_by(tab, press, "Pin")
  expect place_and_headline(tab).ends_with("loose, Ø 6.65 mm")
}

// What's in the field when the press begins.
type Entry = nothing | figure | out_of_range | word | mended_word

fn pin_of(tab: BrowserTab) -> Point? { saved_concept(tab).design.parts[0].pin }

test "whatever is typed and however it's pressed, the pin button does what it offered" {
  set_time_limit(240s)
  tab = open_with(["Suction"])
  tab.set_reduced_motion(true)
  tab.resize(each(1280, 390), 800)
  press = each(Press.click, Press.slow_click, Press.tap)
  tab.focus("S1 Suction")
  for entry in Entry.all {
    for was_pinned in [false, true] {
      if (pin_of(tab) is not none) != was_pinned { tab.press_in("S1 Suction", "enter") }
      finish_search()
      place = saved_concept(tab).proposal.centers[0]
      tab.focus("Y")
      if entry == :mended_word { enter(tab, "Y", "high") }
      match entry {
        :nothing => {}
        :figure | :mended_word => tab.type("Y", "1.5")
        :out_of_range => tab.type("Y", "60")
        :word => tab.type("Y", "high")
      }

      press_by(tab, press, "Pin")
      tab.focus("S1 Suction")
      asked: Point? = match (was_pinned, entry) {
        (true, _) | (_, :out_of_range | :word) => none
        (_, :nothing) => place
        (_, :figure | :mended_word) => Point { ..place, y: 1500 }
      }

      expect (entry, was_pinned, pin_of(tab)) == (entry, was_pinned, asked)
      if asked is none { continue }
      tab.click(role(:button, "Undo"))
      expect pin_of(tab) is none
    }
  }
}

test "the pin button keeps to its offer, even if the place is entered while it's held" {
  set_time_limit(120s)
  tab = open_with(["Suction"])
  tab.focus("S1 Suction")
  tab.type("X", "1")
  tab.hover("Pin")
  tab.pointer_down()
  tab.press_in("X", "enter")
  tab.pointer_up()
  finish_search()
  expect pin_of(tab)?.x == 1000
}

test "a press that slides off the pin button does nothing, and the keyboard then works it" {
  set_time_limit(120s)
  tab = open_with(["Suction"])
  tab.focus("S1 Suction")
  tab.hover("Pin")
  tab.pointer_down()
  tab.point_at(css("#diameter"), 5.0, 5.0)
  tab.pointer_up()
  expect pin_of(tab) is none
  enter(tab, "X", "1")
  tab.press_in("Pin", each("enter", "space"))
  expect pin_of(tab) is none
}

test "typing that's taken back with Ctrl+Z pins nothing, and moves no pin" {
  set_time_limit(240s)
  tab = open_channel()
  for state in ["loose", "pinned"] {
    if state == "pinned" { choose(tab, "Pin") }
    tab.focus("X")
    for key in ["ctrl+a", "0", ".", "5", "ctrl+z"] { tab.press(key) }

    expect tab.value("X") == "1.00"
    choose(tab, css("#diameter"))
    expect place_and_headline(tab) == "0.996, 1.018, {state}, Ø 6.65 mm"
    expect tab.is_disabled("Undo") == (state == "loose")
  }

  enter(tab, "X", "1.00")
  expect place_and_headline(tab) == "1.000, 1.018, pinned, Ø 6.66 mm"
}

test "once a place has been entered, Ctrl+Z in its field is Undo" {
  set_time_limit(240s)
  tab = open_channel()
  enter(tab, "X", "0.50")
  expect headline(tab) == "Ø 7.19 mm" and tab.is_focused("X")
  tab.press("ctrl+z")
  choose(tab, css("#diameter"))
  expect place_and_headline(tab) == untouched
  choose(tab, "Redo")
  expect place_and_headline(tab) == "0.500, 1.018, pinned, Ø 7.19 mm"
}

test "after a press, the pin button has the focus, and no tooltip with its old offer" {
  set_time_limit(120s)
  tab = open_channel()
  tab.type("X", "0.00")
  tab.hover("Pin")
  wait(1s)
  expect tab.is_visible("Pin it here")
  tab.click("Pin")
  wait(1s)
  expect tab.is_focused("Pin") and not tab.is_visible("Pin it here")
}

const pinned_in_place = "0.996, 1.018, pinned, Ø 6.65 mm"

// Waits for "Still searching" to go. test/search_longer.mjs reads how the button then looks.
fn expect_ready_to_search(tab: BrowserTab) {
  come_to_rest(tab)
  expect tab.is_enabled("Search longer") and tab.attribute("Search longer", "aria-busy") != "true"
}

test "a tip can be searched longer after a pin and a release, by mouse, finger or key" {
  set_time_limit(240s)
  press = each(Press.click, Press.tap, Press.enter_key)
  tab = open_channel(is_phone: press == :tap)
  expect_ready_to_search(tab)
  for expected in [pinned_in_place, untouched] {
    press_by(tab, press, "Pin")
    expect_ready_to_search(tab)
    expect place_and_headline(tab) == expected
  }
}

test "a tip can be searched longer after a typed place, Undo, an addition and the sheet" {
  set_time_limit(240s)
  tab = open_channel()
  expect_ready_to_search(tab)
  tab.type("X", "0.00")
  for (button, tip) in [("Pin", "7.43"), ("Undo", "6.65"), ("Add Suction", "7.13")] {
    choose(tab, button)
    expect_ready_to_search(tab)
    expect headline(tab) == "Ø {tip} mm" and tab.is_disabled("Undo") == (button == "Undo")
  }

  tab.click("Concept sheet")
  tab.click("Workbench")
  expect_ready_to_search(tab)
}

test "with a pin, Search longer is busy only as it searches, and disabled only on an empty tube" {
  set_time_limit(240s)
  tab = open_channel()
  expect_ready_to_search(tab)
  choose(tab, "Pin")
  expect_ready_to_search(tab)
  tab.click("Search longer")
  expect tab.attribute("Search longer", "aria-busy") == "true"
  finish_search()
  expect tab.is_visible("No thinner tip found this time.") and headline(tab) == "Ø 6.65 mm"
  expect_ready_to_search(tab)

  start_from(tab, "Empty tube")
  choose(tab, "Replace")
  come_to_rest(tab)
  expect headline(tab) == "Ø 0.80 mm" and tab.is_disabled("Search longer")
  choose(tab, "Undo")
  expect_ready_to_search(tab)
  expect place_and_headline(tab) == pinned_in_place
}

test "a double click on the pin button pins and releases, as two steps for Undo" {
  set_time_limit(240s)
  tab = open_channel()
  expect_ready_to_search(tab)
  tab.double_click("Pin")
  expect_ready_to_search(tab)
  expect place_and_headline(tab) == untouched
  choose(tab, "Undo")
  expect place_and_headline(tab) == pinned_in_place
  choose(tab, "Undo")
  expect place_and_headline(tab) == untouched and tab.is_disabled("Undo")
}

test "the pin button takes a typed Y with the exact X of a flipped tip, as one step for Undo" {
  set_time_limit(240s)
  tab = open_channel()
  come_to_rest(tab)
  tab.click("Flip left-right")
  come_to_rest(tab)
  tab.click("T1 2.8 mm channel")
  expect (tab.value("X"), tab.value("Y")) == ("-1.00", "1.02")
  tab.type("Y", "0.00")
  tab.click("Pin")
  come_to_rest(tab)
  expect place_and_headline(tab) == "-0.996, 0.000, pinned, Ø 7.39 mm"
  choose(tab, "Undo")
  expect place_and_headline(tab) == "-0.996, 1.018, loose, Ø 6.65 mm"
}

test "Escape drops a place that's being typed, and a later pin doesn't take it" {
  set_time_limit(240s)
  tab = open_channel()
  come_to_rest(tab)
  tab.type("X", "0.50")
  tab.press("escape")
  expect place_and_headline(tab) == untouched and tab.is_disabled("Undo")
  tab.click("T1 2.8 mm channel")
  expect tab.value("X") == "1.00"
  choose(tab, "Pin")
  expect place_and_headline(tab) == pinned_in_place
}

test "the pin button enters a wall that's being typed first, and pins even if that's refused" {
  set_time_limit(120s)
  tab = open_with(["Suction"])
  tab.click("Target and walls")
  tab.focus("S1 Suction")
  (typed, wall) = each(("0.30", "0.30"), ("9", "0.40"), ("thick", "0.40"))
  tab.type("Outer wall", typed)
  choose(tab, "Pin")
  expect pin_of(tab) == Point { x: 0, y: 0 } and tab.value("Outer wall") == wall
  expect tab.count(css("small[role=alert]")) == if typed == wall { 0 } else { 1 }
  tab.click(role(:button, "Undo"))
  expect pin_of(tab) is none and tab.value("Outer wall") == wall
}

test "a refused place stays with its part, and doesn't stop a later press of the pin button" {
  set_time_limit(120s)
  tab = open_with(["Suction", "Forward water"])
  tab.focus("S2 Forward water")
  enter(tab, "X", "60")
  tab.focus("S1 Suction")
  expect tab.count(css("small[role=alert]")) == 0

  shown = tab.value("X")
  tab.type("X", each("60", "left"))
  choose(tab, "Pin")
  expect pin_of(tab) is none
    and tab.value("X") == shown
    and tab.count(css("small[role=alert]")) == 1
  choose(tab, "Pin")
  expect pin_of(tab) is not none
}
