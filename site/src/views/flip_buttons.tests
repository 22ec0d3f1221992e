import test_tabs { BrowserTab, css, open_tab, wait }
import ../helpers {
  choose, come_to_rest, diameter, drawn_at, drawn_tags, finish_prices, finish_search, headline,
  is_still_searching, make, open_badly_packed_tip, open_page, open_with, pin, saved_concept,
  sheet_rows, sheet_texts, start_from,
}

with test_tabs

fn open_at_rest(sample: Str) -> BrowserTab {
  tab = open_tab("/")
  start_from(tab, sample)
  come_to_rest(tab)
  tab
}

// Each part's tag and center, as the sheet gives them.
fn centers(tab: BrowserTab) -> List<Text> {
  sheet_rows(tab).map(row => "{row.tag} {row.x}, {row.y}")
}

fn expect_tip(tab: BrowserTab, figure: Str, places: [Str]) {
  expect headline(tab) == "Ø {figure} mm"
  shown = centers(tab)
  for place in places { expect shown.has(place) }
}

fn disabled_flips(tab: BrowserTab) -> Int {
  ["Flip left-right", "Flip top-bottom"].count(button => tab.is_disabled(button))
}

test "the gastroscope flips both ways at 6.65, through Undo, Redo and a reload" {
  set_time_limit(240s)
  tab = open_at_rest("Routine gastroscope")
  expect_tip(tab, "6.65", ["T1 0.996, 1.018"])
  figures = sheet_texts(tab, ".figures dd")

  tab.click("Flip left-right")
  expect_tip(tab, "6.65", [
    "T1 -0.996, 1.018", "C1 1.271, -1.000", "WU 0.210, 2.615", "WD 0.000, -2.624",
    "WL -2.605, -0.173", "WR 2.615, 0.210",
  ])
  once = centers(tab)
  expect sheet_texts(tab, ".figures dd") == figures and not once.any(row => row.contains("-0.000"))
  come_to_rest(tab)
  expect centers(tab) == once

  tab.click("Flip top-bottom")
  expect_tip(tab, "6.65", [
    "T1 -0.996, -1.018", "C1 1.271, 1.000", "WU 0.000, 2.624", "WD 0.210, -2.615",
  ])
  twice = centers(tab)
  tab.click("Undo")
  expect centers(tab) == once
  tab.click("Redo")
  expect centers(tab) == twice
  tab.reload()
  expect centers(tab) == twice
  come_to_rest(tab)
  expect centers(tab) == twice
}

test "the downloaded drawing has the flipped tip, with its text the right way round" {
  set_time_limit(240s)
  tab = open_page()
  tab.click("Flip left-right")
  tab.click("Flip top-bottom")
  tab.click("Concept sheet")
  tab.click("Download drawing")
  drawing = tab.downloads()[0].text()

  // A millimeter is 480 / 7 units, and y goes down.
  channel = drawing.cut_text(`transform="translate(-68.3 69.81)"`).1 else panic("nothing is there")
  expect channel.cut_text("</g>").0.contains(">T1<")
  expect not drawing.contains("scale(") and not drawing.contains("matrix(")
}

test "the same flip twice, with no wait for prices, puts all eleven parts back" {
  set_time_limit(480s)
  tab = open_at_rest("Two-channel therapeutic")
  first = centers(tab)
  expect headline(tab) == "Ø 8.81 mm" and first.size == 11
  tab.click("Flip top-bottom")
  expect_tip(tab, "8.81", ["C1 -0.934, -1.903", "T1 1.489, 1.380", "T2 -2.251, 1.098"])
  expect is_still_searching(tab)
  tab.click("Flip top-bottom")
  expect centers(tab) == first
  come_to_rest(tab)
  expect centers(tab) == first and not tab.texts(css(".price, .outcome")).has("…")
}

test "a tip and its mirror image can both be kept, and Open and Start from don't ask" {
  set_time_limit(120s)
  tab = open_at_rest("Slim bronchoscope")
  tab.click("Keep")
  expect_tip(tab, "3.77", ["T1 0.732, 0.058"])
  tab.click("Flip left-right")
  expect_tip(tab, "3.77", ["T1 -0.732, 0.058", "WU -0.095, 1.178"])
  tab.click("Keep")
  tab.click("Shortlist (2)")
  expect tab.texts(css(".card strong")) == ["Ø 3.77 mm", "Ø 3.77 mm"]

  // The frame is 4 mm, so a millimeter is 120 units.
  expect tab.attribute(css(".card:first-child .part", text: "T1"), "transform")
    == "translate(87.84 -6.96)"
  expect tab.attribute(css(".card:last-child .part", text: "T1"), "transform")
    == "translate(-87.84 -6.96)"
  tab.click(css(".card:first-child button", text: "Open"))
  expect tab.count(css("dialog")) == 0
  expect_tip(tab, "3.77", ["T1 0.732, 0.058"])

  // This arrangement was never kept.
  tab.click("Flip top-bottom")
  start_from(tab, "Empty tube")
  expect tab.count(css("dialog")) == 0 and drawn_tags(tab) == []
}

test "an own rectangle stays upright, with its jet next to it" {
  set_time_limit(120s)
  tab = open_with([])
  make(tab, "Cameras", "Brick", ["4.00", "3.00", "0.50"])
  for title in ["Brick", "Shizuku Slim", "Suction"] { choose(tab, "Add {title}") }

  come_to_rest(tab)
  expect_tip(tab, "6.37", ["C1 0.000, 0.720"])
  rules = sheet_texts(tab, ".kept li")
  tab.click("Flip top-bottom")
  expect_tip(tab, "6.37", ["C1 0.000, -0.720", "J1 1.380, 1.401", "S1 0.003, 1.882"])
  expect sheet_rows(tab)[0].description() == "C1 | Brick (Own) | 4.00 × 3.00, R 0.50"
  expect sheet_texts(tab, ".kept li") == rules and rules[0].starts_with("J1 next to C1")

  // The field rounds -0.003.
  tab.click("Flip left-right")
  tab.focus("S1 Suction")
  expect tab.value("X") == "0.00" and centers(tab).has("S1 -0.003, 1.882")
}

test "there's no flip of an empty tube or during a search, and one that moves nothing is no step" {
  tab = open_with([])
  expect disabled_flips(tab) == 2
  tab.click("Add Suction")
  expect headline(tab) == "Packing…" and disabled_flips(tab) == 2
  come_to_rest(tab)
  tab.click(each("Flip left-right", "Flip top-bottom"))
  expect_tip(tab, "2.60", ["S1 0.000, 0.000"])
  tab.click("Undo")
  expect drawn_tags(tab) == []
}

test "there's no flip while there's no fit found" {
  set_time_limit(240s)
  tab = open_at_rest("Routine gastroscope")
  tab.click("Rules")
  tab.type("Part", "WU")
  tab.type("Where it goes", "bottom")
  choose(tab, "Add rule")
  expect headline(tab) == "No fit found" and disabled_flips(tab) == 2
  choose(tab, "Drop WU at the bottom rim")
  before = drawn_at(tab, "T1 2.8 mm channel")
  expect disabled_flips(tab) == 0
  tab.click("Flip left-right")
  expect headline(tab) == "Ø 6.65 mm" and drawn_at(tab, "T1 2.8 mm channel") != before
}

test "a flip works by keyboard, which keeps its focus, and by touch on a phone" {
  set_time_limit(120s)
  tab = open_page()
  tab.press_in("Flip left-right", "enter")
  expect drawn_at(tab, "T1 2.8 mm channel") == "translate(-68.3 -69.81)"
  tab.press("space")
  expect drawn_at(tab, "T1 2.8 mm channel") == "translate(68.3 -69.81)"
  tab.press("tab")
  expect tab.is_focused("Flip top-bottom")

  tab.resize(360, 740)
  tab.tap("Flip top-bottom")
  expect drawn_at(tab, "T1 2.8 mm channel") == "translate(68.3 69.81)"
  stage = tab.bounding_box(css("#stage"))
  for button in ["Flip left-right", "Flip top-bottom"] {
    box = tab.bounding_box(button)
    expect 0.0 <= box.x and box.x + box.width <= 360.0
    expect stage.y + stage.height <= box.y and box.y + box.height <= 740.0
  }
}

// The flip leaves the saved work as it was, and the one notice names what's in its way.
fn expect_refusal(tab: BrowserTab, button: Str, names: Str) {
  saved = saved_concept(tab)
  expect tab.count(css(".toast")) == 0
  tab.click(button)
  expect saved_concept(tab) == saved
  expect tab.is_visible(
    "Not flipped, since a flip leaves pins and rules as they are. Release or drop these first: {names}."
  )
}

test "a flip never moves a pinned part, and names the pins that are in its way" {
  tab = open_with(["Suction", "Forward water"])
  pin(tab, "S1 Suction", "0", "1")
  pin(tab, "S2 Forward water", "1", "-1")
  expect_refusal(tab, "Flip top-bottom", "S1 at its pin, S2 at its pin")

  // The refusal was no step, so this takes back the last field.
  tab.click("Undo")
  expect tab.value("Y") != "-1.00"
  tab.click("Redo")

  // The pin that's left is on the mirror's line.
  tab.press_in("S2 Forward water", "enter")
  finish_search()
  expect_tip(tab, "4.60", ["S1 0.000, 1.000", "S2 0.670, -0.670"])
  tab.click("Flip left-right")
  expect_tip(tab, "4.60", ["S1 0.000, 1.000", "S2 -0.670, -0.670"])
  expect tab.count(css(".pin")) == 1
}

test "a rule for one rim stops only the flip that would break it" {
  tab = open_with(["2.8 mm channel", "Suction", "Forward water"])
  tab.click("Rules")
  tab.type("Part", "T1")
  tab.type("Where it goes", "left")
  choose(tab, "Add rule")
  (width, before) = (diameter(tab), centers(tab))
  tab.click("Flip top-bottom")
  expect diameter(tab) == width and centers(tab) != before
  expect_refusal(tab, "Flip left-right", "T1 at the left rim")
}

test "a flip keeps the diameter even if pricing has found a thinner tip, which still arrives" {
  set_time_limit(240s)
  tab = open_badly_packed_tip()

  // Pricing has the thinner tip by now, and hands it over at 190 ms.
  wait(185ms)
  first = centers(tab)
  tab.click("Flip left-right")
  expect diameter(tab) == 9190 and centers(tab) != first
  tab.click("Flip left-right")
  expect diameter(tab) == 9190 and centers(tab) == first
  tab.click("Flip top-bottom")
  finish_search()
  expect diameter(tab) <= 8880
}

test "Search longer goes on through a flip, and doesn't take it back for a tie" {
  tab = open_with(["2.8 mm channel", "Suction"])
  first = centers(tab)
  tab.click("Search longer")
  tab.click("Flip left-right")
  image = centers(tab)
  finish_search()
  expect tab.is_visible("No thinner tip found this time.")
  expect image != first and centers(tab) == image
}

test "two tabs share a flip, and neither can undo the other's" {
  set_time_limit(240s)
  first = open_with(["2.8 mm channel"])

  // The tip that's flipped comes from either tab's search, or from this one's alone.
  is_second_late = each(false, true)
  first.click("Add Suction")
  if is_second_late { finish_search() }
  second = open_tab("/")
  finish_search()
  before = centers(first)
  expect not first.is_disabled("Undo")
  second.click("Flip left-right")
  finish_prices(first)
  expect centers(first) == centers(second) and centers(first) != before
  expect first.is_disabled("Undo") and not second.is_disabled("Undo")

  first.click("Flip left-right")
  come_to_rest(second)
  expect centers(second) == before
  expect second.is_disabled("Undo") and not first.is_disabled("Undo")
}

test "the buttons leave room for the inspector in a low window" {
  set_time_limit(120s)
  tab = open_with([])
  tab.resize(1280, 620)
  inspector = tab.bounding_box(css("#inspector"))
  expect inspector.y + inspector.height <= 620.0
}
