import test_tabs { BrowserTab, css }
import ../helpers {
  choose, come_to_rest, enter, finish_search, headline, is_still_searching, make, open_holding,
  open_page, open_with, own, pin, saved_concept, sheet_lines, sheet_rows, sheet_texts,
}

with test_tabs

// The channel reaches 2.5 + 1.1 mm from the axis, so the tube is 8 mm, and a millimeter is 60
// units.
fn open_sheet() -> BrowserTab {
  tab = open_with(["Akari LED", "2.0 mm channel", "Forward water"])
  pin(tab, "L1 Akari LED", "-1", "1.5")
  pin(tab, "T1 2.0 mm channel", "1.5", "-2")
  pin(tab, "S1 Forward water", "-1.2", "0.25")
  tab.click("Concept sheet")
  finish_search()
  tab
}

test "the sheet gives each part's size and place, and the walls" {
  tab = open_sheet()
  expect headline(tab) == "Ø 8.00 mm"
  expect sheet_lines(tab) == [
    "L1 | Akari LED (pinned) | 1.2 × 0.8 | -1.000 | 1.500",
    "T1 | 2.0 mm channel (pinned) | Ø 2.2 | 1.500 | -2.000",
    "S1 | Forward water (pinned) | Ø 1.0 | -1.200 | 0.250",
  ]
  expect tab.texts(css(".figures dd")) == ["Ø 6.00", "0.40", "0.20", "0.35, L1 to S1"]
  expect tab.texts(css(".waterfall .figure")) == ["0.80", "+4.89", "+2.31", "free", "Ø 8.00"]
}

test "the drawing is to scale, and its leaders point at their parts" {
  tab = open_sheet()
  expect tab.attribute(css("#plan .tube"), "r") == "240"
  expect tab.attribute(css("#plan .tube-body"), "r") == "216"
  expect tab.count(css(`#plan .dimension path[d$="M -240 266 H 240"]`)) == 1
  expect tab.attribute(css("#plan .part", text: "T1"), "transform") == "translate(90 120)"
  expect tab.count(css(`#plan .outline[width="72"][height="48"]`)) == 1
  expect tab.texts(css(`.callout:has(circle[cx="156"][cy="120"]) text`))
    == ["T1 2.0 mm channel", "Ø 2.2, bore 2.0"]
}

test "the sheet lists each rule with its own measurement" {
  tab = open_with(["Up/down wires"])
  pin(tab, "WU Up/down wires", "0.21", "3")
  pin(tab, "WD Up/down wires", "-0.05", "-2.9")
  tab.click("Concept sheet")
  expect tab.texts(css(".kept li")) == [
    "WU opposite WD: 177° apart",
    "WU at the top rim: 0.00 mm in, 4° off",
    "WD at the bottom rim: 0.10 mm in, 1° off",
  ]
}

test "the sheet never has an earlier design's costs" {
  tab = open_with(["2.8 mm channel"])
  finish_search()
  choose(tab, "Add Suction")
  tab.click("Concept sheet")
  expect tab.count(css(".waterfall")) == 0 and tab.is_disabled("Print or save as PDF")
  finish_search()
  expect tab.count(css(".waterfall")) == 1 and not tab.is_disabled("Print or save as PDF")
}

test "the drawing downloads under the concept's name, which can't be blank" {
  set_time_limit(120s)
  tab = open_with(["Suction"])
  tab.click("Concept sheet")
  enter(tab, "Concept name", " 細径 A ")
  enter(tab, "Concept name", "  ")
  tab.click("Download drawing")
  [file] = tab.downloads() else panic("there should be one download")
  expect file.name == "細径 A.svg"
  expect file.text().contains(`xmlns="http://www.w3.org/2000/svg"`)
    and file.text().contains("Ø 2.60")
}

test "the downloaded drawing has an own part's name, mark and sizes" {
  set_time_limit(120s)
  tab = open_holding([own(:camera, "瞳ミニ 試作", :rectangle(1650, 1650, 150))])
  tab.click("Concept sheet")
  tab.click("Download drawing")
  drawing = tab.downloads()[0].text()
  expect drawing.contains(">C1 瞳ミニ 試作<") and drawing.contains(">Own, 1.65 × 1.65, R 0.15<")
}

test "there's no sheet without a fit" {
  tab = open_with(["Up/down wires"])
  pin(tab, "WU Up/down wires", "2", "-2")
  tab.click("Concept sheet")
  expect tab.screen().contains("No fit found, so there's no sheet") and tab.count(css("#plan")) == 0
}

test "a full tip takes no more parts, and its sheet has all 24" {
  set_time_limit(120s)
  tab = open_with([])
  for _ in 0..24 { tab.click("Add Forward water") }

  expect tab.is_disabled("Add Suction")
  finish_search()
  tab.click("Concept sheet")
  expect sheet_rows(tab).map(row => row.tag) == List.filled_by(24, index => "S{index + 1}")
  expect tab.count(css("#plan .part")) == 24 and tab.count(css(".callout")) == 25
}

test "a sheet that's printed early says still searching, and has its warnings" {
  set_time_limit(120s)
  tab = open_with(["Shizuku Slim"])
  tab.click("Concept sheet")
  finish_search()
  tab.set_printing(true)
  expect tab.is_visible(css(".paper .readout .still-searching")) and is_still_searching(tab)
  expect tab.is_visible("J1 isn't tied to a lens") and not tab.is_visible("Download drawing")
  come_to_rest(tab)
  expect headline(tab) == "Ø 1.50 mm"
}

test "the sheet and its drawing mark an own part, and give its exact sizes" {
  tab = open_holding([
    own(:channel, "Thin", :tube(3050, 30)),
    own(:light, "Bar", :rectangle(310, 1650, 0)),
  ])
  pin(tab, "T1 Thin", "0", "0")
  pin(tab, "L1 Bar", "2.5", "0")
  tab.press_in("L1 Bar", "enter")
  finish_search()
  tab.click("Concept sheet")
  expect sheet_rows(tab).map(row => row.description()) == [
    "T1 | Thin (Own, pinned) | Ø 3.11, bore 3.05, liner 0.03",
    "L1 | Bar (Own) | 0.31 × 1.65, R 0.00",
  ]
  expect tab.texts(css(".callout text")).sorted() == [
    "0.40", "L1 Bar", "Outer wall", "Own, 0.31 × 1.65, R 0.00",
    "Own, Ø 3.11, bore 3.05, liner 0.03", "T1 Thin",
  ]

  expect tab.has_text(css(".paper footer"), "The built-in parts are invented.")

  // The frame is 6 mm, so a millimeter is 80 units.
  expect tab.count(css(`#plan .outline[width="24.8"][height="132"][rx="0"]`)) == 1
  expect tab.attribute(css("#plan .part:has(circle[fill='#1b2b36']) circle:first-of-type"), "r")
    == "122"
}

test "an own rectangle that's rounded into a circle still has the sizes that were typed" {
  tab = open_holding([own(:light, "Disc", :rectangle(1000, 1000, 500))])
  expect sheet_rows(tab)[0].size == "1.00 × 1.00, R 0.50"
}

test "the longest names are whole on the sheet, in its drawing and on a card, even on a phone" {
  set_time_limit(120s)
  name = each("W", "瞳", "i").repeat(24)
  tab = open_holding([own(:service, name, :tube(1000, 20)); 2])
  tab.click("Keep")
  for width in [1400, 360] {
    tab.resize(width, 800)
    tab.click("Concept sheet")
    finish_search()
    plan = tab.bounding_box(css("#plan"))
    for side in ["end", "start"] {
      label = tab.bounding_box(css(`.callout[text-anchor="` + side + `"]`, showing: name))
      expect plan.x <= label.x and label.x + label.width <= plan.x + plan.width
    }

    for part in [
      "html",
      ".parts tbody tr:first-child td:nth-child(2)",
      ".waterfall li:nth-child(2) .name",
    ] {
      expect not tab.overflows_horizontally(css(part))
    }

    tab.click("Shortlist (1)")
    expect tab.texts(css(".card .hint"))
      == ["2 × {name} (Own, Ø 1.04, bore 1.00, liner 0.02), 0.20 mm walls"]
    expect not tab.overflows_horizontally(css(".card"))
  }
}

fn download(tab: BrowserTab) -> Text {
  tab.click("Concept sheet")
  tab.click("Download drawing")
  (tab.downloads().last() else panic("nothing was downloaded")).text()
}

test "the downloaded drawing has a space for a pasted line break, and other names as typed" {
  set_time_limit(240s)
  (name, label) = each(
    ("Lamp\u{b}v2", "Lamp v2"),
    ("Lamp\u{1}v2", "Lamp v2"),
    ("Lamp\u{ffff}v2", "Lamp v2"),
    (`A<B> & "C"`, `A&lt;B&gt; &amp; "C"`),
    ("照明２", "照明２"),
  )

  tab = open_page()
  tab.click("New part")
  tab.type("Family", "Lights")
  tab.paste("Name", name)
  tab.type("Diameter", "1.00")
  tab.click("Save part")
  choose(tab, css(".offer:has(.words .badge)"))
  for _ in 0..2 {
    expect headline(tab) == "Ø 6.67 mm" and tab.count(css(".toast")) == 0
    expect saved_concept(tab).design.part("L3")?.model.title() == name
    drawing = download(tab)
    expect drawing.contains(">L3 {label}<")
      and drawing.split_text(`class="callout"`).list().size == 12
    tab.reload()
  }
}

test "the sheet's own drawing has that space too, before any download" {
  set_time_limit(120s)
  tab = open_page()
  make(tab, "Lights", "Lamp\u{b}v2", ["1.00"])
  choose(tab, css(".offer:has(.words .badge)"))
  expect saved_concept(tab).design.part("L3")?.model.title() == "Lamp\u{b}v2"
  expect sheet_texts(tab, ".callout text").has("L3 Lamp v2")
}

// XML 1.0, section 2.2.
fn is_legal_in_xml(code: Int) -> Bool {
  code is 0x9 | 0xa | 0xd | 0x20..=0xd7ff | 0xe000..=0xfffd | 0x10000..=0x10ffff
}

test "whatever the names, the file has only what XML allows, and a space for each of the rest" {
  set_time_limit(120s)
  edges: List<Int> = [
    0x7f, 0x85, 0x2028, 0xd7ff, 0xe000, 0xfdd0, 0xfffd, 0xfffe, 0xffff, 0x10000, 0x10ffff,
  ]
  codes = List.filled_by(0x22, code => code) + edges
  spelled = codes.map(code => "{Char.of(code) else panic("{code} isn't a character")}")
  expected =
    List.filled_by(codes.size, at => if is_legal_in_xml(codes[at]) { spelled[at] } else { " " })
  tab = open_holding(spelled.chunks(15).map(chars => own(:jet, "a{chars.join("")}z", :round(1000))))
  drawing = download(tab)
  for char in drawing.chars { expect is_legal_in_xml(Int(char)) }

  for index, chars in expected.chunks(15) {
    expect drawing.contains(">J{index + 1} a{chars.join("")}z<")
  }
}
