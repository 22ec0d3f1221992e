import sim { always }
import test_tabs { BrowserTab, css, open_tab }
import ./helpers {
  choose, come_to_rest, drawn_tags, finish_search, headline, make, open_holding, open_page,
  open_with, own, own_offers, pin, refusals, saved_concept, sheet_lines, sheet_texts, start_from,
  stock, unlisted,
}

with test_tabs

test "an own part is priced as soon as it's listed, and can be added or swapped to" {
  tab = open_with(["Suction"])
  come_to_rest(tab)
  drain = own(:service, "Drain", :tube(500, 50))
  stock(tab, [drain])
  come_to_rest(tab)

  // It adds its 0.60 and a wall, and the search's margin rounds that up.
  expect tab.texts(css("#price-{drain.id()}")) == ["+0.81"]
  choose(tab, "Add Drain")
  expect headline(tab) == "Ø 3.41 mm" and unlisted(tab) == []
  tab.focus("S1 Suction")
  expect tab.texts(css(".model option"))
    == ["Forward water", "Suction", "Drain (Own, Ø 0.60, bore 0.50, liner 0.05)"]
  tab.type("Model", drain.id())
  finish_search()
  expect headline(tab) == "Ø 2.21 mm" and tab.is_visible("S1 Drain")
}

test "own parts that can't be read get a notice, and the concepts that have them still open" {
  tab = open_with([])
  stock(tab, [own(:light, "Hikari", :round(1000))])
  choose(tab, "Add Hikari")
  tab.click("Keep")
  saved = tab.stored(:local, "own_parts") else panic("nothing was saved")
  spoiled = each("\{", saved.replace("1000", "1001"), saved.replace("Hikari", "SUCTION"))
  tab.store(:local, "own_parts", spoiled)
  tab.reload()
  finish_search()
  expect tab.texts(css(".toast")).map(text => text.cut('.').0) == ["The own parts couldn't be read"]
  expect headline(tab) == "Ø 1.80 mm" and unlisted(tab) == ["L1 Hikari Ø 1.00"]
  expect not tab.is_visible("Add Hikari") and tab.stored(:local, "own_parts") == spoiled
  tab.focus("L1 Hikari")
  expect tab.texts(css(".model option")).last() == "Hikari (Own, Ø 1.00) · Not in the catalog"
  tab.click("Shortlist (1)")
  expect tab.texts(css(".card strong, .card .hint"))
    == ["Ø 1.80 mm", "Hikari (Own, Ø 1.00), 0.20 mm walls"]
}

fn revise_by_hand(tab: BrowserTab, name: Str, field: Str, text: Str) {
  tab.click("Edit {name}")
  tab.type(field, text)
  choose(tab, "Save part")
}

test "an edit changes the tip, unless it's refused" {
  tab = open_with([])
  make(tab, "Cameras", "Brick", ["4.00", "3.00", "0"])
  choose(tab, "Add Brick")
  expect headline(tab) == "Ø 5.80 mm"
  revise_by_hand(tab, "Brick", "Corner radius", "0.50")
  expect headline(tab) == "Ø 5.41 mm" and tab.is_focused("Edit Brick")
  revise_by_hand(tab, "Brick", "Corner radius", "1.51")
  expect refusals(tab) == ["Enter 0.00 to 1.50 mm."] and tab.is_disabled("Family")
  tab.type("Corner radius", "1")
  tab.type("Name", "hitomi 4k")
  choose(tab, "Save part")
  expect refusals(tab) == ["Enter a name that no other part in the catalog has, ignoring case."]
  choose(tab, "Cancel")
  expect headline(tab) == "Ø 5.41 mm" and own_offers(tab) == ["Brick Own 4.00 × 3.00, R 0.50"]

  choose(tab, "Add Shizuku Slim")
  revise_by_hand(tab, "Brick", "Name", "BRICK")
  expect tab.is_visible("C1 BRICK") and tab.count(css(".offer + .upkeep")) == 1
  tab.click("Rules")
  expect tab.texts(css(".rules li span")) == ["J1 next to C1"]
}

test "a full catalog's entries can be edited, but not to each other's names" {
  tab = open_with([])
  stock(tab, List.filled_by(12, number => own(:jet, "Jet {number}", :round(500))))
  revise_by_hand(tab, "Jet 3", "Name", "jet 4")
  expect refusals(tab).size == 1
  tab.type("Name", "Jet 3")
  tab.type("Diameter", "0.6")
  tab.click("Save part")
  expect own_offers(tab)[3] == "Jet 3 Own Ø 0.60" and own_offers(tab).size == 12
}

test "pins, Undo and kept concepts go by their own sizes, as an entry is edited, deleted and remade" {
  set_time_limit(120s)
  tab = open_with([])
  make(tab, "Lights", "Hikari", ["1.00"])
  for _ in 0..2 { choose(tab, "Add Hikari") }

  pin(tab, "L1 Hikari", "0.70", "0")
  pin(tab, "L2 Hikari", "-0.70", "0")
  expect headline(tab) == "Ø 3.20 mm"
  tab.click("Keep")
  kept = tab.stored(:local, "shortlist")
  revise_by_hand(tab, "Hikari", "Diameter", "1.20")
  expect headline(tab) == "Ø 3.40 mm" and unlisted(tab) == []
  revise_by_hand(tab, "Hikari", "Diameter", "1.21")
  expect headline(tab) == "No fit found" and tab.count(css(".pin")) == 2
  for (part, x) in [("L1 Hikari", "0.70"), ("L2 Hikari", "-0.70")] {
    tab.focus(part)
    expect tab.value("X") == x and tab.value("Y") == "0.00"
  }

  choose(tab, "Undo")
  expect headline(tab) == "Ø 3.40 mm" and own_offers(tab) == ["Hikari Own Ø 1.21"]
  expect unlisted(tab) == ["L1 Hikari Ø 1.20", "L2 Hikari Ø 1.20"]
  start_from(tab, "Empty tube")
  tab.click("Cancel")

  open = saved_concept(tab)
  tab.click("Delete Hikari")
  tab.click("Delete")
  tab.reload()
  expect own_offers(tab) == [] and headline(tab) == "Ø 3.40 mm"
  expect saved_concept(tab) == open
  tab.click("Shortlist (1)")
  expect tab.texts(css(".card strong, .card .hint"))
    == ["Ø 3.20 mm", "2 × Hikari (Own, Ø 1.00), 0.20 mm walls"]
  tab.click("Open")
  choose(tab, "Replace")
  expect headline(tab) == "Ø 3.20 mm"

  make(tab, "Lights", "Hikari", ["0.50"])
  revise_by_hand(tab, "Hikari", "Diameter", "0.60")
  expect unlisted(tab) == ["L1 Hikari Ø 1.00", "L2 Hikari Ø 1.00"]
  tab.focus("L1 Hikari")
  tab.type("Model", "Hikari (Own, Ø 0.60)")
  finish_search()
  expect headline(tab) == "Ø 3.20 mm" and unlisted(tab) == ["L2 Hikari Ø 1.00"]
  expect sheet_lines(tab) == [
    "L1 | Hikari (Own, pinned) | Ø 0.60 | 0.700 | 0.000",
    "L2 | Hikari (Own, pinned) | Ø 1.00 | -0.700 | 0.000",
  ]
  expect tab.stored(:local, "shortlist") == kept
}

fn open_with_hikari() -> BrowserTab {
  tab = open_with([])
  stock(tab, [own(:light, "Hikari", :round(1000))])
  choose(tab, "Add Hikari")
  tab
}

test "no diameter, price or cost of an earlier size shows after an edit, even for a moment" {
  tab = open_with_hikari()
  come_to_rest(tab)
  figures =
    css("#diameter, .dimension, .offer[aria-label$=Hikari] .price, .figure, .savings .price")
  before = tab.texts(figures)
  expect before == ["+1.21", "Ø 1.80 mm", "Ø 1.80", "0.80", "+1.00", "Ø 1.80", "−1.00"]
  tab.click("Edit Hikari")
  tab.type("Diameter", "2")
  tab.click("Save part")
  always(
    () => tab.texts(figures).all(figure => figure == "0.80" or not before.has(figure)),
    () => come_to_rest(tab),
  )
  expect tab.texts(figures) == ["+2.21", "Ø 2.80 mm", "Ø 2.80", "0.80", "+2.00", "Ø 2.80", "−2.00"]
}

test "a new name alone is one step for Undo, and is work that Start from asks about" {
  tab = open_with_hikari()
  tab.click("Keep")
  revise_by_hand(tab, "Hikari", "Name", "Kirari")
  start_from(tab, "Empty tube")
  tab.click("Cancel")
  choose(tab, "Undo")
  expect unlisted(tab) == ["L1 Hikari Ø 1.00"] and own_offers(tab) == ["Kirari Own Ø 1.00"]
  choose(tab, "Redo")
  expect unlisted(tab) == [] and tab.is_visible("L1 Kirari")
}

test "deleting asks first, and is no step for Undo" {
  tab = open_with_hikari()
  tab.click("Delete Hikari")
  if each(true, false) { tab.click("Cancel") } else { tab.press("escape") }
  expect own_offers(tab).size == 1
  tab.click("Delete Hikari")
  tab.click("Delete")
  expect unlisted(tab) == ["L1 Hikari Ø 1.00"] and headline(tab) == "Ø 1.80 mm"
  choose(tab, "Undo")
  expect drawn_tags(tab) == [] and own_offers(tab) == []
}

test "a pinned channel whose entry is deleted has its name, marks and sizes wherever it's shown" {
  set_time_limit(480s)
  tab = open_page()
  make(tab, "Tool channels", "Kawa", ["2.90", "0.05"])
  come_to_rest(tab)
  tab.click("Swap to Kawa")
  come_to_rest(tab)
  tab.press_in("T1 Kawa", "enter")
  come_to_rest(tab)
  tab.click("Delete Kawa")
  tab.click("Delete")
  come_to_rest(tab)

  sizes = "Ø 3.00, bore 2.90, liner 0.05"
  expect headline(tab) == "Ø 6.65 mm"
  expect tab.texts(css(".model option")).last() == "Kawa (Own, {sizes}) · Not in the catalog"
  expect tab.screen().contains("The widest found to fit Ø 7.00 is Kawa (Not in the catalog).")
  expect sheet_lines(tab)[4] == "T1 | Kawa (Own, pinned) | {sizes} | 0.996 | 1.018"
  expect sheet_texts(tab, ".callout text")
    .chunks(2)
    .any(label => label == ["T1 Kawa", "Own, {sizes}"])
}

test "of two tabs that edit one entry, the later is refused and changes nothing" {
  first = open_with_hikari()
  second = open_tab("/")
  second.click("Edit Hikari")
  second.type("Diameter", "3")
  is_deleted = each(false, true)
  if is_deleted {
    first.click("Delete Hikari")
    first.click("Delete")
  } else {
    revise_by_hand(first, "Hikari", "Diameter", "2")
  }

  choose(second, "Save part")
  expect second.value("Diameter") == "3"
    and refusals(second)
      == ["Another tab has changed or deleted this part. Cancel, and look at the catalog again."]
  second.click("Cancel")
  for tab in [first, second] {
    expect headline(tab) == if is_deleted { "Ø 1.80 mm" } else { "Ø 2.80 mm" }
    expect own_offers(tab).join("") == if is_deleted { "" } else { "Hikari Own Ø 2.00" }
  }
}

test "the longest names fit the workbench and its dialogs, even on a phone" {
  set_time_limit(120s)
  name = "W".repeat(24)
  tab = open_holding([own(:channel, name, :tube(1000, 20))])
  stock(tab, [own(:channel, name, :tube(1000, 30))])
  tab.resize(each(1300, 360), 800)
  finish_search()
  tab.focus("T1 {name}")
  for button in ["Edit {name}", "Delete {name}"] {
    tab.click(button)
    expect not tab.overflows_horizontally(css("dialog"))
    tab.click("Cancel")
  }

  for panel in ["Parts", "Rules"] {
    tab.click(panel)
    for area in ["html", ".choices", ".findings", "#inspector"] {
      expect not tab.overflows_horizontally(css(area))
    }
  }
}
