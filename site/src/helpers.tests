import json
import test_tabs { BrowserTab, becomes_true, css, open_blank_tab, open_tab, wait }
import ./catalog { Catalog, Family, Form, Model, Own }
import ./changes { design_of }
import ./concept { Concept }
import ./geometry { Point }
import ./layout { Proposal }
import ./search { search }

pub fn own(family: Family, name: Str, form: Form) -> Model { :own(Own { family, name, form }) }

// A suction line `x` from the axis, in the tube of 2.6 mm and twice that which it needs.
pub fn suction_at(x: Int) -> Proposal {
  diameter_needed = 2600 + 2 * x.abs()
  Proposal {
    design: design_of([:suction]),
    centers: [Point { x, y: 0 }],
    diameter: diameter_needed,
  }
}

// In a test, each of a worker's jobs takes this long.
pub fn finish_search() { wait(10ms) }

// The page as it first opens, with a gastroscope that's 6.65 mm wide.
pub fn open_page() -> BrowserTab {
  tab = open_tab("/")
  finish_search()
  tab
}

// The page with just these parts in the tube.
pub fn open_with(titles: [Str]) -> BrowserTab {
  tab = open_tab("/")
  start_from(tab, "Empty tube")
  for title in titles { choose(tab, "Add {title}") }

  tab
}

pub fn concept_of(proposal: Proposal) -> Concept {
  Concept { ..Concept(:empty), design: proposal.design, proposal, is_draft: false }
}

// The page, with this as its saved tip.
pub fn open_at(proposal: Proposal) -> BrowserTab {
  tab = open_blank_tab()
  tab.store(:local, "concept", json.encode(concept_of(proposal)))
  tab.visit("/")
  tab
}

// The page, with a saved tip of these models, whether or not they're in the catalog.
pub fn open_holding(models: [Model]) -> BrowserTab {
  open_at(search(design_of(models), Proposal.blank(), tries: 40))
}

// The concept that a reload would open.
pub fn saved_concept(tab: BrowserTab) -> Concept {
  saved = tab.stored(:local, "concept").map(text => json.decode<Concept>(text))
  (saved else Concept(:gastroscope)).answered(
    json.decode<Proposal?>(tab.stored(:local, "answer") else "null")
  )
}

// Saves these as the own parts, as another tab would.
pub fn stock(tab: BrowserTab, models: [Model]) {
  var listed = Catalog()
  for model in models {
    if model is :own(entry) { listed.add(entry) }
  }

  tab.store(:local, "own_parts", json.encode(listed))
}

// Fills in the form for an own part and sends it. Three sizes are a rectangle's, and two a
// channel's.
pub fn make(tab: BrowserTab, family: Str, name: Str, sizes: [Str]) {
  tab.click("New part")
  tab.type("Family", family)
  tab.type("Name", name)
  if sizes.size == 3 { tab.click("Rectangle") }
  fields: List<Text> = match sizes.size {
    1 => ["Diameter"]
    2 => ["Bore", "Liner"]
    else => ["Width", "Height", "Corner radius"]
  }

  for index, field in fields { tab.type(field, sizes[index]) }

  choose(tab, "Save part")
}

pub fn refusals(tab: BrowserTab) -> List<Text> { tab.texts(css("dialog [role=alert]")) }

// Each own part in the catalog, with its sizes.
pub fn own_offers(tab: BrowserTab) -> List<Text> { tab.texts(css(".offer .words:has(.badge)")) }

// Each part that's called "Not in the catalog", with its size.
pub fn unlisted(tab: BrowserTab) -> List<Text> {
  rows = tab.texts(css(".unlisted li"))
  expect rows.all(row => row.ends_with("Not in the catalog"))
  rows.map(row => row.replace("Not in the catalog", "").trim())
}

pub fn start_from(tab: BrowserTab, preset: Str) {
  tab.click("Start from")
  choose(tab, preset)
}

// Clicks something, and waits for the search that follows.
pub fn choose(tab: BrowserTab, target: Str) {
  tab.click(target)
  finish_search()
}

pub fn headline(tab: BrowserTab) -> Text { tab.texts(css("#diameter")).join("") }

pub fn drawn_tags(tab: BrowserTab) -> List<Text> { tab.texts(css("#stage .tag")) }

// Where a part is drawn on the stage, in the drawing's units.
pub fn drawn_at(tab: BrowserTab, part: Str) -> Text { tab.attribute(part, "transform") else "" }

// Types in a field, and waits for the search that follows.
pub fn enter(tab: BrowserTab, field: Str, text: Str) {
  tab.type(field, text)
  tab.press("enter")
  finish_search()
}

pub fn pin(tab: BrowserTab, part: Str, x: Str, y: Str) {
  tab.focus(part)
  enter(tab, "X", x)
  enter(tab, "Y", y)
}

pub fn add_rule(tab: BrowserTab, first: Str, relation: Str, second: Str) {
  tab.type("Part", first)
  tab.type("Where it goes", relation)
  tab.type("Other part", second)
  choose(tab, "Add rule")
}

// That's long enough for both rounds of pricing, unless the tip gets thinner meanwhile.
pub fn finish_studies() { wait(1s) }

// Waits only for the first prices, since a large tip's second round is slow to run.
pub fn finish_prices(tab: BrowserTab) {
  for _ in 0..500 {
    if not tab.texts(css(".price, .outcome")).has("…") { return }
    finish_search()
  }

  panic("the prices never came")
}

pub fn is_still_searching(tab: BrowserTab) -> Bool { tab.is_visible("Still searching") }

pub fn come_to_rest(tab: BrowserTab) { expect becomes_true(1m, () => not is_still_searching(tab)) }

// The gastroscope, once "Still searching" has gone.
pub fn open_page_at_rest() -> BrowserTab {
  tab = open_page()
  come_to_rest(tab)
  tab
}

// The price of each part that the catalog offers.
pub fn prices(tab: BrowserTab) -> List<Text> { tab.texts(css(".offer .price")) }

// The headline's diameter, in micrometers.
pub fn diameter(tab: BrowserTab) -> Int {
  micrometers_in(headline(tab).replace("Ø ", "").replace(" mm", ""))
}

pub fn micrometers_in(figure: Str) -> Int {
  millimeters = figure.to_float() else panic("{figure} isn't a length")
  (millimeters * 1000.0).round().to_int_clamped()
}

// Twelve parts whose first search gives 9.19 mm, though they fit in 8.88 with a jet as well. None
// of their prices is in yet. A pointer can miss a part that's still gliding to its place.
pub fn open_badly_packed_tip(may_glide: Bool = true) -> BrowserTab {
  tab = open_tab("/")
  if not may_glide { tab.set_reduced_motion(true) }
  start_from(tab, "Two-channel therapeutic")
  choose(tab, "Add Hotaru Bright")
  expect headline(tab) == "Ø 9.19 mm"
  tab
}

// Reads the concept sheet, and comes back to the workbench if that's where it was.
pub fn sheet_texts(tab: BrowserTab, selector: Str) -> List<Text> {
  if tab.count(css(".workbench")) == 0 { return tab.texts(css(selector)) }
  tab.click("Concept sheet")
  texts = tab.texts(css(selector))
  tab.click("Workbench")
  texts
}

// A row of the sheet's table of parts.
pub data SheetRow { tag: Text, part: Text, size: Text, x: Text, y: Text }

pub fn sheet_rows(tab: BrowserTab) -> List<SheetRow> {
  sheet_texts(tab, ".parts td").chunks(5).map(cells => SheetRow {
    tag: cells[0],
    part: cells[1],
    size: cells[2],
    x: cells[3],
    y: cells[4],
  })
}

// Each row whole, such as "L1 | Akari LED | 1.2 × 0.8 | 0.000 | -0.953".
pub fn sheet_lines(tab: BrowserTab) -> List<Text> {
  sheet_rows(tab).map(row => "{row.description()} | {row.x} | {row.y}")
}

// A row without its place.
pub fn SheetRow.description(self) -> Text { "{@tag} | {@part} | {@size}" }

// A part's center, and whether it's pinned there, such as "0.996, 1.018, loose".
pub fn place_on_sheet(tab: BrowserTab, tag: Str) -> Text {
  row = sheet_rows(tab).first_where(it => it.tag == tag) else panic("the sheet has no {tag}")
  "{row.x}, {row.y}, {if row.part.contains("pinned") { "pinned" } else { "loose" }}"
}
