import random { Rng }
import sim { always }
import test_tabs { BrowserTab, css, open_tab, wait }
import ./catalog { Family, Model, built_in_models }
import ./changes { design_of }
import ./concept { Concept }
import ./design { Design, Limits }
import ./geometry { Point }
import ./layout { Proposal }
import ./search { search }
import ./helpers {
  add_rule, choose, come_to_rest, concept_of, diameter, drawn_tags, enter, finish_prices,
  finish_search, finish_studies, headline, is_still_searching, micrometers_in, open_at,
  open_badly_packed_tip, open_with, pin, prices, saved_concept, sheet_lines, start_from,
}
import ./units { mm }
import ./wording { progress_text }

with test_tabs

// Waits for the first prices, none of which may be negative.
fn settled_diameter(tab: BrowserTab) -> Int {
  finish_prices(tab)
  expect not prices(tab).is_empty()
  expect prices(tab).filter(price => price == "…" or price.starts_with("−")) == []
  diameter(tab)
}

test "a sample takes the thinner tip that pricing a jet turns up" {
  set_time_limit(120s)
  tab = open_tab("/")
  start_from(tab, "Two-channel therapeutic")
  expect settled_diameter(tab) <= 8810
}

test "the drawing, the costs, the chart, the sheet and the saved work follow a thinner tip" {
  set_time_limit(120s)
  tab = open_badly_packed_tip()
  thinner = settled_diameter(tab)
  expect thinner <= 8880
  expect tab.texts(css("#stage .dimension")) == ["Ø {mm(thinner)}"]
  expect tab.texts(css(".waterfall .figure")).last() == "Ø {mm(thinner)}"
  expect tab.texts(css("#trial-channel_37")) == [mm(thinner)]

  tab.click("Concept sheet")
  expect diameter(tab) == thinner and tab.count(css(".parts tbody tr")) == 12
  expect tab.texts(css(".waterfall .figure")).last() == "Ø {mm(thinner)}"
  tab.reload()
  expect diameter(tab) == thinner
}

test "a thinner tip is no step for Undo, and leaves Redo alone" {
  set_time_limit(120s)
  tab = open_badly_packed_tip()
  finish_prices(tab)
  tab.click("Undo")
  expect drawn_tags(tab).size == 11 and settled_diameter(tab) <= 8810
  tab.click("Redo")
  expect drawn_tags(tab).size == 12 and diameter(tab) <= 8880
  expect settled_diameter(tab) <= 8880
}

test "a transnasal scope with a second camera takes a thinner tip" {
  set_time_limit(120s)
  tab = open_tab("/")
  start_from(tab, "Transnasal gastroscope")
  choose(tab, "Add Hitomi Nano")
  expect settled_diameter(tab) <= 5520
}

// A sample with its camera pinned, and a light that has just been added and is still being packed.
fn open_pinned_tip() -> BrowserTab {
  tab = open_tab("/")
  start_from(tab, "Two-channel therapeutic")
  pin(tab, "C1 Hitomi 4K", "-0.90", "1.90")
  tab.click("Add Hotaru Bright")
  tab
}

test "a pinned part stays put in a thinner tip" {
  set_time_limit(120s)
  tab = open_pinned_tip()
  expect settled_diameter(tab) <= 9010
  expect sheet_lines(tab)[0] == "C1 | Hitomi 4K (pinned) | 3.4 × 2.6 | -0.900 | 1.900"
}

test "a first price that's far too high is what the click gives, and the tip then only gets thinner" {
  set_time_limit(480s)
  tab = open_pinned_tip()
  expect settled_diameter(tab) == 8860

  // From here a search gives +0.74, but one from an earlier, wider tip did better.
  expect tab.texts(css("#price-camera_nano")) == ["+0.40"]
  expect tab.screen().contains("Further searching may bring that down, even to nothing.")

  choose(tab, "Add Hitomi Nano")
  expect diameter(tab) == 9260

  // Only the second round does better, and Keep doesn't wait for that.
  expect settled_diameter(tab) == 9260 and is_still_searching(tab)
  tab.click("Keep")
  always(() => diameter(tab) <= 9260, () => come_to_rest(tab))
  expect settled_diameter(tab) == 9010

  // Now it knows better.
  tab.click("Undo")
  expect settled_diameter(tab) == 8860 and tab.texts(css("#price-camera_nano")) == ["+0.15"]
  tab.click("Shortlist (1)")
  expect tab.texts(css(".card strong")) == ["Ø 9.26 mm"]
}

// The diameter that the catalog quotes for the tip with this part.
fn quoted_with(tab: BrowserTab, model: catalog.Model) -> Int {
  diameter(tab) + amount_of(tab.texts(css("#price-{model.id()}")).join(""))
}

test "an LED among awkward rules is quoted at most 8.15 at rest, and the click gives no more" {
  set_time_limit(480s)
  tab = open_with([])
  for title in ["3.7 mm channel", "Left/right wires", "Up/down wires", "Hotaru Slim"] {
    tab.click("Add {title}")
    come_to_rest(tab)
  }

  tab.click("Rules")
  add_rule(tab, "WR", "opposite", "L1")
  come_to_rest(tab)
  tab.click("Drop WU at the top rim")
  come_to_rest(tab)
  tab.click("Parts")
  quoted = quoted_with(tab, :led)
  expect quoted <= 8150
  choose(tab, "Add Akari LED")
  expect diameter(tab) <= quoted
}

test "pricing goes on behind the sheet, which says so, and ends with a camera at 9.30 or less" {
  set_time_limit(480s)
  tab = open_pinned_tip()
  tab.click("Concept sheet")
  was_searching = is_still_searching(tab)
  come_to_rest(tab)
  tab.click("Workbench")
  expect quoted_with(tab, :camera_nano) <= 9300 and was_searching
}

test "trying a narrower channel and going back loses nothing" {
  set_time_limit(120s)
  tab = open_tab("/")
  start_from(tab, "Two-channel therapeutic")
  choose(tab, "Add Hitomi Nano")
  expect diameter(tab) == 8820
  choose(tab, "Swap to 1.2 mm channel")
  choose(tab, "Swap to 3.7 mm channel")
  expect diameter(tab) == 8820
}

test "a camera costs as much as it was seen to add" {
  set_time_limit(240s)
  tab = open_pinned_tip()
  expect settled_diameter(tab) == 8860
  choose(tab, "Add Hitomi HD")
  expect settled_diameter(tab) == 9450
  expect tab.texts(css(".waterfall li:nth-last-child(2) .figure")) == ["+0.59"]
}

test "where nothing thinner turns up, nothing moves" {
  tab = open_with(["2.8 mm channel"])
  expect settled_diameter(tab) == 3800 and tab.texts(css("#price-suction")) == ["+2.01"]
  choose(tab, "Add Suction")
  saved = saved_concept(tab)
  expect settled_diameter(tab) == 5810 and tab.texts(css("#price-fiber_slim")) == ["free"]
  expect saved_concept(tab) == saved
}

test "Search longer runs on as a thinner tip arrives, and the thinner of the two stays" {
  set_time_limit(120s)
  tab = open_badly_packed_tip()

  // Pricing's tip arrives after 190 ms, and the longer search takes 10.
  is_pricing_first = each(false, true)
  wait(if is_pricing_first { 185ms } else { 175ms })
  tab.click("Search longer")
  wait(9ms)
  before = diameter(tab)
  expect (before <= 8880) == is_pricing_first
  wait(1ms)
  after = diameter(tab)
  expect after <= before and tab.is_visible(progress_text(before, after))
  expect settled_diameter(tab) <= min(after, 8880)
}

test "a kept concept stays as it was kept" {
  set_time_limit(120s)
  tab = open_badly_packed_tip()
  tab.click("Keep")
  expect settled_diameter(tab) <= 8880
  tab.click("Shortlist (1)")
  expect tab.texts(css(".card strong")) == ["Ø 9.19 mm"]
}

test "a thinner tip comes straight back if Undo restores the same parts in a wider one" {
  set_time_limit(120s)
  tab = open_badly_packed_tip()
  tab.click("Target and walls")
  enter(tab, "Target diameter", "9")
  finish_prices(tab)
  choose(tab, "Undo")
  expect tab.value("Target diameter") == "9.50" and diameter(tab) <= 8880
}

test "two tabs come to rest at the same thinner tip, and Undo is still there" {
  set_time_limit(480s)
  first = open_badly_packed_tip()
  second = open_tab("/")
  come_to_rest(first)
  come_to_rest(second)
  expect settled_diameter(first) <= 8880 and settled_diameter(second) == diameter(first)
  first.click("Undo")
  expect drawn_tags(first).size == 11
}

// A few parts, perhaps with a pin, packed by a search that's so short that pricing often beats it.
fn badly_packed_tip(edit rng: Rng) -> Proposal {
  loop {
    models = List.filled_by(3 + rng.below(3), _ => built_in_models[rng.below(built_in_models.size)])
    var design = design_of(models)
    design.limits = Limits { wall: 50 + rng.below(400), slack: 50 + rng.below(400) }
    if rng.chance(0.5) {
      design.set_pin(design.parts[0].tag, Point { x: rng.below(1000), y: -rng.below(1000) })
    }

    proposal = search(design, Proposal.blank(), tries: 1)
    if proposal.accepted_diameter() is not none { return proposal }
  }
}

fn is_fair(price: Str) -> Bool {
  price is "free" | "no fit found" | "…" or price.starts_with("+")
}

test "any tip comes to rest no wider than it fits with one more feature, and its prices hold" {
  set_time_limit(120s)
  var rng = random.new(each(0..8))
  packed = badly_packed_tip(edit rng)
  (first, tab) = (concept_of(packed), open_at(packed))
  always(() => prices(tab).all(price => is_fair(price)), () => come_to_rest(tab))

  last = saved_concept(tab)
  expect last == Concept { ..first, proposal: last.proposal } and tab.is_disabled("Undo")
  expect last == first or last.proposal.diameter < first.proposal.diameter
  expect settled_diameter(tab) == last.proposal.diameter and saved_concept(tab) == last

  offered = built_in_models.filter(model => can_add(first.design, model))
  for model in offered {
    larger = search(changed(first.design, :add(model)), first.proposal)
    expect last.proposal.diameter <= (larger.accepted_diameter() else continue)
  }

  choice = rng.below(offered.size)
  promised = match prices(tab)[choice] {
    "no fit found" => "No fit found"
    "free" => headline(tab)
    price => "Ø {mm(diameter(tab) + micrometers_in(price))} mm"
  }

  choose(tab, "Add {offered[choice].title()}")
  expect headline(tab) == promised
}

// Wires, a light and a channel, with rules that leave the search few ways to go.
fn knotted_tip(edit rng: Rng) -> Proposal {
  loop {
    var design = design_of([:left_right, :fiber_slim, Family.channel.built_ins()[rng.below(7)]])
    tags = design.parts.map(part => part.tag)
    for _ in 0..2 {
      (a, b) = (tags[rng.below(4)], tags[rng.below(4)])
      design =
        changed(design, :add_rule(if rng.chance(0.7) { :opposite(a, b) } else { :neighbors(a, b) }))
    }

    found = search(design, Proposal.blank())
    if found.accepted_diameter() is not none { return found }
  }
}

test "at rest, no price is far above what a search of our own finds" {
  set_time_limit(240s)
  var rng = random.new(each(30..36))
  tab = open_at(knotted_tip(edit rng))
  come_to_rest(tab)
  design = saved_concept(tab).design
  for model in built_in_models.filter(it => can_add(design, it)) {
    found = search(changed(design, :add(model)), Proposal.blank(), seed: 99).accepted_diameter()
      else continue
    expect tab.texts(css("#price-{model.id()}")) != ["no fit found"]
    expect quoted_with(tab, model) <= found * 105 / 100
  }
}

// The diameter that's quoted for each change that has one, and the tip's own for no change.
fn quotes_shown(tab: BrowserTab) -> Map<Change?, Int> {
  design = saved_concept(tab).design
  listed = built_in_models.filter(model => can_add(design, model)).map(model => Change.add(model))
    + design.features().map(feature => Change.remove(feature.tags[0]))
  tip = diameter(tab)
  var shown = Map<Change?, Int>()
  shown[none] = tip
  for index, price in tab.texts(css(".price")) {
    if price is not "…" | "no fit found" { shown[listed[index]] = tip + amount_of(price) }
  }

  for index, outcome in tab.texts(css(".outcome")) {
    if outcome is "…" | "no fit found" { continue }
    shown[Change.swap("T1", Family.channel.built_ins()[index])] = micrometers_in(outcome)
  }

  shown
}

test "searching on makes no tip or quote wider, even as the tip gets thinner" {
  set_time_limit(240s)
  var rng = random.new(each(30, 31, 34))
  tab = open_at(search(knotted_tip(edit rng).design, Proposal.blank(), tries: 40))
  var least = Map<Change?, Int>(), has_improved = false
  while is_still_searching(tab) {
    finish_search()
    expect prices(tab).all(price => is_fair(price))
    for change, figure in quotes_shown(tab) {
      if least.get(change) is some(earlier) {
        expect figure <= earlier
        has_improved = has_improved or figure < earlier
      }

      least[change] = figure
    }
  }

  expect has_improved and quotes_shown(tab) == least
}

// A second light is first quoted 12.76 mm here, and later 7.60.
fn open_knotted_tip() -> BrowserTab {
  var rng = random.new(34)
  tab = open_at(knotted_tip(edit rng))
  finish_prices(tab)
  tab
}

test "a click gives what's quoted at that moment, even in a tab that's further behind" {
  set_time_limit(240s)
  tab = open_knotted_tip()
  is_early = each(true, false)
  if not is_early { come_to_rest(tab) }
  other = open_tab("/")
  quoted = quoted_with(tab, :led)
  expect quoted == if is_early { 12_760 } else { 7600 }
  tab.click("Add Akari LED")
  expect diameter(tab) == quoted and diameter(other) == quoted
}

test "the second round follows the first, and the page says so until both are over" {
  tab = open_with([])
  come_to_rest(tab)
  tab.click("Add 2.8 mm channel")

  // There are 20 additions, and a worker takes 10 ms over each.
  wait(199ms)
  expect prices(tab).count(price => price == "…") == 1 and is_still_searching(tab)
  wait(1ms)
  expect not prices(tab).has("…") and is_still_searching(tab)

  // Each of the 7 widths was searched twice as an addition to the empty tube, which leaves 20
  // additions and a saving.
  tab.click("Concept sheet")
  wait(209ms)
  expect is_still_searching(tab) and not tab.is_disabled("Print or save as PDF")
  wait(1ms)
  expect not is_still_searching(tab)
}

test "a change doesn't wait for the second round, which ends if there's no fit" {
  tab = open_with(["Up/down wires"])
  finish_prices(tab)
  expect is_still_searching(tab)
  tab.focus("WU Up/down wires")
  enter(tab, "Y", "-2")
  expect headline(tab) == "No fit found" and not is_still_searching(tab)
}

test "another channel's chart gets both rounds too" {
  tab = open_with(["1.2 mm channel", "2.0 mm channel"])
  come_to_rest(tab)
  tab.focus("T2 2.0 mm channel")
  finish_prices(tab)
  expect is_still_searching(tab)
  come_to_rest(tab)
  tab.focus("T1 1.2 mm channel")
  expect not is_still_searching(tab)
}

// Pins put these exactly a wall apart, which is 0.01 mm thinner than any search would make them.
fn open_tight_tip() -> BrowserTab {
  tab = open_with(["2.8 mm channel", "Suction"])
  pin(tab, "T1 2.8 mm channel", "-1", "0")
  pin(tab, "S1 Suction", "1.6", "0")
  tab.press("escape")
  choose(tab, "Release 2 pins")
  expect diameter(tab) == 5800
  tab
}

// Each design that the costs give a diameter for, from the last feature back to the empty tube.
fn costs_shown(tab: BrowserTab) -> List<(Design, Int)> {
  whole = saved_concept(tab).design
  var earlier = copy whole, left = diameter(tab), figures = List<(Design, Int)>()
  for index, feature in reverse whole.features() {
    earlier = changed(earlier, :remove(feature.tags[0]))
    left -= amount_of(tab.texts(css(".waterfall .figure"))[index + 1])
    figures.push((earlier, left))
  }

  figures
}

fn amount_of(price: Str) -> Int {
  if price is "free" | "no change" { 0 } else { micrometers_in(price.replace("−", "-")) }
}

test "through any session, no figure for a design is wider than a tip that it has had" {
  set_time_limit(120s)
  var rng = random.new(each(0..4))
  tab = open_tight_tip()
  var thinnest = Map<Design, Int>()
  for _ in 0..12 {
    design = saved_concept(tab).design
    thinnest[design] = diameter(tab)
    is_narrow = design.parts[0].model == :channel_12
    match rng.below(4) {
      0 => tab.click("Swap to {if is_narrow { "2.8" } else { "1.2" }} mm channel")
      1 => tab.click(
        if design.parts.size == 2 { "Add Hitomi Zoom" } else { "Remove C1 Hitomi Zoom" }
      )
      2 => tab.press_in("S1 Suction", if design.parts[1].pin is none { "right" } else { "enter" })
      else => if thinnest.size > 1 {
        tab.click(if tab.is_disabled("Redo") { "Undo" } else { "Redo" })
      }
    }

    finish_studies()
    expect tab.texts(css(".price, .outcome")).all(text => text is not "…" | "no fit found")
    now = saved_concept(tab).design
    quoted = quotes_shown(tab)
      .map((change, figure) => (change.map(it => changed(now, it)) else now, figure))
    for (shown, figure) in quoted + costs_shown(tab) {
      expect figure <= (thinnest.get(shown) else figure)
    }
  }
}
