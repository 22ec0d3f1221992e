import random { Rng }
import sim { always }
import test_tabs { BrowserTab, css }
import ../catalog { Family, built_in_models }
import ../changes { changed, design_of }
import ../geometry { Point }
import ../helpers {
  choose, come_to_rest, diameter, enter, finish_prices, finish_studies, headline, make,
  micrometers_in, open_at, open_holding, open_page, open_page_at_rest, open_with, own, pin,
  sheet_rows, start_from, stock,
}
import ../layout { Proposal }
import ../presets { Preset }
import ../search { search }

with test_tabs

test "the chart has a diameter for each bore, and a click swaps to it" {
  tab = open_with(["2.8 mm channel", "Suction"])
  finish_studies()

  // Two parts lie in a line, so the tip is always 3.01 mm wider than the bore.
  expect tab.texts(css(".outcome")) == ["4.21", "5.01", "5.41", "5.81", "6.21", "6.71", "7.21"]
  expect tab.attribute(css("#trial-channel_24 circle"), "cy") == "73.6"
  expect tab.count(css(".outcome .over")) == 3
  expect tab.screen().contains("The widest found to fit Ø 6.00 is the 2.8 mm channel.")
  choose(tab, "Swap to 3.7 mm channel")
  expect headline(tab) == "Ø 6.71 mm"
}

test "a target that no width meets is reported as no fit found" {
  tab = open_with(["2.8 mm channel", "Suction"])
  finish_studies()
  tab.click("Target and walls")
  enter(tab, "Target diameter", "4.21")
  expect tab.screen().contains("The widest found to fit Ø 4.21 is the 1.2 mm channel.")
  enter(tab, "Target diameter", "4.2")
  expect tab.screen().contains("No fit found within Ø 4.20 at any width.")
}

test "the chart follows the selected channel, and shows where pins leave no fit" {
  tab = open_with(["1.2 mm channel", "2.0 mm channel"])
  pin(tab, "T1 1.2 mm channel", "-1.5", "0.1")
  pin(tab, "T2 2.0 mm channel", "1", "0.1")
  finish_studies()

  // The centers are 2.5 mm apart, which leaves T2 a radius of 1.6.
  expect tab.texts(css(".outcome")).find("no fit found") == 4
  expect tab.screen().contains("Click a point to swap T2.")
}

// The chart's diameters so far, from the narrowest channel to the widest.
fn charted(tab: BrowserTab) -> List<Int> {
  tab.texts(css(".outcome:has(circle)")).map(figure => micrometers_in(figure))
}

test "a crowded colonoscope is no wider with a 2.8 mm channel than with a 3.2" {
  set_time_limit(120s)
  var design = Preset.colonoscope.design()
  for model in [Model.channel_24, :channel_28, :camera_zoom, :channel_24] {
    design = changed(design, :add(model))
  }

  tab = open_at(search(design, Proposal.blank()))
  finish_prices(tab)
  expect charted(tab)[3..5] == [10_860, 10_860]
}

// The channel and a few more parts, packed by a search that's so short that the chart's may beat
// it.
fn badly_packed_tip(channel: Model, edit rng: Rng) -> Proposal {
  loop {
    others = List.filled_by(6, _ => built_in_models[rng.below(built_in_models.size)])
    found = search(design_of([channel] + others), Proposal.blank(), tries: 1)
    if found.accepted_diameter() is not none { return found }
  }
}

test "no chart ever falls as the channel widens, and a click gives its figure" {
  set_time_limit(120s)
  var rng = random.new(each(0..8))
  widths = Family.channel.built_ins()
  tab = open_at(badly_packed_tip(widths[rng.below(3)], edit rng))
  always(() => charted(tab) == charted(tab).sorted(), () => come_to_rest(tab))
  figures = charted(tab)
  expect figures.size == 7 and figures.has(diameter(tab))

  choice = rng.below(7)
  choose(tab, "Swap to {widths[choice].title()}")
  expect diameter(tab) == figures[choice]
}

test "a full tip, which has no additions to price, takes a thinner one from the chart" {
  set_time_limit(120s)
  var design = design_of([Model.channel_12] + List.filled(23, Model.water))
  var centers: List<Point> = [Point { x: 0, y: 20_000 }]
  for number in 1..=23 {
    center = Point { x: 1300 * (number - 12), y: 0 }
    design.set_pin("S{number}", center)
    centers.push(center)
  }

  tab = open_at(Proposal { design, centers, diameter: 42_200 })
  finish_prices(tab)

  // The row of pins reaches 14.3 mm from the axis, and then come a radius and the outer wall.
  expect diameter(tab) == 30_400 and charted(tab) == [30_400; 7]
}

fn figure_for(tab: BrowserTab, name: Str) -> Int {
  micrometers_in(tab.texts(css(`[aria-label="Swap to ` + name + `"] .outcome`)).join(""))
}

fn conclusion_shown(tab: BrowserTab) -> Text { tab.texts(css(".trade-off .hint")).join("") }

test "a thinner liner lets the gastroscope take a 3.2 mm bore" {
  set_time_limit(480s)
  tab = open_page()
  make(tab, "Tool channels", "Thin 3.2", ["3.20", "0.05"])
  make(tab, "Tool channels", "Thick 3.0", ["3.00", "0.30"])
  come_to_rest(tab)
  expect tab.texts(css(".bore")).join(" ") == "1.2 2.0 2.4 2.8 3.00 3.20 3.2 3.7 4.2"
  (thin, usual) = (figure_for(tab, "Thin 3.2"), figure_for(tab, "3.2 mm channel"))
  expect (thin - 6950).abs() <= 50 and (usual - 7070).abs() <= 50
  expect usual <= figure_for(tab, "Thick 3.0") <= figure_for(tab, "3.7 mm channel")
  expect conclusion_shown(tab).starts_with("The widest found to fit Ø 7.00 is Thin 3.2.")
  choose(tab, "Swap to Thin 3.2")
  expect diameter(tab) == thin
  choose(tab, "Swap to 3.2 mm channel")
  expect diameter(tab) == usual
}

test "a smaller camera lets the gastroscope take the 3.2 mm channel, and is on its sheet" {
  set_time_limit(480s)
  tab = open_page()
  make(tab, "Cameras", "瞳ミニ 試作", ["1.65", "1.65", "0.15"])
  tab.focus("C1 Hitomi HD")
  tab.type("Model", "瞳ミニ 試作 (Own, 1.65 × 1.65, R 0.15)")
  come_to_rest(tab)
  expect (diameter(tab) - 6500).abs() <= 50
  expect (figure_for(tab, "3.2 mm channel") - 6870).abs() <= 50
  tab.click("Concept sheet")
  expect tab.texts(css(".kept b")).has("J1 next to C1")
  expect sheet_rows(tab)[0].description() == "C1 | 瞳ミニ 試作 (Own) | 1.65 × 1.65, R 0.15"

  tab.click("Workbench")
  start_from(tab, "Slim bronchoscope")
  tab.click("Replace")
  tab.reload()
  expect tab.is_visible("Add 瞳ミニ 試作")
}

test "the widest goes by bore and then by the thinner tip, and the charted part needn't be listed" {
  gone = own(:channel, "Lined", :tube(2900, 60))
  tab = open_holding([gone])
  stock(tab, [
    own(:channel, "Thick", :tube(2850, 500)),
    own(:channel, "Lined", :tube(2900, 90)),
    own(:service, "Drain", :tube(2950, 20)),
  ])

  tab.click("Target and walls")
  enter(tab, "Target diameter", "4.19")
  come_to_rest(tab)

  // A lone channel's tip is 0.80 wider than its outside.
  expect tab.texts(css(".bore")).join(" ") == "1.2 2.0 2.4 2.8 2.85 2.90 2.90 3.2 3.7 4.2"
  expect tab.texts(css(".outcome")).join(" ") == "2.20 3.00 3.40 3.80 4.65 3.82 3.88 4.20 4.70 5.20"
  expect tab.texts(css(".letter")) == ["A", "B", "C"]
    and tab.texts(css(".letters > *")) == [
      "A",
      "Thick (Own, Ø 3.85, bore 2.85, liner 0.50)",
      "B",
      "Lined (Own, Ø 3.02, bore 2.90, liner 0.06) · Not in the catalog",
      "C",
      "Lined (Own, Ø 3.08, bore 2.90, liner 0.09)",
    ]
  expect conclusion_shown(tab).contains("Ø 4.19 is Lined (Not in the catalog).")
  choose(tab, "Swap to Lined")
  come_to_rest(tab)
  expect conclusion_shown(tab).contains("Ø 4.19 is Lined.") and charted(tab).size == 9
}

test "twenty points, most at one bore, can each be read and clicked, clear of the word target" {
  set_time_limit(240s)
  channels = List.filled_by(13, index => own(:channel, "No. {index}", :tube(3200, 20 + 10 * index)))
  tab = open_holding([channels[12]])
  tab.resize(each(1400, 360), 2400)
  stock(tab, channels[..12])
  finish_studies()

  var boxes = [tab.bounding_box(css(".target-label"))].list()
  for number in 1..=20 {
    for part in [".outcome text", ".bore"] {
      box = tab.bounding_box(css("g:nth-child({number} of .column) {part}"))
      expect box.height >= 10.0
        and not boxes.any(
          other => box.x < other.x + other.width
            and other.x < box.x + box.width
            and box.y < other.y + other.height
            and other.y < box.y + box.height
        )
      boxes.push(box)
    }
  }

  for index in 0..12 {
    choose(tab, "Swap to No. {index}")
    expect diameter(tab) == 4040 + 20 * index
  }
}

// The chart's diameters so far for these channels, from the narrowest outside to the widest.
fn charted_by_outside(tab: BrowserTab, channels: [Model]) -> List<Int> {
  channels
    .sorted_by(model => model.width())
    .flat_map(model => tab.texts(css("#trial-{model.id()}:has(circle)")))
    .map(figure => micrometers_in(figure))
}

test "one that's narrower outside never shows a wider tip, whenever it's made or remade" {
  set_time_limit(240s)
  var rng = random.new(each(0..3))
  built_in = Family.channel.built_ins()

  // Each is a hair narrower than a built-in one, so any luck in that one's search would show.
  made = built_in[2..].map(it => own(:channel, "Near {it.id()}", :tube(it.width() - 610, 300)))
  tab = open_at(badly_packed_tip(built_in[0], edit rng))
  always(
    () => charted_by_outside(tab, built_in + made)
      == charted_by_outside(tab, built_in + made).sorted(),
    () => {
      stock(tab, made[..2])
      finish_prices(tab)
      stock(tab, [])
      come_to_rest(tab)
      stock(tab, made)
      finish_prices(tab)
    },
  )
  expect charted(tab).size == 12
}

test "the gastroscope misses its target with a 3.2 mm channel, and meets it with thinner walls" {
  set_time_limit(480s)
  tab = open_page_at_rest()
  tab.click("Swap to 3.2 mm channel")
  come_to_rest(tab)
  expect headline(tab) == "Ø 7.07 mm" and tab.is_visible("No fit found within target: 0.07 mm over")
  tab.click("Target and walls")
  enter(tab, "Minimum wall", "0.15")
  come_to_rest(tab)
  expect headline(tab) == "Ø 6.97 mm" and tab.is_visible("0.03 mm under target")
}
