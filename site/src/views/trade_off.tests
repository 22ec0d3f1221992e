import random { Rng }
import sim { always }
import test_tabs { BrowserTab, css }
import ../catalog { built_in_models }
import ../changes { changed, design_of }
import ../geometry { Point }
import ../helpers {
  choose, diameter, enter, come_to_rest, finish_prices, finish_studies, headline, micrometers_in,
  open_at, open_with, pin,
}
import ../layout { Proposal }
import ../presets { Preset }
import ../search { search }

with test_tabs

test "the chart has a diameter for each bore, and a click swaps to it" {
  tab = open_with(["2.8 mm channel", "Suction"])
  finish_studies()

  // Two parts lie in a line, so the tip is always 3.01 mm wider than the bore.
  expect tab.texts(css(".outcome")) == ["4.21", "5.01", "5.41", "5.81", "6.21", "6.71", "7.21"]
  expect tab.attribute(css("#trial-channel_24 circle"), "cy") == "73.6"
  expect tab.count(css(".outcome .over")) == 3
  expect tab.screen().contains("The widest found to fit Ø 6.00 is the 2.8 mm channel.")
  choose(tab, "Swap to 3.7 mm channel")
  expect headline(tab) == "Ø 6.71 mm"
}

test "a target that no width meets is reported as no fit found" {
  tab = open_with(["2.8 mm channel", "Suction"])
  finish_studies()
  tab.click("Target and walls")
  enter(tab, "Target diameter", "4.21")
  expect tab.screen().contains("The widest found to fit Ø 4.21 is the 1.2 mm channel.")
  enter(tab, "Target diameter", "4.2")
  expect tab.screen().contains("No fit found within Ø 4.20 at any width.")
}

test "the chart follows the selected channel, and shows where pins leave no fit" {
  tab = open_with(["1.2 mm channel", "2.0 mm channel"])
  pin(tab, "T1 1.2 mm channel", "-1.5", "0.1")
  pin(tab, "T2 2.0 mm channel", "1", "0.1")
  finish_studies()

  // The centers are 2.5 mm apart, which leaves T2 a radius of 1.6.
  expect tab.texts(css(".outcome")).find("no fit found") == 4
  expect tab.screen().contains("Click a point to swap T2.")
}

// The chart's diameters so far, from the narrowest channel to the widest.
fn charted(tab: BrowserTab) -> List<Int> {
  tab.texts(css(".outcome:has(circle)")).map(figure => micrometers_in(figure))
}

test "a crowded colonoscope is no wider with a 2.8 mm channel than with a 3.2" {
  set_time_limit(120s)
  var design = Preset.colonoscope.design()
  for model in [Model.channel_24, :channel_28, :camera_zoom, :channel_24] {
    design = changed(design, :add(model))
  }

  tab = open_at(search(design, Proposal.blank()))
  finish_prices(tab)
  expect charted(tab)[3..5] == [10_860, 10_860]
}

// The channel and a few more parts, packed by a search that's so short that the chart's may beat
// it.
fn loose_tip(channel: Model, edit rng: Rng) -> Proposal {
  loop {
    others = List.filled_by(6, _ => built_in_models[rng.below(built_in_models.size)])
    found = search(design_of([channel] + others), Proposal.blank(), tries: 1)
    if found.accepted_diameter() is not none { return found }
  }
}

test "no chart ever falls as the channel widens, and a click gives its figure" {
  set_time_limit(120s)
  var rng = random.new(each(0..8))
  widths = Family.channel.built_ins()
  tab = open_at(loose_tip(widths[rng.below(3)], edit rng))
  always(() => charted(tab) == charted(tab).sorted(), () => come_to_rest(tab))
  figures = charted(tab)
  expect figures.size == 7 and figures.has(diameter(tab))

  choice = rng.below(7)
  choose(tab, "Swap to {widths[choice].title()}")
  expect diameter(tab) == figures[choice]
}

test "a full tip, which has no additions to price, takes a thinner one from the chart" {
  set_time_limit(120s)
  var design = design_of([Model.channel_12] + List.filled(23, Model.water))
  var centers: List<Point> = [Point { x: 0, y: 20_000 }]
  for number in 1..=23 {
    center = Point { x: 1300 * (number - 12), y: 0 }
    design.set_pin("S{number}", center)
    centers.push(center)
  }

  tab = open_at(Proposal { design, centers, diameter: 42_200 })
  finish_prices(tab)

  // The row of pins reaches 14.3 mm from the axis, and then come a radius and the outer wall.
  expect diameter(tab) == 30_400 and charted(tab) == [30_400; 7]
}
