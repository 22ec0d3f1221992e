import ./catalog { Model }
import ./changes { changed, design_of }
import ./design { Limits }
import ./helpers { own }
import ./presets { Preset }

fn smallest(design: Design) -> Int? { search(design, Proposal.blank()).accepted_diameter() }

// The tightest circle round n equal circles is known for small n, as a multiple of their width.
test "equal channels reach the known optimum, to within 0.02 mm" {
  (count, ratio) = each((1, 1.0), (2, 2.0), (3, 2.154_70), (5, 2.701_30), (7, 3.0), (10, 3.813_03))

  // Half a wall all round makes each 1.8 mm channel 2 mm wide. The tube then gives back one wall,
  // and adds its own twice.
  optimum = 2000.0 * ratio - 200.0 + 800.0
  found = F64(smallest(design_of(List.filled(count, Model.suction))) else 0)
  expect optimum - 0.1 <= found <= optimum + 20.0
}

test "a lone camera needs a tube as wide as its diagonal" {
  // Its 1.5 mm core has a diagonal of 2.121 mm. The corners add 0.5, and the outer wall 0.8.
  expect smallest(design_of([:camera_hd])) == 3430
}

test "an own part is packed at its exact size" {
  (model, diameter) = each(
    (own(:camera, "Brick", :rectangle(4000, 3000, 0)), 5800),
    (own(:camera, "Brick", :rectangle(3000, 4000, 500)), 5410),
    (own(:light, "Pill", :rectangle(310, 7990, 150)), 8800),
    (own(:jet, "Dot", :round(310)), 1110),
    (own(:channel, "Thin", :tube(3000, 50)), 3900),
  )

  expect smallest(design_of([model])) == diameter
}

test "a full tip of the largest, thinnest or smallest own parts finds a fit" {
  set_time_limit(120s)
  (width, height) = each((8000, 8000), (8000, 300), (300, 300))
  models = List.filled_by(
    22,
    index => own(
      :camera,
      "Odd",
      if index % 2 == 0 { :rectangle(width, height, 0) } else { :rectangle(height, width, 0) },
    ),
  )

  design = design_of([Model.up_down] + models)
  expect smallest(changed(design, :set_limits(Limits { wall: each(50, 1500) }))) is not none
}

test "an empty tube is just its outer wall" { expect smallest(Design()) == 800 }

test "a pin off the axis widens the tube" {
  design = changed(design_of([:suction, :water]), :pin("S1", Point { x: -3000, y: 4000 }))
  expect smallest(design) == 2 * (5000 + 900 + 400)
}

test "pins that collide give a near miss that names them" {
  var design = design_of([:suction, :water, :led])
  for tag in ["S1", "S2"] { design = changed(design, :pin(tag, Point { x: 0, y: 0 })) }

  expect search(design, Proposal.blank()).faults() == [:thin_wall("S1", "S2")]
}

test "a wire that's pinned on the wrong side is blamed, and nothing else is" {
  design = changed(Preset.two_channel.design(), :pin("WU", Point { x: 3300, y: 1600 }))
  expect search(design, Proposal.blank()).faults()
    == [:broken(:opposite("WU", "WD")), :broken(:at_rim("WU", :top))]
}

test "pinning a part where it stands moves nothing" {
  before = search(Preset.gastroscope.design(), Proposal.blank())
  placed = before.placed()[each(0, 4, 5)]
  after = search(changed(before.design, :pin(placed.part.tag, placed.center)), before)
  expect after.centers == before.centers and after.accepted_diameter() == before.diameter
}

test "every preset meets its target, and other seeds agree to within 0.05 mm" {
  preset = Preset.all[each(0..Preset.all.size)]
  found = smallest(preset.design()) else panic("no fit was found")
  expect found <= preset.target
  for seed in 1..=3 {
    other = search(preset.design(), Proposal.blank(), seed: seed).accepted_diameter() else 0
    expect (other - found).abs() <= 50
  }
}

// The lights have to be on opposite sides, which puts the LED beside the right wire. Side by side
// at the rim, they need a tube of 12.76 mm to be within 5° of each other.
test "a longer search isn't held by an arrangement that only looks tight while it's rough" {
  set_time_limit(120s)
  var design = design_of([:left_right, :fiber_slim, :channel_37, :led])
  design = changed(design, :add_rule(:opposite("WR", "L1")))
  found = search(design, Proposal.blank(), tries: 4 * usual_tries, seed: each(0..8))
  expect found.accepted_diameter() is some(diameter) and diameter <= 8150
}

test "the largest design that the page allows finds a fit" {
  crowded = design_of([Model.up_down, :left_right] + List.filled(20, Model.channel_42))
  expect smallest(changed(crowded, :set_limits(Limits { wall: 1500, outer_wall: 1500, slack: 50 })))
    is not none
}

test "even a near miss leaves pinned parts at their pins" (
  models: List<Model>,
  pins: List<Point>,
  limits: Limits,
) {
  var design = changed(design_of(models), :set_limits(limits))
  for index in 0..min(pins.size, design.parts.size) {
    design = changed(design, :pin(design.parts[index].tag, pins[index]))
  }

  for placed in search(design, Proposal.blank(), tries: 2).placed() {
    expect placed.part.pin is none or placed.part.pin == placed.center
  }
}

test "wherever one part of a gastroscope is pinned, the rest pack round it" {
  before = search(Preset.gastroscope.design(), Proposal.blank(), tries: 40)
  tag = each("C1", "L1", "J1", "T1")
  (x, y) = each((300, 0), (0, -2400), (-1700, 1700), (9000, 50))
  expect search(changed(before.design, :pin(tag, Point { x, y })), before).faults() == []
}
