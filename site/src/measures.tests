import random { Rng }
import ./catalog { Family }
import ./changes { design_of }
import ./design { Limits }

// The numbers in a reading, from left to right.
fn figures_in(text: Str) -> List<F64> {
  text.replace("°", "").words().list().filter_map(word => word.to_float())
}

// Whether a planner who has read the limits under the rules would take this one to be met.
fn looks_met(text: Str, rule: Rule, limits: Limits) -> Bool {
  match (rule, figures_in(text)) {
    (:neighbors(_, _), [gap]) => gap <= F64(limits.wall + limits.slack) / 1000.0
    (:opposite(_, _), [angle]) => angle >= 175.0
    (:at_rim(_, _), [depth, angle]) => depth <= F64(limits.slack) / 1000.0 and angle <= 5.0
    else => false
  }
}

// The angle goes counterclockwise from the top.
fn polar(distance: Int, degrees: F64) -> Point {
  Point {
    x: (-F64(distance) * degrees.to_radians().sin()).round().to_int_clamped(),
    y: (F64(distance) * degrees.to_radians().cos()).round().to_int_clamped(),
  }
}

fn about(length: Int, edit rng: Rng) -> Int { length + rng.below(41) - 20 }

// A distance from the axis.
fn near_or_far(edit rng: Rng) -> Int {
  if rng.chance(0.25) { about(250, edit rng) } else { 3000 }
}

// Two parts that are close to one limit or another of this rule, on either side of it.
fn borderline(rule: Rule, edit rng: Rng) -> Proposal {
  var design = design_of([Family.camera.built_ins()[rng.below(4)], :jet_slim])
  design.limits = Limits { wall: 50 + rng.below(400), slack: 50 + rng.below(400) }
  width: Int = design.parts[0].model.width()
  tilt = 3.5 + 3.0 * rng.float()
  offset = near_or_far(edit rng)
  centers: List<Point> = match rule {
    :neighbors(_, _) => {
      apart = about(width / 2 + 350 + design.limits.wall + design.limits.slack, edit rng)
      [polar(0, 0.0), polar(apart, tilt)]
    }
    else => [polar(near_or_far(edit rng), 180.0), polar(offset, tilt)]
  }

  diameter = 2 * (about(offset + 350 + design.limits.slack, edit rng) + design.limits.outer_wall)
  Proposal { design, centers, diameter }
}

test "a rule reads as met exactly when it is" {
  rule = each(Rule.neighbors("J1", "C1"), :opposite("J1", "C1"), :at_rim("J1", :top))
  var rng = random.new(0)
  var met = 0
  for _ in 0..2000 {
    proposal = borderline(rule, edit rng)
    text = reading(proposal, rule) else panic("both parts are there")
    expect (text, looks_met(text, rule, proposal.design.limits)) == (text, proposal.keeps(rule))
    if proposal.keeps(rule) { met += 1 }
  }

  expect 200 < met < 1800
}

// Two lights that are 0.7 mm wide, in a tube whose outer wall begins 4.6 mm from the axis.
fn read_at(rule: Rule, first: (Int, Int), second: (Int, Int)) -> Text? {
  centers = [first, second].map(((x, y)) => Point { x, y })
  reading(Proposal { design: design_of([:fiber_slim; 2]), centers, diameter: 10_000 }, rule)
}

fn gap_to(x: Int, y: Int) -> Text? { read_at(:neighbors("L1", "L2"), (0, 0), (x, y)) }

test gap_to {
  1099, 0 => "0.39 mm apart"
  1100, 0 => "0.40 mm apart"
  1100, 1 => "0.41 mm apart"
  1200, 0 => "0.50 mm apart"
  1200, 1 => "0.51 mm apart"
}

fn angle_to(x: Int, y: Int) -> Text? { read_at(:opposite("L1", "L2"), (2000, 0), (x, y)) }

test angle_to {
  -250, 0       => "180° apart"
  -249, 0       => "L2 is too near the axis"
  -2000, 150    => "176° apart"
  -45_721, 4000 => "174° apart"  // The judge refuses this, at 175.00008°.
  -2000, 2000   => "135° apart"
  -2000, 2001   => "134° apart"
  0, 2000       => "90° apart"
  2000, 2000    => "45° apart"
  2000, 0       => "0° apart"
}

expect read_at(:opposite("L1", "L2"), (0, 0), (100, 0)) == "L1 and L2 are too near the axis"

fn rim_at(x: Int, y: Int) -> Text? { read_at(:at_rim("L1", :top), (x, y), (0, 0)) }

// Only a figure that's beyond its own limit is rounded away from it.
test rim_at {
  0, 4050   => "0.20 mm in, 0° off"
  0, 4049   => "0.21 mm in, 0° off"
  30, 4049  => "0.21 mm in, 0° off"
  300, 3939 => "0.30 mm in, 4° off"
  30, 3949  => "0.31 mm in, 0° off"
  364, 4100 => "0.13 mm in, 6° off"
  0, -4100  => "0.15 mm in, 180° off"
  0, 249    => "L1 is too near the axis"
}
