// The search's soft picture of a design. Each rule is a spring that's slack while the rule is kept,
// and the tube squeezes inward. The less energy that leaves in the springs, the better the packing.
//
// Lengths here are millimeters. A state lists each part's x and y, and then the tube's inner
// radius.
import ./descent { descend }
import ./design { Design, Part, Rule }
import ./geometry
import ./units { millimeters }

// The springs aim this far inside each rule, so that rounding to micrometers can't break it.
const margin = 0.0018
const angle_tolerance = 4.6.to_radians()

// A part at the rim also has to allow for the diameter being rounded up.
const rim_margin = 0.01

const half_turn = 180.0.to_radians()

pub data Body {
  half_width: F64,
  half_height: F64,
  radius: F64,
  corners: List<(F64, F64)>,
  is_pinned: Bool,
}

pub type Link = neighbors(Size, Size) | opposite(Size, Size) | at_rim(Size, bearing: F64)

// A distance, and the direction in which moving a part would lengthen it.
type Span { length: F64, x: F64, y: F64 }

pub data Springs { bodies: List<Body>, links: List<Link>, wall: F64, slack: F64 }

pub fn Springs.new(design: Design) -> Springs {
  Springs {
    bodies: design.parts.map(body_of),
    links: design.rules.filter_map(rule => link_of(rule, design)),
    wall: millimeters(design.limits.wall),
    slack: millimeters(design.limits.slack),
  }
}

fn body_of(part: Part) -> Body {
  shape = part.model.shape()
  (x, y) = (millimeters(shape.half_width), millimeters(shape.half_height))
  Body {
    half_width: x,
    half_height: y,
    corners: if part.model.is_round() {
      [(0.0, 0.0)]
    } else {
      [(x, y), (-x, y), (x, -y), (-x, -y)]
    },
    radius: millimeters(shape.radius),
    is_pinned: part.pin is not none,
  }
}

fn link_of(rule: Rule, design: Design) -> Link? {
  match rule {
    :neighbors(a, b) => :neighbors(try design.index_of(a), try design.index_of(b))
    :opposite(a, b) => :opposite(try design.index_of(a), try design.index_of(b))
    :at_rim(tag, side) =>
      :at_rim(try design.index_of(tag), F64(side.direction.y).atan2(F64(side.direction.x)))
  }
}

pub data Relaxed { state: List<F64>, energy: F64 }

// Lets the springs settle. The search spends nearly all its time here, so this runs as Wasm.
export fn relaxed(
  take state: List<F64>,
  springs: Springs,
  pressure: F64,
  max_steps: Int,
) -> Relaxed {
  energy = descend(
    edit state,
    pressure / 200.0,
    max_steps,
    (at, gradient) => springs.energy(at, pressure, edit gradient),
  )
  Relaxed { state, energy }
}

// Returns the energy of a state under this pressure, and adds its gradient to `gradient`.
fn Springs.energy(self, state: [F64], pressure: F64, edit gradient: [F64]) -> F64 {
  tube = state.size - 1
  var energy = pressure * state[tube]
  gradient[tube] += pressure

  for a in 0..@bodies.size {
    energy += @keep_inside(a, state, edit gradient)
    for b in 0..a { energy += @keep_apart(a, b, state, edit gradient) }
  }

  for link in @links {
    energy += match link {
      :neighbors(a, b) => @keep_near(a, b, state, edit gradient)
      :opposite(a, b) => keep_opposite(a, b, state, edit gradient)
      :at_rim(a, bearing) =>
        @keep_at_rim(a, state, edit gradient) + keep_bearing(a, bearing, state, edit gradient)
    }
  }

  // With no slope to follow, a pinned part never moves.
  for a, body in @bodies {
    if body.is_pinned { (gradient[2 * a], gradient[2 * a + 1]) = (0.0, 0.0) }
  }

  energy
}

fn Springs.keep_apart(self, a: Size, b: Size, state: [F64], edit gradient: [F64]) -> F64 {
  gap = @gap(a, b, state)
  stretch = gap.length - (@wall + margin)
  if stretch >= 0.0 { return 0.0 }
  _ = pull(b, gap, -stretch, edit gradient)
  pull(a, gap, stretch, edit gradient)
}

fn Springs.keep_near(self, a: Size, b: Size, state: [F64], edit gradient: [F64]) -> F64 {
  gap = @gap(a, b, state)
  stretch = max(0.0, gap.length - (@wall + @slack - margin))
  _ = pull(b, gap, -stretch, edit gradient)
  pull(a, gap, stretch, edit gradient)
}

// Each corner has its own spring. One for just the farthest would put a crease in the energy where
// two corners touch the tube, which is where a square module usually ends up.
fn Springs.keep_inside(self, a: Size, state: [F64], edit gradient: [F64]) -> F64 {
  body = @bodies[a]
  tube = state.size - 1
  var energy = 0.0
  for (x, y) in body.corners {
    reach = span_to(state[2 * a] + x, state[2 * a + 1] + y, body.radius)
    stretch = max(0.0, reach.length - (state[tube] - margin))
    gradient[tube] -= stretch
    energy += pull(a, reach, stretch, edit gradient)
  }

  energy
}

fn Springs.keep_at_rim(self, a: Size, state: [F64], edit gradient: [F64]) -> F64 {
  (reach, tube) = (@reach(a, state), state.size - 1)
  stretch = min(0.0, reach.length - (state[tube] - @slack + rim_margin))
  gradient[tube] -= stretch
  pull(a, reach, stretch, edit gradient)
}

fn keep_opposite(a: Size, b: Size, state: [F64], edit gradient: [F64]) -> F64 {
  twist = excess_angle(bearing_of(a, state) - bearing_of(b, state) + half_turn)
  turn(a, twist, state, edit gradient)
  turn(b, -twist, state, edit gradient)
  twist * twist / 2.0
    + keep_off_axis(a, state, edit gradient)
    + keep_off_axis(b, state, edit gradient)
}

fn keep_bearing(a: Size, bearing: F64, state: [F64], edit gradient: [F64]) -> F64 {
  twist = excess_angle(bearing_of(a, state) - bearing)
  turn(a, twist, state, edit gradient)
  twist * twist / 2.0 + keep_off_axis(a, state, edit gradient)
}

fn keep_off_axis(a: Size, state: [F64], edit gradient: [F64]) -> F64 {
  offset = span_to(state[2 * a], state[2 * a + 1], 0.0)
  stretch = min(0.0, offset.length - (millimeters(geometry.least_offset) + margin))
  pull(a, offset, stretch, edit gradient)
}

// Adds the slope of a spring that's stretched along `span`, and returns the spring's energy.
fn pull(a: Size, span: Span, stretch: F64, edit gradient: [F64]) -> F64 {
  gradient[2 * a] += stretch * span.x
  gradient[2 * a + 1] += stretch * span.y
  stretch * stretch / 2.0
}

// Adds the slope of a spring that's twisted about the axis.
fn turn(a: Size, twist: F64, state: [F64], edit gradient: [F64]) {
  (x, y) = (state[2 * a], state[2 * a + 1])
  leverage = twist / max(x * x + y * y, 1e-9)
  gradient[2 * a] -= leverage * y
  gradient[2 * a + 1] += leverage * x
}

// How far an angle is beyond the tolerance, going the shorter way round.
fn excess_angle(angle: F64) -> F64 {
  shorter = angle - 2.0 * half_turn * (angle / (2.0 * half_turn) + 0.5).floor()
  shorter - shorter.clamp(-angle_tolerance, angle_tolerance)
}

fn bearing_of(a: Size, state: [F64]) -> F64 { state[2 * a + 1].atan2(state[2 * a]) }

// The distance between two parts' edges, which is negative if they overlap.
fn Springs.gap(self, a: Size, b: Size, state: [F64]) -> Span {
  first = @bodies[a]
  second = @bodies[b]
  (x, y) = (state[2 * a] - state[2 * b], state[2 * a + 1] - state[2 * b + 1])
  across = x.abs() - first.half_width - second.half_width
  up = y.abs() - first.half_height - second.half_height
  radii = first.radius + second.radius

  if across > 0.0 and up > 0.0 { return span_to(across * side_of(x), up * side_of(y), -radii) }
  if across > up {
    return Span { length: across - radii, x: side_of(x), y: 0.0 }
  }

  Span { length: up - radii, x: 0.0, y: side_of(y) }
}

// The distance from the axis to a part's farthest point.
fn Springs.reach(self, a: Size, state: [F64]) -> Span {
  body = @bodies[a]
  (x, y) = (state[2 * a], state[2 * a + 1])
  span_to(x + body.half_width * side_of(x), y + body.half_height * side_of(y), body.radius)
}

fn span_to(x: F64, y: F64, extra: F64) -> Span {
  length = (x * x + y * y).sqrt()
  if length == 0.0 { return Span { length: extra, x: 1.0, y: 0.0 } }
  Span { length: length + extra, x: x / length, y: y / length }
}

fn side_of(value: F64) -> F64 {
  if value < 0.0 { -1.0 } else { 1.0 }
}
