// Exact geometry for a cross section. Every length is a whole number of micrometers, and distances
// are compared by their squares, so no rounding can let a thin wall through.
import json { Json }

pub const max_coordinate = 50_000

pub type Coordinate = Int where -max_coordinate <= it <= max_coordinate
pub type Length = Int where 0 <= it <= 200_000

// The origin is the tube's axis. Looking at the tip's face, x goes right and y goes up.
pub data Point { x: Coordinate, y: Coordinate }
pub Point is Json

// A shape is everything within `radius` of an upright rectangle, which is called its core. A circle
// has a core of no size, and a camera module is mostly core.
pub data Shape { half_width: Length, half_height: Length, radius: Length }

pub data Outline { shape: Shape, center: Point }

fn core_distance_squared(a: Outline, b: Outline) -> Int {
  across = max(0, (a.center.x - b.center.x).abs() - a.shape.half_width - b.shape.half_width)
  up = max(0, (a.center.y - b.center.y).abs() - a.shape.half_height - b.shape.half_height)
  across * across + up * up
}

// The square of the distance from the axis to the core's farthest corner.
fn Outline.corner_distance_squared(self) -> Int {
  across = @center.x.abs() + @shape.half_width
  up = @center.y.abs() + @shape.half_height
  across * across + up * up
}

// Whether the edges are at least `gap` apart.
pub fn are_apart(a: Outline, b: Outline, gap: Length) -> Bool {
  least = a.shape.radius + b.shape.radius + gap
  core_distance_squared(a, b) >= least * least
}

// Whether the edges are at most `gap` apart.
pub fn are_within(a: Outline, b: Outline, gap: Length) -> Bool {
  most = a.shape.radius + b.shape.radius + gap
  core_distance_squared(a, b) <= most * most
}

// Whether all of the outline is within `radius` of the axis.
pub fn Outline.is_inside(self, radius: Int) -> Bool {
  room = radius - @shape.radius
  room >= 0 and @corner_distance_squared() <= room * room
}

// Whether some of the outline is at least `radius` from the axis.
pub fn Outline.reaches(self, radius: Int) -> Bool {
  room = radius - @shape.radius
  room <= 0 or @corner_distance_squared() >= room * room
}

// The distance between the edges, rounded down. It's negative if they overlap.
pub fn gap_between(a: Outline, b: Outline) -> Int {
  claim every gap: Length { (gap <= result) == are_apart(a, b, gap) }

  core_distance_squared(a, b).isqrt() - a.shape.radius - b.shape.radius
}

// The distance between the edges, rounded up.
pub fn gap_rounded_up(a: Outline, b: Outline) -> Int {
  claim every gap: Length { (result <= gap) == are_within(a, b, gap) }

  root_rounded_up(core_distance_squared(a, b)) - a.shape.radius - b.shape.radius
}

// How far the outline reaches from the axis, rounded up.
pub fn Outline.reach(self) -> Int { @shape.radius + root_rounded_up(@corner_distance_squared()) }

pub fn Outline.reach_rounded_down(self) -> Int {
  claim result >= 0 and every radius: Length { (radius <= result) == @reaches(radius) }

  @shape.radius + @corner_distance_squared().isqrt()
}

fn root_rounded_up(squared: Int) -> Int {
  root = squared.isqrt()
  if root * root == squared { root } else { root + 1 }
}

// Two directions count as the same within 5°, whose tangent is just over this many millionths.
const tangent_per_million = 87_487

// A center that's nearer to the axis than this isn't on any side of it.
pub const least_offset = 250

// Whether both points are clear of the axis, and lie in the same direction from it.
pub fn are_aligned(a: Point, b: Point) -> Bool {
  along = a.x * b.x + a.y * b.y
  aside = (a.x * b.y - a.y * b.x).abs()
  a.is_off_axis()
    and b.is_off_axis()
    and along > 0
    and aside * 1_000_000 <= along * tangent_per_million
}

pub fn are_opposite(a: Point, b: Point) -> Bool { are_aligned(a, Point { x: -b.x, y: -b.y }) }

pub fn Point.is_off_axis(self) -> Bool { @x * @x + @y * @y >= least_offset * least_offset }
