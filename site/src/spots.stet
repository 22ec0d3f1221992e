// The place where a part comes nearest to something is seldom on the grid of micrometers. So to
// prove that a part does come near, this file uses spots, whose coordinates are any fractions. None
// of it is built into the page.
import ./geometry { Length, Outline, Point, are_within }
import ./points { Step, covers, nearest_in_core, no_longer, step_to }

// `at` counts in units of which `fineness` make a micrometer.
pub spec data Spot { at: Step, fineness: Int }

pub spec fn covers_spot(outline: Outline, spot: Spot) -> Bool {
  (center, shape, n) = (outline.center, outline.shape, spot.fineness)
  beyond_core = Step {
    x: max(0, (spot.at.x - center.x * n).abs() - shape.half_width * n),
    y: max(0, (spot.at.y - center.y * n).abs() - shape.half_height * n),
  }

  n > 0 and beyond_core.squared() <= (shape.radius * n) * (shape.radius * n)
}

pub proof fn spots_agree_with_points(outline: Outline, point: Point) {
  claim covers_spot(outline, Spot { at: step_to(point), fineness: 1 }) == covers(outline, point)
}

// Whether some spot of one outline is within `gap` of some spot of the other.
pub spec fn come_within(a: Outline, b: Outline, gap: Int) -> Bool {
  any p: Spot {
    any q: Spot {
      covers_spot(a, p) and covers_spot(b, q) and are_near(p, q, gap)
    }
  }
}

spec fn are_near(p: Spot, q: Spot, gap: Int) -> Bool {
  p.fineness == q.fineness
    and p.at.plus(q.at.back()).squared() <= (gap * p.fineness) * (gap * p.fineness)
}

pub proof fn spots_are_within(a: Outline, b: Outline, gap: Length) {
  require gap > 0 and are_within(a, b, gap)
  claim come_within(a, b, gap)

  // Take the shortest way from one core to the other, and go one radius along it from each end.
  from = nearest_in_core(a, step_to(b.center))
  to = nearest_in_core(b, from)
  way = to.plus(from.back())
  n = a.shape.radius + b.shape.radius + gap
  no_longer(way, Step {
    x: max(0, (a.center.x - b.center.x).abs() - a.shape.half_width - b.shape.half_width),
    y: max(0, (a.center.y - b.center.y).abs() - a.shape.half_height - b.shape.half_height),
  })

  edge_is_covered(a, from, way, n)
  edge_is_covered(b, to, way.back(), n)
  rest_of_the_way(from, to, a.shape.radius, b.shape.radius, gap)
}

// With a radius taken off each end of the way, no more than the gap is left.
proof fn rest_of_the_way(from: Step, to: Step, first: Int, last: Int, gap: Int) {
  spec n = first + last + gap
  spec way = to.plus(from.back())

  require way.squared() <= n * n

  claim from.times(n)
      .plus(way.times(first))
      .plus(to.times(n).plus(way.back().times(last)).back())
      .squared()
    <= (gap * n) * (gap * n)

  stretched(way.back(), n, gap)
}

// Whether some spot of the outline is at least `radius` from the axis.
pub spec fn goes_as_far(outline: Outline, radius: Int) -> Bool {
  any spot: Spot { covers_spot(outline, spot) and is_as_far(spot, radius) }
}

spec fn is_as_far(spot: Spot, radius: Int) -> Bool {
  radius < 0 or spot.at.squared() >= (radius * spot.fineness) * (radius * spot.fineness)
}

pub proof fn spot_is_outside(outline: Outline, radius: Int) {
  require outline.reaches(radius) and step_to(outline.center).squared() > outline.shape.radius
  claim goes_as_far(outline, radius)

  // Go straight outward from the core's farthest corner. That corner's distance is a square root,
  // and one round of Heron's method gives a fraction that's close enough to it.
  (center, shape) = (outline.center, outline.shape)
  corner = Step {
    x: if center.x < 0 { center.x - shape.half_width } else { center.x + shape.half_width },
    y: if center.y < 0 { center.y - shape.half_height } else { center.y + shape.half_height },
  }

  no_longer(step_to(center), corner)
  root = outline.reach() - shape.radius - 1

  // Heron's first guess is the last whole number below that distance.
  prove root >= 0 and root * root < corner.squared() <= (root + 1) * (root + 1)
  if radius > root + shape.radius {
    // The outline only just reaches, so the distance is a whole number after all.
    prove radius == root + 1 + shape.radius and corner.squared() == (root + 1) * (root + 1)
    edge_is_covered(outline, corner, corner, root + 1)
    exactly_out(corner, root + 1, shape.radius)
    return
  }

  n = corner.squared() + root * root
  heron(corner, root, shape.radius)
  edge_is_covered(outline, corner, corner.times(2 * root), n)
  this_is_as_far(
    outline,
    radius,
    root + shape.radius,
    toward_edge(outline, corner, corner.times(2 * root), n),
  )
}

proof fn exactly_out(corner: Step, length: Int, radius: Int) {
  require corner.squared() == length * length
  claim corner.times(length).plus(corner.times(radius)).squared()
    == ((length + radius) * length) * ((length + radius) * length)
}

// Heron's fraction keeps the spot within the outline, and still takes it past `root + radius`.
proof fn heron(corner: Step, root: Int, radius: Int) {
  require root >= 0 and root * root < corner.squared() <= (root + 1) * (root + 1)
  require 0 <= radius < corner.squared()

  spec n = corner.squared() + root * root
  spec at = corner.times(n).plus(corner.times(2 * root).times(radius))
  claim corner.times(2 * root).squared() <= n * n
  claim at.squared() > ((root + radius) * n) * ((root + radius) * n)

  excess = corner.squared() - root * root
  prove n * n - corner.times(2 * root).squared() == excess * excess
  spare = n * n + 2 * root * radius * n - radius * radius * excess
  prove at.squared() - ((root + radius) * n) * ((root + radius) * n) == excess * spare
  has_spare(n, root, radius, excess)
}

proof fn has_spare(n: Int, root: Int, radius: Int, excess: Int) {
  require 0 <= radius < n and root >= 0 and excess <= 2 * root + 1
  claim n * n + 2 * root * radius * n > radius * radius * excess
}

proof fn this_is_as_far(outline: Outline, radius: Int, farther: Int, spot: Spot) {
  require covers_spot(outline, spot) and is_as_far(spot, farther) and radius <= farther
  claim goes_as_far(outline, radius)
}

// The spot at `from + way * radius / n`.
spec fn toward_edge(outline: Outline, from: Step, way: Step, n: Int) -> Spot {
  Spot { at: from.times(n).plus(way.times(outline.shape.radius)), fineness: n }
}

proof fn edge_is_covered(outline: Outline, from: Step, way: Step, n: Int) {
  require nearest_in_core(outline, from) == from and n > 0 and way.squared() <= n * n
  claim covers_spot(outline, toward_edge(outline, from, way, n))

  (center, shape) = (outline.center, outline.shape)
  at = toward_edge(outline, from, way, n).at
  stays_beside(from.x, center.x, shape.half_width, n)   // Magnifying keeps it between the sides.
  stays_beside(from.y, center.y, shape.half_height, n)  // So `from` is in the magnified core.
  no_longer(
    Step {
      x: max(0, (at.x - center.x * n).abs() - shape.half_width * n),
      y: max(0, (at.y - center.y * n).abs() - shape.half_height * n),
    },
    way.times(shape.radius),
  )
}

proof fn stays_beside(at: Int, center: Int, half: Int, n: Int) {
  require n > 0 and center - half <= at <= center + half
  claim center * n - half * n <= at * n <= center * n + half * n
}

proof fn stretched(u: Step, length: Int, factor: Int) {
  require u.squared() <= length * length
  claim u.times(factor).squared() <= (factor * length) * (factor * length)

  mul_monotonic(u.squared(), length * length, factor * factor)
}
