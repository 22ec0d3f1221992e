// geometry.stet judges outlines by formulas. This file proves that those formulas say the right
// thing about the points that the outlines cover. None of it is built into the page.
import ./geometry { Length, Outline, Point, are_apart, are_within }

pub spec data Step { x: Int, y: Int }

pub spec fn Step.squared(self) -> Int { @x * @x + @y * @y }
pub spec fn Step.plus(self, other: Step) -> Step { Step { x: @x + other.x, y: @y + other.y } }
pub spec fn Step.back(self) -> Step { Step { x: -@x, y: -@y } }
pub spec fn Step.times(self, factor: Int) -> Step { Step { x: @x * factor, y: @y * factor } }

// The step to a point from the axis.
pub spec fn step_to(point: Point) -> Step { Step { x: point.x, y: point.y } }

pub spec fn distance_squared(p: Point, q: Point) -> Int {
  Step { x: p.x - q.x, y: p.y - q.y }.squared()
}

pub spec fn nearest_in_core(outline: Outline, point: Step) -> Step {
  (center, shape) = (outline.center, outline.shape)
  Step {
    x: max(center.x - shape.half_width, min(center.x + shape.half_width, point.x)),
    y: max(center.y - shape.half_height, min(center.y + shape.half_height, point.y)),
  }
}

// The step to `point` from the nearest point of the outline's core.
spec fn from_core(outline: Outline, point: Point) -> Step {
  step_to(point).plus(nearest_in_core(outline, step_to(point)).back())
}

pub spec fn covers(outline: Outline, point: Point) -> Bool {
  from_core(outline, point).squared() <= outline.shape.radius * outline.shape.radius
}

// No point of one outline is nearer than `gap` to any point of the other.
pub proof fn points_are_apart(a: Outline, b: Outline, gap: Length, p: Point, q: Point) {
  require are_apart(a, b, gap) and covers(a, p) and covers(b, q)
  claim distance_squared(p, q) >= gap * gap
  claim distance_squared(p, q) > gap * gap or are_within(a, b, gap)

  // If p and q were nearer, the way from one core to the other through them would be too short.
  between = Step { x: p.x - q.x, y: p.y - q.y }
  within = from_core(b, q).plus(from_core(a, p).back())
  triangle(from_core(b, q), b.shape.radius, from_core(a, p).back(), a.shape.radius)
  shortest = Step {
    x: max(0, (a.center.x - b.center.x).abs() - a.shape.half_width - b.shape.half_width),
    y: max(0, (a.center.y - b.center.y).abs() - a.shape.half_height - b.shape.half_height),
  }

  no_longer(shortest, between.plus(within))
  if between.squared() <= gap * gap {
    triangle(between, gap, within, a.shape.radius + b.shape.radius)
  }
}

// No point of the outline is farther than `radius` from the axis.
pub proof fn points_are_inside(outline: Outline, radius: Int, p: Point) {
  require outline.is_inside(radius) and covers(outline, p)
  claim p.x * p.x + p.y * p.y <= radius * radius
  claim p.x * p.x + p.y * p.y < radius * radius or outline.reaches(radius)

  to_core = Step { x: p.x, y: p.y }.plus(from_core(outline, p).back())
  to_corner = Step {
    x: outline.center.x.abs() + outline.shape.half_width,
    y: outline.center.y.abs() + outline.shape.half_height,
  }

  no_longer(to_core, to_corner)
  triangle(to_core, radius - outline.shape.radius, from_core(outline, p), outline.shape.radius)
}

// A step that goes no farther each way than another is no longer than it.
pub proof fn no_longer(u: Step, v: Step) {
  require u.x.abs() <= v.x.abs() and u.y.abs() <= v.y.abs()
  claim u.squared() <= v.squared()
}

// The triangle inequality, for a step of at most `a` and then one of at most `b`.
proof fn triangle(u: Step, a: Int, v: Step, b: Int) {
  require a >= 0 and u.squared() <= a * a
  require b >= 0 and v.squared() <= b * b
  claim u.plus(v).squared() <= (a + b) * (a + b)
  claim if u.squared() < a * a { u.plus(v).squared() < (a + b) * (a + b) }

  (dot, cross) = (u.x * v.x + u.y * v.y, u.x * v.y - u.y * v.x)
  prove dot * dot + cross * cross == u.squared() * v.squared()
  product_grows(u.squared(), v.squared(), a * a, b * b)
  prove dot * dot <= (a * b) * (a * b)
  product_grows(a * b + 1, a * b + 1, dot, dot)
  prove dot <= a * b  // This is the Cauchy-Schwarz inequality.
}
