fn circle(radius: Length, x: Coordinate, y: Coordinate) -> Outline {
  Outline { shape: Shape { half_width: 0, half_height: 0, radius }, center: Point { x, y } }
}

// It's 2.2 mm wide and 1.2 mm high, and its core's corner is at (1000, 500).
const block = Outline {
  shape: Shape { half_width: 1000, half_height: 500, radius: 100 },
  center: Point { x: 0, y: 0 },
}

test "a gap between circles is exact to the micrometer" {
  (a, b) = (circle(2000, 0, 0), circle(2800, 3000, -4000))
  expect gap_between(a, b) == 200
  expect are_apart(a, b, 200) and not are_apart(a, b, 201)
  expect are_within(a, b, 200) and not are_within(a, b, 199)
}

test "a block is measured from its side, its top or its corner" {
  expect gap_between(block, circle(300, -1600, 400)) == 200
  expect gap_between(block, circle(300, 900, 1600)) == 700
  expect gap_between(block, circle(300, 1300, 900)) == 100
  expect not are_apart(block, circle(10, 0, 0), 0)
}

test "the gap that's shown is the widest that the check allows" (a: Outline, b: Outline) {
  gap = Length.of(gap_between(a, b)) else return
  expect are_apart(a, b, gap) and not are_apart(b, a, gap + 1)
}

test "an outline's reach is the smallest radius that holds it" (outline: Outline) {
  expect outline.is_inside(outline.reach()) and not outline.is_inside(outline.reach() - 1)
}

test "opposite means within 5° of a straight line" {
  start = F64(each(0..12) * 31)
  tenths = each(0, 900, 1749, 1751, 1800, 1849, 1851)
  expect are_opposite(toward(start), toward(start + F64(tenths) / 10.0)) == (1750 < tenths < 1850)
}

fn toward(degrees: F64) -> Point {
  angle = degrees.to_radians()
  Point { x: (angle.cos() * 9000.0).to_int_clamped(), y: (angle.sin() * 9000.0).to_int_clamped() }
}

test "a part on the axis isn't opposite anything" {
  far = Point { x: 3000, y: 0 }
  expect not are_opposite(Point { x: each(0, -1, -249), y: 0 }, far)
  expect are_opposite(Point { x: -250, y: 0 }, far)
}
