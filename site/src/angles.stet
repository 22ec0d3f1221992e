// geometry.stet compares directions by a tangent. This file proves that that agrees with the angle
// between them, as the law of cosines gives it. None of it is built into the page.
import ./geometry { Point, are_aligned }
import ./points { Step, step_to }

// The square of an angle's cosine, in millionths. The prover knows no trigonometry.
pub const five_degrees = 992_404
pub const nearly_five_degrees = 992_405

fn degrees_of(angle: Int) -> F64 { (F64(angle) / 1e6).sqrt().acos().to_degrees() }

expect 4.999 < degrees_of(five_degrees) <= 5.0
expect 4.999 < degrees_of(nearly_five_degrees) < degrees_of(five_degrees)

pub spec fn is_within_angle(u: Step, v: Step, angle: Int) -> Bool {
  dot = u.x * v.x + u.y * v.y
  dot > 0 and 1_000_000 * (dot * dot) >= angle * (u.squared() * v.squared())
}

// Whether both steps are at least 0.25 mm long, and go the same way to within this angle.
pub spec fn go_the_same_way(u: Step, v: Step, angle: Int) -> Bool {
  u.squared() >= 250 * 250 and v.squared() >= 250 * 250 and is_within_angle(u, v, angle)
}

pub proof fn alignment_is_an_angle(a: Point, b: Point) {
  claim if are_aligned(a, b) { go_the_same_way(step_to(a), step_to(b), five_degrees) }
  claim if go_the_same_way(step_to(a), step_to(b), nearly_five_degrees) { are_aligned(a, b) }

  (dot, cross) = (a.x * b.x + a.y * b.y, (a.x * b.y - a.y * b.x).abs())
  prove dot * dot + cross * cross == step_to(a).squared() * step_to(b).squared()
  product_grows(1_000_000 * cross, 1_000_000 * cross, 87_487 * dot, 87_487 * dot)
  product_grows(87_487 * dot, 87_487 * dot, 1_000_000 * cross, 1_000_000 * cross)
}
