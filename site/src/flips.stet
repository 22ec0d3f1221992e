// A tip's mirror images. A flip is only another arrangement of the same design, so pins and rules
// aren't mirrored, and the judge may refuse one.
import ./design { Design }
import ./geometry { Point }
import ./layout { Proposal }

// `wires` has the tags of the two that change sides.
pub table Flip | title: Str        | wires: (Str, Str) {
  left_right   | "Flip left-right" | ("WL", "WR")
  top_bottom   | "Flip top-bottom" | ("WU", "WD")
}

pub fn flipped(proposal: Proposal, flip: Flip) -> Proposal {
  claim result.design == proposal.design and result.diameter == proposal.diameter

  centers = List.filled_by(
    proposal.centers.size,
    index => flip.image_of(proposal.centers[flip.partner_of(proposal.design, index)]),
  )

  Proposal { ..proposal, centers }
}

fn Flip.image_of(self, point: Point) -> Point {
  match self {
    :left_right => Point { ..point, x: -point.x }
    :top_bottom => Point { ..point, y: -point.y }
  }
}

// The part whose mirror image this one moves to. That's itself, unless it's a wire that trades.
fn Flip.partner_of(self, design: Design, index: Size) -> Size {
  (some(first), some(second)) =
    (design.index_of(@wires.0), design.index_of(@wires.1)) else return index
  if index == first { second } else if index == second { first } else { index }
}
