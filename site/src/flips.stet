// A tip's mirror images. A flip is only another arrangement of the same design, so pins and rules
// aren't mirrored, and the judge may refuse one.
import ./design { Design }
import ./geometry { Length, Outline, Point, are_apart }
import ./layout { Layout, Proposal }

// `wires` has the tags of the two that change sides.
pub table Flip | title: Str        | wires: (Str, Str) {
  left_right   | "Flip left-right" | ("WL", "WR")
  top_bottom   | "Flip top-bottom" | ("WU", "WD")
}

pub fn flipped(proposal: Proposal, flip: Flip) -> Proposal {
  claim result.design == proposal.design and result.diameter == proposal.diameter

  // Each part is at its own mirror image, or at the other wire's if the two trade places.
  claim every index, part in proposal.design.parts {
    spec from = proposal.centers[proposal.design.index_of(traded(flip, part.tag)) else index]
    spec to = result.centers[index]
    match flip {
      :left_right => to.x == -from.x and to.y == from.y
      :top_bottom => to.x == from.x and to.y == -from.y
    }
  }

  centers = List.filled_by(
    proposal.centers.size,
    index => flip.image_of(proposal.centers[flip.partner_of(proposal.design, index)]),
  )

  Proposal { ..proposal, centers }
}

spec fn traded(flip: Flip, tag: Str) -> Str {
  match (flip, tag) {
    (:left_right, "WL") => "WR"
    (:left_right, "WR") => "WL"
    (:top_bottom, "WU") => "WD"
    (:top_bottom, "WD") => "WU"
    else => tag
  }
}

fn Flip.image_of(self, point: Point) -> Point {
  match self {
    :left_right => Point { ..point, x: -point.x }
    :top_bottom => Point { ..point, y: -point.y }
  }
}

// The part whose mirror image this one moves to. That's itself, unless it's a wire that trades.
fn Flip.partner_of(self, design: Design, index: Size) -> Size {
  (some(first), some(second)) =
    (design.index_of(@wires.0), design.index_of(@wires.1)) else return index
  if index == first { second } else if index == second { first } else { index }
}

pub proof fn flips_back(proposal: Proposal, flip: Flip) {
  claim flipped(flipped(proposal, flip), flip) == proposal
}

// Only a pin or a rule can be in a flip's way, given that a pair's wires are alike.
pub proof fn walls_survive(layout: Layout, flip: Flip) {
  spec design = layout.proposal.design

  require every a in design.parts {
    every b in design.parts { b.tag != traded(flip, a.tag) or a.model == b.model }
  }

  spec image = flipped(layout.proposal, flip)
  claim image.has_sound_walls()
  claim every index in 0..image.centers.size { image.has_outer_wall(index) }

  prove every index in 0..image.centers.size {
    image.outline(index).shape == layout.proposal.outline(flip.partner_of(design, index)).shape
  }

  prove every a in 0..image.centers.size {
    every b in 0..a {
      are_apart(image.outline(b), image.outline(a), design.limits.wall)
    }
  } by {
    (first, second) = (flip.partner_of(design, a), flip.partner_of(design, b))
    prove are_apart(
      layout.proposal.outline(first),
      layout.proposal.outline(second),
      design.limits.wall,
    )
    gaps_survive(
      layout.proposal.outline(first),
      layout.proposal.outline(second),
      design.limits.wall,
      flip,
    )
  }
}

proof fn gaps_survive(a: Outline, b: Outline, gap: Length, flip: Flip) {
  claim are_apart(a, b, gap) == are_apart(
    Outline { ..b, center: flip.image_of(b.center) },
    Outline { ..a, center: flip.image_of(a.center) },
    gap,
  )
}
