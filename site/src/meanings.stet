// What a rule means to a planner, stated without the formulas that judge it. Each is proved both
// ways, since a judge that refused everything would keep every rule too.
import ./angles { alignment_is_an_angle, five_degrees, go_the_same_way, nearly_five_degrees }
import ./design { Side }
import ./geometry { Point }
import ./layout { Layout, Proposal }
import ./points { Step, covers, distance_squared, step_to }
import ./spots { come_within, goes_as_far }

pub proof fn every_rule_is_kept(layout: Layout) {
  claim every rule in layout.proposal.design.rules { layout.proposal.keeps(rule) }
}

pub proof fn what_next_to_means(proposal: Proposal, a: Size, b: Size, p: Point, q: Point) {
  require a < proposal.centers.size and b < proposal.centers.size

  spec is_kept =
    proposal.keeps(:neighbors(proposal.design.parts[a].tag, proposal.design.parts[b].tag))
  spec first = proposal.outline(a)
  spec second = proposal.outline(b)
  spec gap = proposal.design.limits.wall + proposal.design.limits.slack
  claim if is_kept { come_within(first, second, gap) }
  claim if covers(first, p) and covers(second, q) and distance_squared(p, q) <= gap * gap {
    is_kept
  }

  if is_kept {
    spots.spots_are_within(first, second, gap)
  } else if covers(first, p) and covers(second, q) {
    points.points_are_apart(first, second, gap, p, q)
  }
}

pub proof fn what_opposite_means(proposal: Proposal, a: Size, b: Size) {
  require a < proposal.centers.size and b < proposal.centers.size

  spec is_kept =
    proposal.keeps(:opposite(proposal.design.parts[a].tag, proposal.design.parts[b].tag))
  spec outward = step_to(proposal.centers[a])
  spec inward = step_to(proposal.centers[b]).back()
  claim if is_kept { go_the_same_way(outward, inward, five_degrees) }
  claim if go_the_same_way(outward, inward, nearly_five_degrees) { is_kept }

  alignment_is_an_angle(proposal.centers[a], Point {
    x: -proposal.centers[b].x,
    y: -proposal.centers[b].y,
  })
}

spec fn toward(side: Side) -> Step {
  match side {
    :top => Step { x: 0, y: 1000 }
    :bottom => Step { x: 0, y: -1000 }
    :left => Step { x: -1000, y: 0 }
    :right => Step { x: 1000, y: 0 }
  }
}

pub proof fn what_at_the_rim_means(proposal: Proposal, index: Size, side: Side, p: Point) {
  require index < proposal.centers.size

  spec is_kept = proposal.keeps(:at_rim(proposal.design.parts[index].tag, side))
  spec outline = proposal.outline(index)
  spec outward = step_to(proposal.centers[index])

  // The rim is whatever is at least this far from the axis.
  spec rim =
    proposal.diameter / 2 - proposal.design.limits.outer_wall - proposal.design.limits.slack
  claim if is_kept {
    goes_as_far(outline, rim) and go_the_same_way(outward, toward(side), five_degrees)
  }

  claim if covers(outline, p)
      and (rim < 0 or step_to(p).squared() >= rim * rim)
      and go_the_same_way(outward, toward(side), nearly_five_degrees) {
    is_kept
  }

  alignment_is_an_angle(proposal.centers[index], side.direction)
  if is_kept { spots.spot_is_outside(outline, rim) }
  if outline.is_inside(rim) and covers(outline, p) { points.points_are_inside(outline, rim, p) }
}
