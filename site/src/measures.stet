// Figures that are read off a proposal, for people to check it by.
import ./design { Limits, Rule }
import ./geometry { Point, are_aligned, gap_between, gap_rounded_up }
import ./layout { Proposal }
import ./units { mm }

// What a rule is about, as it measures in this proposal.
pub fn reading(proposal: Proposal, rule: Rule) -> Text? {
  match try measure(proposal, rule) {
    :gap(length) => "{mm(length)} mm apart"
    :angle(degrees) => "{degrees}° apart"
    :rim(depth, degrees) => "{mm(depth)} mm in, {degrees}° off"
    :near_axis([only]) => "{only} is too near the axis"
    :near_axis(tags) => "{tags.join(" and ")} are too near the axis"
  }
}

type Measure =
  | gap(length: Int)
  | angle(degrees: Int)
  | rim(depth: Int, degrees: Int)
  | near_axis(tags: List<Text>)

// Whether its figures are within their limits, once `mm` has rounded the lengths down.
spec fn Measure.looks_met(self, limits: Limits) -> Bool {
  match self {
    :gap(length) => length - length.floor_mod(10) <= limits.wall + limits.slack
    :angle(degrees) => degrees >= 175
    :rim(depth, degrees) => depth - depth.floor_mod(10) <= limits.slack and degrees <= 5
    :near_axis(_) => false
  }
}

// A figure that's beyond its limit is rounded away from it.
fn measure(proposal: Proposal, rule: Rule) -> Measure? {
  claim if result is some(measured) and not proposal.keeps(rule) {
    not measured.looks_met(proposal.design.limits)
  }

  match rule {
    :neighbors(a, b) => {
      (first, second) = (try proposal.outline_of(a), try proposal.outline_of(b))
      if proposal.keeps(rule) { return :gap(gap_between(first, second)) }
      :gap(gap_rounded_up(first, second).round_up(10))
    }
    :opposite(a, b) => {
      (first, second) = ((try proposal.outline_of(a)).center, (try proposal.outline_of(b)).center)
      match (first.is_off_axis(), second.is_off_axis()) {
        (false, false) => :near_axis([a, b])
        (false, true) => :near_axis([a])
        (true, false) => :near_axis([b])
        (true, true) => :angle(180 - degrees_off(first, Point { x: -second.x, y: -second.y }))
      }
    }
    :at_rim(tag, side) => {
      outline = try proposal.outline_of(tag)
      if not outline.center.is_off_axis() { return :near_axis([tag]) }
      room = proposal.inner_radius()
      depth = if outline.reaches(room - proposal.design.limits.slack) {
        room - outline.reach()
      } else {
        (room - outline.reach_rounded_down()).round_up(10)
      }

      :rim(depth, degrees_off(outline.center, side.direction))
    }
  }
}

// How far two directions are from the same.
fn degrees_off(a: Point, b: Point) -> Int {
  angle = F64(a.x * b.y - a.y * b.x).abs().atan2(F64(a.x * b.x + a.y * b.y)).to_degrees()
  if are_aligned(a, b) { return angle.round().to_int_clamped(0, 180) }

  // The judge's limit is a hair under 5°, so rounding up isn't always enough.
  max(6, angle.ceil().to_int_clamped(0, 180))
}

// The wall between the parts that have these two indexes.
pub data Wall { first: Size, second: Size, thickness: Int }

// It's none unless there are two parts.
pub fn thinnest_wall(proposal: Proposal) -> Wall? {
  claim (result is none) == (proposal.centers.size < 2)
  claim if result is some(wall) {
    wall.first < wall.second < proposal.centers.size
      and wall == wall_between(proposal, wall.first, wall.second)
      and every b in 0..proposal.centers.size {
        every a in 0..b { wall.thickness <= wall_between(proposal, a, b).thickness }
      }
  }

  // The sheet never shows a wall that's thinner than the minimum.
  claim if result is some(wall) and proposal.accepted_diameter() is not none {
    wall.thickness >= proposal.design.limits.wall
  }

  var walls = List<Wall>()
  for second in 0..proposal.centers.size {
    invariant every b in 0..second {
      every a in 0..b { walls.has(wall_between(proposal, a, b)) }
    }

    spec before = walls
    for first in 0..second {
      invariant walls.starts_with(before)

      walls.push(wall_between(proposal, first, second))
    }
  }

  walls.min_by(wall => wall.thickness)
}

fn wall_between(proposal: Proposal, first: Size, second: Size) -> Wall {
  require first < second < proposal.centers.size

  Wall { first, second, thickness: gap_between(proposal.outline(first), proposal.outline(second)) }
}
