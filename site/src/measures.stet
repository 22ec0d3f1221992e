// Figures that are read off a proposal, for people to check it by.
import ./design { Rule }
import ./geometry { Point, gap_between }
import ./layout { Proposal }
import ./units { mm }

// What a rule is about, as it measures in this proposal.
pub fn reading(proposal: Proposal, rule: Rule) -> Text? {
  match rule {
    :neighbors(a, b) =>
      "{mm(gap_between(try proposal.outline_of(a), try proposal.outline_of(b)))} mm apart"
    :opposite(a, b) => {
      (first, second) = (try proposal.outline_of(a), try proposal.outline_of(b))
      "{degrees_between(first.center, second.center)}° apart"
    }
    :at_rim(tag, side) => {
      outline = try proposal.outline_of(tag)
      "{mm(proposal.inner_radius() - outline.reach())} mm in, {degrees_between(outline.center, side.direction)}° off"
    }
  }
}

fn degrees_between(a: Point, b: Point) -> Text {
  F64(a.x * b.y - a.y * b.x).abs().atan2(F64(a.x * b.x + a.y * b.y)).to_degrees().to_fixed(0)
}

// The wall between the parts that have these two indexes.
pub data Wall { first: Size, second: Size, thickness: Int }

// It's none unless there are two parts.
pub fn thinnest_wall(proposal: Proposal) -> Wall? {
  claim (result is none) == (proposal.centers.size < 2)
  claim if result is some(wall) {
    wall.first < wall.second < proposal.centers.size
      and wall == wall_between(proposal, wall.first, wall.second)
      and every b in 0..proposal.centers.size {
        every a in 0..b { wall.thickness <= wall_between(proposal, a, b).thickness }
      }
  }

  // The sheet never shows a wall that's thinner than the minimum.
  claim if result is some(wall) and proposal.accepted_diameter() is not none {
    wall.thickness >= proposal.design.limits.wall
  }

  var walls = List<Wall>()
  for second in 0..proposal.centers.size {
    invariant every b in 0..second {
      every a in 0..b { walls.has(wall_between(proposal, a, b)) }
    }

    spec before = walls
    for first in 0..second {
      invariant walls.starts_with(before)

      walls.push(wall_between(proposal, first, second))
    }
  }

  walls.min_by(wall => wall.thickness)
}

fn wall_between(proposal: Proposal, first: Size, second: Size) -> Wall {
  require first < second < proposal.centers.size

  Wall { first, second, thickness: gap_between(proposal.outline(first), proposal.outline(second)) }
}
