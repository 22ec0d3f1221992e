// Figures that are read off a proposal, for people to check it by.
import ./design { Rule }
import ./geometry { Point, gap_between }
import ./layout { Proposal }
import ./units { mm }

// What a rule is about, as it measures in this proposal.
pub fn reading(proposal: Proposal, rule: Rule) -> Text? {
  match rule {
    :neighbors(a, b) =>
      "{mm(gap_between(try proposal.outline_of(a), try proposal.outline_of(b)))} mm apart"
    :opposite(a, b) => {
      (first, second) = (try proposal.outline_of(a), try proposal.outline_of(b))
      "{degrees_between(first.center, second.center)}° apart"
    }
    :at_rim(tag, side) => {
      outline = try proposal.outline_of(tag)
      "{mm(proposal.inner_radius() - outline.reach())} mm in, {degrees_between(outline.center, side.direction)}° off"
    }
  }
}

fn degrees_between(a: Point, b: Point) -> Text {
  F64(a.x * b.y - a.y * b.x).abs().atan2(F64(a.x * b.x + a.y * b.y)).to_degrees().to_fixed(0)
}

// The wall between the parts that have these two indexes.
pub data Wall { first: Size, second: Size, thickness: Int }

// It's none unless there are two parts.
pub fn thinnest_wall(proposal: Proposal) -> Wall? {
  var walls = List<Wall>()
  for second in 0..proposal.centers.size {
    for first in 0..second {
      thickness = gap_between(proposal.outline(first), proposal.outline(second))
      walls.push(Wall { first, second, thickness })
    }
  }

  walls.min_by(wall => wall.thickness)
}
