// A design is what the planner asks for: some parts, the rules between them, and the walls. Apart
// from its pins, it doesn't say where anything goes.
import json { Json }
import ./catalog { Family, Model }
import ./geometry { Point }

// The search slows down quickly past this, and no real tip has nearly so many.
pub const max_parts = 24

// A tag, such as "C1", names the part in rules and on the drawing.
pub data Part { key tag: Text, model: Model, pin: Point? = none }

pub table Side | direction: Point {
  top          | Point { x: 0, y: 1000 }
  bottom       | Point { x: 0, y: -1000 }
  left         | Point { x: -1000, y: 0 }
  right        | Point { x: 1000, y: 0 }
}

pub type Rule = neighbors(Text, Text) | opposite(Text, Text) | at_rim(Text, Side)

pub type Thickness = Int where 50 <= it <= 1500

// `wall` is the least gap between two parts, and `outer_wall` the least between a part and the
// outside. A neighbor, or a part at the rim, may be `slack` farther away than its wall needs.
pub data Limits { wall: Thickness = 200, outer_wall: Thickness = 400, slack: Thickness = 200 }

pub data Design { parts: List<Part> = [], rules: List<Rule> = [], limits: Limits = Limits {} }

pub Design is Json

pub fn Rule.tags(self) -> List<Text> {
  match self {
    :neighbors(a, b) | :opposite(a, b) => [a, b]
    :at_rim(tag, _) => [tag]
  }
}

pub fn Design.index_of(self, tag: Str) -> Size? { @parts.find_where(part => part.tag == tag) }

pub fn Design.part(self, tag: Str) -> Part? { @parts.first_where(part => part.tag == tag) }

pub fn Design.parts_in(self, family: Family) -> List<Part> {
  @parts.filter(part => part.model.family == family)
}
