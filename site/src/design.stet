// A design is what the planner asks for: some parts, the rules between them, and the walls. Apart
// from its pins, it doesn't say where anything goes.
import json { Json }
import ./catalog { Family, Model, Own }
import ./geometry { Point }

// The search slows down quickly past this, and no real tip has nearly so many.
pub const max_parts = 24

// A tag, such as "C1", names the part in rules and on the drawing.
pub data Part { key tag: Text, model: Model, pin: Point? = none }

pub table Side | direction: Point {
  top          | Point { x: 0, y: 1000 }
  bottom       | Point { x: 0, y: -1000 }
  left         | Point { x: -1000, y: 0 }
  right        | Point { x: 1000, y: 0 }
}

pub type Rule = neighbors(Text, Text) | opposite(Text, Text) | at_rim(Text, Side)

pub const least_thickness = 50
pub const most_thickness = 1500

pub type Thickness = Int where least_thickness <= it <= most_thickness

// `wall` is the least gap between two parts, and `outer_wall` the least between a part and the
// outside. A neighbor, or a part at the rim, may be `slack` farther away than its wall needs.
pub data Limits { wall: Thickness = 200, outer_wall: Thickness = 400, slack: Thickness = 200 }

pub type Design {
  pub readonly parts: List<Part> = [],
  pub rules: List<Rule> = [],
  pub limits: Limits = Limits {},
}
  claim @parts.size <= max_parts
  // No two parts share a tag.
  // allow(slow-guard): The claim above keeps the list short.
  claim every later in 0..@parts.size {
    every earlier in 0..later { @parts[earlier].tag != @parts[later].tag }
  }

pub Design is Json

pub fn Rule.tags(self) -> List<Text> {
  match self {
    :neighbors(a, b) | :opposite(a, b) => [a, b]
    :at_rim(tag, _) => [tag]
  }
}

// The same rule, with its parts named the other way round.
pub fn Rule.reversed(self) -> Rule {
  match self {
    :neighbors(a, b) => :neighbors(b, a)
    :opposite(a, b) => :opposite(b, a)
    :at_rim(_, _) => self
  }
}

pub fn Design.new() -> Design { Design {} }

pub fn Design.add_part(edit self, tag: Str, model: Model) {
  require @parts.size < max_parts

  if @parts.any(part => part.tag == tag) { panic("another part has this tag") }
  @parts.push(Part { tag, model })
}

// Removes these parts, and every rule that names one of them.
pub fn Design.remove_parts(edit self, tags: [Text]) {
  claim @parts == (old @parts).filter(part => not tags.has(part.tag))
  claim @rules == (old @rules).filter(rule => not rule.tags().any(named => tags.has(named)))

  @parts.retain(part => not tags.has(part.tag))
  @rules.retain(rule => not rule.tags().any(named => tags.has(named)))
}

// The part keeps its tag, its pin and its rules, so it has to stay in its family.
pub fn Design.swap_model(edit self, tag: Str, model: Model) {
  index = @index_of(tag) else return
  if model.family() == @parts[index].model.family() and model.family() != :steering {
    @parts[index].model = model
  }
}

// Gives every part of one own model another, in the same family.
pub fn Design.revise(edit self, before: Own, after: Own) {
  if after.family != before.family { return }
  @parts = @parts.map(part => Part {
    ..part,
    model: if part.model == :own(before) { :own(after) } else { part.model },
  })
}

pub fn Design.set_pin(edit self, tag: Str, pin: Point?) {
  index = @index_of(tag) else return
  @parts[index].pin = pin
}

pub fn Design.unpin_all(edit self) { @parts = @parts.map(part => Part { ..part, pin: none }) }

// Whether this is `smaller` with nothing changed, but perhaps more parts and rules after its own.
pub fn Design.builds_on(self, smaller: Design) -> Bool {
  @parts.starts_with(smaller.parts)
    and @rules.starts_with(smaller.rules)
    and @limits == smaller.limits
}

// Whether this has the rule, with its parts named either way round.
pub fn Design.has_rule(self, rule: Rule) -> Bool { @rules.has(rule) or @rules.has(rule.reversed()) }

// Whether this has each of the other's parts, pins and rules, in any order.
pub fn Design.has_all_of(self, other: Design) -> Bool {
  other.parts.all(part => @parts.has(part)) and other.rules.all(rule => @has_rule(rule))
}

// Whether each of an earlier design's own parts is still here, with the same tag, name and sizes.
pub fn Design.has_own_parts_of(self, earlier: Design) -> Bool {
  earlier.parts.all(part => part.model is not :own(_) or @part(part.tag)?.model == part.model)
}

pub fn Design.index_of(self, tag: Str) -> Size? { @parts.find_where(part => part.tag == tag) }

pub fn Design.part(self, tag: Str) -> Part? { @parts.first_where(part => part.tag == tag) }

pub fn Design.parts_in(self, family: Family) -> List<Part> {
  @parts.filter(part => part.model.family() == family)
}

// A feature is what's added or removed in one go. That's one part, or a pair of steering wires.
pub data Feature { model: Model, tags: List<Text> } where tags.size > 0

// The features, in the order that they were added.
pub fn Design.features(self) -> List<Feature> {
  // Every part is in exactly one feature, so none is left out of the costs or counted twice.
  claim every part in @parts {
    any feature in result { feature.model == part.model and feature.tags.has(part.tag) }
  }

  claim every later in 0..result.size {
    every earlier in 0..later {
      every tag in result[earlier].tags { not result[later].tags.has(tag) }
    }
  }

  var features = List<Feature>()
  for part in @parts {
    invariant every known in features {
      any other in @parts { known == @feature_of(other) }
    }

    invariant every later in 0..features.size {
      every earlier in 0..later { features[earlier] != features[later] }
    }

    feature = @feature_of(part)
    if not features.has(feature) { features.push(feature) }
  }

  prove every a in @parts {
    every b in @parts { are_same_or_apart(@feature_of(a), @feature_of(b)) }
  } by {
    features_never_overlap(self, a, b)
  }

  features
}

spec fn are_same_or_apart(a: Feature, b: Feature) -> Bool {
  a == b or every tag in a.tags { not b.tags.has(tag) }
}

proof fn features_never_overlap(design: Design, a: Part, b: Part) {
  require design.parts.has(a) and design.parts.has(b)
  claim are_same_or_apart(design.feature_of(a), design.feature_of(b))
}

pub fn Design.feature_of(self, part: Part) -> Feature {
  if part.model.family() != :steering { return Feature { model: part.model, tags: [part.tag] } }
  wires = @parts.filter(other => other.model == part.model)
  Feature { model: part.model, tags: wires.map(wire => wire.tag) }
}
