// Everything that a planner can do to a design. A change is a value, so the page can find out what
// one would cost before it's made.
import ./catalog { Family, Model }
import ./design { Design, Limits, Part, Rule, Side, max_parts }
import ./geometry { Point }

pub type Change =
  | add(Model)
  | remove(Text)
  | swap(Text, Model)
  | pin(Text, Point)
  | unpin(Text)
  | unpin_all
  | add_rule(Rule)
  | remove_rule(Rule)
  | set_limits(Limits)

// A change that makes no sense for this design leaves it as it is.
pub fn changed(design: Design, change: Change) -> Design {
  // A pin stays as it is, unless the change is about that pin or removes a feature.
  claim every index, part in design.parts {
    if not may_move(change, part.tag) {
      index < result.parts.size
        and result.parts[index].tag == part.tag
        and result.parts[index].pin == part.pin
    }
  }

  claim if change is :add(_) { result.builds_on(design) }

  var next = copy design
  match change {
    :add(model) => if can_add(design, model) { add(edit next, model) }
    :remove(tag) => remove(edit next, tag)
    :swap(tag, model) => next.swap_model(tag, model)
    :pin(tag, point) => next.set_pin(tag, point)
    :unpin(tag) => next.set_pin(tag, none)
    :unpin_all => next.unpin_all()
    :add_rule(rule) => if objection_to(design, rule) is none { next.rules.push(rule) }
    :remove_rule(rule) => next.rules.retain(other => other != rule)
    :set_limits(limits) => next.limits = limits
  }

  next
}

spec fn may_move(change: Change, tag: Str) -> Bool {
  match change {
    :pin(named, _) | :unpin(named) => named == tag
    :unpin_all | :remove(_) => true
    else => false
  }
}

// The design that comes of adding these models in turn.
pub fn design_of(models: [Model]) -> Design {
  var design = Design()
  for model in models { design = changed(design, :add(model)) }

  design
}

pub fn can_add(design: Design, model: Model) -> Bool {
  if model.family != :steering { return design.parts.size < max_parts }
  design.parts.size + 2 <= max_parts and not design.parts.any(part => part.model == model)
}

pub type Objection = missing_part | same_part | repeated

pub fn objection_to(design: Design, rule: Rule) -> Objection? {
  tags = rule.tags()
  if tags.any(tag => design.part(tag) is none) { return :missing_part }
  if tags is [a, b] and a == b { return :same_part }
  if design.rules.has(rule) or design.rules.has(rule.mirrored()) { return :repeated }
  none
}

// Adds a feature, along with the rules that it usually has.
fn add(edit design: Design, model: Model) {
  match model {
    :up_down => return add_wires(edit design, model, ("WU", :top), ("WD", :bottom))
    :left_right => return add_wires(edit design, model, ("WL", :left), ("WR", :right))
    else => {}
  }

  tag = free_tag(design, model.family)
  design.rules += usual_rules(design, tag, model.family)
  design.add_part(tag, model)
}

// Wires pull best from the rim, and the two of a pair have to pull against each other.
fn add_wires(edit design: Design, model: Model, first: (Str, Side), second: (Str, Side)) {
  design.add_part(first.0, model)
  design.add_part(second.0, model)
  design.rules.push(:opposite(first.0, second.0))
  design.rules.push(:at_rim(first.0, first.1))
  design.rules.push(:at_rim(second.0, second.1))
}

fn free_tag(design: Design, family: Family) -> Text {
  var number = 1
  while design.part("{family.letter}{number}") is not none { number += 1 }

  "{family.letter}{number}"
}

// The rules for a part that's about to be added. A jet goes beside the lens that has fewest, and a
// second light goes opposite the first, so that a tool casts no shadow.
fn usual_rules(design: Design, tag: Str, family: Family) -> List<Rule> {
  jets = design.parts_in(:jet)
  cameras = design.parts_in(:camera)
  match family {
    :jet => {
      camera = cameras.min_by(it => jets.count(jet => rinses(design, jet, it))) else return []
      [:neighbors(tag, camera.tag)]
    }
    :camera => {
      idle = jets.filter(jet => not cameras.any(camera => rinses(design, jet, camera)))
      idle.map(jet => Rule.neighbors(jet.tag, tag))
    }
    :light => if design.parts_in(:light) is [only] { [:opposite(only.tag, tag)] } else { [] }
    else => []
  }
}

fn rinses(design: Design, jet: Part, camera: Part) -> Bool {
  rule = Rule.neighbors(jet.tag, camera.tag)
  design.rules.has(rule) or design.rules.has(rule.mirrored())
}

// Removes the feature that this part belongs to.
fn remove(edit design: Design, tag: Str) {
  feature = design.feature_of(design.part(tag) else return)
  design.remove_parts(feature.tags)
}
