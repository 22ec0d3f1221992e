// Everything that a planner can do to a design. A change is a value, so the page can find out what
// one would cost before it's made.
import ./catalog { Family, Model, Own }
import ./design { Design, Limits, Part, Rule, Side, max_parts }
import ./geometry { Point }

pub type Change =
  | add(Model)
  | remove(Text)
  | swap(Text, Model)
  | revise(before: Own, after: Own)
  | pin(Text, Point)
  | unpin(Text)
  | unpin_all
  | add_rule(Rule)
  | remove_rule(Rule)
  | set_limits(Limits)

// A change that makes no sense for this design leaves it as it is.
pub fn changed(design: Design, change: Change) -> Design {
  // A pin lands where it's put, and no other part gains, loses or moves a pin.
  claim if change is not :remove(_) {
    every index, part in design.parts {
      index < result.parts.size and result.parts[index] == part_after(change, part)
    }
  }

  // A removal takes its own feature, and leaves the other parts as they were, pins and all.
  claim if change is :remove(tag) {
    result.parts == design.parts.filter(part => not goes_with(design, tag, part))
  }

  // An addition brings one loose part of that model, or two for wires. Nothing else brings any.
  claim match change {
    :add(model) => result.builds_on(design)
      and result.parts.size == design.parts.size + count_added(design, model)
      and every part in result.parts[design.parts.size..] {
        part.model == model and part.pin is none
      }
    :remove(_) => true
    else => result.parts.size == design.parts.size
  }

  // A rule comes or goes only if that's asked for, or along with a part that it names.
  claim match change {
    :add(_) => every rule in result.rules[design.rules.size..] {
      names_any(rule, result.parts[design.parts.size..])
    }
    :remove(tag) => result.rules == design.rules.filter(
      rule => not names_any(rule, design.parts.filter(part => goes_with(design, tag, part)))
    )
    :add_rule(rule) if objection_to(design, rule) is none => result.rules == design.rules + [rule]
    :remove_rule(rule) => result.rules == design.rules.filter(other => other != rule)
    else => result.rules == design.rules
  }

  claim result.limits == if change is :set_limits(limits) { limits } else { design.limits }

  var next = copy design
  match change {
    :add(model) => if can_add(design, model) { add(edit next, model) }
    :remove(tag) => remove(edit next, tag)
    :swap(tag, model) => next.swap_model(tag, model)
    :revise(before, after) => next.revise(before, after)
    :pin(tag, point) => next.set_pin(tag, point)
    :unpin(tag) => next.set_pin(tag, none)
    :unpin_all => next.unpin_all()
    :add_rule(rule) => if objection_to(design, rule) is none { next.rules.push(rule) }
    :remove_rule(rule) => next.rules.retain(other => other != rule)
    :set_limits(limits) => next.limits = limits
  }

  next
}

spec fn part_after(change: Change, part: Part) -> Part {
  family = part.model.family()
  match change {
    :pin(tag, point) if tag == part.tag => Part { ..part, pin: point }
    :unpin(tag) if tag == part.tag => Part { ..part, pin: none }
    :unpin_all => Part { ..part, pin: none }
    :swap(tag, model)
      if tag == part.tag and model.family() == family and family != :steering => Part {
        ..part,
        model,
      }
    :revise(before, after) if part.model == :own(before) and after.family == family => Part {
      ..part,
      model: :own(after),
    }
    else => part
  }
}

// Whether this is the part that has the tag, or the other wire of its pair.
spec fn goes_with(design: Design, tag: Str, part: Part) -> Bool {
  part.tag == tag
    or (part.model.family() == :steering
      and design.parts.any(named => named.tag == tag and named.model == part.model))
}

spec fn names_any(rule: Rule, parts: [Part]) -> Bool {
  match rule {
    :neighbors(a, b) | :opposite(a, b) => has_tag(parts, a) or has_tag(parts, b)
    :at_rim(tag, _) => has_tag(parts, tag)
  }
}

spec fn has_tag(parts: [Part], tag: Str) -> Bool { parts.any(part => part.tag == tag) }

spec fn count_added(design: Design, model: Model) -> Int {
  is_pair = model.family() == :steering
  count = if is_pair { 2 } else { 1 }
  is_repeat = is_pair and design.parts.any(part => part.model == model)
  if is_repeat or design.parts.size + count > max_parts { 0 } else { count }
}

// The design that comes of adding these models in turn.
pub fn design_of(models: [Model]) -> Design {
  var design = Design()
  for model in models { design = changed(design, :add(model)) }

  design
}

pub fn can_add(design: Design, model: Model) -> Bool {
  if model.family() != :steering { return design.parts.size < max_parts }
  design.parts.size + 2 <= max_parts and not design.parts.any(part => part.model == model)
}

pub type Objection = missing_part | same_part | repeated

pub fn objection_to(design: Design, rule: Rule) -> Objection? {
  // A rule is taken exactly when it's new, and names different parts that are there.
  claim (result is none)
    == (not design.rules.has(rule) and match rule {
      :neighbors(a, b) => are_two_parts(design, a, b) and not design.rules.has(:neighbors(b, a))
      :opposite(a, b) => are_two_parts(design, a, b) and not design.rules.has(:opposite(b, a))
      :at_rim(tag, _) => has_tag(design.parts, tag)
    })

  tags = rule.tags()
  if tags.any(tag => design.part(tag) is none) { return :missing_part }
  if tags is [a, b] and a == b { return :same_part }
  if design.has_rule(rule) { return :repeated }
  none
}

spec fn are_two_parts(design: Design, a: Str, b: Str) -> Bool {
  a != b and has_tag(design.parts, a) and has_tag(design.parts, b)
}

// Adds a feature, along with the rules that it usually has.
fn add(edit design: Design, model: Model) {
  match model {
    :up_down => return add_wires(edit design, model, ("WU", :top), ("WD", :bottom))
    :left_right => return add_wires(edit design, model, ("WL", :left), ("WR", :right))
    else => {}
  }

  tag = free_tag(design, model.family())
  design.rules += usual_rules(design, tag, model.family())
  design.add_part(tag, model)
}

// Wires pull best from the rim, and the two of a pair have to pull against each other.
fn add_wires(edit design: Design, model: Model, first: (Str, Side), second: (Str, Side)) {
  design.add_part(first.0, model)
  design.add_part(second.0, model)
  design.rules.push(:opposite(first.0, second.0))
  design.rules.push(:at_rim(first.0, first.1))
  design.rules.push(:at_rim(second.0, second.1))
}

fn free_tag(design: Design, family: Family) -> Text {
  var number = 1
  while design.part("{family.letter}{number}") is not none { number += 1 }

  "{family.letter}{number}"
}

// The rules for a part that's about to be added. A jet goes beside the lens that has fewest, and a
// second light goes opposite the first, so that a tool casts no shadow.
fn usual_rules(design: Design, tag: Str, family: Family) -> List<Rule> {
  jets = design.parts_in(:jet)
  cameras = design.parts_in(:camera)
  match family {
    :jet => {
      camera = cameras.min_by(it => jets.count(jet => rinses(design, jet, it))) else return []
      [:neighbors(tag, camera.tag)]
    }
    :camera => untied_jets(design).map(jet => Rule.neighbors(jet.tag, tag))
    :light => if design.parts_in(:light) is [only] { [:opposite(only.tag, tag)] } else { [] }
    else => []
  }
}

// The jets that have no next-to rule with any camera.
pub fn untied_jets(design: Design) -> List<Part> {
  claim every jet: Part {
    result.has(jet)
      == (design.parts.has(jet) and jet.model.family() == :jet and not is_tied(design, jet))
  }

  cameras = design.parts_in(:camera)
  design.parts_in(:jet).filter(jet => not cameras.any(camera => rinses(design, jet, camera)))
}

spec fn is_tied(design: Design, jet: Part) -> Bool {
  any lens in design.parts {
    lens.model.family() == :camera and any rule in design.rules {
      rule is :neighbors(a, b)
        and ((a == jet.tag and b == lens.tag) or (a == lens.tag and b == jet.tag))
    }
  }
}

fn rinses(design: Design, jet: Part, camera: Part) -> Bool {
  design.has_rule(:neighbors(jet.tag, camera.tag))
}

// Removes the feature that this part belongs to.
fn remove(edit design: Design, tag: Str) {
  spec before = old design
  spec gone = before.parts.filter(part => goes_with(before, tag, part))
  claim design.parts == before.parts.filter(part => not goes_with(before, tag, part))
  claim design.rules == before.rules.filter(rule => not names_any(rule, gone))

  feature = design.feature_of(design.part(tag) else return)
  prove every part in design.parts { feature.tags.has(part.tag) == goes_with(design, tag, part) }
  prove every named in feature.tags { has_tag(gone, named) }
  prove every rule in design.rules {
    rule.tags().any(named => feature.tags.has(named)) == names_any(rule, gone)
  }

  design.remove_parts(feature.tags)
}
