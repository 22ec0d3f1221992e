// The judge. Anything may make a Proposal, but only `accept` makes a Layout, and the page gives a
// diameter only for one of those.
import json { Json }
import ./catalog { Model }
import ./changes { changed }
import ./design { Design, Part, Rule }
import ./geometry { Length, Outline, Point, are_aligned, are_apart, are_opposite, are_within }
import ./points { covers, distance_squared }

// A place for each part of a design, in a tube of some diameter. It may break any rule.
pub data Proposal { design: Design, centers: List<Point>, diameter: Length }
  where centers.size == design.parts.size

pub Proposal is Json

pub data Placed { part: Part, center: Point }

pub type Fault = thin_wall(Text, Text) | thin_outer_wall(Text) | off_pin(Text) | broken(Rule)

// The parts that are at fault.
pub fn Fault.tags(self) -> List<Text> {
  match self {
    :thin_wall(a, b) => [a, b]
    :thin_outer_wall(tag) | :off_pin(tag) => [tag]
    :broken(rule) => rule.tags()
  }
}

pub type Layout { pub readonly proposal: Proposal }
  claim @proposal.is_sound()

pub spec fn Proposal.is_sound(self) -> Bool {
  @has_sound_walls() and @has_sound_places() and every rule in @design.rules { @keeps(rule) }
}

pub spec fn Proposal.has_sound_walls(self) -> Bool {
  every later in 0..@centers.size {
    every earlier in 0..later { @has_wall(earlier, later) }
  }
}

spec fn Proposal.has_sound_places(self) -> Bool {
  every index in 0..@centers.size { @has_outer_wall(index) and @keeps_pin(index) }
}

pub fn accept(proposal: Proposal) -> Layout? {
  claim (result is not none) == proposal.is_sound()
  claim if result is some(layout) { layout.proposal == proposal }

  if proposal.faults().is_empty() { Layout { proposal } } else { none }
}

// The diameter, if the proposal is accepted.
pub fn Proposal.accepted_diameter(self) -> Length? {
  claim if @is_sound() { result == @diameter } else { result is none }

  accept(self)?.diameter()
}

// Where a search starts if there's nothing to start from.
pub fn Proposal.blank() -> Proposal { Proposal { design: Design(), centers: [], diameter: 0 } }

// The same places and tube, with this part swapped for another of its family.
pub fn Proposal.with_model(self, tag: Str, model: Model) -> Proposal {
  var design = copy @design
  design.swap_model(tag, model)
  Proposal { ..self, design }
}

pub fn Layout.diameter(self) -> Length { @proposal.diameter }

// The same tube with only the parts that `fewer` has, each where it was.
pub fn Layout.with_parts_of(self, fewer: Layout) -> Layout {
  require @proposal.design.builds_on(fewer.proposal.design)

  claim result.proposal.design == fewer.proposal.design and result.diameter() == @diameter()

  design = fewer.proposal.design
  centers = @proposal.centers[..design.parts.size]
  Layout { proposal: Proposal { design, centers, diameter: @diameter() } }
}

// The same tube without this part's feature. That never breaks a wall, a pin or a rule.
pub fn Layout.without(self, tag: Str) -> Layout {
  claim result.proposal.design == changed(@proposal.design, :remove(tag))
  claim result.diameter() == @diameter()
  claim never panics

  design = changed(@proposal.design, :remove(tag))
  centers = design.parts.map(part => @proposal.center_of(part))
  fewer = Proposal { design, centers, diameter: @diameter() }
  proof stays_sound(@proposal, fewer)
  Layout { proposal: fewer }
}

fn Proposal.center_of(self, part: Part) -> Point {
  require @design.parts.has(part)

  @centers[@design.index_of(part.tag) else panic("the part isn't in the design")]
}

proof fn stays_sound(whole: Proposal, fewer: Proposal) {
  require whole.is_sound() and fewer.diameter == whole.diameter
  require fewer.design.limits == whole.design.limits
  require every index, part in fewer.design.parts {
    whole.design.parts.has(part) and fewer.centers[index] == whole.center_of(part)
  }

  require every rule in fewer.design.rules {
    whole.design.rules.has(rule) and every tag in rule.tags() {
      whole.design.index_of(tag) is none or fewer.design.index_of(tag) is not none
    }
  }

  claim fewer.is_sound()

  prove fewer.has_sound_walls()
  prove fewer.has_sound_places()
  prove every tag: Text {
    fewer.design.index_of(tag) is none or fewer.outline_of(tag) == whole.outline_of(tag)
  }
}

// Every chosen part exactly once, with its place.
pub fn Proposal.placed(self) -> List<Placed> {
  claim result.size == @design.parts.size
  claim every index, part in @design.parts {
    result[index] == Placed { part, center: @centers[index] }
  }

  List.filled_by(@centers.size, index => Placed {
    part: @design.parts[index],
    center: @centers[index],
  })
}

pub fn Proposal.outline(self, index: Size) -> Outline {
  require index < @centers.size

  // The judge and its proofs both see a part through this, so it has to be the right one.
  claim result.shape == @design.parts[index].model.shape() and result.center == @centers[index]

  Outline { shape: @design.parts[index].model.shape(), center: @centers[index] }
}

pub fn Proposal.outline_of(self, tag: Str) -> Outline? { @outline(try @design.index_of(tag)) }

// The radius of the room that the outer wall leaves.
pub fn Proposal.inner_radius(self) -> Int { @diameter / 2 - @design.limits.outer_wall }

pub fn Proposal.faults(self) -> List<Fault> {
  claim result.is_empty() == @is_sound()

  @wall_faults() + @place_faults() + @rule_faults()
}

fn Proposal.wall_faults(self) -> List<Fault> {
  claim result.is_empty() == @has_sound_walls()

  var faults = List<Fault>()
  for later, part in @design.parts {
    for earlier in 0..later {
      if not @has_wall(earlier, later) {
        faults.push(:thin_wall(@design.parts[earlier].tag, part.tag))
      }
    }
  }

  faults
}

fn Proposal.place_faults(self) -> List<Fault> {
  claim result.is_empty() == @has_sound_places()

  var faults = List<Fault>()
  for index, part in @design.parts {
    if not @has_outer_wall(index) { faults.push(:thin_outer_wall(part.tag)) }
    if not @keeps_pin(index) { faults.push(:off_pin(part.tag)) }
  }

  faults
}

fn Proposal.rule_faults(self) -> List<Fault> {
  claim result.is_empty() == every rule in @design.rules { @keeps(rule) }

  @design.rules.filter(rule => not @keeps(rule)).map(rule => Fault.broken(rule))
}

fn Proposal.has_wall(self, a: Size, b: Size) -> Bool {
  require a < @centers.size and b < @centers.size

  are_apart(@outline(a), @outline(b), @design.limits.wall)
}

pub fn Proposal.has_outer_wall(self, index: Size) -> Bool {
  require index < @centers.size

  @outline(index).is_inside(@inner_radius())
}

fn Proposal.keeps_pin(self, index: Size) -> Bool {
  require index < @centers.size

  pin = @design.parts[index].pin else return true
  pin == @centers[index]
}

// A rule that names a part which isn't there counts as broken.
pub fn Proposal.keeps(self, rule: Rule) -> Bool {
  limits = @design.limits
  match rule {
    :neighbors(a, b) => {
      (some(first), some(second)) = (@outline_of(a), @outline_of(b)) else return false
      are_within(first, second, limits.wall + limits.slack)
    }
    :opposite(a, b) => {
      (some(first), some(second)) = (@outline_of(a), @outline_of(b)) else return false
      are_opposite(first.center, second.center)
    }
    :at_rim(tag, side) => {
      outline = @outline_of(tag) else return false
      are_aligned(outline.center, side.direction)
        and outline.reaches(@inner_radius() - limits.slack)
    }
  }
}

// What a planner can rely on in any Layout, stated without the formulas that judge one.

pub proof fn parts_keep_their_distance(layout: Layout, a: Size, b: Size, p: Point, q: Point) {
  require a != b and a < layout.proposal.centers.size and b < layout.proposal.centers.size
  require covers(layout.proposal.outline(a), p) and covers(layout.proposal.outline(b), q)

  spec wall = layout.proposal.design.limits.wall
  claim distance_squared(p, q) >= wall * wall

  (first, second) = (layout.proposal.outline(a), layout.proposal.outline(b))
  if a < b {
    // The judge compares each pair once, with the earlier part first.
    points.points_are_apart(first, second, wall, p, q)
  } else {
    points.points_are_apart(second, first, wall, q, p)
  }
}

pub proof fn nothing_enters_the_outer_wall(layout: Layout, index: Size, p: Point) {
  require index < layout.proposal.centers.size and covers(layout.proposal.outline(index), p)

  spec room = layout.diameter() / 2 - layout.proposal.design.limits.outer_wall
  claim room >= 0 and p.x * p.x + p.y * p.y <= room * room

  points.points_are_inside(layout.proposal.outline(index), room, p)
}

pub proof fn pinned_parts_stay_put(layout: Layout) {
  claim every placed in layout.proposal.placed() {
    placed.part.pin is none or placed.part.pin == placed.center
  }
}
