// The thinnest layout that's known for each design. A search's answer depends on where it starts,
// so a second search of one design can do worse than the first.
import ./catalog { Model }
import ./design { Design }
import ./layout { Layout, Proposal, accept }
import ./ranking { should_replace }

pub type Finds { thinnest: Map<Design, Layout> = Map() }
  claim every design, known in @thinnest { known.proposal.design == design }

pub fn Finds.new() -> Finds { Finds {} }

pub fn Finds.get(self, design: Design) -> read Layout? { @thinnest.get(design) }

pub spec fn Finds.knows_fit(self, design: Design, diameter: Int) -> Bool {
  @thinnest.get(design) is some(known) and known.diameter() <= diameter
}

pub spec fn Finds.knows_all_of(self, other: Finds) -> Bool {
  every design, known in other.thinnest { @knows_fit(design, known.diameter()) }
}

// A tie goes to the later tip, which is likelier to be arranged as the one on the screen is.
pub fn Finds.add(edit self, tip: Layout) {
  claim @knows_fit(tip.proposal.design, tip.diameter()) and @knows_all_of(old self)
  claim every other: Design {
    other == tip.proposal.design or @get(other) == (old self).get(other)
  }

  claim @get(tip.proposal.design) == tip or identical(self, old self)

  design = tip.proposal.design
  if @thinnest.get(design) is some(known)
      and not should_replace(known.diameter(), tip.diameter(), :tie_to_offered) {
    return
  }

  @thinnest[design] = tip
}

// Tries each of the models that's no wider in this part's place, and adds those that the judge
// accepts.
pub fn Finds.add_narrower(edit self, found: Proposal, tag: Str, wider: Model, models: [Model]) {
  claim @knows_all_of(old self)
  claim every other: Design {
    other.parts.size == found.design.parts.size or @get(other) == (old self).get(other)
  }

  // A layout of the found design itself that's at least as good stays as good, and no better.
  claim if (old self).get(found.design) is some(known)
      and (not found.is_sound() or known.diameter() <= found.diameter) {
    @get(found.design)?.diameter() == known.diameter()
  }

  claim every model in models {
    if model.width() <= wider.width() and found.with_model(tag, model).is_sound() {
      @knows_fit(found.with_model(tag, model).design, found.diameter)
    }
  }

  for model in models {
    if model.width() <= wider.width() and accept(found.with_model(tag, model)) is some(tip) {
      @add(tip)
    }
  }
}

// A thinner layout of the very same design.
pub fn Finds.thinner_than(self, tip: Layout) -> Layout? {
  claim (result is not none) == @knows_fit(tip.proposal.design, tip.diameter() - 1)
  claim if result is some(thinner) {
    thinner.proposal.design == tip.proposal.design and thinner.diameter() < tip.diameter()
  }

  known = try @thinnest.get(tip.proposal.design)
  if known.diameter() < tip.diameter() { known } else { none }
}

// A search's answer, unless a better one is known. The answer wins a tie, since it started from the
// arrangement that's on the screen.
pub fn Finds.best_of(self, found: Proposal) -> Proposal {
  claim result.design == found.design

  // A design that has fitted never gets a wider tip, or no fit found.
  claim every diameter: Int {
    if @knows_fit(found.design, diameter) { result.is_sound() and result.diameter <= diameter }
  }

  claim result == found
    or (result.is_sound() and (not found.is_sound() or result.diameter < found.diameter))

  known = @thinnest.get(found.design) else return found
  if should_replace(known.diameter(), found.accepted_diameter(), :tie_to_offered) { return found }
  known.proposal
}

// Just those for this design's first few parts.
pub fn Finds.leading_to(self, whole: Design) -> Finds {
  var fewer = Finds()
  for design, known in @thinnest {
    if whole.parts.starts_with(design.parts) { fewer.add(known) }
  }

  fewer
}
