// What would come of each change to a tip, according to the searches that have tried them.
import ./changes { Change }
import ./concept { Verdict }
import ./design { Design }
import ./layout { Layout, Proposal, accept }

// `verdicts` are for changes to `tip`. Parts that fit with one more feature also fit without it,
// and `thinnest` has the best layout that each design has been given that way. It outlasts the
// verdicts, since Undo or a removal can bring a design back in a wider tip.
pub type Quotes {
  tip: Layout? = none,
  verdicts: Map<Change, Verdict> = Map(),
  thinnest: Map<Design, Layout> = Map(),
}
  claim every design, known in @thinnest { known.proposal.design == design }
  claim every change, verdict in @verdicts {
    if change is :add(_) and verdict is :fits(diameter) and @tip is some(tip) {
      @thinnest.get(tip.proposal.design) is some(known) and known.diameter() <= diameter
    }
  }

pub fn Quotes.new() -> Quotes {
  claim every tip: Layout {
    every change: Change { result.quote(tip, change) is :searching }
  }

  Quotes {}
}

pub fn Quotes.has_tried(self, tip: Layout, change: Change) -> Bool {
  @tip == tip and @verdicts.has(change)
}

// Takes the answer of the search that tried this change.
pub fn Quotes.record(edit self, tip: Layout, change: Change, found: Proposal) {
  require change is not :add(_) or found.design.builds_on(tip.proposal.design)

  // A tube that holds one more feature is known to hold the tip's own parts.
  claim if change is :add(_) and found.accepted_diameter() is some(diameter) {
    @knows_fit(tip.proposal.design, diameter)
  }

  // No such find is ever forgotten.
  claim every design, known in old @thinnest { @knows_fit(design, known.diameter()) }

  // Unless the tip has been beaten, the quote is the search's answer.
  claim if @thinner_than(tip) is none {
    match @quote(tip, change) {
      :fits(diameter) => found.accepted_diameter() == diameter
      :no_fit_found => found.accepted_diameter() is none
      :searching => false
    }
  }

  // It's no answer for any other change or tip, so one miss can't make another read no fit found.
  claim every other_tip: Layout {
    every other: Change {
      (other_tip == tip and other == change)
        or @quote(other_tip, other) is :searching
        or @quote(other_tip, other) == (old self).quote(other_tip, other)
    }
  }

  if @tip != tip { (@tip, @verdicts) = (tip, Map()) }
  fitted = accept(found) else {
    @verdicts[change] = :no_fit_found
    return
  }

  @verdicts[change] = :fits(fitted.diameter())
  if change is not :add(_) { return }

  design = tip.proposal.design
  if @thinnest.get(design) is some(known) and known.diameter() <= fitted.diameter() { return }
  @thinnest[design] = fitted.with_parts_of(tip)
}

spec fn Quotes.knows_fit(self, design: Design, diameter: Int) -> Bool {
  @thinnest.get(design) is some(known) and known.diameter() <= diameter
}

// A thinner layout of the very same design, if pricing has turned one up.
pub fn Quotes.thinner_than(self, tip: Layout) -> Layout? {
  claim (result is not none) == @knows_fit(tip.proposal.design, tip.diameter() - 1)
  claim if result is some(thinner) {
    thinner.proposal.design == tip.proposal.design and thinner.diameter() < tip.diameter()
  }

  known = try @thinnest.get(tip.proposal.design)
  if known.diameter() < tip.diameter() { known } else { none }
}

// A tip that has been beaten is about to be replaced, so nothing is quoted for it.
pub fn Quotes.quote(self, tip: Layout, change: Change) -> Verdict {
  // Adding a part is never priced below zero.
  claim if change is :add(_) and result is :fits(diameter) { diameter >= tip.diameter() }

  // No price is in while the same parts are known to fit in a thinner tube.
  claim if @knows_fit(tip.proposal.design, tip.diameter() - 1) { result is :searching }

  if @tip != tip or @thinner_than(tip) is not none { return :searching }
  @verdicts.get(change) else :searching
}
