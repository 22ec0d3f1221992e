// What would come of each change to a tip, according to the searches that have tried them.
import ./changes { Change }
import ./concept { Verdict }
import ./finds { Finds }
import ./layout { Layout, Proposal, accept }

// `verdicts` are for changes to `tip`. The finds outlast them, since Undo or another change can
// bring a design back in a wider tip.
pub type Quotes {
  tip: Layout? = none,
  verdicts: Map<Change, Verdict> = Map(),
  pub readonly finds: Finds = Finds(),
}
  claim every change, verdict in @verdicts {
    if change is :add(_) and verdict is :fits(diameter) and @tip is some(tip) {
      @finds.knows_fit(tip.proposal.design, diameter)
    }
  }

pub fn Quotes.new() -> Quotes {
  claim every tip: Layout {
    every change: Change { result.quote(tip, change) is :searching }
  }

  Quotes {}
}

pub fn Quotes.has_tried(self, tip: Layout, change: Change) -> Bool {
  @tip == tip and @verdicts.has(change)
}

// Takes the answer of the search that tried this change.
pub fn Quotes.record(edit self, tip: Layout, change: Change, found: Proposal) {
  require change is not :add(_) or found.design.builds_on(tip.proposal.design)

  // A tube that holds one more feature is known to hold the tip's own parts.
  claim if change is :add(_) and found.accepted_diameter() is some(diameter) {
    @finds.knows_fit(tip.proposal.design, diameter)
  }

  // One that holds a wider part is known to hold a narrower one in its place, if the rules allow.
  claim if change is :swap(tag, wider) and found.is_sound() {
    every model in wider.family.models() {
      if model.width <= wider.width and found.with_model(tag, model).is_sound() {
        @finds.knows_fit(found.with_model(tag, model).design, found.diameter)
      }
    }
  }

  // A price that's in never gets wider or loses its fit, whatever a later search answers.
  claim if @finds.thinner_than(tip) is none and (old self).quote(tip, change) is :fits(earlier) {
    @quote(tip, change) is :fits(later) and later <= earlier
  }

  // The answer is remembered, so a click or a later tip can have it.
  claim if found.is_sound() { @finds.knows_fit(found.design, found.diameter) }

  // No such find is ever forgotten.
  claim @finds.knows_all_of(old @finds)

  // Unless the tip has been beaten, the quote is the search's answer.
  claim if @finds.thinner_than(tip) is none {
    match @quote(tip, change) {
      :fits(diameter) => found.accepted_diameter() == diameter
      :no_fit_found => found.accepted_diameter() is none
      :searching => false
    }
  }

  // It's no answer for any other change or tip, so one miss can't make another read no fit found.
  claim every other_tip: Layout {
    every other: Change {
      (other_tip == tip and other == change)
        or @quote(other_tip, other) is :searching
        or @quote(other_tip, other) == (old self).quote(other_tip, other)
    }
  }

  if @tip != tip { (@tip, @verdicts) = (tip, Map()) }
  fitted = accept(found) else {
    @verdicts[change] = :no_fit_found
    return
  }

  @verdicts[change] = :fits(fitted.diameter())

  // Parts that fit with one more feature also fit without it.
  if change is :add(_) { @finds.add(fitted.with_parts_of(tip)) }
  if change is :swap(tag, wider) { @finds.add_narrower(found, tag, wider) }
}

// Takes a tip that the page has shown. It may be better than another tip's quote for it.
pub fn Quotes.remember(edit self, shown: Layout) {
  claim @finds.knows_fit(shown.proposal.design, shown.diameter())
  claim @finds.knows_all_of(old @finds)
  claim every tip: Layout {
    every change: Change {
      @quote(tip, change) is :searching or @quote(tip, change) == (old self).quote(tip, change)
    }
  }

  if @tip != shown { (@tip, @verdicts) = (shown, Map()) }
  @finds.add(shown)
}

// A tip that has been beaten is about to be replaced, so nothing is quoted for it.
pub fn Quotes.quote(self, tip: Layout, change: Change) -> Verdict {
  // Adding a part is never priced below zero.
  claim if change is :add(_) and result is :fits(diameter) { diameter >= tip.diameter() }

  // No price is in while the same parts are known to fit in a thinner tube.
  claim if @finds.knows_fit(tip.proposal.design, tip.diameter() - 1) { result is :searching }

  if @tip != tip or @finds.thinner_than(tip) is not none { return :searching }
  @verdicts.get(change) else :searching
}
