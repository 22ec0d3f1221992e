// What would come of each change to a tip, according to the searches that have tried them.
import ./catalog { Model }
import ./changes { Change }
import ./concept { Verdict }
import ./design { Design }
import ./finds { Finds }
import ./layout { Layout, Proposal, accept }

// `tried` has changes to `tip`, with the design that each makes. A change's quote is the thinnest
// find for that design. The finds outlast the tip, since it may get thinner, or a design may come
// back.
pub type Quotes {
  tip: Layout? = none,
  tried: Map<Change, Design> = Map(),
  pub readonly finds: Finds = Finds(),
}
  claim every change, altered in @tried {
    if change is :add(_) and @tip is some(tip) {
      altered.parts.size > tip.proposal.design.parts.size
        and if @finds.get(altered) is some(larger) {
          @finds.knows_fit(tip.proposal.design, larger.diameter())
        }
    }
  }

pub fn Quotes.new() -> Quotes {
  claim every tip: Layout {
    every change: Change { result.quote(tip, change) is :searching }
  }

  Quotes {}
}

pub fn Quotes.has_tried(self, tip: Layout, change: Change) -> Bool {
  @tip == tip and @tried.has(change)
}

spec fn is_no_worse(after: Verdict, before: Verdict) -> Bool {
  match before {
    :searching => true
    :no_fit_found => after is not :searching
    :fits(earlier) => after is :fits(later) and later <= earlier
  }
}

// Takes the answer of a search that tried this change, whether or not another has. `models` has
// those that a swap is compared with.
pub fn Quotes.record(edit self, tip: Layout, change: Change, found: Proposal, models: [Model]) {
  require if change is :add(_) {
    found.design.builds_on(tip.proposal.design)
      and found.design.parts.size > tip.proposal.design.parts.size
  } else {
    found.design.parts.size <= tip.proposal.design.parts.size
  }

  require not @has_tried(tip, change) or @tried.get(change) == found.design

  // A tube that holds one more feature is known to hold the tip's own parts.
  claim if change is :add(_) and found.accepted_diameter() is some(diameter) {
    @finds.knows_fit(tip.proposal.design, diameter)
  }

  // One that holds a wider part is known to hold a narrower one in its place, if the rules allow.
  claim if change is :swap(tag, wider) and found.is_sound() {
    every model in models {
      if model.width() <= wider.width() and found.with_model(tag, model).is_sound() {
        @finds.knows_fit(found.with_model(tag, model).design, found.diameter)
      }
    }
  }

  // The answer is remembered, and no find is ever forgotten.
  claim if found.is_sound() { @finds.knows_fit(found.design, found.diameter) }
  claim @finds.knows_all_of(old @finds)

  // Unless the tip has been beaten, the quote is the best of the search's answer and whatever was
  // known of that design, even from another tip.
  claim if @finds.thinner_than(tip) is none {
    match @quote(tip, change) {
      :fits(diameter) => (old @finds).best_of(found).accepted_diameter() == diameter
      :no_fit_found => (old @finds).best_of(found).accepted_diameter() is none
      :searching => false
    }
  }

  // Until then, no quote for this tip gets wider, loses its fit or is withdrawn.
  claim if @finds.thinner_than(tip) is none {
    every any_change: Change {
      is_no_worse(@quote(tip, any_change), (old self).quote(tip, any_change))
    }
  }

  // It's no first answer for any other change or tip, so one miss can't make another read no fit
  // found.
  claim every other_tip: Layout {
    every other: Change {
      (other_tip == tip and other == change)
        or @quote(other_tip, other) is :searching
        or (other_tip == tip and (old self).quote(tip, other) is not :searching)
    }
  }

  if @tip != tip { (@tip, @tried) = (tip, Map()) }
  if accept(@finds.best_of(found)) is some(fitted) {
    @finds.add(fitted)

    // Parts that fit with one more feature also fit without it.
    if change is :add(_) { @finds.add(fitted.with_parts_of(tip)) }
    if change is :swap(tag, wider) { @finds.add_narrower(found, tag, wider, models) }
  }

  @tried[change] = found.design
}

// A model that's new to the catalog has missed what was found for the wider ones, so this tries
// each model in every wider one's place. If nothing has been tried for this tip, `record` will do
// that.
pub fn Quotes.pass_down(edit self, tip: Layout, tag: Str, models: [Model]) {
  claim @finds.knows_all_of(old @finds)
  claim @tip == old @tip and @tried == old @tried
  claim if @tip == tip {
    every wider in models { has_passed_down(old @finds, @finds, tip, tag, wider, models) }
  }

  if @tip != tip { return }
  layouts = models.map(model => copy @finds.get(tip.proposal.with_model(tag, model).design))
  for index, wider in models {
    invariant @finds.knows_all_of(old @finds)
    invariant every done in models[..index] {
      has_passed_down(old @finds, @finds, tip, tag, done, models)
    }

    if layouts[index] is some(known) { @finds.add_narrower(known.proposal, tag, wider, models) }
  }
}

spec fn has_passed_down(
  before: Finds,
  after: Finds,
  tip: Layout,
  tag: Str,
  wider: Model,
  models: [Model],
) -> Bool {
  if before.get(tip.proposal.with_model(tag, wider).design) is some(known) {
    every model in models {
      if model.width() <= wider.width() and known.proposal.with_model(tag, model).is_sound() {
        after.knows_fit(known.proposal.with_model(tag, model).design, known.diameter())
      }
    }
  } else {
    true
  }
}

// Takes a tip that the page has shown. It may be better than another tip's quote for it.
pub fn Quotes.remember(edit self, shown: Layout) {
  claim @finds.knows_fit(shown.proposal.design, shown.diameter())
  claim @finds.knows_all_of(old @finds)
  claim every tip: Layout {
    every change: Change {
      @quote(tip, change) is :searching
        or ((old self).quote(tip, change) is not :searching
          and is_no_worse(@quote(tip, change), (old self).quote(tip, change)))
    }
  }

  if @tip != shown { (@tip, @tried) = (shown, Map()) }
  @finds.add(shown)
}

// A tip that has been beaten is about to be replaced, so nothing is quoted for it.
pub fn Quotes.quote(self, tip: Layout, change: Change) -> Verdict {
  // Adding a part is never priced below zero.
  claim if change is :add(_) and result is :fits(diameter) { diameter >= tip.diameter() }

  // No price is in while the same parts are known to fit in a thinner tube.
  claim if @finds.knows_fit(tip.proposal.design, tip.diameter() - 1) { result is :searching }

  if @tip != tip or @finds.thinner_than(tip) is not none { return :searching }
  altered = @tried.get(change) else return :searching
  :fits(@finds.get(altered)?.diameter() else return :no_fit_found)
}

// The layout whose diameter is quoted.
pub fn Quotes.layout_for(self, tip: Layout, change: Change) -> Layout? {
  claim match @quote(tip, change) {
    :fits(diameter) => result is some(quoted) and quoted.diameter() == diameter
    else => result is none
  }

  if @quote(tip, change) is :searching { return none }
  @finds.get(try @tried.get(change))
}
