// What would come of each change to a tip, according to the searches that have tried them.
import ./changes { Change }
import ./concept { Verdict }
import ./layout { Layout, Proposal }

// `verdicts` are for changes to `tip`.
pub type Quotes { tip: Layout? = none, verdicts: Map<Change, Verdict> = Map() }

pub fn Quotes.new() -> Quotes { Quotes {} }

pub fn Quotes.has_tried(self, tip: Layout, change: Change) -> Bool {
  @tip == tip and @verdicts.has(change)
}

// Takes the answer of the search that tried this change.
pub fn Quotes.record(edit self, tip: Layout, change: Change, found: Proposal) {
  if @tip != tip { (@tip, @verdicts) = (tip, Map()) }
  @verdicts[change] = if found.accepted_diameter() is some(diameter) {
    :fits(diameter)
  } else {
    :no_fit_found
  }
}

pub fn Quotes.quote(self, tip: Layout, change: Change) -> Verdict {
  // Adding a part is never priced below zero.
  claim if change is :add(_) and result is :fits(diameter) { diameter >= tip.diameter() }

  if @tip != tip { return :searching }
  @verdicts.get(change) else :searching
}
