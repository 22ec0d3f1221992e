// The concept that's open, which is the same in every tab. steps.stet changes it for the planner,
// and searches.stet finds its layout.
import storage
import ./concept { Concept, better_answer }
import ./geometry { Point }
import ./history
import ./layout { Proposal, accept }

// Only a planner's change is saved here. A tab may not yet have heard of another's latest, so if it
// saved anything by itself, it could take that back.
live store = storage.slot("concept", Concept(:gastroscope), on.outside_change: follow_other_tab())

// The best layout that any tab has found since that change. If it's lost, that only costs a search.
live answer =
  storage.slot<Proposal?>("answer", none, shows_notice: false, on.outside_change: follow_answer())

pub var current = @store.value.answered(@answer.value)

pub live is_unreadable = @store.is_unreadable
pub live title = @current.title
pub live target = @current.target
pub live chosen = @current.design
pub live proposal = @current.proposal
pub live verdict = @current.verdict()
pub live accepted = if @verdict is :fits(_) { accept(@proposal) } else { none }
pub live can_flip = @accepted is not none and not @chosen.parts.is_empty()

// Where a part is pinned, or else where it's drawn. It's none for one that hasn't been placed yet.
pub fn place_of(tag: Str) -> Point? {
  part = try @chosen.part(tag)
  if part.pin is none { @proposal.outline_of(tag)?.center } else { part.pin }
}

// Takes a planner's change.
pub fn save(next: Concept) {
  @current = next
  @answer.set(none)
  @store.set(next)
}

// Undo mustn't erase another tab's work. But a tab with an earlier version of the page saves its
// answers with the concept, and those are no reason to forget anything.
fn follow_other_tab() {
  own = @current.answered(@store.value.proposal)
  @current = @store.value

  // No answer replaces a tip that's as thin, so only a planner can have rearranged this one.
  is_rearranged = own.verdict() == @verdict and @verdict is :fits(_) and own.proposal != @proposal
  if is_rearranged or (own.title, own.target, own.design) != (@title, @target, @chosen) {
    history.clear()
  }

  follow_answer()
}

// If two tabs' answers crossed and the wider one stands, this saves the thinner one again.
fn follow_answer() { receive(@answer.value else return) }

// Offers the concept a search's answer. That's no step for Undo, and stops no other search.
pub fn receive(found: Proposal) {
  if found.design != @chosen { return }
  @current.receive(found)
  best = copy @proposal
  @answer.change(it => it = better_answer(it, best))
}
