// The concept that's open, which is the same in every tab. steps.stet changes it for the planner,
// and searches.stet finds its layout.
import ./concept { Concept }
import ./geometry { Point }
import ./history
import ./layout { Proposal, accept }
import ./saving { concept_storage }

live saved = concept_storage(on.other_concept: follow(value), on.other_answer: receive(value))

pub var current = @saved.load()

pub live is_unreadable = @saved.is_unreadable
pub live title = @current.title
pub live target = @current.target
pub live chosen = @current.design
pub live proposal = @current.proposal
pub live verdict = @current.verdict()
pub live accepted = if @verdict is :fits(_) { accept(@proposal) } else { none }
pub live can_flip = @accepted is not none and not @chosen.parts.is_empty()

// Where a part is pinned, or else where it's drawn. It's none for one that hasn't been placed yet.
pub fn place_of(tag: Str) -> Point? {
  part = try @chosen.part(tag)
  if part.pin is none { @proposal.outline_of(tag)?.center } else { part.pin }
}

// Takes a planner's change.
pub fn save(next: Concept) {
  @current = next
  @saved.save_change(next)
}

// Takes the concept that another tab has saved. Undo mustn't erase that tab's work.
fn follow(theirs: Concept) {
  if theirs.has_work_since(@current) { history.clear() }
  @current = theirs
}

// Takes a search's answer, from this tab or another. That's no step for Undo, and stops no other
// search. If two tabs' answers crossed and the wider one stands, this saves the thinner one again.
pub fn receive(found: Proposal) {
  if found.design != @chosen { return }
  @current.receive(found)
  @saved.save_answer(@proposal)
}
