// What a planner can do to the open concept. Each is one step for Undo.
import unicode
import widgets/toasts
import ./changes { Change, changed }
import ./concept { Concept }
import ./flips { Flip, flipped }
import ./geometry { Length }
import ./history
import ./layout { Proposal }
import ./memory
import ./searches
import ./selection
import ./studio
import ./wording { unflipped_text }

// A change that has been quoted takes the quote's own layout, which a new search might not find.
pub fn apply(change: Change) {
  var next = Concept { ..studio.current, design: changed(studio.chosen, change) }
  if studio.accepted is some(tip) and memory.quotes.layout_for(tip, change) is some(quoted) {
    next.receive(quoted.proposal)
  }

  step_to(next)
}

// A blank name is ignored.
pub fn rename(name: Str) {
  trimmed = unicode.trim(name)
  if not trimmed.is_empty() { step_to(Concept { ..studio.current, title: trimmed }) }
}

pub fn set_target(diameter: Length) { step_to(Concept { ..studio.current, target: diameter }) }

// Takes a draft's design, and searches on from its arrangement.
pub fn continue_from(draft: Proposal) {
  if draft.design == studio.chosen { return }
  step_to(Concept { ..studio.current, design: draft.design, proposal: draft, is_draft: true })
}

pub fn flip(way: Flip) {
  if unflipped_text(flipped(studio.proposal, way).faults()) is some(text) {
    toasts.show(text, kind: :warning, duration: 10s)
  } else {
    step_to(studio.current.after_flip(way), arrival: :exactly)
  }
}

// Puts another concept in this one's place. A claim in app.stet says when that may be done.
pub fn open(other: Concept) { step_to(other) }

pub fn undo() { move_to(history.back_from(studio.current) else return) }

pub fn redo() { move_to(history.forward_from(studio.current) else return) }

// A step usually ends at the thinnest tip that's known for its design. But a flip has to show the
// mirror image, even if pricing has just found a thinner tip, and it stops no search.
type Arrival = at_thinnest | exactly

fn step_to(next: Concept, arrival: Arrival = :at_thinnest) {
  if next == studio.current { return }
  history.record(studio.current)
  match arrival {
    :at_thinnest => move_to(next)
    :exactly => studio.save(next)
  }
}

// Leaves the open concept for another, which gets the thinnest tip that's known for its design.
fn move_to(take next: Concept) {
  if studio.accepted is some(tip) { memory.remember(tip) }
  if not next.needs_search() { next.receive(memory.quotes.finds.best_of(next.proposal)) }

  selection.drop_unless_in(next.design)
  if next.design != studio.chosen or next.proposal != studio.proposal {
    searches.stop_searching_longer()
  }

  studio.save(next)
}
