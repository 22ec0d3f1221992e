// The concepts that Undo and Redo go to.
import extra/undo { History }
import ./concept { Concept }

// Replace promises that Undo can bring a concept back, however many steps have come since.
var concepts = History<Concept>.new(max_steps: Size.largest())

pub live can_undo = @concepts.can_undo()
pub live can_redo = @concepts.can_redo()

pub fn record(left: Concept) { @concepts.record(left) }

pub fn back_from(take present: Concept) -> Concept? {
  if @concepts.undo(edit present) { present } else { none }
}

pub fn forward_from(take present: Concept) -> Concept? {
  if @concepts.redo(edit present) { present } else { none }
}

pub fn clear() { @concepts.clear() }
