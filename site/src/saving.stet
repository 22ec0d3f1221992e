// How the open concept is saved in the browser, and heard of from other tabs.
import storage
import ./concept { Concept, better_answer }
import ./layout { Proposal }

// The handlers hear what another tab saves. A concept comes before the answer that goes with it.
pub helper concept_storage(on.other_concept: Concept, on.other_answer: Proposal) {
  // Only a planner's change is saved here. A tab may not yet have heard of another's latest, so if
  // it saved anything by itself, it could take that back.
  live changed = storage.slot("concept", Concept(:gastroscope), on.outside_change: tell_concept())

  // The best layout that any tab has found since that change. If it's lost, that only costs a
  // search.
  live answer =
    storage.slot<Proposal?>("answer", none, shows_notice: false, on.outside_change: tell_answer())

  pub live is_unreadable = @changed.is_unreadable

  pub fn load() -> Concept { @changed.value.answered(@answer.value) }

  pub fn save_change(next: Concept) {
    @answer.set(none)
    @changed.set(next)
  }

  pub fn save_answer(found: Proposal) { @answer.change(it => it = better_answer(it, found)) }

  fn tell_concept() {
    on.other_concept(@changed.value)
    tell_answer()
  }

  fn tell_answer() { on.other_answer(@answer.value else return) }
}
