// The concepts that the planner has kept, to compare. They're saved in the browser.
import storage
import widgets/toasts
import ./concept { Concept }
import ./studio

live store = storage.slot("shortlist", List<Concept>())

pub live kept = @store.value
pub live is_unreadable = @store.is_unreadable
pub live has_failed = @store.has_failed
pub live has_current = @kept.has(studio.current)

pub fn keep_current() {
  if studio.accepted is not none { keep(studio.current) }
}

fn keep(entry: Concept) {
  @store.change(entries => if not entries.has(entry) { entries.push(copy entry) })
}

pub action discard(entry: Concept) {
  overlap if running

  @store.change(entries => entries.retain(other => other != entry))
  if await toasts.show_with_button("Discarded {entry.title}.", "Put back") { keep(entry) }
}
