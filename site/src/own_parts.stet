// The catalog, whose own parts are saved in the browser. They're no part of a concept, or of Undo.
import storage
import widgets/dialog
import ./catalog { Catalog, Own }
import ./steps

live store = storage.slot("own_parts", Catalog())

pub live listed = @store.value
pub live is_unreadable = @store.is_unreadable

pub fn add(entry: Own) { @store.change(it => it.add(entry)) }

// The open concept follows an edit, unless it's refused. Kept ones never do.
pub fn revise(before: Own, after: Own) {
  @store.change(it => it.revise(before, after))
  steps.apply(:revise(before, after))
}

pub action ask_to_delete(entry: Own) {
  skip if running

  detail =
    "Concepts that have it keep it at its present size. Undo doesn't bring it back to the catalog."
  if await dialog.confirm(
    "Delete {entry.name}?",
    detail: detail,
    accept: "Delete",
    is_destructive: true,
  ) {
    @store.change(it => it.remove(entry))
  }
}
