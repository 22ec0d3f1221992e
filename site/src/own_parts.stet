// The catalog, whose own parts are saved in the browser. They're no part of a concept, or of Undo.
import storage
import ./catalog { Catalog, Own }

live store = storage.slot("own_parts", Catalog())

pub live listed = @store.value
pub live is_unreadable = @store.is_unreadable

pub fn add(entry: Own) { @store.change(it => it.add(entry)) }
