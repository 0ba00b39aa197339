// What the routes' replies have in common.
import json { Json }
import server/store

// `next` is the following page's `from`, and is left out of the last page.
pub type Page<T> { items: List<T>, next: Text? }
pub Page<T: Json> is Json

pub fn page<T: Copy + Owned>(take rows: store.Page<T>) -> Page<T> {
  Page { items: rows.items, next: rows.next }
}
