// Lists are sent a page at a time.
import json { Json }
import server/http
import server/store

pub type PageSize = Int where 1 <= it <= 200

// `from` is the `next` of the page before.
pub data Paging { from: Text = "", limit: PageSize = 50 }
pub Paging is http.Query

pub data Page<T> { results: List<T>, next: Text? }
pub Page<T: Json> is Json

pub fn Page.of<T: Owned>(take page: store.Page<T>) -> Page<T> {
  Page { results: page.items, next: page.next }
}

// A proof can follow what this makes of each id, which it can't inside the store's `page`.
pub fn Page.of_ids<T: Owned>(ids: store.Page<Text>, show: fn(Str) -> T) -> Page<T> {
  Page { results: ids.items.map(id => show(id)), next: ids.next }
}
