// The shape of every long list in the API. A client passes a page's `next` back as `from`.
import json { Json }
import server/store

pub type PageSize = Int where 1 <= it <= 2_000
pub const usual_size = 100

pub data Page<T> { items: List<T>, next: Text? }
pub Page<T: Json> is Json { writes_null = true }

pub fn reply<T: Owned>(take page: store.Page<T>) -> Page<T> {
  Page { items: page.items, next: page.next }
}
