import codec
import json { Json }
import server/http
import server/store { Page }

pub type PageSize = Int where 1 <= it <= 200

// The query of a list. `from` is the `next` of the page before.
pub data Paging { from: Text = "", limit: PageSize = 50 }
pub Paging is http.Query

// A page of a list that's worked out, where the store has no rows to page through. The items are in
// the order of their keys, and have to go past the end of the page if the list does.
pub fn Paging.page<T: Copy + Owned, K: Json + Ordered + Owned>(
  self,
  items: [T],
  key: fn(T) -> K,
) -> Page<T> {
  start = if @after<K>() is some(last) {
    items.partition_point(item => key(item) <= last)
  } else {
    0
  }

  rest = items[start..]
  if rest.size <= @limit { return Page { items: copy rest } }
  Page { items: copy rest[..@limit], next: codec.hex(json.encode(key(rest[@limit - 1]))) }
}

// The key at which such a list's page before ended. As in the store, nonsense gets the first page.
pub fn Paging.after<K: Json + Owned>(self) -> K? {
  text = try codec.from_hex(@from)?.into_text()
  json.try_decode<K>(text)
}
