// The query and the reply that every list has.
import json { Json }
import server/http
import server/store

type PageSize = Int where 1 <= it <= 500

pub data PageQuery is http.Query { cursor: Text = "", limit: PageSize = 100 }

// `next` is the cursor of the following page, or null on the last.
pub data Listing<T> { items: List<T>, next: Text? }
pub Listing<T: Json> is Json { writes_null = true }

pub fn listing<T: Owned>(take page: store.Page<T>) -> Listing<T> {
  Listing { items: take page.items, next: take page.next }
}
