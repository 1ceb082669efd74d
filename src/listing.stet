// Long lists are sent a part at a time. A client passes one part's `next` as the next one's `from`.
import json { Json }
import server/http
import server/store

pub type Limit = Int where 1 <= it <= 1_000
pub data Wanted is http.Query { from: Text = "", limit: Limit = 100 }

pub data Listing<T> { items: List<T>, next: Text? }
pub Listing<T: Json> is Json { writes_null = true }

pub fn of<T: Owned>(take page: store.Page<T>) -> Listing<T> {
  Listing { items: page.items, next: page.next }
}
