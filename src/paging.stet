// Long lists are sent a part at a time.
import json { Json }
import server/http
import server/store

pub type Limit = Int where 1 <= it <= 200

// `from` is the `next` of the previous part.
pub data Wanted { from: Text = "", limit: Limit = 50 }
pub Wanted is http.Query

pub data Listing<T: Owned> { items: List<T>, next: Text? }
pub Listing<T: Json> is Json { writes_null = true }

pub fn Listing.new<T: Owned>(take page: store.Page<T>) -> Listing<T> {
  store.Page { items, next } = take page
  Listing { items, next }
}
