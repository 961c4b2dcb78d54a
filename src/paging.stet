// Long lists are sent a part at a time.
import json { Json }
import server/http
import server/store

pub type Limit = Int where 1 <= it <= 200

// `from` is the `next` of the previous part.
pub data Wanted { from: Text = "", limit: Limit = 50 }
pub Wanted is http.Query

pub data Listing<T: Owned> { items: List<T>, next: Text? }
pub Listing<T: Json> is Json { writes_null = true }

pub fn Listing.new<T: Owned>(take page: store.Page<T>) -> Listing<T> {
  store.Page { items, next } = take page
  Listing { items, next }
}

// Returns the wanted part of rows whose ids sort by age. `to_item` returns none to leave a row out.
pub inline fn newest_first<T: Owned, V: Copy + Owned, O: store.Order<Text, V, store.InMemory>>(
  take rows: store.Iter<Text, V, store.InMemory, O>,
  wanted: Wanted,
  to_item: fn(Text, V) -> T?,
) -> Listing<T> {
  require not rows.has_started
  claim any store.Iter<Text, V, store.InMemory, O>.page<T>(_, from, limit, _, _) returned page {
    from == wanted.from
      and limit == wanted.limit
      and identical(result.items, page.items)
      and result.next == page.next
  }

  walk = rows.reversed()
  note_walk(walk.plan)
  Listing(walk.page(wanted.from, wanted.limit, to_item))
}

// ## For claims

// A claim can't read an iterator that's passed to a call, so it reads this call's argument.
fn note_walk<V: Copy + Owned>(_plan: ProofOnly<store.WalkPlan<Text, V>>) {}

// The store was asked for the wanted part of all these rows, from the newest, and this is its
// answer, untouched. Which rows become items is up to `to_item`, so give that a claim too.
pub spec fn is_part_of<T: Owned, V: Copy + Owned>(
  listing: Listing<T>,
  wanted: Wanted,
  rows: SpecMap<Text, V>,
) -> Bool {
  (any note_walk<V>(plan) returned _ {
    plan.is_exact
      and plan.is_reversed
      and not plan.is_limited
      and every id: Text { identical(plan.rows.get(id), rows.get(id)) }
  })
    and any newest_first<T>(_, asked, _) returned part {
      asked == wanted and identical(listing, part)
    }
}
