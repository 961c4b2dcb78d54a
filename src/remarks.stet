// Owners' remarks about one quality of a machine.
import error
import json { Json }
import server/http { Created, Reply, Request, Response, SignedIn }
import server/verbs { Verbs }
import ./catalog { BuildId, BuildNumber, Code, Repairs }
import ./lending { Scope, ShownPost }
import ./machines
import ./paging { Listing, Wanted }
import ./posts { Byline, Remark, Words }
import ./state { database, State }

pub fn add_routes(edit router: http.Router<Text>) {
  router.write("POST /remarks", add)
  router.write("DELETE /remarks/:id", delete)
  router.read("GET /me/remarks", list_own)
}

data NewRemark is Json { model: Code, build: BuildNumber, quality: Code, text: Words }

data OwnRemark is Json {
  id: Text,
  model: Text,
  build: Int,
  repairs: Repairs,
  quality: Text,
  text: Text,
  posted_at: Moment,
}

fn OwnRemark.new(id: Str, remark: Remark) -> OwnRemark {
  Remark { by, quality, text } = remark
  BuildId { model, build } = by.build
  OwnRemark { id, model, build, repairs: by.repairs, quality, text, posted_at: by.posted_at }
}

fn add(caller: SignedIn<Text>, request: Request, new: NewRemark) -> Response {
  database.write(request, caller, (state, tx) => {
    // An owner's remark is accepted whatever it says, and saved as it was sent.
    claim succeeds
      == ((old state).qualities.has(new.quality)
        and (old state).owns(tx.user_id, BuildId { model: new.model, build: new.build }))
    claim if succeeds {
      any id: Text {
        (old state).remarks.row(id) is none
          and state.remarks.row(id) is some(saved)
          and saved.by.build == BuildId { model: new.model, build: new.build }
          and (old state).machine(tx.user_id, saved.by.build) == saved.by.origin()
          and saved.quality == new.quality
          and saved.text == new.text
          and tx.members.get(tx.user_id)?.name == saved.by.author_name
      }
    }

    build = BuildId { model: new.model, build: new.build }
    if not state.qualities.has(new.quality) { fail error.not_found() }
    origin = machines.owned(state, tx.user_id, build)

    id = tx.new_id()
    remark = Remark { by: Byline(tx, origin), quality: new.quality, text: new.text }
    state.remarks.insert(id, remark)
    Created(OwnRemark(id, remark)).respond()
  })
}

fn delete(caller: SignedIn<Text>, request: Request, id: Str) -> Response {
  database.write(request, caller, (state, tx) => {
    posts.check_author(error.found(state.remarks.get(id)).by.author_id, tx.user_id)
    state.remarks.remove(id)
    http.empty(204)
  })
}

fn list_own(caller: SignedIn<Text>, request: Request, wanted: Wanted) -> Listing<OwnRemark> {
  database.read(request, state => {
    rows = state.remarks.all_with_key(it => it.author, caller.id).reversed()
    Listing(rows.page(wanted.from, wanted.limit, (id, remark) => OwnRemark(id, remark)))
  })
}

// ## On a page

// The remarks that belong in a scope, from the newest.
pub fn shown(state: State, scope: Scope, wanted: Wanted) -> Listing<ShownPost> {
  claim if scope.is_true_of(state) {
    every item in result.items { is_rightly_shown(item, state, scope.page, scope.quality) }
  }

  claim paging.is_part_of(
    result,
    wanted,
    state.remarks.contents().filter((_, remark) => remark.quality == scope.quality),
  )

  rows = state.remarks.all_with_key(it => it.quality, scope.quality)
  paging.newest_first(rows, wanted, (id, remark) => {
    // Only its machine decides whether a remark is listed, and not its words or its author.
    claim (result is not none) == scope.sources.has(remark.by.origin())

    scope.show(id, remark.by, remark.text)
  })
}

pub spec fn is_rightly_shown(item: ShownPost, state: State, page: BuildId, quality: Code) -> Bool {
  state.remarks.row(item.id) is some(remark)
    and remark.quality == quality
    and item.is_rightly_shown(remark.by, remark.text, state, page, quality)
}
