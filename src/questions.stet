// Shoppers' questions about one quality of a machine.
import error
import json { Json }
import server/http { Created, Reply, Request, Response, SignedIn }
import server/verbs { Verbs }
import ./answers
import ./catalog { BuildId, BuildNumber, Code }
import ./lending { Scope, ShownPost, Source }
import ./paging { Listing, Wanted }
import ./posts { Byline, OwnPost, Post, Words }
import ./state { database, State }

pub fn add_routes(edit router: http.Router<Text>) {
  router.write("POST /questions", ask)
  router.write("DELETE /questions/:id", withdraw)
  router.read("GET /me/questions", list_own)
}

// A shopper needn't know about builds. Without one, they're asking about the one on sale.
data NewQuestion is Json { model: Code, build: BuildNumber? = none, quality: Code, text: Words }

fn ask(caller: SignedIn<Text>, request: Request, new: NewQuestion) -> Response {
  database.write(request, caller, (state, tx) => {
    // A question is accepted whatever it says, and saved as it was sent.
    claim succeeds
      == ((old state).qualities.has(new.quality)
        and (old state).find_build(new.model, new.build) is not none)
    claim if succeeds {
      any id: Text {
        (old state).questions.row(id) is none
          and state.questions.row(id) is some(saved)
          and (old state).is_chosen(saved.by.build, new.model, new.build)
          and saved.quality == new.quality
          and saved.text == new.text
          and tx.members.get(tx.user_id)?.name == saved.by.author_name
      }
    }

    build = error.found(state.find_build(new.model, new.build))
    if not state.qualities.has(new.quality) { fail error.not_found() }

    id = tx.new_id()
    question = Post { by: Byline(tx, build), quality: new.quality, text: new.text }
    state.questions.insert(id, question)
    Created(OwnPost(id, question)).respond()
  })
}

fn withdraw(caller: SignedIn<Text>, request: Request, id: Str) -> Response {
  database.write(request, caller, (state, tx) => {
    posts.remove_own(edit state.questions, tx.user_id, id)
    http.empty(204)
  })
}

fn list_own(caller: SignedIn<Text>, request: Request, wanted: Wanted) -> Listing<OwnPost> {
  database.read(request, state => posts.list_own(state.questions, caller.id, wanted))
}

// ## On a page

pub data ShownQuestion {
  id: Text,
  author: Text,
  text: Text,
  posted_at: Moment,
  source: Source,
  answers: Listing<ShownPost>,
}

pub ShownQuestion is Json

const newest_answers = Wanted { limit: 3 }

// The questions that belong in a scope, from the newest.
pub fn shown(state: State, scope: Scope, wanted: Wanted) -> Listing<ShownQuestion> {
  claim if scope.is_true_of(state) {
    every item in result.items { is_rightly_shown(item, state, scope.page, scope.quality) }
  }

  // Each has the start of its own list of answers on this page, so the claims on that list hold.
  claim every item in result.items {
    item.answers == answers.shown(state, scope, item.id, newest_answers)
  }

  claim paging.is_part_of(
    result,
    wanted,
    state.questions.contents().filter((_, question) => question.quality == scope.quality),
  )

  rows = state.questions.all_with_key(it => it.quality, scope.quality)
  paging.newest_first(rows, wanted, (id, question) => {
    // Only machines decide whether a question is listed, and not anyone's words or name.
    claim if scope.is_true_of(state) {
      (result is not none) == belongs(state, id, question, scope.page, scope.quality)
    }

    // No answer that applies is left without a question to appear under.
    claim if scope.is_true_of(state) and answers.any_applies(state, id, scope.page, scope.quality) {
      result is not none
    }

    show(state, scope, id, question)
  })
}

// Returns none if the question doesn't belong on the page.
fn show(state: State, scope: Scope, id: Str, question: Post) -> ShownQuestion? {
  claim if scope.is_true_of(state) {
    (result is not none) == belongs(state, id, question, scope.page, scope.quality)
  }

  claim if result is some(item) {
    item.id == id and item.answers == answers.shown(state, scope, id, newest_answers)
  }

  claim if scope.is_true_of(state) and result is some(item) {
    item.text == question.text
      and item.author == question.by.author_name
      and lending.describes(item.source, state, question.by.build, scope.page, scope.quality)
  }

  if not is_listed(state, scope, id, question) { return none }

  by = question.by
  ShownQuestion {
    id,
    author: by.author_name,
    text: question.text,
    posted_at: by.posted_at,
    source: scope.sources.get(by.build) else Source(state, by.build, scope.page, scope.quality),
    answers: answers.shown(state, scope, id, newest_answers),
  }
}

// After a new build or a correction, the machine asked about may no longer match one that answered.
// The question then stays on the pages where that answer belongs, or the answer would be lost.
pub fn is_listed(state: State, scope: Scope, id: Str, question: Post) -> Bool {
  claim if scope.is_true_of(state) {
    result == belongs(state, id, question, scope.page, scope.quality)
  }

  scope.sources.has(question.by.build) or answers.has_any(state, scope, id)
}

pub spec fn belongs(state: State, id: Str, question: Post, page: BuildId, quality: Code) -> Bool {
  lending.applies(state, question.by.build, page, quality)
    or answers.any_applies(state, id, page, quality)
}

spec fn is_rightly_shown(item: ShownQuestion, state: State, page: BuildId, quality: Code) -> Bool {
  state.questions.row(item.id) is some(question)
    and question.quality == quality
    and belongs(state, item.id, question, page, quality)
    and item.text == question.text
    and item.author == question.by.author_name
    and lending.describes(item.source, state, question.by.build, page, quality)
}
