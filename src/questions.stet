// Shoppers' questions about one quality of a machine.
import error
import json { Json }
import server/http { Created, Reply, Request, Response, SignedIn }
import server/verbs { Verbs }
import ./answers
import ./catalog { BuildId, BuildNumber, Code }
import ./lending { Scope, ShownPost, Source }
import ./paging { Listing, Wanted }
import ./posts { Asked, Question, Words }
import ./state { database, State }

pub fn add_routes(edit router: http.Router<Text>) {
  router.write("POST /questions", ask)
  router.write("PUT /questions/:id", correct)
  router.write("DELETE /questions/:id", withdraw)
  router.read("GET /me/questions", list_own)
}

// A shopper needn't know about builds. Without one, they're asking about the one on sale, unless
// they're correcting a question about the same model.
data NewQuestion is Json { model: Code, build: BuildNumber? = none, quality: Code, text: Words }

data OwnQuestion is Json {
  id: Text,
  model: Text,
  build: Int,
  quality: Text,
  text: Text,
  posted_at: Moment,
}

fn OwnQuestion.new(id: Str, question: Question) -> OwnQuestion {
  Question { asked, build, quality, posted_at } = question
  text = asked?.text else panic("a withdrawn question is nobody's own")
  OwnQuestion { id, model: build.model, build: build.build, quality, text, posted_at }
}

fn ask(caller: SignedIn<Text>, request: Request, new: NewQuestion) -> Response {
  database.write(request, caller, (state, tx) => {
    // A question is accepted whatever it says, and saved as it was sent.
    claim succeeds
      == ((old state).qualities.has(new.quality)
        and (old state).find_build(new.model, new.build) is not none)
    claim if succeeds {
      any id: Text {
        (old state).questions.row(id) is none
          and state.questions.row(id) is some(saved)
          and (old state).is_chosen(saved.build, new.model, new.build)
          and saved.quality == new.quality
          and saved.asked is some(asked)
          and asked.text == new.text
          and tx.members.get(tx.user_id)?.name == asked.author_name
      }
    }

    build = error.found(state.find_build(new.model, new.build))
    if not state.qualities.has(new.quality) { fail error.not_found() }

    id = tx.new_id()
    question = Question {
      asked: Asked(tx, new.text),
      build,
      quality: new.quality,
      posted_at: tx.now,
    }

    state.questions.insert(id, question)
    Created(OwnQuestion(id, question)).respond()
  })
}

// Pages and inboxes are worked out from the saved question, so they follow at once.
fn correct(caller: SignedIn<Text>, request: Request, id: Str, new: NewQuestion) -> Response {
  database.write(request, caller, (state, tx) => {
    claim succeeds
      == may_correct(old state, tx.user_id, id, new.model, new.build, new.quality, new.text)

    // It's saved as if it had been asked that way, by the same member at the same time.
    claim if succeeds {
      (old state).questions.row(id) is some(earlier)
        and state.questions.row(id) is some(saved)
        and (old state).is_chosen(
          saved.build,
          new.model,
          build_meant(earlier, new.model, new.build),
        )
        and saved.quality == new.quality
        and saved.posted_at == earlier.posted_at
        and saved.asked?.text == new.text
        and saved.asked?.author_id == tx.user_id
        and saved.asked?.author_name == earlier.asked?.author_name
        and state.questions.differs_only_at((old state).questions, id)
    }

    // Every answer is still listed under its question, in just the sections that had it.
    claim every answer_id: Text, page: BuildId, quality: Code {
      has_answer_listed(state, answer_id, page, quality)
        == has_answer_listed(old state, answer_id, page, quality)
    }

    was = error.found(state.questions.get(id))
    asked = was.asked_by(tx.user_id)

    kept_build = if new.model == was.build.model { some(was.build.build) } else { none }
    build = error.found(state.find_build(new.model, new.build else kept_build))
    if not state.qualities.has(new.quality) { fail error.not_found() }

    question = Question {
      ..was,
      asked: Asked { ..asked, text: new.text },
      build,
      quality: new.quality,
    }

    if question != was and state.has_answers(id) {
      fail error.conflict("It has answers, so it can't be changed.", code: "has_answers")
    }

    state.questions.put(id, question)
    http.json_of(200, OwnQuestion(id, question))
  })
}

spec fn may_correct(
  state: State,
  member: Str,
  id: Str,
  model: Code,
  build: BuildNumber?,
  quality: Code,
  text: Words,
) -> Bool {
  state.questions.row(id) is some(earlier)
    and earlier.asked?.author_id == member
    and state.qualities.has(quality)
    and state.find_build(model, build_meant(earlier, model, build)) is some(meant)
    and (not state.has_answers(id)
      or (earlier.asked?.text == text and earlier.build == meant and earlier.quality == quality))
}

// None stands for the build on sale.
spec fn build_meant(earlier: Question, model: Code, sent: BuildNumber?) -> BuildNumber? {
  if sent is none and model == earlier.build.model { earlier.build.build } else { sent }
}

spec fn has_answer_listed(state: State, answer_id: Str, page: BuildId, quality: Code) -> Bool {
  state.answers.row(answer_id) is some(answer)
    and lending.applies(state, answer.by.origin(), page, quality)
    and state.questions.row(answer.question) is some(question)
    and question.quality == quality
    and belongs(state, answer.question, question, page, quality)
}

fn withdraw(caller: SignedIn<Text>, request: Request, id: Str) -> Response {
  database.write(request, caller, (state, tx) => {
    claim succeeds == ((old state).questions.row(id)?.asked?.author_id == tx.user_id)

    // The asker's name and words go, and no other question is touched.
    claim if succeeds {
      state.questions.row(id)?.asked is none
        and state.questions.differs_only_at((old state).questions, id)
    }

    _ = error.found(state.questions.get(id)).asked_by(tx.user_id)
    tx.allow_when_full()  // as a removal is, though this may be an edit
    state.withdraw_question(id)
    http.empty(204)
  })
}

fn list_own(caller: SignedIn<Text>, request: Request, wanted: Wanted) -> Listing<OwnQuestion> {
  database.read(request, state => {
    rows = state.questions.all_with_key(it => it.author, caller.id).reversed()
    Listing(rows.page(wanted.from, wanted.limit, (id, question) => OwnQuestion(id, question)))
  })
}

// ## On a page

// A withdrawn question has no author or text.
pub data ShownQuestion {
  id: Text,
  author: Text?,
  text: Text?,
  posted_at: Moment,
  source: Source,
  answers: Listing<ShownPost>,
}

pub ShownQuestion is Json { writes_null = true }

const newest_answers = Wanted { limit: 3 }

// The questions that belong in a scope, from the newest.
pub fn shown(state: State, scope: Scope, wanted: Wanted) -> Listing<ShownQuestion> {
  claim if scope.is_true_of(state) {
    every item in result.items {
      state.questions.row(item.id) is some(question)
        and question.quality == scope.quality
        and is_rightly_shown(item, question, state, scope.page, scope.quality)
    }
  }

  // Each has the start of its own list of answers on this page, so the claims on that list hold.
  claim every item in result.items {
    item.answers == answers.shown(state, scope, item.id, newest_answers)
  }

  claim paging.is_part_of(
    result,
    wanted,
    state.questions.contents().filter((_, question) => question.quality == scope.quality),
  )

  rows = state.questions.all_with_key(it => it.quality, scope.quality)
  paging.newest_first(rows, wanted, (id, question) => {
    // Nobody's words or name decide whether a question is listed.
    claim if scope.is_true_for(state, id) {
      (result is not none) == belongs(state, id, question, scope.page, scope.quality)
    }

    // No answer that applies is left without a question to appear under.
    claim if scope.is_true_for(state, id)
        and answers.any_applies(state, id, scope.page, scope.quality) {
      result is not none
    }

    claim if result is some(item) {
      item.id == id and item.answers == answers.shown(state, scope, id, newest_answers)
    }

    claim if scope.is_true_for(state, id) and result is some(item) {
      is_rightly_shown(item, question, state, scope.page, scope.quality)
    }

    show(state, scope, id, question)
  })
}

// Returns none if the question doesn't belong on the page.
fn show(state: State, scope: Scope, id: Str, question: Question) -> ShownQuestion? {
  claim if scope.is_true_for(state, id) {
    (result is not none) == belongs(state, id, question, scope.page, scope.quality)
  }

  claim if result is some(item) {
    item.id == id and item.answers == answers.shown(state, scope, id, newest_answers)
  }

  claim if scope.is_true_for(state, id) and result is some(item) {
    item.text == question.asked?.text
      and item.author == question.asked?.author_name
      and lending.describes(
        item.source,
        state,
        question.build.as_built(),
        scope.page,
        scope.quality,
      )
  }

  if not is_listed(state, scope, id, question) { return none }

  Question { asked, build, posted_at, .. } = question
  ShownQuestion {
    id,
    author: asked?.author_name,
    text: asked?.text,
    posted_at,
    source: scope.sources.get(build.as_built())
      else Source(state, build.as_built(), scope.page, scope.quality),
    answers: answers.shown(state, scope, id, newest_answers),
  }
}

// After a new build or a correction, the machine asked about may no longer match one that answered.
// The question then stays on the pages where that answer belongs, or the answer would be lost. A
// withdrawn question is on those pages alone.
pub fn is_listed(state: State, scope: Scope, id: Str, question: Question) -> Bool {
  claim if scope.is_true_for(state, id) {
    result == belongs(state, id, question, scope.page, scope.quality)
  }

  (question.asked is not none and scope.sources.has(question.build.as_built()))
    or answers.has_any(state, scope, id)
}

pub spec fn belongs(
  state: State,
  id: Str,
  question: Question,
  page: BuildId,
  quality: Code,
) -> Bool {
  (question.asked is not none and lending.applies(state, question.build.as_built(), page, quality))
    or answers.any_applies(state, id, page, quality)
}

spec fn is_rightly_shown(
  item: ShownQuestion,
  question: Question,
  state: State,
  page: BuildId,
  quality: Code,
) -> Bool {
  opaque
  belongs(state, item.id, question, page, quality)
    and item.text == question.asked?.text
    and item.author == question.asked?.author_name
    and lending.describes(item.source, state, question.build.as_built(), page, quality)
}
