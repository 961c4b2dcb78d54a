// Owners' answers to shoppers' questions.
import error
import json { Json }
import server/http { Created, Reply, Request, Response, SignedIn }
import server/verbs { Verbs }
import ./catalog { BuildId, BuildNumber, Code, Origin, Repairs }
import ./lending { Scope, ShownPost }
import ./machines
import ./matching
import ./paging { Listing, Wanted }
import ./posts { Answer, Byline, Words }
import ./state { database, State }

pub fn add_routes(edit router: http.Router<Text>) {
  router.write("POST /questions/:id/answers", add)
  router.write("DELETE /answers/:id", delete)
  router.read("GET /me/answers", list_own)
}

// The model and build are those of the owner's own machine, which the answer will name.
data NewAnswer is Json { model: Code, build: BuildNumber, text: Words }

data OwnAnswer is Json {
  id: Text,
  question: Text,
  model: Text,
  build: Int,
  repairs: Repairs,
  text: Text,
  posted_at: Moment,
}

fn OwnAnswer.new(id: Str, answer: Answer) -> OwnAnswer {
  Answer { by, question, text } = answer
  OwnAnswer {
    id,
    question,
    model: by.build.model,
    build: by.build.build,
    repairs: by.repairs,
    text,
    posted_at: by.posted_at,
  }
}

fn add(caller: SignedIn<Text>, request: Request, id: Str, new: NewAnswer) -> Response {
  database.write(request, caller, (state, tx) => {
    // An answer is accepted whatever it says, and saved as it was sent.
    claim succeeds
      == may_answer(old state, tx.user_id, BuildId { model: new.model, build: new.build }, id)
    claim if succeeds {
      any answer_id: Text {
        (old state).answers.row(answer_id) is none
          and state.answers.row(answer_id) is some(saved)
          and saved.by.build == BuildId { model: new.model, build: new.build }
          and (old state).machine(tx.user_id, saved.by.build) == saved.by.origin()
          and saved.question == id
          and saved.text == new.text
          and tx.members.get(tx.user_id)?.name == saved.by.author_name
      }
    }

    build = BuildId { model: new.model, build: new.build }
    origin = check_may_answer(state, tx.user_id, build, id)

    answer_id = tx.new_id()
    answer = Answer { by: Byline(tx, origin), question: id, text: new.text }
    state.answers.insert(answer_id, answer)
    Created(OwnAnswer(answer_id, answer)).respond()
  })
}

spec fn may_answer(state: State, member: Str, build: BuildId, question_id: Str) -> Bool {
  state.questions.row(question_id) is some(question)
    and question.asked is not none
    and state.machine(member, build) is some(origin)
    and matching.is_equivalent(state, origin, question.build, question.quality)
    and not state.has_answered(member, question_id)
}

// Returns the machine that the answer will be about.
fn check_may_answer(state: State, member: Str, build: BuildId, question_id: Str) -> Origin {
  claim succeeds == may_answer(state, member, build, question_id)
  claim if succeeds { state.machine(member, build) == result }

  question = error.found(state.questions.get(question_id))
  if question.asked is none { fail error.not_found() }

  origin = machines.owned(state, member, build)
  if not matching.are_equivalent(state, origin, question.build, question.quality) {
    fail error.forbidden("That machine's parts differ for this quality.", code: "not_equivalent")
  }

  if state.has_answered(member, question_id) {
    fail error.conflict("You've already answered that.", code: "already_answered")
  }

  origin
}

fn delete(caller: SignedIn<Text>, request: Request, id: Str) -> Response {
  database.write(request, caller, (state, tx) => {
    posts.check_author(error.found(state.answers.get(id)).by.author_id, tx.user_id)
    state.remove_answer(id)
    http.empty(204)
  })
}

fn list_own(caller: SignedIn<Text>, request: Request, wanted: Wanted) -> Listing<OwnAnswer> {
  database.read(request, state => {
    rows = state.answers.all_with_key(it => it.author, caller.id).reversed()
    Listing(rows.page(wanted.from, wanted.limit, (id, answer) => OwnAnswer(id, answer)))
  })
}

// ## On a page

// A question's answers that belong in a scope, from the newest. Each is judged by the machine that
// it was written about, since a record may have been corrected after it was accepted.
pub fn shown(state: State, scope: Scope, question_id: Str, wanted: Wanted) -> Listing<ShownPost> {
  claim if scope.is_true_of(state) {
    every item in result.items {
      is_rightly_shown(item, state, scope.page, scope.quality, question_id)
    }
  }

  claim paging.is_part_of(
    result,
    wanted,
    state.answers.contents().filter((_, answer) => answer.question == question_id),
  )

  rows = state.answers.all_with_key(it => it.question, question_id)
  paging.newest_first(rows, wanted, (id, answer) => {
    // Only its machine decides whether an answer is listed, and not its words or its author.
    claim (result is not none) == scope.sources.has(answer.by.origin())

    scope.show(id, answer.by, answer.text)
  })
}

// Returns whether any of a question's answers belongs in a scope.
pub fn has_any(state: State, scope: Scope, question_id: Str) -> Bool {
  claim if scope.is_true_for(state, question_id) {
    result == any_applies(state, question_id, scope.page, scope.quality)
  }

  for row in state.answers.all_with_key(it => it.question, question_id) {
    if scope.sources.has(row.value().by.origin()) { return true }
  }

  false
}

pub spec fn any_applies(state: State, question_id: Str, page: BuildId, quality: Code) -> Bool {
  any id: Text {
    state.answers.row(id) is some(answer)
      and answer.question == question_id
      and lending.applies(state, answer.by.origin(), page, quality)
  }
}

pub spec fn is_rightly_shown(
  item: ShownPost,
  state: State,
  page: BuildId,
  quality: Code,
  question_id: Str,
) -> Bool {
  state.answers.row(item.id) is some(answer)
    and answer.question == question_id
    and item.is_rightly_shown(answer.by, answer.text, state, page, quality)
}
