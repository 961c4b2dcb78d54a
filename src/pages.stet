// A model's page, which anyone may read. It has a section for each quality, with the model's own
// posts and those that it borrows.
import error
import json { Json }
import server/http { Anyone, Request }
import server/verbs { Verbs }
import ./answers
import ./catalog { BuildId, BuildNumber, Code }
import ./counting_rule
import ./figures { Summary }
import ./lending { Scope, ShownPost }
import ./paging { Listing, Wanted }
import ./questions { ShownQuestion }
import ./remarks
import ./state { database, State }

pub fn add_routes(edit router: http.Router<Text>) {
  router.read("GET /models/:model", show_page)
  router.read("GET /models/:model/qualities/:quality/remarks", list_remarks)
  router.read("GET /models/:model/qualities/:quality/questions", list_questions)
  router.read("GET /models/:model/questions/:id/answers", list_answers)
}

// Without a build, a page is for the one on sale.
data Choice is http.Query { build: BuildNumber? = none }

fn scope_of(state: State, model: Code, choice: Choice, quality: Code) -> Scope {
  if not state.qualities.has(quality) { fail error.not_found() }
  Scope(state, error.found(state.find_build(model, choice.build)), quality)
}

data Page is Json {
  model: Text,
  name: Text,
  build: Int,
  builds: List<BuildNumber>,
  qualities: List<Section>,
}

data Section {
  quality: Code,
  name: Text,
  rating: Summary,
  same_parts_rating: Summary,
  remarks: Listing<ShownPost>,
  questions: Listing<ShownQuestion>,
}

// A section has the newest few of each list, and says where the rest begins.
const newest_few = Wanted { limit: 5 }

fn show_page(_: Anyone, request: Request, model: Code, choice: Choice) -> Page {
  database.read(request, state => {
    claim if state.find_build(model, choice.build) is some(page) {
      succeeds
        and result.model == model
        and state.models.row(model)?.name == result.name
        and result.build == page.build
        and every section in result.qualities {
          section == Section(state, page, section.quality, section.name)
        }
    } else {
      fails
    }

    // No quality is left off a page.
    claim every quality: Code {
      if succeeds and state.qualities.has(quality) {
        any section in result.qualities { section.quality == quality }
      }
    }

    page = error.found(state.find_build(model, choice.build))
    name = state.model_name(page)
    qualities = state.qualities.all()
      .to_list()
      .map(((quality, row)) => Section(state, page, quality, row.name))
    Page { model, name, build: page.build, builds: state.build_numbers(model), qualities }
  })
}

fn Section.new(state: State, page: BuildId, quality: Code, name: Str) -> Section {
  claim result.quality == quality
  claim counting_rule.are_true(result.rating, result.same_parts_rating, state, page, quality)
  claim every item in result.remarks.items { remarks.is_rightly_shown(item, state, page, quality) }

  // It has the start of each whole list, with nothing taken out, so the claims on those lists hold.
  claim result.remarks == remarks.shown(state, Scope(state, page, quality), newest_few)
  claim result.questions == questions.shown(state, Scope(state, page, quality), newest_few)

  scope = Scope(state, page, quality)
  (rating, same_parts_rating) = figures.summaries(state, scope)
  Section {
    quality,
    name,
    rating,
    same_parts_rating,
    remarks: remarks.shown(state, scope, newest_few),
    questions: questions.shown(state, scope, newest_few),
  }
}

fn list_remarks(
  _: Anyone,
  request: Request,
  model: Code,
  quality: Code,
  choice: Choice,
  wanted: Wanted,
) -> Listing<ShownPost> {
  database.read(request, state => {
    claim if state.qualities.has(quality) and state.find_build(model, choice.build) is some(page) {
      succeeds and result == remarks.shown(state, Scope(state, page, quality), wanted)
    } else {
      fails
    }

    remarks.shown(state, scope_of(state, model, choice, quality), wanted)
  })
}

fn list_questions(
  _: Anyone,
  request: Request,
  model: Code,
  quality: Code,
  choice: Choice,
  wanted: Wanted,
) -> Listing<ShownQuestion> {
  database.read(request, state => {
    claim if state.qualities.has(quality) and state.find_build(model, choice.build) is some(page) {
      succeeds and result == questions.shown(state, Scope(state, page, quality), wanted)
    } else {
      fails
    }

    questions.shown(state, scope_of(state, model, choice, quality), wanted)
  })
}

fn list_answers(
  _: Anyone,
  request: Request,
  model: Code,
  id: Str,
  choice: Choice,
  wanted: Wanted,
) -> Listing<ShownPost> {
  database.read(request, state => {
    // Answers are judged by their question's quality, and only on a page that has that question.
    claim if state.questions.row(id) is some(asked)
        and state.qualities.has(asked.quality)
        and state.find_build(model, choice.build) is some(page)
        and questions.belongs(state, id, asked, page, asked.quality) {
      succeeds and result == answers.shown(state, Scope(state, page, asked.quality), id, wanted)
    } else {
      fails
    }

    question = error.found(state.questions.get(id))
    scope = scope_of(state, model, choice, question.quality)
    if not questions.is_listed(state, scope, id, question) { fail error.not_found() }

    answers.shown(state, scope, id, wanted)
  })
}
