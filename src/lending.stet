// Which machines' posts belong on a page. Remarks, ratings, questions and answers all go by this,
// which depends only on the catalog, so it can't favor the kind ones.
import json { Json }
import ./catalog { BuildId, Code, Origin, Repairs }
import ./comparison { Comparison }
import ./matching
import ./origins
import ./posts { Byline }
import ./state { State }

// What a reader is told about where a post came from. A remark, rating or answer that's borrowed
// always has the same parts. One of the page's own model may be about a machine with other parts.
pub data Source {
  model: Text,
  name: Text,
  build: Int,
  repairs: Repairs,
  borrowed: Bool,
  same_parts: Bool,
}

pub Source is Json

pub fn Source.new(state: State, origin: Origin, page: BuildId, quality: Code) -> Source {
  claim describes(result, state, origin, page, quality)

  source_of(state, origin, page, matching.are_equivalent(state, origin, page, quality))
}

fn source_of(state: State, origin: Origin, page: BuildId, same_parts: Bool) -> Source {
  Source {
    model: origin.build.model,
    name: state.model_name(origin.build),
    build: origin.build.build,
    repairs: origin.repairs,
    borrowed: origin.build.model != page.model,
    same_parts,
  }
}

// The machines whose posts about `quality` belong on the page of build `page`. It's worked out for
// each request and never saved, so it can't outlast a correction.
pub type Scope {
  pub readonly page: BuildId,
  pub readonly quality: Code,
  pub readonly sources: Map<Origin, Source>,
}

pub fn Scope.new(state: State, page: BuildId, quality: Code) -> Scope {
  claim result.page == page and result.quality == quality and result.is_true_of(state)

  var sources = Map<Origin, Source>(), compared = Comparison(state, page, quality)
  in_use = origins.in_use(state, quality)
  for done, origin in in_use {
    invariant every other: Origin {
      sources.has(other) == (in_use[..done].has(other) and applies(state, other, page, quality))
    }

    same_parts = compared.matches(origin)
    if same_parts or origin.build.model == page.model {
      sources[origin] = source_of(state, origin, page, same_parts)
    }
  }

  Scope { page, quality, sources }
}

// A remark or an answer as it appears on a page.
pub data ShownPost { id: Text, author: Text, text: Text, posted_at: Moment, source: Source }
pub ShownPost is Json

// Returns none if the post doesn't belong on the page.
pub fn Scope.show(self, id: Str, by: Byline, text: Str) -> ShownPost? {
  claim (result is not none) == @sources.has(by.origin())

  source = try @sources.get(by.origin())
  ShownPost { id, author: by.author_name, text, posted_at: by.posted_at, source }
}

// ## The rule, for claims

// It has only machines that apply, and every one of those that a post could need.
pub spec fn Scope.is_true_of(self, state: State) -> Bool {
  (every origin, source in @sources {
    applies(state, origin, @page, @quality) and describes(source, state, origin, @page, @quality)
  })
    and every origin: Origin {
      if origins.is_in_use(state, origin, @quality) and applies(state, origin, @page, @quality) {
        @sources.has(origin)
      }
    }
}

// It's also about this question's quality, so it can judge that question's answers.
pub spec fn Scope.is_true_for(self, state: State, question_id: Str) -> Bool {
  @is_true_of(state) and state.questions.row(question_id)?.quality == @quality
}

pub spec fn applies(state: State, origin: Origin, page: BuildId, quality: Code) -> Bool {
  state.builds.row(origin.build) is not none
    and (origin.build.model == page.model or matching.is_equivalent(state, origin, page, quality))
}

pub spec fn describes(
  source: Source,
  state: State,
  origin: Origin,
  page: BuildId,
  quality: Code,
) -> Bool {
  source.model == origin.build.model
    and source.build == origin.build.build
    and source.repairs == origin.repairs
    and (state.models.row(origin.build.model) is some(model) and source.name == model.name)
    and source.borrowed == (origin.build.model != page.model)
    and source.same_parts == matching.is_equivalent(state, origin, page, quality)
}

// The post applies to the page, and is shown with its own words, author, model and repairs.
pub spec fn ShownPost.is_rightly_shown(
  self,
  by: Byline,
  text: Str,
  state: State,
  page: BuildId,
  quality: Code,
) -> Bool {
  @text == text
    and @author == by.author_name
    and applies(state, by.origin(), page, quality)
    and describes(@source, state, by.origin(), page, quality)
}

// A list takes the posts whose machine is in its scope, so it takes exactly those that apply.
pub proof fn a_scope_misses_no_post(state: State, scope: Scope, id: Text) {
  claim if scope.is_true_of(state)
      and state.remarks.row(id) is some(remark)
      and remark.quality == scope.quality {
    scope.sources.has(remark.by.origin())
      == applies(state, remark.by.origin(), scope.page, scope.quality)
  }

  claim if state.answers.row(id) is some(answer) and scope.is_true_for(state, answer.question) {
    scope.sources.has(answer.by.origin())
      == applies(state, answer.by.origin(), scope.page, scope.quality)
  }
}
