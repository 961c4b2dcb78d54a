// The stored data, and the list of rules that every change to it has to follow.
import server/saved_state { Tx }
import server/store
import ./catalog {
  Build, BuildId, BuildNumber, Code, Kit, max_build_number, Model, Origin, Quality, Repairs,
}
import ./posts { Answers, owner_in, Questions, RatingKey, Ratings, Remarks }
import ./quotas
import ./store_rules

// A higher role includes the lower ones. Shoppers and owners have role 0. The first admin has
// `admin_role`, and each later one has a higher role than anyone had then.
pub const engineer_role = 1
pub const admin_role = 2

pub data Machine { registered_at: Moment, repairs: Repairs = [] }

pub type State {
  pub qualities: store.Table<Code, Quality> = store.Table(),
  pub models: store.Table<Code, Model> = store.Table(),
  pub builds: store.Table<BuildId, Build> = store.Table(),
  pub kits: store.Table<Code, Kit> = store.Table(),
  pub machines: store.Table<(Text, BuildId), Machine> = store.Table(),  // by owner and build
  pub remarks: Remarks = store.Table(),
  pub ratings: Ratings = store.Table(),
  pub questions: Questions = store.Table(),
  pub answers: Answers = store.Table(),
}

pub State is store.Tables { ratings as store.key_version(2, by: posts.number_rating) }

pub const database = saved_state.Database<State>.new()

// ## Queries

// The model's builds, from the lowest to the highest.
pub fn State.build_numbers(self, model: Code) -> List<BuildNumber> {
  claim every build: BuildNumber {
    result.has(build) == (@builds.row(BuildId { model, build }) is not none)
  }

  claim result.is_sorted()

  (first, last) = (BuildId { model, build: 1 }, BuildId { model, build: max_build_number })
  @builds.all().from(first).through(last).keys().map(id => id.build)
}

// Without a number, this finds the build on sale.
pub fn State.find_build(self, model: Code, number: BuildNumber?) -> BuildId? {
  claim every id: BuildId { (result == some(id)) == @is_chosen(id, model, number) }

  named = number else @models.get(model)?.named_build
  id = BuildId { model, build: try (named else @build_numbers(model).last()) }
  if @builds.has(id) { id } else { none }
}

// It's the model's build with this number, or else the one that engineers named, or else its
// highest.
pub spec fn State.is_chosen(self, id: BuildId, model: Code, number: BuildNumber?) -> Bool {
  id.model == model
    and @builds.row(id) is not none
    and match number else @models.row(model)?.named_build {
      some(wanted) => id.build == wanted
      none => every other: BuildId {
        if other.model == model and @builds.row(other) is not none { other.build <= id.build }
      }
    }
}

pub fn State.model_name(self, build: BuildId) -> Text {
  @models.get(build.model)?.name else panic("each build has a model")
}

pub fn State.owns(self, member: Str, build: BuildId) -> Bool {
  claim result == (@machines.row((member, build)) is not none)

  @machines.has((member, build))
}

// The member's machine of this build, with its present repairs.
pub fn State.machine(self, member: Str, build: BuildId) -> Origin? {
  claim result?.repairs == @machines.row((member, build))?.repairs
  claim if result is some(origin) { origin.build == build }

  Origin { build, repairs: (try @machines.get((member, build))).repairs }
}

pub fn State.has_answered(self, member: Str, question: Str) -> Bool {
  claim result == any id: Text {
    @answers.row(id) is some(answer)
      and answer.by.author_id == member
      and answer.question == question
  }

  @answers.count_by(it => it.author_and_question, (member, question)) > 0
}

pub fn State.has_answers(self, question: Str) -> Bool {
  claim result == any id: Text {
    @answers.row(id) is some(answer) and answer.question == question
  }

  @answers.count_by(it => it.question, question) > 0
}

// ## Removing

// Erases the asker's name and words. Without an answer, the rest could never be shown, so it goes
// too.
pub fn State.withdraw_question(edit self, id: Str) {
  if @has_answers(id) {
    _ = @questions.update(id, question => { question.asked = none })
  } else {
    @questions.remove(id)
  }
}

// A withdrawn question is in nobody's quota, so it goes with its last answer.
pub fn State.remove_answer(edit self, id: Str) {
  answer = @answers.get(id) else return
  @answers.remove(id)
  if @questions.get(answer.question) is some(question)
      and question.asked is none
      and not @has_answers(answer.question) {
    @questions.remove(answer.question)
  }
}

// Deletes a leaving member's rows. The rules allow that only in a change that's made as that
// member.
pub fn State.remove_member(edit self, member: Str) {
  // A new table won't compile until it's listed here.
  State {
    qualities: _,
    models: _,
    builds: _,
    kits: _,
    machines: _,
    remarks: _,
    ratings: _,
    questions: _,
    answers: _,
  } = self

  _ = @machines.remove_range(:under(member))
  for id in @remarks.all_with_key(it => it.author, member).keys() { @remarks.remove(id) }
  @remove_answers_of(member)
  for id in @questions.all_with_key(it => it.author, member).keys() { @withdraw_question(id) }
  remove_ratings(edit @ratings, member)
}

fn State.remove_answers_of(edit self, member: Str) {
  claim every id: Text {
    @answers.row(id) == (old @answers).row(id)
      or (@answers.row(id) is none and (old @answers).row(id)?.by.author_id == member)
  }

  claim every id: Text {
    @questions.row(id) == (old @questions).row(id)
      or (@questions.row(id) is none
        and (old @questions).row(id)?.asked is none
        and not @has_answers(id))
  }

  for own in @answers.all_with_key(it => it.author, member).keys() {
    invariant every id: Text {
      if @answers.row(id) is some(answer) {
        @questions.row(answer.question) == (old @questions).row(answer.question)
      }
    }

    @remove_answer(own)
  }
}

fn remove_ratings(edit ratings: Ratings, member: Str) {
  claim every key: RatingKey {
    ratings.row(key) == (old ratings).row(key)
      or (owner_in(key) == member and ratings.row(key) is none)
  }

  for own in ratings.all_with_key(it => it.author, member).keys() { ratings.remove(own) }
}

// ## Rules

pub State is saved_state.Stored {
  keeps_members = true

  // A change that breaks several rules is refused for the first, so the order decides the reply.
  fn rules(before: State, after: State, edit tx: Tx) {
    // A new table won't compile until it's listed here.
    State {
      qualities: _,
      models: _,
      builds: _,
      kits: _,
      machines: _,
      remarks: _,
      ratings: _,
      questions: _,
      answers: _,
    } = after

    kept_engineers = tx.keeps_rule(
      "only engineers change the catalog",
      store_rules.only_engineers_change_the_catalog(before, after, tx.role),
    )
    proved require kept_engineers

    kept_catalog = tx.keeps_rule(
      "the catalog loses nothing, and each build has a model",
      store_rules.the_catalog_stays_whole(before, after),
    )
    proved require kept_catalog

    kept_on_sale = tx.keeps_rule(
      "the build on sale is a recorded one",
      store_rules.the_build_on_sale_is_recorded(before, after),
    )
    proved require kept_on_sale

    quotas.limit_qualities(after, edit tx)
    quotas.limit_kits(after, edit tx)

    kept_machines = tx.keeps_rule(
      "a member registers only recorded builds, and only for themselves",
      store_rules.members_register_their_own_machines(before, after, tx.user_id),
    )
    proved require kept_machines

    quotas.limit_machines(after, edit tx)

    kept_authors = tx.keeps_rule(
      "only its author adds, changes or removes a post",
      store_rules.only_its_author_touches_a_post(before, after, tx.user_id),
    )
    proved require kept_authors

    kept_questions = tx.keeps_rule(
      "a question that has an answer can only be withdrawn",
      store_rules.an_answered_question_stays(before, after),
    )
    proved require kept_questions

    kept_owners = tx.keeps_rule(
      "only a machine's owner reviews it, with its present repairs",
      store_rules.only_owners_review(before, after),
    )
    proved require kept_owners

    kept_repairs = tx.keeps_rule(
      "a post stays about the same build and repairs",
      store_rules.a_post_keeps_its_machine(before, after),
    )
    proved require kept_repairs

    kept_equivalence = tx.keeps_rule(
      "an answer comes from a machine that's equivalent to the one in an open question",
      store_rules.only_equivalent_machines_answer(before, after),
    )
    proved require kept_equivalence

    quotas.limit_posts(after, edit tx)
    quotas.limit_text(before, after, edit tx)
    quotas.limit_repaired_origins(before, after, edit tx)
  }
}
