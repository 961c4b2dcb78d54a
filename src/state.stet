// The stored data, and the rules that every change to it has to follow.
import server/saved_state { Tx }
import server/store
import ./catalog {
  Build, BuildId, BuildNumber, Code, Kit, max_build_number, Model, Origin, Quality, Repairs,
}
import ./matching
import ./posts { Answers, Byline, Post, Posts, Question, Questions, RatingKey, Ratings }

// A higher role includes the lower ones. Shoppers and owners have role 0. The first admin has
// `admin_role`, and each later one has a higher role than anyone had then.
pub const engineer_role = 1
pub const admin_role = 2

// A model's page has a section for every quality.
const max_qualities = 50
const max_kits = 200

// These are for each member. With them, removing a member's rows fits in one change.
const max_machines = 20
const max_posts_of_a_kind = 1_000
const max_text_bytes = 200_000

// This is for each member too. Every page has to judge each kind of repaired machine.
const max_repaired_kinds = 20

pub data Machine { registered_at: Moment, repairs: Repairs = [] }

pub type State {
  pub qualities: store.Table<Code, Quality> = store.Table(),
  pub models: store.Table<Code, Model> = store.Table(),
  pub builds: store.Table<BuildId, Build> = store.Table(),
  pub kits: store.Table<Code, Kit> = store.Table(),
  pub machines: store.Table<(Text, BuildId), Machine> = store.Table(),  // by owner and build
  pub remarks: Posts = store.Table(),
  pub ratings: Ratings = store.Table(),
  pub questions: Questions = store.Table(),
  pub answers: Answers = store.Table(),
}

pub State is store.Tables { ratings as store.key_version(2, by: posts.number_rating) }

pub const database = saved_state.Database<State>.new()

// The model's builds, from the lowest to the highest.
pub fn State.build_numbers(self, model: Code) -> List<BuildNumber> {
  claim every build: BuildNumber {
    result.has(build) == (@builds.row(BuildId { model, build }) is not none)
  }

  claim result.is_sorted()

  (first, last) = (BuildId { model, build: 1 }, BuildId { model, build: max_build_number })
  @builds.all().from(first).through(last).keys().map(id => id.build)
}

// Without a number, this finds the build on sale.
pub fn State.find_build(self, model: Code, number: BuildNumber?) -> BuildId? {
  claim every id: BuildId { (result == some(id)) == @is_chosen(id, model, number) }

  named = number else @models.get(model)?.named_build
  id = BuildId { model, build: try (named else @build_numbers(model).last()) }
  if @builds.has(id) { id } else { none }
}

// It's the model's build with this number, or else the one that engineers named, or else its
// highest.
pub spec fn State.is_chosen(self, id: BuildId, model: Code, number: BuildNumber?) -> Bool {
  id.model == model
    and @builds.row(id) is not none
    and match number else @models.row(model)?.named_build {
      some(wanted) => id.build == wanted
      none => every other: BuildId {
        if other.model == model and @builds.row(other) is not none { other.build <= id.build }
      }
    }
}

pub fn State.model_name(self, build: BuildId) -> Text {
  @models.get(build.model)?.name else panic("each build has a model")
}

pub fn State.owns(self, member: Str, build: BuildId) -> Bool {
  claim result == (@machines.row((member, build)) is not none)

  @machines.has((member, build))
}

// The member's machine of this build, with its present repairs.
pub fn State.machine(self, member: Str, build: BuildId) -> Origin? {
  claim result?.repairs == @machines.row((member, build))?.repairs
  claim if result is some(origin) { origin.build == build }

  Origin { build, repairs: (try @machines.get((member, build))).repairs }
}

pub fn State.has_answered(self, member: Str, question: Str) -> Bool {
  claim result == any id: Text {
    @answers.row(id) is some(answer)
      and answer.by.author_id == member
      and answer.question == question
  }

  @answers.count_by(it => it.author_and_question, (member, question)) > 0
}

// Returns none if the question is unknown or withdrawn.
pub fn State.open_question(self, id: Str) -> Post? { (try @questions.get(id)).as_asked() }

pub fn State.has_answers(self, question: Str) -> Bool {
  claim result == any id: Text {
    @answers.row(id) is some(answer) and answer.question == question
  }

  @answers.count_by(it => it.question, question) > 0
}

// Erases the asker's name and words. Without an answer, the rest could never be shown, so it goes
// too.
pub fn State.withdraw_question(edit self, id: Str) {
  if @has_answers(id) {
    _ = @questions.update(id, question => { question.asked = none })
  } else {
    @questions.remove(id)
  }
}

// A withdrawn question is in nobody's quota, so it goes with its last answer.
pub fn State.remove_answer(edit self, id: Str) {
  answer = @answers.get(id) else return
  @answers.remove(id)
  if @questions.get(answer.question) is some(question)
      and question.asked is none
      and not @has_answers(answer.question) {
    @questions.remove(answer.question)
  }
}

// Deletes a leaving member's rows, in a change that's made as that member.
pub fn State.remove_member(edit self, edit tx: Tx, _member_id: Str) {
  // A new table won't compile until it's listed here.
  State {
    qualities: _,
    models: _,
    builds: _,
    kits: _,
    machines: _,
    remarks: _,
    ratings: _,
    questions: _,
    answers: _,
  } = self

  _ = @machines.remove_range(:under(tx.user_id))
  for id in @remarks.all_with_key(it => it.author, tx.user_id).keys() { @remarks.remove(id) }
  @remove_answers_of(tx.user_id)
  for id in @questions.all_with_key(it => it.author, tx.user_id).keys() { @withdraw_question(id) }
  remove_ratings(edit @ratings, tx.user_id)
}

fn State.remove_answers_of(edit self, member: Str) {
  claim every id: Text {
    @answers.row(id) == (old @answers).row(id)
      or (@answers.row(id) is none and (old @answers).row(id)?.by.author_id == member)
  }

  claim every id: Text {
    @questions.row(id) == (old @questions).row(id)
      or (@questions.row(id) is none
        and (old @questions).row(id)?.asked is none
        and not @has_answers(id))
  }

  for own in @answers.all_with_key(it => it.author, member).keys() {
    invariant every id: Text {
      if @answers.row(id) is some(answer) {
        @questions.row(answer.question) == (old @questions).row(answer.question)
      }
    }

    @remove_answer(own)
  }
}

fn remove_ratings(edit ratings: Ratings, member: Str) {
  claim every key: RatingKey {
    ratings.row(key) == (old ratings).row(key) or (key.2 == member and ratings.row(key) is none)
  }

  for own in ratings.all_with_key(it => it.author, member).keys() { ratings.remove(own) }
}

pub State is saved_state.Stored {
  keeps_members = true

  fn rules(before: State, after: State, edit tx: Tx) {
    // A new table won't compile until it's listed here.
    State { qualities, models, builds, kits, machines, remarks, ratings, questions, answers } =
      after

    is_catalog_unchanged = qualities.all_changes(before.qualities, (_, _, _) => false)
      and models.all_changes(before.models, (_, _, _) => false)
      and builds.all_changes(before.builds, (_, _, _) => false)
      and kits.all_changes(before.kits, (_, _, _) => false)
    kept_only_engineers = tx.keeps_rule(
      "only engineers change the catalog",
      tx.role >= engineer_role or is_catalog_unchanged,
    )
    proved require kept_only_engineers

    // Posts refer to these, and have to be able to name their model.
    is_catalog_whole = qualities.all_changes(before.qualities, (_, _, row) => row is not none)
      and models.all_changes(before.models, (_, _, row) => row is not none)
      and kits.all_changes(before.kits, (_, _, row) => row is not none)
      and builds.all_changes(
        before.builds,
        (id, was, now) => now is not none and (was is not none or models.has(id.model)),
      )
    kept_catalog_whole =
      tx.keeps_rule("the catalog loses nothing, and each build has a model", is_catalog_whole)
    proved require kept_catalog_whole

    // Otherwise the model would have no page.
    is_on_sale_recorded = models.all_changes(before.models, (model, was, now) => {
      build = now?.named_build else return true
      was?.named_build == build or builds.has(BuildId { model, build })
    })

    kept_on_sale_recorded =
      tx.keeps_rule("the build on sale is a recorded one", is_on_sale_recorded)
    proved require kept_on_sale_recorded

    tx.guard_rule(
      "there are at most 50 qualities",
      qualities.size() <= max_qualities,
      message: "There are too many qualities.",
    )

    tx.guard_rule(
      "there are at most 200 kits",
      kits.size() <= max_kits,
      message: "There are too many kits.",
    )

    only_own_machines = machines.all_changes(before.machines, ((owner, build), _, row) => {
      owner == tx.user_id and (row is none or builds.has(build))
    })

    kept_only_own_machines = tx.keeps_rule(
      "a member registers only recorded builds, and only for themselves",
      only_own_machines,
    )
    proved require kept_only_own_machines

    tx.guard_rule(
      "a member has at most 20 machines",
      machines.count_under(tx.user_id) <= max_machines,
      message: "You have too many machines.",
    )

    // There's no exception for staff, so the maker can't remove an unfavorable post.
    only_own_posts = remarks.all_changes(
      before.remarks,
      (_, was, now) => is_own(tx.user_id, was?.by, now?.by),
    )
      and ratings.all_changes(before.ratings, ((_, _, owner, _), _, _) => owner == tx.user_id)
      and answers.all_changes(before.answers, (_, was, now) => is_own(tx.user_id, was?.by, now?.by))
      and questions.all_changes(
        before.questions,
        (_, was, now) => is_own_question(tx.user_id, was, now),
      )
    kept_only_own_posts =
      tx.keeps_rule("only its author adds, changes or removes a post", only_own_posts)
    proved require kept_only_own_posts

    // A page reaches an answer through its question, and a reader takes its meaning from that.
    no_answer_twisted = questions.all_changes(before.questions, (id, was, now) => {
      earlier = was else return true
      now == Question { ..earlier, asked: none } or not after.has_answers(id)
    })

    kept_no_answer_twisted =
      tx.keeps_rule("a question that has an answer can only be withdrawn", no_answer_twisted)
    proved require kept_no_answer_twisted

    only_owners = remarks.all_new_values(before.remarks, row => row.by, by => after.is_by_owner(by))
      and answers.all_new_values(before.answers, row => row.by, by => after.is_by_owner(by))
      and ratings.all_changes(
        before.ratings,
        ((_, build, owner, _), _, row) => row is none
          or after.machine(owner, build)?.repairs == row?.repairs,
      )
    kept_only_owners =
      tx.keeps_rule("only a machine's owner reviews it, with its present repairs", only_owners)
    proved require kept_only_owners

    stays_about_its_machine = remarks.all_changes(
      before.remarks,
      (_, was, now) => is_same_machine(was?.by, now?.by),
    )
      and answers.all_changes(before.answers, (_, was, now) => is_same_machine(was?.by, now?.by))
      and ratings.all_changes(
        before.ratings,
        (_, was, now) => was is none or now is none or was?.repairs == now?.repairs,
      )
    kept_its_machine =
      tx.keeps_rule("a post stays about the same build and repairs", stays_about_its_machine)
    proved require kept_its_machine

    only_equivalent = answers.all_new_values(
      before.answers,
      row => (row.question, row.by.origin()),
      ((id, origin)) => {
        questions.get(id) is some(question)
          and question.asked is not none
          and matching.are_equivalent(after, origin, question.build, question.quality)
      },
    )

    kept_only_equivalent = tx.keeps_rule(
      "an answer comes from a machine that's equivalent to the one in an open question",
      only_equivalent,
    )
    proved require kept_only_equivalent

    tx.guard_rule(
      "a member has at most 1,000 posts of each kind",
      remarks.count_by(it => it.author, tx.user_id) <= max_posts_of_a_kind
        and ratings.count_by(it => it.author, tx.user_id) <= max_posts_of_a_kind
        and questions.count_by(it => it.author, tx.user_id) <= max_posts_of_a_kind
        and answers.count_by(it => it.author, tx.user_id) <= max_posts_of_a_kind,
      message: "You have too many posts of that kind.",
    )

    // Someone who posted more before there was a limit can do everything but add to it.
    tx.guard_rule(
      "a member's posts have at most 200,000 bytes of text",
      after.text_bytes(tx.user_id) <= max(max_text_bytes, before.text_bytes(tx.user_id)),
      message: "Your posts would have too much text. Remove one first.",
    )

    // Counting kinds reads all of the member's posts, so it's skipped unless one could be new.
    adds_no_repairs = remarks.all_new_values(
      before.remarks,
      row => row.by.repairs,
      list => list.is_empty(),
    )
      and answers.all_new_values(before.answers, row => row.by.repairs, list => list.is_empty())
      and ratings.all_new_values(before.ratings, row => row.repairs, list => list.is_empty())
    tx.guard_rule(
      "no post takes a member beyond 20 kinds of repaired machine",
      adds_no_repairs or has_room_for_kinds(before, after, tx.user_id),
      message: "Your posts would be about more than 20 kinds of repaired machine.",
    )
  }
}

// Takes a post's byline from before and after a change, where none means that it didn't exist.
fn is_own(member: Str, was: Byline?, now: Byline?) -> Bool {
  (was is none or was?.author_id == member) and (now is none or now?.author_id == member)
}

fn is_same_machine(was: Byline?, now: Byline?) -> Bool {
  was is none or now is none or (was?.build == now?.build and was?.repairs == now?.repairs)
}

// A withdrawn question is nobody's. It can't be changed, and another rule says when it may go.
fn is_own_question(member: Str, was: Question?, now: Question?) -> Bool {
  earlier = was else return now?.asked?.author_id == member
  asked = earlier.asked else return now is none
  asked.author_id == member and (now?.asked is none or now?.asked?.author_id == member)
}

// The size of the text in a member's remarks, open questions and answers.
fn State.text_bytes(self, member: Str) -> Int {
  @remarks.sum_by(it => it.author, member)
    + @questions.sum_by(it => it.author, member)
    + @answers.sum_by(it => it.author, member)
}

// Someone who was over before there was a limit can do everything but add a kind.
fn has_room_for_kinds(before: State, after: State, member: Str) -> Bool {
  kinds = after.repaired_kinds(member)
  kinds.size <= max_repaired_kinds or before.repaired_kinds(member).has_all(kinds)
}

// The repaired machines that a member's remarks, ratings and answers are about.
fn State.repaired_kinds(self, member: Str) -> Set<Origin> {
  origins = @remarks.all_with_key(it => it.author, member).map(row => row.value().by.origin())
    + @ratings.all_with_key(it => it.author, member).map(row => row.value().origin(row.key()))
    + @answers.all_with_key(it => it.author, member).map(row => row.value().by.origin())
  Set.of(origins.filter(origin => not origin.repairs.is_empty()))
}

fn State.is_by_owner(self, by: Byline) -> Bool { @machine(by.author_id, by.build) == by.origin() }
