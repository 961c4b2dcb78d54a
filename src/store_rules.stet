// Who may change the stored data, and how. `State.rules` checks each of these on every change, and
// it's proved that no route can break one.
import server/saved_state { Tx }
import ./catalog { BuildId }
import ./matching
import ./posts { Byline, Question }
import ./state { engineer_role, State }

// ## The catalog

pub inline fn only_engineers_change_the_catalog(before: State, after: State, edit tx: Tx) {
  is_unchanged = after.qualities.all_changes(before.qualities, (_, _, _) => false)
    and after.models.all_changes(before.models, (_, _, _) => false)
    and after.builds.all_changes(before.builds, (_, _, _) => false)
    and after.kits.all_changes(before.kits, (_, _, _) => false)
  kept =
    tx.keeps_rule("only engineers change the catalog", tx.role >= engineer_role or is_unchanged)
  proved require kept
}

// Posts refer to the catalog, and have to be able to name their model.
pub inline fn the_catalog_stays_whole(before: State, after: State, edit tx: Tx) {
  is_whole = after.qualities.all_changes(before.qualities, (_, _, row) => row is not none)
    and after.models.all_changes(before.models, (_, _, row) => row is not none)
    and after.kits.all_changes(before.kits, (_, _, row) => row is not none)
    and after.builds.all_changes(
      before.builds,
      (id, was, now) => now is not none and (was is not none or after.models.has(id.model)),
    )
  kept = tx.keeps_rule("the catalog loses nothing, and each build has a model", is_whole)
  proved require kept
}

// Otherwise the model would have no page.
pub inline fn the_build_on_sale_is_recorded(before: State, after: State, edit tx: Tx) {
  is_recorded = after.models.all_changes(before.models, (model, was, now) => {
    build = now?.named_build else return true
    was?.named_build == build or after.builds.has(BuildId { model, build })
  })

  kept = tx.keeps_rule("the build on sale is a recorded one", is_recorded)
  proved require kept
}

// ## Ownership

pub inline fn members_register_their_own_machines(before: State, after: State, edit tx: Tx) {
  are_own = after.machines.all_changes(before.machines, ((owner, build), _, row) => {
    owner == tx.user_id and (row is none or after.builds.has(build))
  })

  kept = tx.keeps_rule("a member registers only recorded builds, and only for themselves", are_own)
  proved require kept
}

pub inline fn only_owners_review(before: State, after: State, edit tx: Tx) {
  are_owners = after.remarks.all_new_values(
    before.remarks,
    row => row.by,
    by => is_owner(after, by),
  )
    and after.answers.all_new_values(before.answers, row => row.by, by => is_owner(after, by))
    and after.ratings.all_changes(before.ratings, ((_, build, owner, _), _, row) => {
      row is none or after.machine(owner, build)?.repairs == row?.repairs
    })

  kept = tx.keeps_rule("only a machine's owner reviews it, with its present repairs", are_owners)
  proved require kept
}

fn is_owner(state: State, by: Byline) -> Bool {
  state.machine(by.author_id, by.build) == by.origin()
}

// ## Posts

// There's no exception for staff, so the maker can't remove an unfavorable post.
pub inline fn only_its_author_touches_a_post(before: State, after: State, edit tx: Tx) {
  member = tx.user_id
  are_own = after.remarks.all_changes(
    before.remarks,
    (_, was, now) => is_own(member, was?.by, now?.by),
  )
    and after.ratings.all_changes(before.ratings, ((_, _, owner, _), _, _) => owner == member)
    and after.answers.all_changes(before.answers, (_, was, now) => is_own(member, was?.by, now?.by))
    and after.questions.all_changes(
      before.questions,
      (_, was, now) => is_own_question(member, was, now),
    )
  kept = tx.keeps_rule("only its author adds, changes or removes a post", are_own)
  proved require kept
}

// Takes a post's byline from before and after a change, where none means that it didn't exist.
fn is_own(member: Str, was: Byline?, now: Byline?) -> Bool {
  (was is none or was?.author_id == member) and (now is none or now?.author_id == member)
}

// A withdrawn question is nobody's. It can't be changed, and the next rule says when it may go.
fn is_own_question(member: Str, was: Question?, now: Question?) -> Bool {
  earlier = was else return now?.asked?.author_id == member
  asked = earlier.asked else return now is none
  asked.author_id == member and (now?.asked is none or now?.asked?.author_id == member)
}

// A page reaches an answer through its question, and a reader takes its meaning from that.
pub inline fn an_answered_question_stays(before: State, after: State, edit tx: Tx) {
  stays = after.questions.all_changes(before.questions, (id, was, now) => {
    earlier = was else return true
    now == Question { ..earlier, asked: none } or not after.has_answers(id)
  })

  kept = tx.keeps_rule("a question that has an answer can only be withdrawn", stays)
  proved require kept
}

pub inline fn a_post_keeps_its_machine(before: State, after: State, edit tx: Tx) {
  are_same = after.remarks.all_changes(
    before.remarks,
    (_, was, now) => is_same_machine(was?.by, now?.by),
  )
    and after.answers.all_changes(
      before.answers,
      (_, was, now) => is_same_machine(was?.by, now?.by),
    )
    and after.ratings.all_changes(
      before.ratings,
      (_, was, now) => was is none or now is none or was?.repairs == now?.repairs,
    )
  kept = tx.keeps_rule("a post stays about the same build and repairs", are_same)
  proved require kept
}

fn is_same_machine(was: Byline?, now: Byline?) -> Bool {
  was is none or now is none or (was?.build == now?.build and was?.repairs == now?.repairs)
}

pub inline fn only_equivalent_machines_answer(before: State, after: State, edit tx: Tx) {
  are_equivalent = after.answers.all_new_values(
    before.answers,
    row => (row.question, row.by.origin()),
    ((id, origin)) => {
      after.questions.get(id) is some(question)
        and question.asked is not none
        and matching.are_equivalent(after, origin, question.build, question.quality)
    },
  )

  kept = tx.keeps_rule(
    "an answer comes from a machine that's equivalent to the one in an open question",
    are_equivalent,
  )
  proved require kept
}
