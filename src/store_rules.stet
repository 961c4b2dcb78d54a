// Who may change the stored data, and how. Each rule takes the data from before and after a change.
// `State.rules` names them, checks them on every change, and has every route proved to keep them.
import ./catalog { BuildId }
import ./matching
import ./posts { Byline, Question }
import ./state { engineer_role, State }

// ## The catalog

pub fn only_engineers_change_the_catalog(before: State, after: State, role: Int) -> Bool {
  is_unchanged = after.qualities.all_changes(before.qualities, (_, _, _) => false)
    and after.models.all_changes(before.models, (_, _, _) => false)
    and after.builds.all_changes(before.builds, (_, _, _) => false)
    and after.kits.all_changes(before.kits, (_, _, _) => false)
  role >= engineer_role or is_unchanged
}

// Posts refer to the catalog, and have to be able to name their model.
pub fn the_catalog_stays_whole(before: State, after: State) -> Bool {
  after.qualities.all_changes(before.qualities, (_, _, row) => row is not none)
    and after.models.all_changes(before.models, (_, _, row) => row is not none)
    and after.kits.all_changes(before.kits, (_, _, row) => row is not none)
    and after.builds.all_changes(
      before.builds,
      (id, was, now) => now is not none and (was is not none or after.models.has(id.model)),
    )
}

// Otherwise the model would have no page.
pub fn the_build_on_sale_is_recorded(before: State, after: State) -> Bool {
  after.models.all_changes(before.models, (model, was, now) => {
    build = now?.named_build else return true
    was?.named_build == build or after.builds.has(BuildId { model, build })
  })
}

// ## Ownership

pub fn members_register_their_own_machines(before: State, after: State, member: Str) -> Bool {
  after.machines.all_changes(before.machines, ((owner, build), _, row) => {
    owner == member and (row is none or after.builds.has(build))
  })
}

pub fn only_owners_review(before: State, after: State) -> Bool {
  after.remarks.all_new_values(before.remarks, row => row.by, by => is_owner(after, by))
    and after.answers.all_new_values(before.answers, row => row.by, by => is_owner(after, by))
    and after.ratings.all_changes(before.ratings, ((_, build, owner, _), _, row) => {
      row is none or after.machine(owner, build)?.repairs == row?.repairs
    })
}

fn is_owner(state: State, by: Byline) -> Bool {
  state.machine(by.author_id, by.build) == by.origin()
}

// ## Posts

// There's no exception for staff, so the maker can't remove an unfavorable post.
pub fn only_its_author_touches_a_post(before: State, after: State, member: Str) -> Bool {
  after.remarks.all_changes(before.remarks, (_, was, now) => is_own(member, was?.by, now?.by))
    and after.ratings.all_changes(before.ratings, ((_, _, owner, _), _, _) => owner == member)
    and after.answers.all_changes(before.answers, (_, was, now) => is_own(member, was?.by, now?.by))
    and after.questions.all_changes(
      before.questions,
      (_, was, now) => is_own_question(member, was, now),
    )
}

// Takes a post's byline from before and after a change, where none means that it didn't exist.
fn is_own(member: Str, was: Byline?, now: Byline?) -> Bool {
  (was is none or was?.author_id == member) and (now is none or now?.author_id == member)
}

// A withdrawn question is nobody's. It can't be changed, and the next rule says when it may go.
fn is_own_question(member: Str, was: Question?, now: Question?) -> Bool {
  earlier = was else return now?.asked?.author_id == member
  asked = earlier.asked else return now is none
  asked.author_id == member and (now?.asked is none or now?.asked?.author_id == member)
}

// A page reaches an answer through its question, and a reader takes its meaning from that. This is
// inline so that the proof can follow it through a leaver's loops.
pub inline fn an_answered_question_stays(before: State, after: State) -> Bool {
  after.questions.all_changes(before.questions, (id, was, now) => {
    earlier = was else return true
    now == Question { ..earlier, asked: none } or not after.has_answers(id)
  })
}

pub fn a_post_keeps_its_machine(before: State, after: State) -> Bool {
  after.remarks.all_changes(before.remarks, (_, was, now) => is_same_machine(was?.by, now?.by))
    and after.answers.all_changes(
      before.answers,
      (_, was, now) => is_same_machine(was?.by, now?.by),
    )
    and after.ratings.all_changes(
      before.ratings,
      (_, was, now) => was is none or now is none or was?.repairs == now?.repairs,
    )
}

fn is_same_machine(was: Byline?, now: Byline?) -> Bool {
  was is none or now is none or (was?.build == now?.build and was?.repairs == now?.repairs)
}

pub fn only_equivalent_machines_answer(before: State, after: State) -> Bool {
  after.answers.all_new_values(
    before.answers,
    row => (row.question, row.by.origin()),
    ((id, origin)) => {
      after.questions.get(id) is some(question)
        and question.asked is not none
        and matching.are_equivalent(after, origin, question.build, question.quality)
    },
  )
}
