// How much may be stored. `State.rules` checks each of these on every change, so no route has to,
// and a request that would pass one gets 409 with its message.
import server/saved_state { Tx }
import ./catalog { Origin }
import ./state { State }

// ## The catalog

// A model's page has a section for every quality.
const max_qualities = 50

pub fn limit_qualities(after: State, edit tx: Tx) {
  tx.guard_rule(
    "there are at most 50 qualities",
    after.qualities.size() <= max_qualities,
    message: "There are too many qualities.",
  )
}

const max_kits = 200

pub fn limit_kits(after: State, edit tx: Tx) {
  tx.guard_rule(
    "there are at most 200 kits",
    after.kits.size() <= max_kits,
    message: "There are too many kits.",
  )
}

// ## Each member
// With the limits on machines, posts and text, removing a member's rows fits in one change.

const max_machines = 20

pub fn limit_machines(after: State, edit tx: Tx) {
  tx.guard_rule(
    "a member has at most 20 machines",
    after.machines.count_under(tx.user_id) <= max_machines,
    message: "You have too many machines.",
  )
}

const max_posts_per_table = 1_000

pub fn limit_posts(after: State, edit tx: Tx) {
  tx.guard_rule(
    "a member has at most 1,000 each of remarks, ratings, questions and answers",
    after.remarks.count_by(it => it.author, tx.user_id) <= max_posts_per_table
      and after.ratings.count_by(it => it.author, tx.user_id) <= max_posts_per_table
      and after.questions.count_by(it => it.author, tx.user_id) <= max_posts_per_table
      and after.answers.count_by(it => it.author, tx.user_id) <= max_posts_per_table,
    message: "You have too many posts of that kind.",
  )
}

const max_text_bytes = 200_000

// Someone who posted more before there was a limit can do everything but add to it.
pub fn limit_text(before: State, after: State, edit tx: Tx) {
  tx.guard_rule(
    "a member's posts have at most 200,000 bytes of text",
    text_bytes(after, tx.user_id) <= max(max_text_bytes, text_bytes(before, tx.user_id)),
    message: "Your posts would have too much text. Remove one first.",
  )
}

// The size of the text in a member's remarks, open questions and answers.
fn text_bytes(state: State, member: Str) -> Int {
  state.remarks.sum_by(it => it.author, member)
    + state.questions.sum_by(it => it.author, member)
    + state.answers.sum_by(it => it.author, member)
}

// Every page has to judge each Origin that has repairs, which users know as a kind of repaired
// machine.
const max_repaired_origins = 20

pub fn limit_repaired_origins(before: State, after: State, edit tx: Tx) {
  // Counting reads all of the member's posts, so it's skipped unless an origin could be new.
  tx.guard_rule(
    "no post takes a member beyond 20 kinds of repaired machine",
    adds_no_repairs(before, after) or has_room_for_origins(before, after, tx.user_id),
    message: "Your posts would be about more than 20 kinds of repaired machine.",
  )
}

fn adds_no_repairs(before: State, after: State) -> Bool {
  after.remarks.all_new_values(before.remarks, row => row.by.repairs, list => list.is_empty())
    and after.answers.all_new_values(before.answers, row => row.by.repairs, list => list.is_empty())
    and after.ratings.all_new_values(before.ratings, row => row.repairs, list => list.is_empty())
}

// Someone who was over before there was a limit can do everything but add an origin.
fn has_room_for_origins(before: State, after: State, member: Str) -> Bool {
  origins = repaired_origins(after, member)
  origins.size <= max_repaired_origins or repaired_origins(before, member).has_all(origins)
}

// The repaired machines that a member's remarks, ratings and answers are about.
fn repaired_origins(state: State, member: Str) -> Set<Origin> {
  origins = state.remarks.all_with_key(it => it.author, member).map(row => row.value().by.origin())
    + state.ratings.all_with_key(it => it.author, member).map(row => row.value().origin(row.key()))
    + state.answers.all_with_key(it => it.author, member).map(row => row.value().by.origin())
  Set.of(origins.filter(origin => not origin.repairs.is_empty()))
}
