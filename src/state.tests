// These tests break each rule in `State.rules` on purpose. The routes never do, so nothing else
// would notice if a rule were weakened or removed.

import ./design { Assemblies, Assembly }
import ./posts { Answer, Asked, Byline, Question, Rating, Remark, Words }

const aqua = BuildId { model: "aqua", build: 1 }

fn sample_state() -> State {
  var state = State {}
  state.qualities.put("noise", Quality { name: "Noise" })
  add_model(edit state, aqua)
  add_kit(edit state, "quiet")
  register(edit state, "ann", aqua)
  state.remarks.put("r1", remark_by("ann"))
  rate(edit state, "ann")
  state.questions.put("q1", question_by("sam"))
  state.questions.put("unanswered", question_by("sam"))
  state.answers.put("a1", answer_by("ann"))
  state.questions.put("withdrawn", withdrawn())
  state.answers.put("last", answer_by("cy", "withdrawn"))
  state
}

fn add_model(edit state: State, id: BuildId) {
  state.models.put(id.model, Model { name: "Washer" })
  state.builds.put(id, Build { assemblies: Frozen.of(Map()) })
}

fn add_kit(edit state: State, code: Code) {
  assembly = Frozen.of(Assembly { part: "M1", revision: "B" })
  state.kits.put(code, Kit { name: "Kit", fits: ["aqua"], path: ["motor"], assembly })
}

fn register(edit state: State, owner: Str, build: BuildId, repairs: Repairs = []) {
  state.machines.put((owner, build), Machine { registered_at: Moment.epoch(), repairs })
}

fn byline(author: Str) -> Byline {
  Byline { author_id: author, author_name: author, build: aqua, posted_at: Moment.epoch() }
}

fn remark_by(author: Str) -> Remark {
  Remark { by: byline(author), quality: "noise", text: "Loud" }
}

fn question_by(author: Str, text: Words = "Loud") -> Question {
  asked = Asked { author_id: author, author_name: author, text }
  Question { asked, build: aqua, quality: "noise", posted_at: Moment.epoch() }
}

fn withdrawn() -> Question { Question { ..question_by("sam"), asked: none } }

fn answer_by(author: Str, question: Str = "q1") -> Answer {
  Answer { by: byline(author), question, text: "Yes" }
}

fn rate(edit state: State, owner: Str, quality: Code = "noise") {
  state.ratings.put((quality, aqua, owner, 0), Rating { stars: 1, sequence: "1" })
}

// Returns whether the rules let this member make this edit.
fn is_allowed(
  user_id: Str,
  role: Int = 0,
  before: State = sample_state(),
  make_edit: fn(edit State),
) -> Bool {
  refusal(user_id, role, before, make_edit) is none
}

// The message of the rule that refuses this edit, or its name if it has none.
fn refusal(user_id: Str, role: Int, before: State, make_edit: fn(edit State)) -> Text? {
  var after = copy before, tx = saved_state.fake_tx(user_id, Moment.epoch(), role)
  make_edit(edit after)
  saved_state.run_rules(before, after, edit tx)
  (try tx.broken_rule).text()
}

fn add_qualities(edit state: State, count: Int) {
  for number in 0..count {
    state.qualities.put("quality-{number}", Quality { name: "Quality" })
  }
}

test "only engineers change the catalog" {
  expect is_allowed("eve", engineer_role, state => add_qualities(edit state, 1))
  expect not is_allowed("ann", state => add_qualities(edit state, 1))
  expect not is_allowed("ann", state => state.models.put("aqua", Model { name: "Mine" }))
  expect is_allowed("eve", engineer_role, state => add_kit(edit state, "new"))
  expect not is_allowed("ann", state => add_kit(edit state, "new"))

  second = BuildId { ..aqua, build: 2 }
  expect is_allowed("eve", engineer_role, state => add_model(edit state, second))
  expect not is_allowed("ann", state => state.builds.put(second, Build {
    assemblies: Frozen.of(Map()),
  }))
}

test "the catalog loses nothing, and each build has a model" {
  expect not is_allowed("eve", engineer_role, state => state.qualities.remove("noise"))
  expect not is_allowed("eve", engineer_role, state => state.models.remove("aqua"))
  expect not is_allowed("eve", engineer_role, state => state.builds.remove(aqua))
  expect not is_allowed("eve", engineer_role, state => state.kits.remove("quiet"))
  expect not is_allowed("eve", engineer_role, state => {
    state.builds.put(BuildId { model: "delta", build: 1 }, Build { assemblies: Frozen.of(Map()) })
  })
}

test "the build on sale is a recorded one, which only engineers name" {
  (role, build) = (each(0, engineer_role), BuildNumber(each(1, 2)))
  expect (role == engineer_role and build == 1)
    == is_allowed("eve", role, state => state.models.put("aqua", Model {
      name: "Washer",
      named_build: build,
    }))
}

test "there are at most 50 qualities" {
  expect is_allowed("eve", engineer_role, state => add_qualities(edit state, 49))
  expect not is_allowed("eve", engineer_role, state => add_qualities(edit state, 50))
}

test "there are at most 200 kits" {
  count = each(200, 201)
  expect (count == 200) == is_allowed(
    "eve",
    engineer_role,
    state => for number in 1..count { add_kit(edit state, Code("k{number}")) },
  )
}

test "a member registers only recorded builds, and only for themselves" {
  expect is_allowed("bo", state => register(edit state, "bo", aqua))
  expect not is_allowed("bo", state => register(edit state, "bo", BuildId { ..aqua, build: 2 }))
  expect not is_allowed("bo", state => register(edit state, "cy", aqua))
  expect not is_allowed("eve", admin_role, state => state.machines.remove(("ann", aqua)))
}

test "a member has at most 20 machines" {
  count = each(20, 21)
  expect (count == 20) == is_allowed(
    "eve",
    engineer_role,
    state => for build in 1..=count {
      id = BuildId { ..aqua, build: BuildNumber(build) }
      add_model(edit state, id)
      register(edit state, "eve", id)
    },
  )
}

test "only its author adds, changes or removes a post" {
  expect is_allowed("ann", state => state.remarks.remove("r1"))
  expect not is_allowed("eve", admin_role, state => state.remarks.remove("r1"))
  expect not is_allowed("eve", admin_role, state => state.ratings.remove(("noise", aqua, "ann", 0)))
  expect not is_allowed("bo", state => rate(edit state, "ann", "ease"))
  expect is_allowed("ann", state => state.answers.remove("a1"))
  expect not is_allowed("sam", state => state.answers.remove("a1"))
  expect is_allowed("sam", state => state.questions.remove("unanswered"))
  expect not is_allowed("eve", admin_role, state => state.questions.remove("unanswered"))
  expect not is_allowed("bo", state => state.remarks.put("r2", remark_by("ann")))
  expect not is_allowed("bo", state => state.remarks.put("r1", Remark {
    ..remark_by("ann"),
    text: "Quiet",
  }))
}

test "only its author withdraws a question, and nobody changes it after that" {
  expect is_allowed("sam", state => state.questions.put("q1", withdrawn()))
  expect not is_allowed("eve", admin_role, state => state.questions.put("q1", withdrawn()))
  expect not is_allowed("sam", state => state.questions.put("q1", question_by("bo")))
  expect not is_allowed("sam", state => state.questions.put("q2", question_by("bo")))
  expect not is_allowed("sam", state => state.questions.put("q2", withdrawn()))
  expect not is_allowed("sam", state => state.questions.put("withdrawn", question_by("sam")))
}

test "only its asker corrects a question" {
  (member, role) = (each("sam", "eve"), each(0, admin_role))
  corrected = Question { ..question_by("sam", "Easy?"), quality: "ease" }
  expect (member == "sam")
    == is_allowed(member, role, state => state.questions.put("unanswered", corrected))
}

test "a question stays for as long as it has an answer" {
  for id in ["q1", "withdrawn"] {
    expect not is_allowed("sam", state => state.questions.remove(id))
  }

  expect not is_allowed("sam", state => state.questions.put("q1", Question {
    ..question_by("sam"),
    quality: "ease",
  }))

  expect is_allowed("cy", state => state.remove_answer("last"))
}

test "a question that has an answer can only be withdrawn" {
  (id, asked) = (each("q1", "unanswered"), each(question_by("sam"), withdrawn()))
  changed = each(
    question_by("sam", "On fire?"),
    Question { ..asked, build: BuildId { ..aqua, model: "brook" } },
    Question { ..asked, build: BuildId { ..aqua, build: 2 } },
    Question { ..asked, quality: "ease" },
    Question { ..asked, posted_at: Moment.epoch() + 1s },
  )
  expect is_allowed("sam", state => state.questions.put(id, asked))
  expect (id == "unanswered") == is_allowed("sam", state => state.questions.put(id, changed))
}

test "nobody answers a withdrawn question" {
  expect is_allowed("ann", state => state.answers.put("a2", answer_by("ann", "unanswered")))
  expect not is_allowed("ann", state => state.answers.put("a2", answer_by("ann", "withdrawn")))
}

test "nothing is kept of a withdrawn question that has no answer" {
  var state = sample_state()
  state.withdraw_question("unanswered")
  if each(true, false) { state.remove_answer("last") } else { state.remove_member("cy") }
  expect state.questions.all().keys() == ["q1"]
}

test "a withdrawn question is outside its asker's quota" {
  expect is_allowed("sam", state => {
    state.withdraw_question("q1")
    for number in 2..=1_000 { state.questions.put("q{number}", question_by("sam")) }
  })
}

test "an answer can be removed if an earlier release deleted its question" {
  var state = sample_state()
  state.questions.remove("q1")
  state.remove_answer("a1")
  expect state.answers.all().keys() == ["last"]
}

test "only a machine's owner reviews it" {
  expect is_allowed("ann", state => state.remarks.put("r2", remark_by("ann")))
  expect not is_allowed("bo", state => state.remarks.put("r2", remark_by("bo")))
  expect is_allowed("ann", state => rate(edit state, "ann", "ease"))
  expect not is_allowed("bo", state => rate(edit state, "bo"))
  expect not is_allowed("bo", state => state.answers.put("a2", answer_by("bo")))
}

test "a new post has its machine's present repairs, and an earlier one keeps its own" {
  var before = sample_state(), assemblies = Assemblies()
  assemblies["motor"] = Assembly { part: "M1", revision: "A" }
  before.builds.put(aqua, Build { assemblies: Frozen.of(assemblies) })
  register(edit before, "ann", aqua, ["quiet"])
  (id, is_repaired) = (each("r1", "r2"), each(true, false))
  by = Byline { ..byline("ann"), repairs: if is_repaired { ["quiet"] } else { [] } }

  // "r1" is there already, and was posted before the repair.
  expect (is_repaired == (id == "r2"))
    == is_allowed("ann", before: before, state => state.remarks.put(id, Remark {
      ..remark_by("ann"),
      by,
    }))

  expect (is_repaired == (id == "r2")) == is_allowed("ann", before: before, state => {
    if id == "r1" {
      state.answers.put("a1", Answer { ..answer_by("ann"), by })
    } else {
      state.answers.put("a2", Answer { ..answer_by("ann", "unanswered"), by })
    }
  })
}

test "a new rating has its machine's present repairs, and an earlier one keeps its own" {
  var before = sample_state()
  register(edit before, "ann", aqua, ["quiet"])
  (number, is_repaired) = (each(0, 1), each(true, false))
  rating = Rating { stars: 5, sequence: "2", repairs: if is_repaired { ["quiet"] } else { [] } }
  expect (is_repaired and number == 1) == is_allowed(
    "ann",
    before: before,
    state => state.ratings.put(("noise", aqua, "ann", number), rating),
  )
}

test "an answer comes from a machine that's equivalent to the one asked about" {
  build = BuildId { ..aqua, build: each(1, 2) }
  expect (build == aqua) == is_allowed("eve", engineer_role, state => {
    add_model(edit state, build)
    register(edit state, "eve", build)
    state.answers.put("a2", Answer { ..answer_by("eve"), by: Byline { ..byline("eve"), build } })
  })
}

test "an answer comes from a machine that's equivalent as repaired" {
  // The build has no motor for the kit to replace.
  by = Byline { ..byline("bo"), repairs: if each(true, false) { ["quiet"] } else { [] } }
  expect by.repairs.is_empty() == is_allowed("bo", state => {
    register(edit state, "bo", aqua, by.repairs)
    state.answers.put("a2", Answer { ..answer_by("bo"), by })
  })
}

test "a member has at most 1,000 each of remarks, ratings, questions and answers" {
  count = each(1_000, 1_001)
  expect (count == 1_000) == is_allowed(
    "ann",
    state => for number in 1..=count { state.remarks.put("r{number}", remark_by("ann")) },
  )
  expect (count == 1_000) == is_allowed(
    "ann",
    state => for number in 1..count { rate(edit state, "ann", Code("q{number}")) },
  )
  expect (count == 1_000) == is_allowed(
    "ann",
    state => for number in 1..count {
      state.ratings.put(("noise", aqua, "ann", number), Rating { stars: 1, sequence: "1" })
    },
  )
  expect (count == 1_000) == is_allowed(
    "sam",
    state => for number in 1..count { state.questions.put("q{number}", question_by("sam")) },
  )
  expect (count == 1_000) == is_allowed(
    "ann",
    state => for number in 2..=count {
      state.questions.put("q{number}", question_by("ann"))
      state.answers.put("a{number}", answer_by("ann", "q{number}"))
    },
  )
}

test "no post takes a member beyond 20 kinds of repaired machine" {
  var before = sample_state()
  (count, kit) = (each(19, 20, 21), Code(each("k1", "new")))
  for number in 1..=count {
    by = Byline { ..byline("ann"), repairs: [Code("k{number}")] }
    before.remarks.put("k{number}", Remark { ..remark_by("ann"), by })
  }

  register(edit before, "ann", aqua, [kit])
  repaired = Remark { ..remark_by("ann"), by: Byline { ..byline("ann"), repairs: [kit] } }
  expect (count < 20 or kit == "k1")
    == is_allowed("ann", before: before, state => state.remarks.put("r2", repaired))

  // Someone who is over can't trade one kind for another.
  expect (count <= 20 or kit == "k1") == is_allowed("ann", before: before, state => {
    state.remarks.remove("k2")
    state.remarks.put("r2", repaired)
  })
}

test "a member who is over the limit on text can do everything but add to it" {
  var before = sample_state()
  for number in 0..60 {
    before.remarks.put("long{number}", Remark { ..remark_by("ann"), text: "x".repeat(4_000) })
  }

  before.questions.put("own", question_by("ann"))

  expect not is_allowed("ann", before: before, state => state.remarks.put("r2", remark_by("ann")))
  expect not is_allowed(
    "ann",
    before: before,
    state => state.questions.put("q2", question_by("ann")),
  )
  expect not is_allowed(
    "ann",
    before: before,
    state => state.answers.put("a2", answer_by("ann", "unanswered")),
  )

  for text in ["Hum", "Hums", "Noisy"] {
    corrected = question_by("ann", Words(text))
    expect (text.size <= "Loud".size)
      == is_allowed("ann", before: before, state => state.questions.put("own", corrected))
  }

  expect is_allowed("ann", before: before, state => rate(edit state, "ann", "ease"))
  expect is_allowed("ann", before: before, state => state.machines.remove(("ann", aqua)))
  expect is_allowed("ann", before: before, state => state.remarks.remove("r1"))
  expect is_allowed("ann", before: before, state => state.withdraw_question("own"))
  expect is_allowed("ann", before: before, state => state.remove_member("ann"))
  expect is_allowed("sam", before: before, state => state.questions.put("q2", question_by("sam")))
}

test "a post that's beyond several limits is refused for their number, then text, then repairs" {
  var before = sample_state()
  (is_too_many, is_too_long) = (each(true, false), each(true, false))
  for number in 1..if is_too_many { 1_000 } else { 100 } {
    by = Byline { ..byline("ann"), repairs: [Code("k{number % 20}")] }
    text = Words("x".repeat(if is_too_long { 4_000 } else { 1 }))
    before.remarks.put("k{number}", Remark { ..remark_by("ann"), by, text })
  }

  register(edit before, "ann", aqua, ["new"])
  repaired = Remark { ..remark_by("ann"), by: Byline { ..byline("ann"), repairs: ["new"] } }
  expect refusal("ann", 0, before, state => state.remarks.put("r2", repaired))
    == match (is_too_many, is_too_long) {
      (true, _) => "You have too many posts of that kind."
      (false, true) => "Your posts would have too much text. Remove one first."
      (false, false) => "Your posts would be about more than 20 kinds of repaired machine."
    }
}

test "a removed member's rows are deleted, and nobody else's are" {
  var state = sample_state()
  register(edit state, "bo", aqua)
  state.remarks.put("r2", remark_by("bo"))
  rate(edit state, "bo")
  state.questions.put("q2", question_by("bo"))
  state.answers.put("a2", answer_by("bo"))
  state.remove_member("bo")
  expect state.machines.all().keys() == [("ann", aqua)]
  expect state.remarks.all().keys() == ["r1"]
    and state.questions.all().keys() == ["q1", "unanswered", "withdrawn"]
  expect state.answers.all().keys() == ["a1", "last"]
  expect state.ratings.all().keys() == [("noise", aqua, "ann", 0)]
}
