// A shopper corrects their question, and pages and inboxes follow.
import tasks
import server/scenarios { anonymous }
import ./catalog { BuildId }
import ./old_data
import ./posts { Answer, Asked, Byline, Question }
import ./fleet { Fleet, Machine, fleet }
import ./scenes {
  answer, answers_on, ask_about, column, correct_question, in_inbox, log_in, page_of, put_on_sale,
  questions_on, restart, section, with_server,
}

with scenarios

// Every section that lists the question, as in "aqua 2 noise".
fn sections_with(id: Str) -> List<Text> {
  var found = List<Text>()
  for page in Machine.all {
    for quality in ["ease", "looks", "noise"] {
      listed = questions_on(page.model, quality, page.build)
      if column(listed, "id").has(id) { found.push("{page.model} {page.build} {quality}") }
    }
  }

  found
}

test "a corrected question has its new words everywhere, and keeps its id, time and place" {
  with_server(() => {
    Fleet { ann, sam, .. } = fleet()
    id = ask_about(sam, "cove", "noise", "Is it lowd?")
    asked = sam.get("/me/questions").json_at("items.0")
    scenarios.wait(1m)
    _ = ask_about(sam, "cove", "noise", "Does it rattle?")

    reply = correct_question(sam, id, "cove", "noise", "Is it loud?")
    expect reply.status() == 200 and reply.body == asked.replace("lowd", "loud")
    if each(false, true) { restart() }

    own = sam.get("/me/questions")
    expect own.json_at("items.1") == reply.body
    on_page = questions_on("cove", "noise")
    for listed in [own, on_page, ann.get("/me/inbox")] {
      expect column(listed, "text") == ["Does it rattle?", "Is it loud?"]
    }

    expect section("cove", "noise").text_at("questions.items.1.text") == "Is it loud?"
  })
}

test "a question that's corrected to another model goes to that one's pages and owners" {
  with_server(() => {
    Fleet { ann, cyd, sam, .. } = fleet()
    id = ask_about(sam, "cove", "noise", "Is it loud?")
    expect in_inbox(ann, "id") == [id] and in_inbox(cyd, "id") == []

    expect correct_question(sam, id, "brook", "noise", "Is it loud?").status() == 200
    expect in_inbox(ann, "id") == [] and in_inbox(cyd, "id") == [id]
    expect sections_with(id) == ["aqua 2 noise", "brook 1 noise"]
    expect section("aqua", "noise").json_at("questions.items.0.source")
      == `{"model":"brook","name":"Brook","build":1,"repairs":[],"borrowed":true,"same_parts":true}`
    expect answer(ann, id, :aqua_1, "No").status() == 403
    expect answer(cyd, id, :brook, "No").status() == 201
  })
}

test "a question that's corrected to another quality goes to that one's sections and owners" {
  with_server(() => {
    Fleet { ann, cyd, sam, .. } = fleet()
    id = ask_about(sam, "aqua", "ease", "Is it loud?")
    expect in_inbox(ann, "id") == [id] and in_inbox(cyd, "id") == []

    expect correct_question(sam, id, "aqua", "noise", "Is it loud?").status() == 200
    expect in_inbox(ann, "id") == [] and in_inbox(cyd, "id") == [id]
    expect sections_with(id) == ["aqua 1 noise", "aqua 2 noise", "brook 1 noise"]
  })
}

test "without a build, a correction keeps the question's, or takes a new model's one on sale" {
  with_server(() => {
    Fleet { admin, sam, .. } = fleet()
    id = ask_about(sam, "aqua", "noise", "Lowd?", build: 1)
    expect correct_question(sam, id, "aqua", "noise", "Loud?").int_at("build") == 1
    expect correct_question(sam, id, "cove", "noise", "Loud?").int_at("build") == 1
    expect correct_question(sam, id, "aqua", "noise", "Loud?").int_at("build") == 2

    expect put_on_sale(admin, "aqua", 1).status() == 204
    expect correct_question(sam, id, "aqua", "ease", "Easy?").int_at("build") == 2
    expect correct_question(sam, id, "cove", "ease", "Easy?").int_at("build") == 1
    expect correct_question(sam, id, "aqua", "ease", "Easy?").int_at("build") == 1
    expect correct_question(sam, id, "aqua", "ease", "Easy?", build: 2).int_at("build") == 2
  })
}

test "a correction that's refused changes nothing" {
  with_server(() => {
    Fleet { admin, ann, sam, .. } = fleet()
    id = ask_about(sam, "cove", "noise", "Is it loud?")
    asked = sam.get("/me/questions").body
    for other in [ann, admin] {
      for model in ["cove", "delta"] {
        expect correct_question(other, id, model, "noise", "Mine").status() == 403
      }
    }

    expect correct_question(anonymous(), id, "cove", "noise", "Loud?").status() == 401
    expect correct_question(sam, "unknown", "cove", "noise", "Loud?").status() == 404
    expect correct_question(sam, id, "delta", "noise", "Loud?").status() == 404
    expect correct_question(sam, id, "cove", "noise", "Loud?", build: 2).status() == 404
    expect correct_question(sam, id, "cove", "smell", "Loud?").status() == 404
    for text in [" ", "x".repeat(4_001)] {
      expect correct_question(sam, id, "cove", "noise", text).status() == 400
    }

    expect sam.get("/me/questions").body == asked

    // With an answer, a withdrawn question still has a row.
    if each(false, true) { expect answer(ann, id, :aqua_1, "Very.").status() == 201 }
    expect sam.delete("/questions/{id}").status() == 204
    for member in [sam, ann] {
      expect correct_question(member, id, "cove", "noise", "Loud?").status() == 404
    }
  })
}

// ## Questions that have answers

// The answers under the question on each page.
fn answers_to(id: Str) -> List<List<Text>> {
  Machine.all.map(page => {
    listed = answers_on(page.model, id, page.build)
    if listed.status() == 404 { [] } else { column(listed, "text") }
  })
}

test "an answered question keeps its words, model, build and quality" {
  with_server(() => {
    Fleet { ann, cyd, sam, .. } = fleet()
    id = ask_about(sam, "cove", "noise", "Is it quiet?")
    expect answer(ann, id, :aqua_1, "Yes, always.").status() == 201
    page = page_of("cove").body

    for refused in [
      correct_question(sam, id, "cove", "noise", "Does it catch fire?"),
      correct_question(sam, id, "brook", "noise", "Is it quiet?"),
      correct_question(sam, id, "aqua", "noise", "Is it quiet?", build: 1),
      correct_question(sam, id, "cove", "ease", "Is it quiet?"),
    ] {
      expect refused.status() == 409 and refused.text_at("error") == "has_answers"
    }

    expect correct_question(sam, id, "cove", "noise", "Is it quiet?").status() == 200
    expect correct_question(sam, id, "cove", "noise", "Is it quiet?", build: 1).status() == 200
    expect correct_question(sam, id, "cove", "noise", " ").status() == 400
    expect correct_question(sam, id, "delta", "noise", "Is it quiet?").status() == 404
    expect correct_question(ann, id, "cove", "noise", "Is it loud?").status() == 403
    expect page_of("cove").body == page and in_inbox(cyd, "id") == []
  })
}

test "a question can be corrected again once no answer is left, and can always be withdrawn" {
  with_server(() => {
    Fleet { ann, cyd, sam, .. } = fleet()
    id = ask_about(sam, "cove", "noise", "Is it quiet?")
    answer_id = answer(ann, id, :aqua_1, "Yes, always.").text_at("id")
    expect ann.delete("/answers/{answer_id}").status() == 204
    expect correct_question(sam, id, "brook", "noise", "Is the Brook quiet?").status() == 200
    expect in_inbox(cyd, "id") == [id] and sections_with(id) == ["aqua 2 noise", "brook 1 noise"]

    expect answer(cyd, id, :brook, "Mostly.").status() == 201
    expect correct_question(sam, id, "brook", "noise", "Does it catch fire?").status() == 409
    expect sam.delete("/questions/{id}").status() == 204

    (noise, question) = (section("brook", "noise"), "questions.items.0")
    expect noise.text_at("{question}.answers.items.0.text") == "Mostly."
    for field in ["author", "text"] { expect noise.json_at("{question}.{field}") == "null" }
  })
}

test "a question's quality can change only while it has no answer" {
  with_server(() => {
    Fleet { ann, sam, .. } = fleet()
    id = ask_about(sam, "cove", "noise", "Is it loud?")
    answer_id = answer(ann, id, :aqua_1, "Very.").text_at("id")
    asked = sam.get("/me/questions").body

    refused = correct_question(sam, id, "cove", "ease", "Is it easy?")
    expect refused.status() == 409 and refused.text_at("error") == "has_answers"
    expect correct_question(sam, id, "cove", "smell", "Does it smell?").status() == 404
    expect sam.get("/me/questions").body == asked
    expect answers_to(id) == [["Very."], ["Very."], [], ["Very."]]

    expect ann.delete("/answers/{answer_id}").status() == 204
    expect correct_question(sam, id, "cove", "ease", "Is it easy?").status() == 200
  })
}

test "an answered question can be sent as it stands, whichever build is on sale" {
  with_server(() => {
    Fleet { admin, cyd, sam, .. } = fleet()
    id = ask_about(sam, "aqua", "noise", "Is it loud?")
    expect answer(cyd, id, :brook, "Very.").status() == 201
    expect put_on_sale(admin, "aqua", 1).status() == 204
    expect correct_question(sam, id, "aqua", "noise", "Is it loud?").int_at("build") == 2
    expect correct_question(sam, id, "aqua", "noise", "Is it loud?", build: 1).status() == 409
  })
}

// Pat asked about the Cove, and moved that to the Brook once it had been answered from an Aqua 1.
fn save_moved_question(edit rows: old_data.Rows, by: Byline) {
  asked = Asked { author_id: by.author_id, author_name: by.author_name, text: "Is it loud?" }
  build = BuildId { model: "brook", build: 1 }
  rows.questions.put("q1", Question { asked, build, quality: "noise", posted_at: by.posted_at })
  answered = Byline { ..by, author_id: "m1", author_name: "amy" }
  rows.answers.put("a1", Answer { by: answered, question: "q1", text: "Very." })
}

test "a question that an earlier release moved after it was answered stays as it is" {
  old_data.with_server("pat", save_moved_question, () => {
    Fleet { bob, cyd, .. } = fleet()
    (pat, id) = (log_in("pat"), "q1")
    expect answers_to(id) == [["Very."], ["Very."], [], ["Very."]]
    expect in_inbox(bob, "id") == [] and in_inbox(cyd, "id") == [id]

    (noise, question) = (section("cove", "noise"), "questions.items.0")
    expect noise.text_at("{question}.text") == "Is it loud?"
    expect noise.json_at("{question}.source")
      == `{"model":"brook","name":"Brook","build":1,"repairs":[],"borrowed":true,"same_parts":false}`

    expect correct_question(pat, id, "cove", "noise", "Is it loud?").status() == 409
    expect correct_question(pat, id, "brook", "noise", "Is it loud?").status() == 200
  })
}

test "of an answer and a change of quality that are sent together, just one is accepted" {
  with_server(() => {
    Fleet { cyd, sam, .. } = fleet()
    id = ask_about(sam, "aqua", "noise", "Is it loud?")
    statuses = simulate(only: [], () => tasks.map_index(2, at => {
      if at == 0 {
        correct_question(sam, id, "aqua", "ease", "Is it easy?").status()
      } else {
        answer(cyd, id, :brook, "Very.").status()
      }
    }))

    expect (statuses[0], statuses[1], answers_to(id)[Int(Machine.brook)].size) is (200, 403, 0)
      | (409, 201, 1)
  })
}

test "of an answer and new words that are sent together, the words never come second" {
  with_server(() => {
    Fleet { ann, sam, .. } = fleet()
    id = ask_about(sam, "cove", "noise", "Is it lowd?")
    seen = simulate(only: [], () => tasks.map_index(2, at => {
      status = if at == 0 {
        correct_question(sam, id, "cove", "noise", "Is it loud?").status()
      } else {
        answer(ann, id, :aqua_1, "Very.").status()
      }

      (status, sam.get("/me/questions").text_at("items.0.text"))
    }))

    expect seen == [(200, "Is it loud?"), (201, "Is it loud?")]
      or seen == [(409, "Is it lowd?"), (201, "Is it lowd?")]
  })
}

test "a correction that's sent as its question is withdrawn never brings it back" {
  with_server(() => {
    Fleet { ann, sam, .. } = fleet()
    id = ask_about(sam, "cove", "noise", "Is it loud?")
    expect answer(ann, id, :aqua_1, "Very.").status() == 201
    statuses = simulate(only: [], () => tasks.map_index(2, at => {
      if at == 0 {
        sam.delete("/questions/{id}").status()
      } else {
        correct_question(sam, id, "cove", "noise", "Is it loud?").status()
      }
    }))

    expect (statuses[0], statuses[1]) is (204, 200) | (204, 404)
    expect section("cove", "noise").json_at("questions.items.0.text") == "null"
  })
}
