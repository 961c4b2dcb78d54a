import server/scenarios { set_disk_fault }
import ./fleet { Fleet, fleet, record_catalog }
import ./scenes {
  answer, answers_on, ask_about, column, owner_of, post_question, questions_on, restart, section,
  sign_up, with_server,
}

with scenarios

test "a question is on its model's page, and on those that match" {
  with_server(() => {
    _ = record_catalog()
    _ = ask_about(sign_up("sam"), "aqua", "noise", "Is it loud?")
    expect section("aqua", "noise").text_at("questions.items.0.text") == "Is it loud?"
    expect column(questions_on("brook", "noise"), "source.name") == ["Aqua"]
    for (model, quality) in [("cove", "noise"), ("aqua", "ease")] {
      expect questions_on(model, quality).int_at("items.size") == 0
    }
  })
}

test "a question is about the build on sale, unless it names a recorded one" {
  with_server(() => {
    _ = record_catalog()
    sam = sign_up("sam")
    expect post_question(sam, "aqua", "noise", "Is it loud?", build: 1).int_at("build") == 1
    expect post_question(sam, "aqua", "noise", "Is it loud?").int_at("build") == 2
    for (model, build, quality) in [
      ("aqua", 3, "noise"),
      ("delta", 1, "noise"),
      ("aqua", 1, "smell"),
    ] {
      expect post_question(sam, model, quality, "Is it loud?", build).status() == 404
    }
  })
}

test "only its author withdraws a question" {
  with_server(() => {
    (admin, sam) = (record_catalog(), sign_up("sam"))
    id = ask_about(sam, "aqua", "noise", "Is it loud?")
    expect admin.delete("/questions/{id}").status() == 403
    expect column(sam.get("/me/questions"), "id") == [id]
    expect sam.delete("/questions/{id}").status() == 204
    expect questions_on("aqua", "noise").int_at("items.size") == 0
  })
}

// A field of the list of questions about noise on a page.
fn on_page(model: Str, field: Str, build: Int? = none) -> Text {
  section(model, "noise", build).json_at("questions.{field}")
}

test "a withdrawn question keeps its answers on their pages, and loses its asker's name and words" {
  with_server(() => {
    Fleet { cyd, sam, .. } = fleet()
    dee = owner_of("dee", [:aqua_1, :aqua_2, :brook])
    id = ask_about(sam, "aqua", "noise", "Is it loud?")
    answer_id = answer(cyd, id, :brook, "Very.").text_at("id")
    pages = ["aqua", "brook"]
    before = pages.map(page => on_page(page, "items"))
    expect sam.delete("/questions/{id}").status() == 204

    for at, page in pages {
      expect on_page(page, "items")
        == before[at].replace(`"sam"`, "null").replace(`"Is it loud?"`, "null")
      expect on_page(page, "items.0.answers.items.0.source.name") == `"Brook"`
      expect column(answers_on(page, id), "text") == ["Very."]
    }

    expect on_page("aqua", "items", build: 1) == "[]"
    expect answers_on("aqua", id, build: 1).status() == 404
    expect dee.get("/me/inbox").json_at("items") == "[]"
    expect sam.get("/me/questions").json_at("items") == "[]"
    expect answer(dee, id, :brook, "No").status() == 404
    for member in [sam, cyd] { expect member.delete("/questions/{id}").status() == 404 }

    expect cyd.delete("/answers/{answer_id}").status() == 204
    for page in pages { expect on_page(page, "items") == "[]" }
  })
}

test "an asker who leaves takes only their unanswered questions off the pages" {
  with_server(() => {
    Fleet { cyd, sam, .. } = fleet()
    id = ask_about(sam, "aqua", "noise", "Is it loud?")
    _ = ask_about(sam, "aqua", "noise", "Does it rattle?")
    expect answer(cyd, id, :brook, "Very.").status() == 201

    // With a slow disk, any work that's left until after the reply isn't done in time.
    set_disk_fault(:slow(200ms))
    expect sam.delete("/me").status() == 204
    if each(false, true) { restart() }

    listed = questions_on("aqua", "noise")
    expect column(listed, "id") == [id]
    expect on_page("aqua", "items.0.author") == "null" and on_page("aqua", "items.0.text") == "null"
    expect on_page("aqua", "items.0.answers.items.0.text") == `"Very."`

    newcomer = sign_up("sam")
    expect newcomer.get("/me/questions").json_at("items") == "[]"
    expect newcomer.delete("/questions/{id}").status() == 404
  })
}

test "repeating a withdrawn question's request gets the first reply, and asks nothing" {
  with_server(() => {
    sam = fleet().sam
    keyed = sam.with_header("idempotency-key", "key-1")
    first = post_question(keyed, "cove", "noise", "Is it quiet?")
    expect sam.delete("/questions/{first.text_at("id")}").status() == 204
    restart()

    repeated = post_question(keyed, "cove", "noise", "Is it quiet?")
    expect repeated.status() == 201 and repeated.body == first.body
    for listed in [sam.get("/me/questions"), questions_on("cove", "noise")] {
      expect listed.json_at("items") == "[]"
    }

    expect post_question(keyed, "cove", "noise", "Is it loud?").status() == 409
  })
}
