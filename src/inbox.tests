import server/scenarios { TestClient }
import ./scenes {
  Fleet, answer, ask_about, column, fit, fleet, put_kit, owner_of, post_build, put_build,
  record_range, sign_up, washer, with_server,
}

with scenarios

fn questions_for(owner: TestClient) -> List<Text> { column(owner.get("/me/inbox"), "text") }

test "a question goes to the owners of every model that's equivalent in that respect" {
  with_server(() => {
    _ = record_range()
    sam = sign_up("sam")
    _ = ask_about(sam, "aqua", "noise", "Loud?")
    _ = ask_about(sam, "aqua", "ease", "Easy?")

    expect questions_for(owner_of("ann", ["aqua"])) == ["Easy?", "Loud?"]
    expect questions_for(owner_of("bo", ["brook"])) == ["Loud?"]
    expect questions_for(owner_of("cy", ["creek"])) == ["Easy?"]
    expect questions_for(sign_up("di")).is_empty()

    inbox = owner_of("ed", ["brook", "creek"]).get("/me/inbox")
    expect column(inbox, "about.name") == ["Aqua", "Aqua"]
    expect column(inbox, "answer_from.model") == ["creek", "brook"]
  })
}

test "an inbox leaves out what its owner asked or answered, and has a question once" {
  with_server(() => {
    _ = record_range()
    ann = owner_of("ann", ["aqua", "brook"])
    _ = ask_about(ann, "aqua", "noise", "Is yours loud too?")
    id = ask_about(sign_up("sam"), "brook", "noise", "Loud?")
    expect column(ann.get("/me/inbox"), "answer_from.model") == ["brook"]
    expect answer(ann, id, "brook", "No").status() == 201
    expect questions_for(ann).is_empty()
  })
}

test "an inbox follows revisions, corrections and what's still owned" {
  with_server(() => {
    admin = record_range()
    (ann, cy) = (owner_of("ann", ["aqua"]), owner_of("cy", ["creek"]))
    expect post_build(admin, "aqua", 2, washer("B", "DIAL")).status() == 201
    _ = ask_about(sign_up("sam"), "aqua", "noise", "Loud?")
    expect questions_for(ann).is_empty() and questions_for(cy) == ["Loud?"]

    expect put_build(admin, "aqua", 2, washer("A", "DIAL")).status() == 204
    expect questions_for(ann) == ["Loud?"] and questions_for(cy).is_empty()

    expect ann.delete("/me/machines/aqua/1").status() == 204
    expect questions_for(ann).is_empty()
  })
}

test "an inbox and the right to answer go by the machine's present repairs" {
  with_server(() => {
    Fleet { ann, sam, .. } = fleet()
    cove = ask_about(sam, "cove", "noise", "Cove?")
    brook = ask_about(sam, "brook", "noise", "Brook?")
    _ = sam.post("/questions", `{"model":"aqua","build":1,"quality":"looks","text":"Looks?"}`)
    expect questions_for(ann) == ["Looks?", "Cove?"]

    _ = fit(ann, ["quiet"])
    expect questions_for(ann) == ["Looks?", "Brook?"]
    expect answer(ann, cove, "aqua", "Loud").status() == 403
    expect answer(ann, brook, "aqua", "Quiet").status() == 201

    _ = fit(ann, [])
    expect questions_for(ann) == ["Looks?", "Cove?"]
  })
}

test "a repaired machine doesn't answer for its own build's other parts" {
  with_server(() => {
    Fleet { ann, sam, .. } = fleet()
    reply = sam.post("/questions", `{"model":"aqua","build":1,"quality":"noise","text":"Loud?"}`)
    expect ann.put("/me/machines/cove/1", "").status() == 204
    expect column(ann.get("/me/inbox"), "answer_from.model") == ["aqua"]

    _ = fit(ann, ["quiet"])
    expect column(ann.get("/me/inbox"), "answer_from.model") == ["cove"]
    expect answer(ann, reply.text_at("id"), "aqua", "No").status() == 403
  })
}

test "a kit that adds or removes all that determines a quality ends the match with its build" {
  with_server(() => {
    Fleet { admin, ann, sam, .. } = fleet()
    for quality in ["ease", "looks", "noise"] {
      body = `{"model":"aqua","build":1,"quality":"WORD","text":"WORD"}`.replace("WORD", quality)
      expect sam.post("/questions", body).status() == 201
    }

    _ = put_kit(
      admin,
      "fascia",
      ["aqua"],
      ["panel"],
      `{"part":"DIAL","revision":"A","determines":["looks"]}`,
    )
    expect fit(ann, ["fascia"]).status() == 204 and questions_for(ann) == ["noise"]
  })
}
