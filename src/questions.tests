import server/scenarios { anonymous }
import ./scenes { ask_about, column, post_build, record_range, sign_up, washer, with_server }

with scenarios

test "a question is on its model's page, and on those that match" {
  with_server(() => {
    _ = record_range()
    _ = ask_about(sign_up("sam"), "aqua", "noise", "Is it loud?")
    expect anonymous().get("/models/aqua").text_at("qualities.1.questions.items.0.text")
      == "Is it loud?"
    expect column(anonymous().get("/models/brook/qualities/noise/questions"), "source.name")
      == ["Aqua"]
    for path in ["creek/qualities/noise", "aqua/qualities/ease"] {
      expect anonymous().get("/models/{path}/questions").int_at("items.size") == 0
    }
  })
}

test "a question is about the build on sale, unless it names a recorded one" {
  with_server(() => {
    expect post_build(record_range(), "aqua", 2, washer("B", "DIAL")).status() == 201
    sam = sign_up("sam")
    body = `{"model":"aqua","build":1,"quality":"noise","text":"Is it loud?"}`
    expect sam.post("/questions", body).int_at("build") == 1
    expect sam.post("/questions", body.replace(`"build":1,`, "")).int_at("build") == 2
    for (right, wrong) in [("1", "3"), ("aqua", "delta"), ("noise", "smell")] {
      expect sam.post("/questions", body.replace(right, wrong)).status() == 404
    }
  })
}

test "only its author withdraws a question" {
  with_server(() => {
    (admin, sam) = (record_range(), sign_up("sam"))
    id = ask_about(sam, "aqua", "noise", "Is it loud?")
    expect admin.delete("/questions/{id}").status() == 403
    expect column(sam.get("/me/questions"), "id") == [id]
    expect sam.delete("/questions/{id}").status() == 204
    expect anonymous().get("/models/aqua/qualities/noise/questions").int_at("items.size") == 0
  })
}
