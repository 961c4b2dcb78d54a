import tasks
import server/scenarios
import ./fleet { Machine, motor, record_catalog, washer }
import ./scenes {
  answer, answers_on, ask_about, column, owner_of, post_build, put_build, section, sign_up,
  with_server,
}

with scenarios

test "only an owner of an equivalent machine answers, and the answer names that machine" {
  with_server(() => {
    _ = record_catalog()
    (sam, bob) = (sign_up("sam"), owner_of("bob", [:brook, :cove]))
    id = ask_about(sam, "aqua", "noise", "Is it loud?")
    expect answer(sam, id, :aqua_2, "No").text_at("error") == "not_an_owner"
    expect answer(bob, id, :cove, "No").text_at("error") == "not_equivalent"
    expect answer(bob, "unknown", :brook, "Yes").status() == 404
    expect answer(bob, id, :brook, "Yes").status() == 201

    expect section("aqua", "noise").json_at("questions.items.0.answers.items.0.source")
      == `{"model":"brook","name":"Brook","build":1,"repairs":[],"borrowed":true,"same_parts":true}`
    expect column(answers_on("brook", id), "text") == ["Yes"]
    expect answers_on("cove", id).status() == 404
  })
}

test "an owner of the same model can't answer for a build with other parts" {
  with_server(() => {
    _ = record_catalog()
    (sam, ann) = (sign_up("sam"), owner_of("ann", [:aqua_1]))
    expect answer(ann, ask_about(sam, "aqua", "noise", "Loud?"), :aqua_1, "No").status() == 403
    expect answer(ann, ask_about(sam, "aqua", "ease", "Easy?"), :aqua_1, "No").status() == 201
  })
}

test "a borrowed answer leaves a page once its machine no longer matches" {
  with_server(() => {
    admin = record_catalog()
    id = ask_about(sign_up("sam"), "aqua", "noise", "Is it loud?")
    _ = answer(owner_of("ann", [:aqua_2]), id, :aqua_2, "No")
    _ = answer(owner_of("bob", [:brook]), id, :brook, "Yes")

    expect post_build(admin, "aqua", 3, washer(motor("C"), "DIAL")).status() == 201
    expect column(answers_on("aqua", id), "text") == ["No"]
    expect column(answers_on("aqua", id, build: 2), "text") == ["Yes", "No"]

    expect put_build(admin, "brook", 1, washer(motor("A"), "TOUCH")).status() == 204
    expect column(answers_on("aqua", id, build: 2), "text") == ["No"]
  })
}

test "an answer stays on its own model's page when the sibling asked about stops matching" {
  with_server(() => {
    admin = record_catalog()
    id = ask_about(sign_up("sam"), "aqua", "noise", "Is it loud?")
    _ = answer(owner_of("ann", [:aqua_2]), id, :aqua_2, "No")
    _ = answer(owner_of("bob", [:brook]), id, :brook, "Deafening")

    match each("new build", "correction") {
      "new build" =>
        expect post_build(admin, "brook", 2, washer(motor("C"), "TOUCH")).status() == 201
      else => expect put_build(admin, "aqua", 2, washer(motor("C"), "DIAL")).status() == 204
    }

    (noise, question) = (section("brook", "noise"), "questions.items.0")
    expect noise.text_at("{question}.answers.items.0.text") == "Deafening"
    expect noise.json_at("{question}.source")
      == `{"model":"aqua","name":"Aqua","build":2,"repairs":[],"borrowed":true,"same_parts":false}`
    expect column(answers_on("brook", id), "text") == ["Deafening"]
    expect answers_on("cove", id).status() == 404
  })
}

test "an owner answers once, even from two machines at the same time" {
  with_server(() => {
    _ = record_catalog()
    id = ask_about(sign_up("sam"), "aqua", "noise", "Is it loud?")
    machines = [Machine.aqua_2, Machine.brook]
    ann = owner_of("ann", machines)
    statuses = simulate(
      only: [],
      () => tasks.map_index(2, at => answer(ann, id, machines[at], "No").status()),
    )
    expect statuses.has(201) and statuses.has(409)
    expect answers_on("aqua", id).int_at("items.size") == 1
  })
}

test "an answer stays its author's, even once the question is withdrawn" {
  with_server(() => {
    _ = record_catalog()
    (sam, ann) = (sign_up("sam"), owner_of("ann", [:aqua_2]))
    question = ask_about(sam, "aqua", "noise", "Is it loud?")
    id = answer(ann, question, :aqua_2, "No").text_at("id")
    expect sam.delete("/answers/{id}").status() == 403

    expect sam.delete("/questions/{question}").status() == 204
    expect column(answers_on("aqua", question), "id") == [id]
    expect column(ann.get("/me/answers"), "id") == [id]
    expect ann.delete("/answers/{id}").status() == 204
    expect answers_on("aqua", question).status() == 404
  })
}

test "an answer that's sent as its question is withdrawn is either refused or on the page" {
  with_server(() => {
    _ = record_catalog()
    (sam, ann) = (sign_up("sam"), owner_of("ann", [:aqua_2]))
    id = ask_about(sam, "aqua", "noise", "Is it loud?")
    statuses = simulate(only: [], () => tasks.map_index(2, at => {
      if at == 0 {
        sam.delete("/questions/{id}").status()
      } else {
        answer(ann, id, :aqua_2, "Very").status()
      }
    }))

    expect (statuses[0], statuses[1], answers_on("aqua", id).status()) is (204, 201, 200)
      | (204, 404, 404)
  })
}
