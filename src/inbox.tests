import server/scenarios
import ./fleet { Fleet, fleet, motor, record_catalog, washer }
import ./scenes {
  answer, ask_about, column, fit, give_up, in_inbox, owner_of, post_build, post_question, put_build,
  put_kit, register, sign_up, with_server,
}

with scenarios

test "a question goes to the owners of every model that's equivalent in that respect" {
  with_server(() => {
    _ = record_catalog()
    sam = sign_up("sam")
    _ = ask_about(sam, "aqua", "noise", "Loud?")
    _ = ask_about(sam, "aqua", "ease", "Easy?")

    expect in_inbox(owner_of("ann", [:aqua_2]), "text") == ["Easy?", "Loud?"]
    expect in_inbox(owner_of("bob", [:brook]), "text") == ["Loud?"]
    expect in_inbox(owner_of("cyd", [:cove]), "text") == ["Easy?"]
    expect in_inbox(sign_up("di"), "text").is_empty()

    inbox = owner_of("ed", [:brook, :cove]).get("/me/inbox")
    expect column(inbox, "about.name") == ["Aqua", "Aqua"]
    expect column(inbox, "answer_from.model") == ["cove", "brook"]
  })
}

test "an inbox leaves out what its owner asked or answered, and has a question once" {
  with_server(() => {
    _ = record_catalog()
    ann = owner_of("ann", [:aqua_2, :brook])
    _ = ask_about(ann, "aqua", "noise", "Is yours loud too?")
    id = ask_about(sign_up("sam"), "brook", "noise", "Loud?")
    expect in_inbox(ann, "answer_from.model") == ["brook"]
    expect answer(ann, id, :brook, "No").status() == 201
    expect in_inbox(ann, "text").is_empty()
  })
}

test "an inbox follows revisions, corrections and what's still owned" {
  with_server(() => {
    admin = record_catalog()
    (ann, cyd) = (owner_of("ann", [:aqua_2]), owner_of("cyd", [:cove]))
    expect post_build(admin, "aqua", 3, washer(motor("A"), "DIAL")).status() == 201
    _ = ask_about(sign_up("sam"), "aqua", "noise", "Loud?")
    expect in_inbox(ann, "text").is_empty() and in_inbox(cyd, "text") == ["Loud?"]

    expect put_build(admin, "aqua", 3, washer(motor("B"), "DIAL")).status() == 204
    expect in_inbox(ann, "text") == ["Loud?"] and in_inbox(cyd, "text").is_empty()

    expect give_up(ann, :aqua_2).status() == 204
    expect in_inbox(ann, "text").is_empty()
  })
}

test "an inbox and the right to answer go by the machine's present repairs" {
  with_server(() => {
    Fleet { ann, sam, .. } = fleet()
    cove = ask_about(sam, "cove", "noise", "Cove?")
    brook = ask_about(sam, "brook", "noise", "Brook?")
    _ = ask_about(sam, "aqua", "looks", "Looks?", build: 1)
    expect in_inbox(ann, "text") == ["Looks?", "Cove?"]

    _ = fit(ann, :aqua_1, ["quiet"])
    expect in_inbox(ann, "text") == ["Looks?", "Brook?"]
    expect answer(ann, cove, :aqua_1, "Loud").status() == 403
    expect answer(ann, brook, :aqua_1, "Quiet").status() == 201

    _ = fit(ann, :aqua_1, [])
    expect in_inbox(ann, "text") == ["Looks?", "Cove?"]
  })
}

test "a repaired machine doesn't answer for its own build's other parts" {
  with_server(() => {
    Fleet { ann, sam, .. } = fleet()
    id = ask_about(sam, "aqua", "noise", "Loud?", build: 1)
    expect register(ann, :cove).status() == 204
    expect in_inbox(ann, "answer_from.model") == ["aqua"]

    _ = fit(ann, :aqua_1, ["quiet"])
    expect in_inbox(ann, "answer_from.model") == ["cove"]
    expect answer(ann, id, :aqua_1, "No").status() == 403
  })
}

test "a kit that adds or removes all that determines a quality ends the match with its build" {
  with_server(() => {
    Fleet { admin, ann, sam, .. } = fleet()
    for quality in ["ease", "looks", "noise"] {
      expect post_question(sam, "aqua", quality, quality, build: 1).status() == 201
    }

    _ = put_kit(
      admin,
      "fascia",
      ["aqua"],
      ["panel"],
      `{"part":"DIAL","revision":"A","determines":["looks"]}`,
    )
    expect fit(ann, :aqua_1, ["fascia"]).status() == 204 and in_inbox(ann, "text") == ["noise"]
  })
}
