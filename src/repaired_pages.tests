// Where the posts about repaired machines appear. fleet.tests describes the machines and kits.
import server/scenarios
import ./fleet { Fleet, Machine, bearing, fleet, motor, motor_holding, washer }
import ./scenes {
  answer, answers_on, ask_about, fit, give_up, in_inbox, page_of, put_build, put_kit, questions_on,
  remark, remarks_on, restart, section, with_server,
}

with scenarios

// A page's remarks on one quality, each with its repairs and a mark if it's about other parts.
fn marked_remarks(page: Machine, quality: Str) -> Text {
  listed = remarks_on(page.model, quality, page.build)
  remarks = List.filled_by(listed.int_at("items.size"), at => {
    mark = if listed.json_at("items.{at}.source.same_parts") == "true" { "" } else { " other" }
    listed.text_at("items.{at}.text") + listed.json_at("items.{at}.source.repairs") + mark
  })

  remarks.join(", ")
}

fn on_each_page(quality: Str) -> List<Text> {
  Machine.all.map(page => marked_remarks(page, quality))
}

test "a remark follows the parts that its machine had, whatever its owner does later" {
  with_server(() => {
    ann = fleet().ann
    _ = remark(ann, :aqua_1, "noise", "It whines.")
    _ = fit(ann, :aqua_1, ["quiet"])
    _ = remark(ann, :aqua_1, "noise", "Silent now.")
    expect on_each_page("noise") == [
      `Silent now.["quiet"] other, It whines.[]`,
      `Silent now.["quiet"], It whines.[] other`,
      `Silent now.["quiet"]`,
      "It whines.[]",
    ]
    expect section("brook", "noise").json_at("remarks.items.0.source")
      == `{"model":"aqua","name":"Aqua","build":1,"repairs":["quiet"],"borrowed":true,"same_parts":true}`

    before = Machine.all.map(page => page_of(page.model, page.build).body)
    expect fit(ann, :aqua_1, []).status() == 204 and give_up(ann, :aqua_1).status() == 204
    restart()
    expect Machine.all.map(page => page_of(page.model, page.build).body) == before
  })
}

test "if nothing determines a quality, a repaired machine is like its own build alone" {
  with_server(() => {
    ann = fleet().ann
    _ = fit(ann, :aqua_1, ["quiet"])
    _ = remark(ann, :aqua_1, "looks", "Smart")
    expect on_each_page("looks") == [`Smart["quiet"]`, `Smart["quiet"] other`, "", ""]
  })
}

test "an answer stays on the page of the parts that it was about" {
  with_server(() => {
    Fleet { ann, sam, .. } = fleet()
    question = ask_about(sam, "brook", "noise", "Loud?")
    _ = fit(ann, :aqua_1, ["quiet"])
    expect answer(ann, question, :aqua_1, "No").status() == 201
    _ = fit(ann, :aqua_1, [])

    listed = questions_on("brook", "noise")
    expect listed.json_at("items.0.source.repairs") == "[]"
    expect listed.json_at("items.0.answers.items.0.source.repairs") == `["quiet"]`
    expect answers_on("cove", question).status() == 404
  })
}

test "kits apply in order" {
  with_server(() => {
    Fleet { ann, bob, .. } = fleet()
    _ = fit(ann, :aqua_1, ["quiet", "old-motor"])
    _ = fit(bob, :aqua_1, ["old-motor", "quiet"])
    _ = remark(ann, :aqua_1, "noise", "Ann")
    _ = remark(bob, :aqua_1, "noise", "Bob")
    expect marked_remarks(:cove, "noise") == `Ann["quiet","old-motor"]`
    expect marked_remarks(:brook, "noise") == `Bob["old-motor","quiet"]`
  })
}

test "earlier posts follow corrections to a kit or a build" {
  with_server(() => {
    Fleet { admin, ann, bob, sam, .. } = fleet()
    _ = fit(ann, :aqua_1, ["quiet"])
    _ = remark(ann, :aqua_1, "noise", "Hush")
    (same, other) = (`Hush["quiet"]`, `Hush["quiet"] other`)

    _ = put_kit(admin, "quiet", ["aqua", "cove"], ["motor", "bearing"], bearing("C"))
    expect on_each_page("noise") == [other, other, "", ""]

    _ = put_kit(admin, "quiet", ["cove"], ["motor", "bearing"], bearing("B"))
    expect on_each_page("noise") == [other, same, same, ""]
    expect fit(bob, :aqua_1, ["quiet"]).status() == 409

    // Without its path, Ann's machine is like no build, even for what the kit doesn't touch.
    expect put_build(admin, "aqua", 1, washer(motor_holding(`{}`), "DIAL")).status() == 204
    expect on_each_page("noise") == [other, other, "", ""]
    _ = ask_about(sam, "aqua", "ease", "Easy?", build: 1)
    expect in_inbox(bob, "text") == ["Easy?"]
    expect in_inbox(ann, "text").is_empty()
    expect remark(ann, :aqua_1, "looks", "Hush").status() == 201
    expect on_each_page("looks") == [other, other, "", ""]

    _ = put_kit(admin, "quiet", [], ["motor"], motor("B"))
    expect on_each_page("noise") == [other, same, same, ""]
    expect in_inbox(ann, "text") == ["Easy?"]
  })
}
