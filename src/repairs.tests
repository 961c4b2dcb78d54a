import server/scenarios { TestClient }
import ./fleet { Fleet, bearing, fleet, motor_holding }
import ./scenes { answer, ask_about, fit, give_up, put_kit, register, remark, restart, with_server }

with scenarios

fn fitted(owner: TestClient) -> Text { owner.get("/me/machines").json_at("machines.0.repairs") }

test "repairs are set as a whole, and last until the machine is given up" {
  with_server(() => {
    Fleet { ann, bob, .. } = fleet()
    expect fitted(ann) == "[]"
    expect fit(ann, :aqua_1, ["quiet", "old-motor"]).status() == 204
    expect fitted(ann) == `["quiet","old-motor"]` and fitted(bob) == "[]"
    expect fit(ann, :aqua_1, []).status() == 204 and fitted(ann) == "[]"

    expect fit(ann, :aqua_1, ["quiet"]).status() == 204
    expect register(ann, :aqua_1).status() == 204
    restart()
    expect fitted(ann) == `["quiet"]`

    expect give_up(ann, :aqua_1).status() == 204
    expect register(ann, :aqua_1).status() == 204
    expect fitted(ann) == "[]"
  })
}

test "a list of repairs that's refused changes nothing" {
  with_server(() => {
    Fleet { admin, ann, cyd, sam, .. } = fleet()
    expect fit(sam, :aqua_1, ["quiet"]).status() == 403
      and fit(sam, :aqua_1, ["unknown"]).status() == 403
    expect fit(cyd, :brook, ["quiet"]).status() == 409 and fitted(cyd) == "[]"
    expect fit(cyd, :brook, ["quiet", "unknown"]).status() == 404

    six = List.filled_by(6, at => "k{at}")
    for kit in six {
      expect put_kit(admin, kit, ["aqua"], ["motor", "bearing"], bearing("C")).status() == 204
    }

    expect fit(ann, :aqua_1, six[..5]).status() == 204
      and fit(ann, :aqua_1, ["quiet"]).status() == 204
    expect fit(ann, :aqua_1, ["unknown"]).status() == 404
    expect fit(ann, :aqua_1, ["quiet", "quiet"]).status() == 400
    expect fit(ann, :aqua_1, ["quiet", "old-motor", "quiet"]).status() == 400
    expect fit(ann, :aqua_1, six).status() == 400
    expect ann.put("/me/machines/aqua/1/repairs", `{}`).status() == 400
    expect fitted(ann) == `["quiet"]`
  })
}

test "a kit's path has to be there when its turn comes" {
  with_server(() => {
    Fleet { admin, ann, .. } = fleet()
    sealed = `{"part":"M2","revision":"A","contains":{"seal":{"part":"S","revision":"A"}}}`
    expect put_kit(admin, "sealed", ["aqua"], ["motor"], sealed).status() == 204
    expect put_kit(admin, "seal", ["aqua"], ["motor", "seal"], bearing("A")).status() == 204

    expect fit(ann, :aqua_1, ["seal"]).status() == 409
      and fit(ann, :aqua_1, ["seal", "sealed"]).status() == 409
    expect fit(ann, :aqua_1, ["sealed", "quiet"]).status() == 409 and fitted(ann) == "[]"
    expect fit(ann, :aqua_1, ["quiet", "sealed", "seal"]).status() == 204
  })
}

test "a machine can keep a kit that no longer fits its model, but can't get it back" {
  with_server(() => {
    Fleet { admin, ann, .. } = fleet()
    dial = `{"part":"DIAL","revision":"B","determines":["ease"]}`
    expect put_kit(admin, "dial", ["aqua"], ["panel"], dial).status() == 204
    expect put_kit(admin, "quiet", ["aqua"], ["motor"], motor_holding(`{}`)).status() == 204
    expect fit(ann, :aqua_1, ["quiet"]).status() == 204
    expect put_kit(admin, "quiet", [], ["motor"], motor_holding(`{}`)).status() == 204
    expect fitted(ann) == `["quiet"]`

    expect fit(ann, :aqua_1, ["quiet", "dial"]).status() == 204
      and fitted(ann) == `["quiet","dial"]`
    expect fit(ann, :aqua_1, ["dial", "quiet"]).status() == 204
      and fitted(ann) == `["dial","quiet"]`
    expect fit(ann, :aqua_1, ["dial"]).status() == 204
    expect fit(ann, :aqua_1, ["dial", "quiet"]).status() == 409 and fitted(ann) == `["dial"]`
  })
}

test "a kit that no longer fits is kept on that machine alone, and still needs its path" {
  with_server(() => {
    Fleet { admin, ann, bob, .. } = fleet()
    expect put_kit(admin, "bare", ["aqua"], ["motor"], motor_holding(`{}`)).status() == 204
    expect fit(ann, :aqua_1, ["quiet"]).status() == 204
    expect put_kit(admin, "quiet", ["cove"], ["motor", "bearing"], bearing("B")).status() == 204

    expect register(ann, :aqua_2).status() == 204
    for reply in [fit(ann, :aqua_2, ["quiet"]), fit(bob, :aqua_1, ["quiet"])] {
      expect reply.text_at("error") == "does_not_fit"
    }

    expect fit(ann, :aqua_1, ["bare", "quiet"]).text_at("error") == "no_such_path"
    expect fitted(ann) == `["quiet"]`
    expect fit(ann, :aqua_1, ["old-motor", "quiet"]).status() == 204
  })
}

test "my remarks and answers keep the repairs that they were posted with, and questions have none" {
  with_server(() => {
    Fleet { ann, sam, .. } = fleet()
    expect remark(ann, :aqua_1, "noise", "It whines.").json_at("repairs") == "[]"
    _ = fit(ann, :aqua_1, ["quiet"])
    expect remark(ann, :aqua_1, "noise", "Silent now.").json_at("repairs") == `["quiet"]`
    expect answer(ann, ask_about(sam, "aqua", "ease", "Easy?"), :aqua_1, "Yes").status() == 201
    _ = ask_about(ann, "aqua", "noise", "Loud?")
    _ = fit(ann, :aqua_1, ["old-motor"])

    remarks = ann.get("/me/remarks")
    expect remarks.json_at("items.0.repairs") == `["quiet"]`
      and remarks.json_at("items.1.repairs") == "[]"
    expect ann.get("/me/answers").json_at("items.0.repairs") == `["quiet"]`
    expect not ann.get("/me/questions").contains("repairs")
  })
}
