import server/scenarios
import ./fleet { Fleet, fleet, motor, record_catalog, washer }
import ./scenes { give_up, post_build, sign_up, with_server }

with scenarios

test "a member registers a recorded build once, and only they see or remove it" {
  with_server(() => {
    _ = record_catalog()
    (ann, bob) = (sign_up("ann"), sign_up("bob"))
    expect ann.put("/me/machines/aqua/3", "").status() == 404
    for _ in 0..2 { expect ann.put("/me/machines/aqua/1", "").status() == 204 }

    expect bob.get("/me/machines").int_at("machines.size") == 0
    expect bob.delete("/me/machines/aqua/1").status() == 404
    expect ann.get("/me/machines").int_at("machines.size") == 1
    expect ann.get("/me/machines").text_at("machines.0.model") == "aqua"

    expect ann.delete("/me/machines/aqua/1").status() == 204
    expect ann.get("/me/machines").int_at("machines.size") == 0
  })
}

test "a member who has 20 machines registers another only after giving one up" {
  with_server(() => {
    Fleet { admin, ann, .. } = fleet()
    for build in 3..=21 {
      expect post_build(admin, "aqua", build, washer(motor("B"), "DIAL")).status() == 201
    }

    for build in 2..=20 {
      expect ann.put("/me/machines/aqua/{build}", "").status() == 204
    }

    expect ann.put("/me/machines/aqua/21", "").status() == 409
    expect ann.put("/me/machines/aqua/20", "").status() == 204

    expect give_up(ann, :aqua_1).status() == 204
    expect ann.put("/me/machines/aqua/21", "").status() == 204
  })
}
