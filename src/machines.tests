import server/scenarios
import ./fleet { record_catalog }
import ./scenes { sign_up, with_server }

with scenarios

test "a member registers a recorded build once, and only they see or remove it" {
  with_server(() => {
    _ = record_catalog()
    (ann, bob) = (sign_up("ann"), sign_up("bob"))
    expect ann.put("/me/machines/aqua/3", "").status() == 404
    for _ in 0..2 { expect ann.put("/me/machines/aqua/1", "").status() == 204 }

    expect bob.get("/me/machines").int_at("machines.size") == 0
    expect bob.delete("/me/machines/aqua/1").status() == 404
    expect ann.get("/me/machines").int_at("machines.size") == 1
    expect ann.get("/me/machines").text_at("machines.0.model") == "aqua"

    expect ann.delete("/me/machines/aqua/1").status() == 204
    expect ann.get("/me/machines").int_at("machines.size") == 0
  })
}
