import server/scenarios
import ./scenes { record_range, sign_up, with_server }

with scenarios

test "a member registers a recorded build once, and only they see or remove it" {
  with_server(() => {
    _ = record_range()
    (ann, bo) = (sign_up("ann"), sign_up("bo"))
    expect ann.put("/me/machines/aqua/2", "").status() == 404
    for _ in 0..2 { expect ann.put("/me/machines/aqua/1", "").status() == 204 }

    expect bo.get("/me/machines").int_at("machines.size") == 0
    expect bo.delete("/me/machines/aqua/1").status() == 404
    expect ann.get("/me/machines").int_at("machines.size") == 1
    expect ann.get("/me/machines").text_at("machines.0.model") == "aqua"

    expect ann.delete("/me/machines/aqua/1").status() == 204
    expect ann.get("/me/machines").int_at("machines.size") == 0
  })
}
