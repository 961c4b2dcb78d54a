import server/scenarios { TestClient }
import ./scenes { sign_up, with_server }

with scenarios

fn record_quality(member: TestClient) -> Int {
  member.put("/qualities/noise", `{"name":"Noise"}`).status()
}

test "the admin appoints and dismisses an engineer" {
  with_server(() => {
    (admin, eve) = (scenes.log_in("admin"), sign_up("eve"))
    expect record_quality(eve) == 403
    expect admin.put("/engineers/eve", "").status() == 204
    expect record_quality(eve) == 200
    expect admin.delete("/engineers/eve").status() == 204
    expect record_quality(eve) == 403
    expect admin.put("/engineers/nobody", "").status() == 404
  })
}

test "a member who joined under an email address is appointed and dismissed too" {
  with_server(() => {
    (admin, eve) = (scenes.log_in("admin"), sign_up("eve@maker.example"))
    expect admin.put("/engineers/eve@maker.example", "").status() == 204
    expect record_quality(eve) == 200
    expect admin.delete("/engineers/eve@maker.example").status() == 204
    expect record_quality(eve) == 403
  })
}

test "nobody else appoints an engineer, and the admin can't be dismissed" {
  with_server(() => {
    (admin, eve, ann) = (scenes.log_in("admin"), sign_up("eve"), sign_up("ann"))
    expect admin.put("/engineers/eve", "").status() == 204
    for member in [eve, ann] { expect member.put("/engineers/ann", "").status() == 403 }
    for member in [eve, admin] { expect member.delete("/engineers/admin").status() == 403 }
    expect record_quality(ann) == 403 and record_quality(admin) == 200
  })
}
