import server/scenarios { anonymous, kill, start }
import ./scenes { log_in, sign_up, with_server }

with scenarios

test "a quality is recorded, renamed and kept through a crash" {
  with_server(() => {
    admin = log_in("admin")
    expect admin.put("/qualities/noise", `{"name":"Nois"}`).status() == 200
    expect admin.put("/qualities/noise", `{"name":"Noise"}`).status() == 200
    kill()
    start([])
    expect anonymous().get("/qualities").json_at("qualities")
      == `[{"quality":"noise","name":"Noise"}]`
  })
}

test "a quality needs an engineer, a code and a name" {
  with_server(() => {
    expect anonymous().put("/qualities/noise", `{"name":"Noise"}`).status() == 401
    expect sign_up("ann").put("/qualities/noise", `{"name":"Noise"}`).status() == 403
    expect log_in("admin").put("/qualities/Noise", `{"name":"Noise"}`).status() == 404
    expect log_in("admin").put("/qualities/noise", `{"name":" "}`).status() == 400
    expect anonymous().get("/qualities").int_at("qualities.size") == 0
  })
}
