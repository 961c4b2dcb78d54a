// Whoever runs the server adds an admin, who can shut out the earlier ones.
import server/scenarios { TestClient, anonymous, kill, start }
import ./last_release
import ./scenes { ask_about, column, log_in, put_build, record_range, sign_up, washer, with_server }

with scenarios

fn restart_with_admin(name: Str) {
  kill()
  start(["ADMIN_NAME={name}", "ADMIN_PASSWORD={name} password", "RESTARTED=1"])
}

fn correct_a_build(member: TestClient) -> Int {
  put_build(member, "aqua", 1, washer("A", "DIAL")).status()
}

test "a new admin dismisses an earlier one, who keeps their posts and whose engineers stay" {
  with_server(() => {
    (admin, eve) = (record_range(), sign_up("eve"))
    expect admin.put("/engineers/eve", "").status() == 204
    _ = ask_about(admin, "aqua", "noise", "Is it loud?")

    restart_with_admin("boss")
    boss = log_in("boss")
    expect correct_a_build(admin) == 204
    for member in [admin, boss] { expect member.delete("/engineers/boss").status() == 403 }

    expect boss.delete("/engineers/admin").status() == 204
    expect correct_a_build(admin) == 403 and admin.delete("/engineers/eve").status() == 403
    expect correct_a_build(eve) == 204
    expect column(anonymous().get("/models/aqua/qualities/noise/questions"), "author") == ["admin"]

    restart_with_admin(each("admin", "Admin"))
    expect correct_a_build(log_in("admin")) == 403
  })
}

test "admins who are added to the last release's data rank in that order, above its own" {
  last_release.with_server(
    "sam",
    (_, _) => {},
    () => {
      admin = record_range()
      expect admin.delete("/engineers/root").status() == 403
      for name in ["boss", "chief", "boss"] { restart_with_admin(name) }

      (boss, chief) = (log_in("boss"), log_in("chief"))
      expect boss.delete("/engineers/chief").status() == 403
      for name in ["admin", "root"] { expect boss.delete("/engineers/{name}").status() == 204 }

      expect chief.put("/engineers/boss", "").status() == 204
      expect correct_a_build(boss) == 204 and boss.put("/engineers/sam", "").status() == 403
    },
  )
}
