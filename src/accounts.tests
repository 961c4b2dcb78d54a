import tasks
import server/scenarios { TestClient, anonymous, as_user, start }
import ./old_data
import ./fleet { fleet, record_catalog }
import ./scenes { ask_about, put_password, restart, sign_up, with_server }

with scenarios

fn record_quality(member: TestClient) -> Int {
  member.put("/qualities/noise", `{"name":"Noise"}`).status()
}

test "the admin appoints and dismisses an engineer" {
  with_server(() => {
    (admin, eve) = (scenes.log_in("admin"), sign_up("eve"))
    expect record_quality(eve) == 403
    expect admin.put("/engineers/eve", "").status() == 204
    expect record_quality(eve) == 200
    expect admin.delete("/engineers/eve").status() == 204
    expect record_quality(eve) == 403
    expect admin.put("/engineers/nobody", "").status() == 404
  })
}

test "a member who joined under an email address before that was refused works as before" {
  old_data.with_server(
    "eve@example.com",
    (_, _) => {},
    () => {
      (admin, eve) = (record_catalog(), scenes.log_in("eve@example.com"))
      _ = ask_about(eve, "aqua", "noise", "Is it loud?")
      expect admin.put("/engineers/eve@example.com", "").status() == 204
      expect record_quality(eve) == 200
      expect admin.delete("/engineers/eve@example.com").status() == 204
      expect record_quality(eve) == 403
      expect put_password(eve, "eve@example.com password", " eVE@example.com ").status() == 400

      // A 409 would tell a stranger that she has an account.
      expect status_of("/join", "eve@example.com", "a long secret") == 400
    },
  )
}

test "an admin's name may have an @" {
  with_server(() => {
    start(["ADMIN_NAME=boss@example.com", "ADMIN_PASSWORD=boss@example.com password"])
    expect record_quality(scenes.log_in("boss@example.com")) == 200
  })
}

test "nobody else appoints an engineer, and the only admin can't be dismissed" {
  with_server(() => {
    (admin, eve, ann) = (scenes.log_in("admin"), sign_up("eve"), sign_up("ann"))
    expect admin.put("/engineers/eve", "").status() == 204
    for member in [eve, ann] { expect member.put("/engineers/ann", "").status() == 403 }
    for member in [eve, admin] { expect member.delete("/engineers/admin").status() == 403 }
    expect record_quality(ann) == 403 and record_quality(admin) == 200
  })
}

fn status_of(path: Str, name: Str, password: Str) -> Int {
  anonymous()
    .post(path, json.object().put("name", name).put("password", password).finish())
    .status()
}

test "nobody joins under a name that has an @" {
  with_server(() => {
    for name in ["ann.smith@example.com", "@ann"] {
      login = json.object().put("name", name).put("password", "a long secret").finish()
      refused = anonymous().post("/join", login)
      expect refused.status() == 400 and refused.text_at("message").contains("shown on posts")
      expect status_of("/login", name, "a long secret") == 401
    }

    expect anonymous()
        .post("/join", "name=ann%40example.com&password=a+long+secret", :form)
        .status()
      == 400
    expect status_of("/join", "ann.smith", "a long secret") == 200
  })
}

test "logging out ends just that session, even after a restart" {
  with_server(() => {
    (first, second) = (fleet().ann, scenes.log_in("ann"))
    expect first.post("/logout", "").status() == 204
    restart()

    expect first.get("/me/machines").status() == 401
    listed = second.get("/me/machines")
    expect listed.int_at("machines.size") == 1
    expect listed.text_at("machines.0.model") == "aqua" and listed.int_at("machines.0.build") == 1
  })
}

test "changing a password needs the old one, and ends every earlier session" {
  with_server(() => {
    cast = fleet()
    sessions = [cast.ann, scenes.log_in("ann")]
    expect put_password(cast.ann, "a wrong guess", "a fresh secret").status() == 403
    expect cast.ann.put("/me/password", `{"new_password":"a fresh secret"}`).status() == 400
    for session in sessions { expect session.get("/me/machines").status() == 200 }

    reply = put_password(cast.ann, "ann password", "a fresh secret")
    expect reply.status() == 200
    if each(false, true) { restart() }

    expect as_user("ann").with_login(reply).get("/me/machines").int_at("machines.size") == 1
    for session in sessions { expect session.get("/me/machines").status() == 401 }
    expect status_of("/login", "ann", "ann password") == 401
    expect status_of("/login", "ann", "a fresh secret") == 200
    expect cast.bob.get("/me/machines").status() == 200
  })
}

test "a new password that joining would refuse changes nothing" {
  (name, password) = each(
    ("ann", "short"),
    ("ann", "iloveyou"),
    ("ann", "x".repeat(4_097)),
    ("ann-the-owner", "ann-the-owner"),
    ("Ann.of.maker", " aNN.of.maker "),
    ("Straßeneck", "STRASSENECK"),
    ("Éléonore", "éléonore"),
    ("ÉLÉONORE", "Éléonore"),
    ("Éléonore", "E\u{301}le\u{301}onore"),
  )
  with_server(() => {
    expect status_of("/join", name, password) == 400
    member = sign_up(name)
    expect put_password(member, "{name} password", password).status() == 400
    expect member.get("/me/machines").status() == 200
    expect status_of("/login", name, "{name} password") == 200
  })
}

test "a new password may have any character that joining allows" {
  with_server(() => {
    password = "ann-the-owner\u{0}"
    expect status_of("/join", "bob", password) == 200
    expect put_password(sign_up("ann-the-owner"), "ann-the-owner password", password).status()
      == 200
    expect status_of("/login", "ann-the-owner", password) == 200
  })
}

test "the admin's new password outlasts a restart with the old one in the settings" {
  with_server(() => {
    reply = put_password(scenes.log_in("admin"), "admin password", "a fresh secret")
    restart()
    expect record_quality(as_user("admin").with_login(reply)) == 200
    expect status_of("/login", "admin", "admin password") == 401
  })
}

test "of two changes of password at the same time, just one is made" {
  with_server(() => {
    sessions = [sign_up("ann"), scenes.log_in("ann")]
    replies = simulate(
      only: [],
      () => tasks.map_index(
        2,
        at => put_password(sessions[at], "ann password", "fresh secret {at}"),
      ),
    )
    expect replies.count(reply => reply.status() == 200) == 1
    for at, reply in replies {
      expect (status_of("/login", "ann", "fresh secret {at}") == 200) == (reply.status() == 200)
    }
  })
}
