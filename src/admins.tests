// Whoever runs the server adds an admin, who can shut out the earlier ones.
import server/scenarios { TestClient, anonymous }
import ./old_data
import ./fleet { motor, record_catalog, washer }
import ./scenes {
  ask_about, column, log_in, put_build, questions_on, restart, sign_up, with_server,
}

with scenarios

fn restart_with_admin(name: Str) {
  restart(["ADMIN_NAME={name}", "ADMIN_PASSWORD={name} password"])
}

fn correct_a_build(member: TestClient) -> Int {
  put_build(member, "aqua", 1, washer(motor("A"), "DIAL")).status()
}

test "a new admin dismisses an earlier one, who keeps their posts and whose engineers stay" {
  with_server(() => {
    (admin, eve) = (record_catalog(), sign_up("eve"))
    expect admin.put("/engineers/eve", "").status() == 204
    _ = ask_about(admin, "aqua", "noise", "Is it loud?")

    restart_with_admin("boss")
    boss = log_in("boss")
    expect correct_a_build(admin) == 204
    for member in [admin, boss] { expect member.delete("/engineers/boss").status() == 403 }

    expect boss.delete("/engineers/admin").status() == 204
    expect correct_a_build(admin) == 403 and admin.delete("/engineers/eve").status() == 403
    expect correct_a_build(eve) == 204
    expect column(questions_on("aqua", "noise"), "author") == ["admin"]

    restart_with_admin(each("admin", "Admin"))
    expect correct_a_build(log_in("admin")) == 403
  })
}

test "admins who are added to an earlier release's data rank in that order, above its own" {
  old_data.with_server(
    "sam",
    (_, _) => {},
    () => {
      admin = record_catalog()
      expect admin.delete("/engineers/root").status() == 403
      for name in ["boss", "chief", "boss"] { restart_with_admin(name) }

      (boss, chief) = (log_in("boss"), log_in("chief"))
      expect boss.delete("/engineers/chief").status() == 403
      for name in ["admin", "root"] { expect boss.delete("/engineers/{name}").status() == 204 }

      expect chief.put("/engineers/boss", "").status() == 204
      expect correct_a_build(boss) == 204 and boss.put("/engineers/sam", "").status() == 403
    },
  )
}

test "a restart warns just if the name in the settings is no longer an admin's" {
  with_server(() => {
    restart_with_admin("boss")
    (name, is_dismissed) = (each("admin", "boss"), each(false, true))
    if is_dismissed {
      expect log_in("boss").delete("/engineers/admin").status() == 204
    }

    since = scenarios.checkpoint()
    restart_with_admin(name)
    expect since.was_logged("no working admin") == (is_dismissed and name == "admin")
  })
}

// ## Any order of events

type Name = admin | boss | chief

// A restart has that name in its settings.
type Event = restart(Name) | dismiss(Name, Name) | appoint(Name, Name) | leave(Name) | join(Name)

// `admins` is in the order that they were added. A name in the settings is tried just once.
data Staff {
  sessions: Map<Name, TestClient>,
  admins: List<Name> = [:admin],
  engineers: Set<Name> = Set(),
  tried: Set<Name> = Set.of([Name.admin]),
}

fn Staff.status_of_setting_role(self, by: Name, target: Name) -> Int {
  place = @admins.find(by) else return 403
  if not @sessions.has(target) { return 404 }
  if @admins[place..].has(target) { 403 } else { 204 }
}

fn Staff.play(edit self, event: Event) {
  match event {
    :restart(name) => {
      restart_with_admin(name.name)
      is_used = @sessions.has(name) or @tried.has(name)
      _ = @tried.add(name)
      if is_used {
        if not @sessions.has(name) { expect_no_account(name) }
        return
      }

      @sessions[name] = log_in(name.name)
      @admins.push(name)
    }
    :dismiss(by, target) | :appoint(by, target) => {
      (caller, path) = (@sessions.get(by) else return, "/engineers/{target.name}")
      reply = if event is :dismiss(_, _) { caller.delete(path) } else { caller.put(path, "") }
      expect reply.status() == @status_of_setting_role(by, target)
      if reply.status() != 204 { return }
      @take_rights(target)
      if event is :appoint(_, _) { _ = @engineers.add(target) }
    }
    :leave(name) => {
      session = @sessions.swap_remove(name) else return
      expect session.delete("/me").status() == 204
      @take_rights(name)
    }
    :join(name) => if not @sessions.has(name) { @sessions[name] = sign_up(name.name) }
  }
}

fn expect_no_account(name: Name) {
  login = "name={name.name}&password={name.name}+password"
  expect anonymous().post("/login", login, :form).status() == 401
}

fn Staff.take_rights(edit self, name: Name) {
  @admins.retain(admin => admin != name)
  _ = @engineers.swap_remove(name)
}

fn play_all(events: [Event]) {
  with_server(() => {
    var staff = Staff { sessions: Map.of_pairs([(Name.admin, record_catalog())]) }
    for event in events {
      staff.play(event)
      for name, session in staff.sessions {
        is_staff = staff.admins.has(name) or staff.engineers.has(name)
        expect correct_a_build(session) == if is_staff { 204 } else { 403 }
      }
    }
  })
}

test "an admin can dismiss or demote just those who were added earlier" (events: [Event; 16]) {
  set_time_limit(120s)
  play_all(events)
}

test "the latest admin outranks the rest, whoever has left or been dismissed" {
  gone: Event = each(Event.leave(:admin), Event.leave(:boss), Event.dismiss(:boss, :admin))
  (by, target) = (each(Name.all), each(Name.all))
  last = each(Event.dismiss(by, target), Event.appoint(by, target))
  play_all([:restart(:boss), gone, :restart(:chief), :restart(:admin), :restart(:boss), last])
}

test "a leaver's name adds an admin, unless the settings had it while it was taken" {
  meanwhile = Event.restart(each(Name.admin, Name.boss))
  play_all([:join(:boss), meanwhile, :leave(:boss), :restart(:boss), :dismiss(:boss, :admin)])
}
