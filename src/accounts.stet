// Signing up, logging in, changing a password and leaving, and adding and dismissing staff.
import error
import json { Json }
import settings
import unicode
import server/account { Password }
import server/http { Anyone, NoLimit, Request, Response, SignedIn, Staff }
import server/members
import server/saved_state { Tx }
import server/verbs { Verbs }
import ./state { admin_role, database, engineer_role, State }

pub fn add_routes(edit router: http.Router<Text>) {
  router.write("POST /logout", log_out)
  router.write("PUT /engineers/:name", appoint)
  router.write("DELETE /engineers/:name", dismiss)

  // These hash a password, so they get a longer time limit.
  router.with(members.slow, group => {
    group.write("POST /join", join)
    group.write("POST /login", log_in)
    group.write("PUT /me/password", change_password)
    group.write("DELETE /me", leave)
  })

  // `leave` deletes a member's rows itself. This is for any that an earlier release hadn't got to.
  members.on_removed(edit router, database, finish_leaving)
}

// server/members limits these two itself.
fn join(_: Anyone<NoLimit>, request: Request) -> Response {
  login = members.login_in(request, "name")
  error.check(
    not login.name.contains("@"),
    "Names are shown on posts, so yours can't be an email address or have an @.",
    code: "bad_name",
  )
  members.sign_up_and_log_in(
    request,
    login,
    database,
    (_, member) => member.to_member().to_response(),
  )
}

fn log_in(_: Anyone<NoLimit>, request: Request) -> Response {
  members.log_in_by_name(request, database)
}

fn log_out(caller: SignedIn<Text>, request: Request) -> Response {
  members.log_out(request, caller, database)
}

// The new one is a Text, since a Password can't be compared with a name. Never log this.
data PasswordChange is Json { old_password: Password, new_password: Text }

// This ends all of the member's sessions, and replies with a new one.
fn change_password(caller: SignedIn<Text>, request: Request, change: PasswordChange) -> Response {
  PasswordChange { old_password, new_password } = change
  members.new_password(
    request,
    caller,
    old_password,
    Password(new_password),
    database,
    (_, member) => {
      // server/members refuses this when someone joins, but not afterwards.
      error.check(
        unicode.name_key(new_password) != unicode.name_key(member.name),
        "the password can't be the name that you sign in with",
        code: "bad_password",
      )
      member.to_response()
    },
  )
}

// Ten minutes after logging in, a member has to send their password to do this.
pub fn leave(caller: SignedIn<Text>, request: Request) -> Response {
  password = account.password_if_sent(request)
  members.confirm_caller(request, caller, password, database, grace: 600s)

  // It's one change, so no page has their name or words once they've been told that they've left.
  database.write(request, caller, (state, tx) => {
    tx.allow_when_full()
    state.remove_member(tx.user_id)
    members.remove_account(edit tx, tx.user_id, members.as_self(), database)
    http.empty(204)
  })
}

// server/members makes this change as the removed member, so the id that it passes is `tx.user_id`.
// The proofs of `State.rules` don't know that, and go by `tx.user_id`.
fn finish_leaving(edit state: State, edit tx: Tx, _member_id: Str) {
  state.remove_member(tx.user_id)
}

// Adds the admin whom the settings name, unless that name has been used. Their role is above
// everyone's, and `members.as_staff` lets a caller change only a lower role. So an admin can
// dismiss just those who were added earlier.
pub fn add_admin() {
  // A name that's taken adds nobody, and the log has a warning if its member lacks this role.
  everyone = database.members()
  is_taken = settings.text("ADMIN_NAME") is some(name) and everyone.any_by_name(name) is not none
  role = if is_taken { admin_role } else { role_above(everyone.list().items) }
  members.add_admin_from_env("ADMIN_NAME", "ADMIN_PASSWORD", database, role: role)
}

fn role_above(everyone: [members.Member]) -> Int {
  claim result >= admin_role and every member in everyone { result > member.role }

  var role = admin_role
  for member in everyone { role = max(role, member.role + 1) }
  role
}

fn appoint(caller: Staff<Text>, request: Request, name: Str) -> Response {
  set_role(caller, request, name, engineer_role)
}

fn dismiss(caller: Staff<Text>, request: Request, name: Str) -> Response {
  set_role(caller, request, name, 0)
}

fn set_role(caller: Staff<Text>, request: Request, name: Str, role: Int) -> Response {
  database.write(request, caller, (_, tx) => {
    if tx.role < admin_role {
      fail error.forbidden("Only the admin can do that.", code: "not_the_admin")
    }

    // `by_name` skips a name with an @ until it's confirmed by mail, and this service sends none.
    member = error.found(tx.members.any_by_name(name))
    members.set_role(edit tx, member.id, role, members.as_staff(caller), database)
    http.empty(204)
  })
}
