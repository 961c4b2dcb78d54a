// A review service that lends owners' reviews to sibling models which are built from the same
// parts. NOTES.md lists the rules that must always hold, and README.md says what checks each one.

import cores
import settings
import system
import server/auth
import server/config
import server/http
import server/members
import server/saved_state
import ./accounts
import ./answers
import ./engineering
import ./inbox
import ./kits
import ./machines
import ./pages
import ./questions
import ./ratings
import ./remarks
import ./repairs
import ./state { database, engineer_role }

// A removed member's posts are deleted in their own name, which `State.rules` allows. So nobody is
// removed unless they leave.
claim never uses members.remove_account except [accounts.leave]

// Posts show their author's name, so nobody joins under one that could be an email address.
claim before members.sign_up_and_log_in(_, login, _, _) { not login.name.contains("@") }

fn add_routes(edit router: http.Router<Text>) {
  accounts.add_routes(edit router)
  engineering.add_routes(edit router)
  kits.add_routes(edit router)
  machines.add_routes(edit router)
  repairs.add_routes(edit router)
  remarks.add_routes(edit router)
  ratings.add_routes(edit router)
  questions.add_routes(edit router)
  answers.add_routes(edit router)
  inbox.add_routes(edit router)
  pages.add_routes(edit router)
  router.health("/healthz", () => true)
}

fn sign_in(request: http.SignInRequest) -> auth.SignIn<Text> {
  members.identify_caller(request, database.members())
}

// HOSTS lists the names that the server answers to, and DATA is the folder for its data.
fn main() {
  system.private_file_modes()  // so that this machine's other users can't read what it saves
  host = settings.host("HOST") else "127.0.0.1"
  port = settings.port("PORT") else 8080

  http_config = http.Config { max_body: 65_536, staff_role: engineer_role }

  // Check the settings first, since opening the data may upgrade it, and that can't be undone.
  http_config.validate(host)
  with saved_state.Store = database.open() {
    accounts.add_admin()
    cores.each(config.core_count(port), _ => {
      http.serve(
        host,
        port,
        http_config,
        sign_in,
        http.coded_errors,
        add_routes,
        store: database.upkeep(),
      )
    })
  }
}
