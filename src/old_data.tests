// Starts the server on data that an earlier release could have saved.
import io
import server/members
import server/rules
import server/saved_state { Tx }
import server/scenarios
import server/store
import ./catalog { Build, BuildId, Code, Kit, Model, Quality }
import ./main
import ./posts { Answers, Byline, Questions, Ratings, Remarks }
import ./scenes { admin_settings }
import ./state { Machine }

const root_settings: [Str] = ["ROOT_NAME=root", "ROOT_PASSWORD=root password"]

// `save` opens the store and fills it, before the server's first start.
pub fn with_server_after<E>(save: concurrent fn() fails E, scene: fn()) {
  scenarios.run(() => save_and_serve(save), settings: admin_settings + root_settings, scene)
}

fn save_and_serve<E>(save: fn() fails E) -> u8 {
  is_first_start = io.list_names("data").is_empty() catch _ { return 1 }
  if is_first_start {
    save() catch _ { return 1 }
  }

  main.main()
}

// ## Rows that today's rules would refuse

// The server's tables, without its rules.
pub data Rows {
  qualities: store.Table<Code, Quality> = store.Table(),
  models: store.Table<Code, Model> = store.Table(),
  builds: store.Table<BuildId, Build> = store.Table(),
  kits: store.Table<Code, Kit> = store.Table(),
  machines: store.Table<(Text, BuildId), Machine> = store.Table(),
  remarks: Remarks = store.Table(),
  ratings: Ratings = store.Table(),
  questions: Questions = store.Table(),
  answers: Answers = store.Table(),
}

pub Rows is store.Tables { ratings as store.key_version(2, by: posts.number_rating) }

pub Rows is saved_state.Stored {
  keeps_members = true

  fn rules(_before: Rows, _after: Rows, edit _tx: Tx) {}
}

const database = saved_state.Database<Rows>.new()

// The data has two admins, "admin" and then "root", and one member, whose rows `save` adds. It's
// given their byline for an Aqua 1.
pub fn with_server(member: Str, save: concurrent fn(edit Rows, Byline), scene: fn()) {
  with_server_after(() => save_data(member, save), scene)
}

fn save_data(name: Str, save: fn(edit Rows, Byline)) {
  with saved_state.Store = database.open() {
    members.add_admin_from_env("ADMIN_NAME", "ADMIN_PASSWORD", database, role: 2)
    members.add_admin_from_env("ROOT_NAME", "ROOT_PASSWORD", database, role: 2)
    password = members.hash_password("{name} password", database)
    database.change(rules.no_caller(), (rows, tx) => {
      author_id = members.add_account(edit tx, name, password, database).id
      build = BuildId { model: "aqua", build: 1 }
      save(edit rows, Byline { author_id, author_name: name, build, posted_at: tx.now })
    })
  }
}
