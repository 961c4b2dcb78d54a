// Steps that the scenario tests share. Those run the real server on a simulated network, disk and
// clock.
import json
import server/scenarios { Reply, TestClient, anonymous, as_user, kill, start }
import ./fleet { Machine }
import ./main

pub const admin_settings: [Str] = ["ADMIN_NAME=admin", "ADMIN_PASSWORD=admin password"]

pub fn with_server(scene: fn()) { scenarios.run(main.main, settings: admin_settings, scene) }

// Kills the server and starts it again. These settings are added to the earlier ones.
pub fn restart(settings: [Text] = []) {
  kill()
  start(settings)
}

// ## Accounts

pub fn sign_up(name: Str) -> TestClient {
  as_user(name).with_login(anonymous().post("/join", "name={name}&password={name}+password", :form))
}

pub fn log_in(name: Str) -> TestClient {
  as_user(name)
    .with_login(anonymous().post("/login", "name={name}&password={name}+password", :form))
}

pub fn put_password(member: TestClient, old_password: Str, new_password: Str) -> Reply {
  body = json.object().put("old_password", old_password).put("new_password", new_password)
  member.put("/me/password", body.finish())
}

// ## Recording the catalog

pub fn chain(levels: Int) -> Text {
  `{"a":{"part":"P","revision":"A","contains":`.repeat(levels) + `{}` + "}}".repeat(levels)
}

pub fn row_of(count: Int) -> Text {
  var slots = List<Text>()
  for slot in 0..count { slots.push("\"{slot}\":" + `{"part":"P","revision":"A"}`) }
  "\{{slots.join(",")}}"
}

pub fn post_build(engineer: TestClient, model: Str, build: Int, assemblies: Str) -> Reply {
  engineer.post("/models/{model}/builds", "\{\"build\":{build},\"assemblies\":{assemblies}}")
}

pub fn put_build(engineer: TestClient, model: Str, build: Int, assemblies: Str) -> Reply {
  engineer.put("/models/{model}/builds/{build}", "\{\"assemblies\":{assemblies}}")
}

pub fn put_on_sale(engineer: TestClient, model: Str, build: Int) -> Reply {
  engineer.put("/models/{model}/on-sale", json.object().put("build", build).finish())
}

pub fn kit_json(kit: Str, fits: [Text], path: [Text], assembly: Str) -> Text {
  fields = json.object().put("name", "The {kit} kit").put("fits", copy fits).put("path", copy path)
  fields.raw("assembly", assembly).finish()
}

pub fn put_kit(engineer: TestClient, kit: Str, fits: [Text], path: [Text], assembly: Str) -> Reply {
  engineer.put("/kits/{kit}", kit_json(kit, fits, path, assembly))
}

// ## Machines

pub fn register(member: TestClient, machine: Machine) -> Reply {
  member.put("/me/machines/{machine.model}/{machine.build}", "")
}

pub fn give_up(owner: TestClient, machine: Machine) -> Reply {
  owner.delete("/me/machines/{machine.model}/{machine.build}")
}

// Signs up a member who owns these machines.
pub fn owner_of(name: Str, machines: [Machine]) -> TestClient {
  owner = sign_up(name)
  for machine in machines { expect register(owner, machine).status() == 204 }
  owner
}

pub fn fit(owner: TestClient, machine: Machine, kits: [Text]) -> Reply {
  path = "/me/machines/{machine.model}/{machine.build}/repairs"
  owner.put(path, json.object().put("kits", copy kits).finish())
}

// ## Posting

pub fn remark(owner: TestClient, machine: Machine, quality: Str, text: Str) -> Reply {
  owner.post("/remarks", naming(machine).put("quality", quality).put("text", text).finish())
}

fn naming(machine: Machine) -> json.Writer {
  json.object().put("model", machine.model).put("build", machine.build)
}

pub fn give_stars(owner: TestClient, machine: Machine, quality: Str, stars: Int) -> Reply {
  path = "/me/ratings/{machine.model}/{machine.build}/{quality}"
  owner.put(path, json.object().put("stars", stars).finish())
}

// Without a build, this asks about the one on sale.
pub fn post_question(
  shopper: TestClient,
  model: Str,
  quality: Str,
  text: Str,
  build: Int? = none,
) -> Reply {
  shopper.post("/questions", question_json(model, quality, text, build))
}

// Posts a question that has to be accepted, and returns its id.
pub fn ask_about(
  shopper: TestClient,
  model: Str,
  quality: Str,
  text: Str,
  build: Int? = none,
) -> Text {
  post_question(shopper, model, quality, text, build).text_at("id")
}

pub fn correct_question(
  shopper: TestClient,
  id: Str,
  model: Str,
  quality: Str,
  text: Str,
  build: Int? = none,
) -> Reply {
  shopper.put("/questions/{id}", question_json(model, quality, text, build))
}

fn question_json(model: Str, quality: Str, text: Str, build: Int?) -> Text {
  var body = json.object().put("model", model).put("quality", quality).put("text", text)
  if build is some(number) { body = body.put("build", number) }
  body.finish()
}

pub fn answer(owner: TestClient, question: Str, machine: Machine, text: Str) -> Reply {
  owner.post("/questions/{question}/answers", naming(machine).put("text", text).finish())
}

// ## Reading

// One field of each question in a member's inbox.
pub fn in_inbox(member: TestClient, field: Str) -> List<Text> {
  column(member.get("/me/inbox"), field)
}

// One field of each item in a list.
pub fn column(listing: Reply, field: Str) -> List<Text> {
  List.filled_by(listing.int_at("items.size"), at => listing.text_at("items.{at}.{field}"))
}

// Without a build, this and the steps below read the one on sale.
fn read_page(path: Str, build: Int?) -> Reply {
  anonymous()
    .get(if build is some(number) { "/models/{path}?build={number}" } else { "/models/{path}" })
}

pub fn page_of(model: Str, build: Int? = none) -> Reply { read_page(model, build) }

// One quality's section of a page, to read as if it were the whole reply.
pub fn section(model: Str, quality: Str, build: Int? = none) -> Reply {
  page = page_of(model, build)
  for at in 0..page.int_at("qualities.size") {
    if page.text_at("qualities.{at}.quality") == quality {
      return Reply { ..page, body: page.json_at("qualities.{at}") }
    }
  }

  panic("the page has no section for {quality}")
}

pub fn remarks_on(model: Str, quality: Str, build: Int? = none) -> Reply {
  read_page("{model}/qualities/{quality}/remarks", build)
}

pub fn questions_on(model: Str, quality: Str, build: Int? = none) -> Reply {
  read_page("{model}/qualities/{quality}/questions", build)
}

pub fn answers_on(model: Str, question: Str, build: Int? = none) -> Reply {
  read_page("{model}/questions/{question}/answers", build)
}
