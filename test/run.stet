// Runs the built server at full size: forty models in two builds of 1,000 assemblies each, 50
// qualities and 200 kits. It's started in an empty folder, with the program's path in PROGRAM and
// its address in URL. Tests of behavior, races and failures are in src/.
import exec
import json
import settings
import unix
import web
import ./built_server { confirm, send, signed_in, start }

const model_count = 40
const quality_count = 50
const kit_count = 200
const longest = "🧺".repeat(4_000)

// One drive that determines every quality. Only the last of its 999 parts is ever revised, so a
// comparison has to look at them all.
fn drive(last_revision: Str) -> Text {
  var parts = json.object()
  for slot in 1..=999 {
    revision = if slot == 999 { last_revision } else { "A" }
    parts = parts.object("s{slot}", json.object().put("part", "P{slot}").put("revision", revision))
  }

  json.object()
    .put("part", "DRIVE")
    .put("revision", "A")
    .put("determines", List.filled_by(quality_count, at => "q{at}"))
    .object("contains", parts)
    .finish()
}

fn assemblies(last_revision: Str) -> Text {
  json.object().raw("drive", drive(last_revision)).finish()
}

fn record_range(admin: web.Client) {
  for quality in 0..quality_count {
    _ = send(admin, "PUT", "/qualities/q{quality}", `{"name":"Quality"}`)
  }

  for model in 0..model_count {
    _ = send(admin, "PUT", "/models/m{model}", json.object().put("name", "Washer {model}").finish())
    for (build, revision) in [(1, "A"), (2, "B")] {
      body = json.object().put("build", build).raw("assemblies", assemblies(revision))
      _ = send(admin, "POST", "/models/m{model}/builds", body.finish())
    }
  }
}

// Records a build that reads back within a few bytes of 1 MiB, and sends that as a correction.
fn send_back_largest(admin: web.Client) {
  motor = json.object()
    .put("part", "M")
    .put("revision", "A")
    .put("determines", List.filled(209_699, "q0"))
  body = json.object().put("build", 1).object("assemblies", json.object().object("motor", motor))
  _ = send(admin, "PUT", "/models/largest", `{"name":"Largest"}`)
  _ = send(admin, "POST", "/models/largest/builds", body.finish())

  record = admin.get("/models/largest/builds/1").body
  confirm(record.size > (1 << 20) - 5, "the record is as large as it can be")
  _ = send(admin, "PUT", "/models/largest/builds/1", record.utf8_lossy())
}

// Each kit fits every model, and has the whole drive of their second builds.
fn record_kits(admin: web.Client) {
  record = json.object()
    .put("name", "Drive")
    .put("fits", List.filled_by(model_count, at => "m{at}"))
    .raw("path", `["drive"]`)
    .raw("assembly", drive("B"))
    .finish()
  for kit in 0..kit_count { _ = send(admin, "PUT", "/kits/k{kit}", record) }
}

// Fits five kits to a model's first build. Each `turn` has another list.
fn repair(owner: web.Client, model: Int, turn: Int) {
  kits: List<Text> = ["k{turn}", "k196", "k197", "k198", "k199"]
  _ = send(
    owner,
    "PUT",
    "/me/machines/m{model}/1/repairs",
    json.object().put("kits", kits).finish(),
  )
}

// Rex has as many machines and kinds of repaired machine as he may, and rates every quality of
// each.
fn rate_every_repair(guest: web.Client, rex: web.Client) {
  for model in 0..20 {
    _ = send(rex, "PUT", "/me/machines/m{model}/1", "")
    repair(rex, model, model)
    for quality in 0..quality_count {
      _ = send(rex, "PUT", "/me/ratings/m{model}/1/q{quality}", `{"stars":5}`)
    }
  }

  page = json.parse(guest.get("/models/m39").body)
  rating = page.at("qualities").item(0).at("same_parts_rating")
  source = rating.at("sources").item(0).at("source")
  confirm(rating.at("owners").int() == 1, "Rex counts once")
  confirm(source.at("repairs").item(0).text() == "k19", "his latest rating names its repairs")
}

fn longest_post(build: Int) -> Text {
  json.object()
    .put("model", "m0")
    .put("build", build)
    .put("quality", "q0")
    .put("text", longest)
    .finish()
}

// Pat asks as many questions as she may, and corrects the first to the longest that there can be.
fn correct_longest(pat: web.Client, owner: web.Client) {
  short = longest_post(1).replace(longest, "?".repeat(184))
  ids = List.filled_by(1_000, _ => send(pat, "POST", "/questions", short).at("id").text())
  _ = send(pat, "PUT", "/questions/{ids[0]}", longest_post(2))

  invited = json.parse(owner.get("/me/inbox").body).at("items").item(0)
  confirm(invited.at("id").text() == ids[0], "the corrected question reaches the other build")
  confirm(invited.at("text").text() == longest, "it has its new words")
  _ = send(pat, "DELETE", "/me", "")
}

fn main() {
  url = settings.url("URL") else panic("URL isn't set")
  var server = start()
  guest = web.Client { site: web.site(url), timeout: 60s }
  admin = signed_in(guest, url, "/login", "admin")
  record_range(admin)
  send_back_largest(admin)

  // Ann has as many machines as she may, and rates every quality of each.
  (ann, sam) = (signed_in(guest, url, "/join", "ann"), signed_in(guest, url, "/join", "sam"))
  for model in 0..20 {
    _ = send(ann, "PUT", "/me/machines/m{model}/1", "")
    for quality in 0..quality_count {
      _ = send(ann, "PUT", "/me/ratings/m{model}/1/q{quality}", `{"stars":2}`)
    }
  }

  _ = send(ann, "POST", "/remarks", longest_post(1))
  for build in [1, 2] { _ = send(sam, "POST", "/questions", longest_post(build)) }

  // It's all really on the disk.
  _ = exec.stop(server, :kill, 0s)
  server = start()

  page = json.parse(guest.get("/models/m39?build=1").body)
  section = page.at("qualities").item(0)
  remark = section.at("remarks").at("items").item(0)
  confirm(section.at("rating").at("owners").int() == 1, "Ann counts once")
  confirm(remark.at("text").text() == longest, "the remark is borrowed")
  confirm(remark.at("source").at("name").text() == "Washer 0", "the remark names its model")

  revised = json.parse(guest.get("/models/m39").body)
  confirm(
    revised.at("qualities").item(0).at("rating").at("owners").int() == 0,
    "a revision stops borrowing",
  )
  inbox = json.parse(ann.get("/me/inbox").body)
  confirm(inbox.at("items").items().count() == 1, "Ann is sent one question")

  record_kits(admin)
  rex = signed_in(guest, url, "/join", "rex")
  rate_every_repair(guest, rex)
  invited = json.parse(rex.get("/me/inbox").body)
  confirm(invited.at("items").items().count() == 1, "Rex is sent one question")
  confirm(
    invited.at("items").item(0).at("about").at("build").int() == 2,
    "it's about his new drive",
  )

  correct_longest(signed_in(guest, url, "/join", "pat"), rex)

  // Ann's answer outlasts its asker, whose name is gone however soon the server is killed.
  id = inbox.at("items").item(0).at("id").text()
  answer = json.object().put("model", "m0").put("build", 1).put("text", longest)
  _ = send(ann, "POST", "/questions/{id}/answers", answer.finish())
  _ = send(sam, "DELETE", "/me", "")
  _ = exec.stop(server, :kill, 0s)
  server = start()

  listed = json.parse(guest.get("/models/m0/qualities/q0/questions?build=1").body)
  question = listed.at("items").item(0)
  confirm(question.at("author").opt_text() is none, "Sam's name is erased")
  confirm(
    question.at("answers").at("items").item(0).at("text").text() == longest,
    "Ann's answer stays",
  )

  // On Windows, :term is a kill.
  stopped = exec.stop(server, :term, 10s)
  confirm(stopped is :exited(0) or Process.system() is :windows, "the server stops cleanly")
}
