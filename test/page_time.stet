// Times a page of the built server, before and after 3,000 repaired machines have been rated. Each
// time is judged against another from the same run, so a slower machine passes too.
import exec
import json
import random
import settings
import tasks
import web
import ./built_server { confirm, send, signed_in, start }

const model_count = 40
const quality_count = 10
const kit_count = 20
const member_count = 200

// Each unit comes in several designs, and determines a run of the qualities.
table Unit | designs: Int | first_quality: Int | qualities: Size {
  motor    | 3            | 0                  | 4
  drum     | 4            | 2                  | 6
  panel    | 5            | 8                  | 2
}

fn part(number: Str) -> json.Writer { json.object().put("part", number).put("revision", "A") }

fn parts(prefix: Str, count: Int) -> json.Writer {
  var slots = json.object()
  for slot in 0..count { slots = slots.object("s{slot}", part("{prefix}-{slot}")) }
  slots
}

fn record_range(admin: web.Client) {
  for quality in 0..quality_count {
    _ = send(admin, "PUT", "/qualities/q{quality}", `{"name":"Quality"}`)
  }

  var rng = random.new(1)
  for model in 0..model_count {
    _ = send(admin, "PUT", "/models/m{model}", `{"name":"Washer"}`)
    for build in 1..=3 {
      var assemblies = json.object()
      for unit in Unit.all {
        design = "{unit.name}{rng.below(unit.designs)}"
        determines = List.filled_by(unit.qualities, at => "q{unit.first_quality + at}")
        assemblies = assemblies.object(
          unit.name,
          part(design).put("determines", determines).object("contains", parts(design, 99)),
        )
      }

      body = json.object().put("build", build).object("assemblies", assemblies)
      _ = send(admin, "POST", "/models/m{model}/builds", body.finish())
    }
  }

  for kit in 0..kit_count {
    (unit, slot) = (Unit.all[kit % 3], kit / 3)
    path: List<Text> = [unit.name, "s{slot}"]
    record = json.object()
      .put("name", "Kit")
      .put("fits", List.filled_by(model_count, at => "m{at}"))
      .put("path", path)
      .object("assembly", part("{unit.name}{kit % 2}-{slot}"))
    _ = send(admin, "PUT", "/kits/k{kit}", record.finish())
  }
}

// The member registers 15 machines, fits one or two kits to each, and rates its every quality.
fn rate_repaired(member: web.Client, seed: Int) {
  var rng = random.new(seed), builds = List.filled_by(model_count * 3, at => at)
  var kits = List.filled_by(kit_count, at => "k{at}")
  rng.shuffle(edit builds)
  for at in builds.first_items(15) {
    (model, build) = (at / 3, at % 3 + 1)
    rng.shuffle(edit kits)
    repairs = json.object().put("kits", copy kits.first_items(1 + rng.below(2))).finish()
    _ = send(member, "PUT", "/me/machines/m{model}/{build}", "")
    _ = send(member, "PUT", "/me/machines/m{model}/{build}/repairs", repairs)
    for quality in 0..quality_count {
      _ = send(member, "PUT", "/me/ratings/m{model}/{build}/q{quality}", `{"stars":3}`)
    }
  }
}

// The fastest of several tries, since other work on the machine can only add to one.
fn page_time(guest: web.Client) -> Duration {
  var fastest = 60s
  for _ in 0..10 {
    started = Clock.monotonic()
    _ = guest.get("/models/m0")
    fastest = min(fastest, Clock.monotonic() - started)
  }

  fastest
}

fn main() {
  url = settings.url("URL") else panic("URL isn't set")
  server = start()
  guest = web.Client { site: web.site(url), timeout: 60s }
  record_range(signed_in(guest, url, "/login", "admin"))
  unrated = page_time(guest)

  members = List.filled_by(member_count, at => signed_in(guest, url, "/join", "member{at}"))
  _ = tasks.map_index(8, first => {
    for at in first..member_count by 8 { rate_repaired(members[at], at) }
  })

  // Putting each machine together took 75 times as long, or more. This allows a third of that.
  rated = page_time(guest)
  confirm(rated < unrated * 25, "a page of {unrated} doesn't take {rated} once it's rated")

  _ = exec.stop(server, :term, 10s)
}
