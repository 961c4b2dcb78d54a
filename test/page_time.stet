// Times a page of the built server, before and after 3,000 repaired machines have been rated. Each
// time is judged against another from the same run, so a slower machine passes too.
import exec
import json
import random
import settings
import tasks
import web
import ./built_server { confirm, send, signed_in, start }

const model_count = 40
const quality_count = 10
const kit_count = 20
const member_count = 200

// Each unit comes in several designs, and determines a run of the qualities.
table Unit | designs: Int | first_quality: Int | qualities: Size {
  motor    | 3            | 0                  | 4
  drum     | 4            | 2                  | 6
  panel    | 5            | 8                  | 2
}

// How many assemblies each unit has, and whether a kit replaces a whole unit or one part of it.
table Shape  | unit_size: Int | replaces_unit: Bool {
  small      | 8              | false
  large      | 333            | false
  large_kits | 333            | true
  usual      | 100            | false
}

fn part(number: Str) -> json.Writer { json.object().put("part", number).put("revision", "A") }

fn Unit.assembly(self, design: Int, shape: Shape) -> json.Writer {
  var slots = json.object()
  for slot in 0..shape.unit_size - 1 {
    slots = slots.object("s{slot}", part("{@name}{design}-{slot}"))
  }

  determines = List.filled_by(@qualities, at => "q{@first_quality + at}")
  part("{@name}{design}").put("determines", determines).object("contains", slots)
}

fn record_range(admin: web.Client) {
  for quality in 0..quality_count {
    _ = send(admin, "PUT", "/qualities/q{quality}", `{"name":"Quality"}`)
  }

  for model in 0..model_count {
    _ = send(admin, "PUT", "/models/m{model}", `{"name":"Washer"}`)
    for build in 1..=3 {
      body = json.object().put("build", build).raw("assemblies", `{}`)
      _ = send(admin, "POST", "/models/m{model}/builds", body.finish())
    }
  }
}

// Corrects every build and kit to this shape. The same builds match in each.
fn reshape(admin: web.Client, shape: Shape) {
  var rng = random.new(1)
  for model in 0..model_count {
    for build in 1..=3 {
      var assemblies = json.object()
      for unit in Unit.all {
        assemblies = assemblies.object(unit.name, unit.assembly(rng.below(unit.designs), shape))
      }

      body = json.object().object("assemblies", assemblies)
      _ = send(admin, "PUT", "/models/m{model}/builds/{build}", body.finish())
    }
  }

  for kit in 0..kit_count {
    (unit, slot) = (Unit.all[kit % 3], kit / 3)
    design = slot % unit.designs
    var path: List<Text> = [unit.name], assembly = unit.assembly(design, shape)
    if not shape.replaces_unit {
      path.push("s{slot}")
      assembly = part("{unit.name}{design}-{slot}")
    }

    record = json.object()
      .put("name", "Kit")
      .put("fits", List.filled_by(model_count, at => "m{at}"))
      .put("path", path)
      .object("assembly", assembly)
    _ = send(admin, "PUT", "/kits/k{kit}", record.finish())
  }
}

// The member registers 15 machines, fits one or two kits to each, and rates its every quality.
fn rate_repaired(member: web.Client, seed: Int) {
  var rng = random.new(seed), builds = List.filled_by(model_count * 3, at => at)
  var kits = List.filled_by(kit_count, at => "k{at}")
  rng.shuffle(edit builds)
  for at in builds.first_items(15) {
    (model, build) = (at / 3, at % 3 + 1)
    rng.shuffle(edit kits)
    repairs = json.object().put("kits", copy kits.first_items(1 + rng.below(2))).finish()
    _ = send(member, "PUT", "/me/machines/m{model}/{build}", "")
    _ = send(member, "PUT", "/me/machines/m{model}/{build}/repairs", repairs)
    for quality in 0..quality_count {
      _ = send(member, "PUT", "/me/ratings/m{model}/{build}/q{quality}", `{"stars":3}`)
    }
  }
}

// The fastest of several tries, since other work on the machine can only add to one.
fn page_time(reader: web.Client) -> Duration {
  var fastest = 60s
  for _ in 0..10 {
    started = Clock.monotonic()
    _ = reader.get("/models/m0")
    fastest = min(fastest, Clock.monotonic() - started)
  }

  fastest
}

fn page_times(admin: web.Client) -> Map<Shape, Duration> {
  Map.of(Shape.all, shape => {
    reshape(admin, shape)
    (shape, page_time(admin))
  })
}

fn main() {
  url = settings.url("URL") else panic("URL isn't set")
  server = start()
  guest = web.Client { site: web.site(url), timeout: 60s }
  admin = signed_in(guest, url, "/login", "admin")
  record_range(admin)
  unrated = page_times(admin)

  members = List.filled_by(member_count, at => signed_in(guest, url, "/join", "member{at}"))
  _ = tasks.map_index(8, first => {
    for at in first..member_count by 8 { rate_repaired(members[at], at) }
  })

  rated = page_times(admin)

  // What a repaired machine adds to a page doesn't grow with its build or its kits.
  least = rated[:small] - unrated[:small]
  for shape in Shape.all {
    added = rated[shape] - unrated[shape]
    confirm(added < least * 5, "what adds {least} to small builds doesn't add {added} to {shape}")
  }

  // Putting each machine together took 75 times as long, or more. This allows a third of that.
  (before, after) = (unrated[:usual], rated[:usual])
  confirm(after < before * 25, "a page of {before} doesn't take {after} once it's rated")

  _ = exec.stop(server, :term, 10s)
}
