import json
import server/scenarios { anonymous }
import ./fleet { Fleet, fleet, motor, record_catalog, washer }
import ./scenes {
  ask_about, chain, column, log_in, owner_of, page_of, post_build, put_build, put_on_sale, remark,
  remarks_on, restart, row_of, sign_up, with_server,
}

with scenarios

test "a quality is recorded, renamed and kept through a crash" {
  with_server(() => {
    admin = log_in("admin")
    expect admin.put("/qualities/noise", `{"name":"Nois"}`).status() == 200
    expect admin.put("/qualities/noise", `{"name":"Noise"}`).status() == 200
    restart()
    expect anonymous().get("/qualities").json_at("qualities")
      == `[{"quality":"noise","name":"Noise"}]`
  })
}

test "a quality needs an engineer, a code and a name" {
  with_server(() => {
    expect anonymous().put("/qualities/noise", `{"name":"Noise"}`).status() == 401
    expect sign_up("ann").put("/qualities/noise", `{"name":"Noise"}`).status() == 403
    expect log_in("admin").put("/qualities/Noise", `{"name":"Noise"}`).status() == 404
    expect log_in("admin").put("/qualities/noise", `{"name":" "}`).status() == 400
    expect anonymous().get("/qualities").int_at("qualities.size") == 0
  })
}

test "a new build is listed, and never replaces an earlier one" {
  with_server(() => {
    admin = record_catalog()
    first = admin.get("/models/aqua/builds/1").body
    expect post_build(admin, "aqua", 1, washer(motor("B"), "DIAL")).text_at("error")
      == "build_exists"
    expect post_build(admin, "aqua", 10, washer(motor("C"), "DIAL")).status() == 201
    expect post_build(admin, "aqua", 3, washer(motor("B"), "DIAL")).status() == 201
    expect post_build(admin, "delta", 1, washer(motor("B"), "DIAL")).status() == 404
    expect admin.get("/models/aqua/builds/1").body == first
    expect anonymous().get("/models").json_at("models.0")
      == `{"model":"aqua","name":"Aqua","builds":[1,2,3,10],"on_sale":10}`
  })
}

test "the build that an engineer names stays on sale until they go back to the highest" {
  with_server(() => {
    Fleet { admin, ann, cyd, sam, .. } = fleet()
    eve = sign_up("eve")
    expect admin.put("/engineers/eve", "").status() == 204
    expect remark(cyd, :brook, "noise", "Loud").status() == 201
    expect post_build(eve, "aqua", 22, washer(motor("C"), "DIAL")).int_at("on_sale") == 22
    expect put_on_sale(eve, "aqua", 7).status() == 404
    expect put_on_sale(ann, "aqua", 2).status() == 403
    expect page_of("aqua").int_at("build") == 22

    expect put_on_sale(eve, "aqua", 2).status() == 204
    expect post_build(eve, "aqua", 3, washer(motor("C"), "DIAL")).int_at("on_sale") == 2
    expect eve.put("/models/aqua", `{"name":"Aqua Plus"}`).int_at("on_sale") == 2
    expect ann.delete("/models/aqua/on-sale").status() == 403
    restart()

    expect anonymous().get("/models").json_at("models.0")
      == `{"model":"aqua","name":"Aqua Plus","builds":[1,2,3,22],"on_sale":2}`
    expect page_of("aqua").int_at("build") == 2
    expect page_of("aqua", build: 22).int_at("build") == 22
    expect column(remarks_on("aqua", "noise"), "text") == ["Loud"]
    _ = ask_about(sam, "aqua", "noise", "Is it loud?")

    expect eve.delete("/models/aqua/on-sale").status() == 204
    expect page_of("aqua").int_at("build") == 22
    expect column(remarks_on("aqua", "noise"), "text").is_empty()
    expect sam.get("/me/questions").int_at("items.0.build") == 2
  })
}

test "a model without a build has none on sale, and an unknown one gets 404" {
  with_server(() => {
    admin = record_catalog()
    expect put_on_sale(admin, "delta", 1).status() == 404
    expect admin.delete("/models/delta/on-sale").status() == 404

    expect admin.put("/models/delta", `{"name":"Delta"}`).json_at("on_sale") == "null"
    expect put_on_sale(admin, "delta", 1).status() == 404
    expect admin.delete("/models/delta/on-sale").status() == 204
    expect anonymous().get("/models").json_at("models.3.on_sale") == "null"
  })
}

test "only an engineer reads or corrects a build" {
  with_server(() => {
    (admin, ann) = (record_catalog(), sign_up("ann"))
    expect ann.get("/models/aqua/builds/1").status() == 403
    expect put_build(ann, "aqua", 1, washer(motor("C"), "DIAL")).status() == 403
    expect put_build(admin, "aqua", 3, washer(motor("B"), "DIAL")).status() == 404
    expect put_build(admin, "aqua", 1, washer(motor("B"), "DIAL")).status() == 204

    saved = admin.get("/models/aqua/builds/1")
    expect saved.text_at("assemblies.motor.contains.bearing.revision") == "B"
    expect admin.put("/models/aqua/builds/1", saved.body).status() == 204
  })
}

test "only a serving engineer corrects a nested assembly, and pages follow the correction" {
  with_server(() => {
    (admin, ann) = (record_catalog(), owner_of("ann", [:aqua_1]))
    (eve, dismissed) = (sign_up("eve"), sign_up("dee"))
    for name in ["eve", "dee"] { expect admin.put("/engineers/{name}", "").status() == 204 }

    nested = `{"motor":{"part":"M","revision":"A","determines":["noise"],"contains":{"bearing":{"part":"B","revision":"OLD"}}}}`
    for model in ["aqua", "brook"] {
      expect put_build(dismissed, model, 1, nested).status() == 204
    }

    expect admin.delete("/engineers/dee").status() == 204
    _ = remark(ann, :aqua_1, "noise", "Quiet")

    revised = nested.replace("OLD", "NEW")
    for (caller, status) in [(anonymous(), 401), (ann, 403), (dismissed, 403)] {
      expect put_build(caller, "aqua", 1, revised).status() == status
      expect caller.get("/models/aqua/builds/1").status() == status
      expect remarks_on("brook", "noise").int_at("items.size") == 1
    }

    expect put_build(eve, "aqua", 1, revised).status() == 204
    expect eve.get("/models/aqua/builds/1").text_at("assemblies.motor.contains.bearing.revision")
      == "NEW"
    expect remarks_on("brook", "noise").int_at("items.size") == 0
  })
}

test "a misspelled quality or field is refused, however deep it is" {
  with_server(() => {
    admin = record_catalog()
    nested = `{"drive":{"part":"D","revision":"A","contains":{"motor":{"part":"M","revision":"A","determines":["noise"]}}}}`
    expect post_build(admin, "aqua", 3, nested.replace("noise", "nosie")).text_at("error")
      == "unknown_quality"
    expect put_build(admin, "aqua", 1, nested.replace("noise", "nosie")).status() == 400
    expect post_build(admin, "aqua", 3, nested.replace("determines", "determine")).status() == 400
    expect post_build(admin, "aqua", 3, nested).status() == 201
  })
}

test "a build has at most 16 levels and 1,000 assemblies" {
  with_server(() => {
    admin = record_catalog()
    expect post_build(admin, "aqua", 3, chain(17)).text_at("error") == "too_deep"
    expect post_build(admin, "aqua", 3, chain(5_000)).status() == 400
    expect post_build(admin, "aqua", 3, row_of(1_001)).text_at("error") == "too_many_assemblies"
    expect post_build(admin, "aqua", 3, chain(16)).status() == 201
    expect post_build(admin, "aqua", 4, row_of(1_000)).status() == 201

    restart()
    expect admin.get("/models/aqua/builds/3").body.count(`"part"`) == 16
    expect admin.get("/models/aqua/builds/4").body.count(`"part"`) == 1_000
  })
}

test "a record that fits in a request is refused if it wouldn't once it's read back" {
  with_server(() => {
    admin = record_catalog()
    codes = List.filled_by(15, at => "{at}".pad_start(64, 'q'))
    for code in codes {
      expect admin.put("/qualities/{code}", `{"name":"Quality"}`).status() == 200
    }

    // None has `contains`, which each gains as it's read.
    assembly = json.object().put("part", "P").put("revision", "A").put("determines", codes).finish()
    var assemblies = json.object()
    for slot in 0..990 { assemblies = assemblies.raw("s{slot}", assembly) }

    expect post_build(admin, "brook", 2, assemblies.finish()).text_at("error") == "record_too_large"
    expect admin.get("/models/brook/builds/2").status() == 404
  })
}

const mebibyte = 1 << 20
const longest_code = "q".repeat(64)

type Levels = Int where 1 <= it <= 14  // inside a frame and a holder
type Excess = Int where -40 <= it <= 40

// A chain of assemblies, each inside the last. `part` may need escapes.
data Branch { levels: Levels, part: Part, is_marked: Bool }

table Part | number: Str {
  plain    | "P"
  quoted   | `"P\`
  markup   | "</&>"
}

// A terse record leaves out each field that's empty, and one that's read back doesn't.
fn branch_json(branch: Branch, is_terse: Bool) -> Text {
  var inside = "\{}"
  for _ in 0..branch.levels {
    var fields = json.object().put("part", branch.part.number).put("revision", "A")
    if branch.is_marked or not is_terse {
      fields = fields.raw("determines", if branch.is_marked { `["noise"]` } else { "[]" })
    }

    if inside != "\{}" or not is_terse { fields = fields.raw("contains", inside) }
    inside = json.object().object("a", fields).finish()
  }

  inside
}

// These branches, inside an assembly that's `padding` bytes longer than it needs to be.
fn padded_record(branches: [Branch], padding: Int, is_terse: Bool) -> Text {
  var inside = json.object()
  for at, branch in branches {
    holder = json.object().put("part", "P").put("revision", "A").raw("determines", "[]")
    inside = inside.object("{at}", holder.raw("contains", branch_json(branch, is_terse)))
  }

  (marks, rest) = (padding / 67, padding % 67)  // A mark is a code, two quotes and a comma.
  frame = json.object()
    .put("part", "P".repeat(1 + rest / 2))
    .put("revision", "A".repeat(1 + rest - rest / 2))
    .put("determines", List.filled_by(1 + marks, _ => copy longest_code))
  json.object().object("frame", frame.object("contains", inside)).finish()
}

fn check_round_trip(branches: [Branch], excess: Int, is_new: Bool) {
  with_server(() => {
    admin = record_catalog()
    expect admin.put("/qualities/{longest_code}", `{"name":"Quality"}`).status() == 200
    path = "/models/aqua/builds/{if is_new { 3 } else { 1 }}"
    before = admin.get(path).body

    padding = mebibyte + excess - `{"assemblies":}`.size - padded_record(branches, 0, false).size
    sent = padded_record(branches, padding, true)
    reply = if is_new {
      post_build(admin, "aqua", 3, sent)
    } else {
      put_build(admin, "aqua", 1, sent)
    }

    saved = admin.get(path).body
    if excess > 0 {
      expect reply.status() == 413 and saved == before
    } else {
      expect reply.status() == if is_new { 201 } else { 204 }
      expect saved.size == mebibyte + excess and admin.put(path, saved).status() == 204
    }
  })
}

test "a record is accepted just if it can be sent back as it reads" (
  branches: [Branch; 3],
  excess: Excess,
  is_new: Bool,
) {
  set_time_limit(120s)
  check_round_trip(branches, excess, is_new)
}

test "a record may read back at exactly 1 MiB" {
  check_round_trip(
    [Branch { levels: 14, part: :quoted, is_marked: false }],
    each(0, 1),
    each(true, false),
  )
}
