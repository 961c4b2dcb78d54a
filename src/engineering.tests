import json
import server/scenarios { anonymous, kill, start }
import ./scenes {
  post_build, put_build, log_in, owner_of, record_range, remark, sign_up, washer, with_server,
}

with scenarios

test "a quality is recorded, renamed and kept through a crash" {
  with_server(() => {
    admin = log_in("admin")
    expect admin.put("/qualities/noise", `{"name":"Nois"}`).status() == 200
    expect admin.put("/qualities/noise", `{"name":"Noise"}`).status() == 200
    kill()
    start([])
    expect anonymous().get("/qualities").json_at("qualities")
      == `[{"quality":"noise","name":"Noise"}]`
  })
}

test "a quality needs an engineer, a code and a name" {
  with_server(() => {
    expect anonymous().put("/qualities/noise", `{"name":"Noise"}`).status() == 401
    expect sign_up("ann").put("/qualities/noise", `{"name":"Noise"}`).status() == 403
    expect log_in("admin").put("/qualities/Noise", `{"name":"Noise"}`).status() == 404
    expect log_in("admin").put("/qualities/noise", `{"name":" "}`).status() == 400
    expect anonymous().get("/qualities").int_at("qualities.size") == 0
  })
}

test "a new build is listed, and never replaces an earlier one" {
  with_server(() => {
    admin = record_range()
    first = admin.get("/models/aqua/builds/1").body
    expect post_build(admin, "aqua", 1, washer("B", "DIAL")).text_at("error") == "build_exists"
    expect post_build(admin, "aqua", 10, washer("C", "DIAL")).status() == 201
    expect post_build(admin, "aqua", 2, washer("B", "DIAL")).status() == 201
    expect post_build(admin, "delta", 1, washer("B", "DIAL")).status() == 404
    expect admin.get("/models/aqua/builds/1").body == first
    expect anonymous().get("/models").json_at("models.0")
      == `{"model":"aqua","name":"Aqua","builds":[1,2,10]}`
  })
}

test "only an engineer reads or corrects a build" {
  with_server(() => {
    (admin, ann) = (record_range(), sign_up("ann"))
    expect ann.get("/models/aqua/builds/1").status() == 403
    expect put_build(ann, "aqua", 1, washer("C", "DIAL")).status() == 403
    expect put_build(admin, "aqua", 2, washer("B", "DIAL")).status() == 404
    expect put_build(admin, "aqua", 1, washer("B", "DIAL")).status() == 204

    saved = admin.get("/models/aqua/builds/1")
    expect saved.text_at("assemblies.motor.revision") == "B"
    expect admin.put("/models/aqua/builds/1", saved.body).status() == 204
  })
}

test "only a serving engineer corrects a nested assembly, and pages follow the correction" {
  with_server(() => {
    (admin, ann) = (record_range(), owner_of("ann", ["aqua"]))
    (eve, dismissed) = (sign_up("eve"), sign_up("dee"))
    for name in ["eve", "dee"] { expect admin.put("/engineers/{name}", "").status() == 204 }

    nested = `{"motor":{"part":"M","revision":"A","determines":["noise"],"contains":{"bearing":{"part":"B","revision":"OLD"}}}}`
    for model in ["aqua", "brook"] {
      expect put_build(dismissed, model, 1, nested).status() == 204
    }

    expect admin.delete("/engineers/dee").status() == 204
    _ = remark(ann, "aqua", "noise", "Quiet")

    (revised, borrowed) = (nested.replace("OLD", "NEW"), "/models/brook/qualities/noise/remarks")
    for (caller, status) in [(anonymous(), 401), (ann, 403), (dismissed, 403)] {
      expect put_build(caller, "aqua", 1, revised).status() == status
      expect caller.get("/models/aqua/builds/1").status() == status
      expect anonymous().get(borrowed).int_at("items.size") == 1
    }

    expect put_build(eve, "aqua", 1, revised).status() == 204
    expect eve.get("/models/aqua/builds/1").text_at("assemblies.motor.contains.bearing.revision")
      == "NEW"
    expect anonymous().get(borrowed).int_at("items.size") == 0
  })
}

test "a misspelled quality or field is refused, however deep it is" {
  with_server(() => {
    admin = record_range()
    nested = `{"drive":{"part":"D","revision":"A","contains":{"motor":{"part":"M","revision":"A","determines":["noise"]}}}}`
    expect post_build(admin, "aqua", 2, nested.replace("noise", "nosie")).text_at("error")
      == "unknown_quality"
    expect put_build(admin, "aqua", 1, nested.replace("noise", "nosie")).status() == 400
    expect post_build(admin, "aqua", 2, nested.replace("determines", "determine")).status() == 400
    expect post_build(admin, "aqua", 2, nested).status() == 201
  })
}

fn chain(levels: Int) -> Text {
  `{"a":{"part":"P","revision":"A","contains":`.repeat(levels) + `{}` + "}}".repeat(levels)
}

fn row_of(count: Int) -> Text {
  var slots = List<Text>()
  for slot in 0..count { slots.push("\"{slot}\":" + `{"part":"P","revision":"A"}`) }
  "\{{slots.join(",")}}"
}

test "a build has at most 16 levels and 1,000 assemblies" {
  with_server(() => {
    admin = record_range()
    expect post_build(admin, "aqua", 2, chain(17)).text_at("error") == "too_deep"
    expect post_build(admin, "aqua", 2, chain(5_000)).status() == 400
    expect post_build(admin, "aqua", 2, row_of(1_001)).text_at("error") == "too_many_assemblies"
    expect post_build(admin, "aqua", 2, chain(16)).status() == 201
    expect post_build(admin, "aqua", 3, row_of(1_000)).status() == 201

    kill()
    start([])
    expect admin.get("/models/aqua/builds/2").body.count(`"part"`) == 16
    expect admin.get("/models/aqua/builds/3").body.count(`"part"`) == 1_000
  })
}

test "a record that fits in a request is refused, or can be sent back as it reads" {
  with_server(() => {
    admin = record_range()
    codes = List.filled_by(15, at => "{at}".pad_start(64, 'q'))
    for code in codes {
      expect admin.put("/qualities/{code}", `{"name":"Quality"}`).status() == 200
    }

    // None has `contains`, which each gains as it's read.
    assembly = json.object().put("part", "P").put("revision", "A").put("determines", codes).finish()
    var assemblies = json.object()
    for slot in 0..990 { assemblies = assemblies.raw("s{slot}", assembly) }

    status = post_build(admin, "brook", 2, assemblies.finish()).status()
    saved = admin.get("/models/brook/builds/2")
    if status == 201 {
      expect admin.put("/models/brook/builds/2", saved.body).status() == 204
    } else {
      expect (status, saved.status()) == (413, 404)
    }
  })
}
