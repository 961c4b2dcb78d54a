import server/scenarios { TestClient, anonymous }
import ./fleet { bearing, fleet, record_catalog }
import ./scenes { chain, kit_json, put_kit, restart, row_of, sign_up, with_server }

with scenarios

// Records a kit whose assembly holds these others, `levels` slots from the machine's top.
fn error_for(engineer: TestClient, levels: Int, contains: Str) -> Text {
  assembly = `{"part":"P","revision":"A","contains":` + contains + "}"
  reply = put_kit(engineer, "kit", ["aqua"], List.filled(levels, "slot"), assembly)
  if reply.status() == 204 { "" } else { "{reply.status()} {reply.text_at("error")}" }
}

test "a kit is recorded, corrected and kept through a crash" {
  with_server(() => {
    (admin, eve) = (record_catalog(), sign_up("eve"))
    expect admin.put("/engineers/eve", "").status() == 204
    expect eve.get("/kits/quiet").status() == 404
    expect put_kit(admin, "quiet", ["aqua"], ["motor"], bearing("A")).status() == 204
    expect put_kit(eve, "quiet", ["cove", "aqua"], ["motor", "bearing"], bearing("B")).status()
      == 204
    restart()

    saved = eve.get("/kits/quiet").body
    expect saved
      == `{"name":"The quiet kit","fits":["cove","aqua"],"path":["motor","bearing"],"assembly":{"part":"6204","revision":"B","determines":[],"contains":{}}}`
    expect eve.put("/kits/quiet", saved).status() == 204
  })
}

test "anyone lists the kits, and only engineers record one or see its parts" {
  with_server(() => {
    ann = fleet().ann
    for (caller, status) in [(anonymous(), 401), (ann, 403)] {
      expect put_kit(caller, "mine", ["aqua"], ["motor"], bearing("A")).status() == status
      expect caller.get("/kits/quiet").status() == status
      expect caller.get("/kits").body
        == `{"kits":[{"kit":"old-motor","name":"The old-motor kit","fits":["aqua"]},{"kit":"quiet","name":"The quiet kit","fits":["aqua","cove"]}]}`
    }
  })
}

test "a kit needs a code, a name, recorded models and qualities, and a path" {
  with_server(() => {
    admin = record_catalog()
    assembly = `{"part":"P","revision":"A","determines":["noise"]}`
    record = kit_json("quiet", ["aqua"], ["motor"], assembly)
    expect admin.put("/kits/Quiet", record).status() == 404
    for (right, wrong) in [
      ("The quiet kit", " "),
      (`"aqua"`, `"aqua","delta"`),
      ("noise", "nosie"),
      ("determines", "determine"),
      (`["motor"]`, "[]"),
      ("motor", "Motor"),
      (`"A"`, `""`),
    ] {
      expect admin.put("/kits/quiet", record.replace(right, wrong)).status() == 400
    }

    expect anonymous().get("/kits").int_at("kits.size") == 0
    expect admin.put("/kits/quiet", record).status() == 204
  })
}

test "a kit has at most 1,000 assemblies, and reaches at most 16 levels from the machine's top" {
  with_server(() => {
    admin = record_catalog()
    for levels in [1, 2, 16] {
      expect error_for(admin, levels, chain(16 - levels)) == ""
      expect error_for(admin, levels, chain(17 - levels)) == "400 too_deep"
    }

    expect error_for(admin, 17, chain(0)).starts_with("400")
    expect error_for(admin, 2, row_of(999)) == ""
    expect error_for(admin, 2, row_of(1_000)) == "400 too_many_assemblies"
  })
}

test "a kit's record may read back at exactly 1 MiB" {
  with_server(() => {
    admin = record_catalog()
    marks = List.filled(131_050, `"noise"`).join(",")
    terse = `{"part":"P","revision":"A","determines":[` + marks + "]}"
    expect put_kit(admin, "kit", ["aqua"], ["motor"], terse).status() == 204

    room = (1 << 20) - admin.get("/kits/kit").body.size
    record = kit_json("kit", ["aqua"], ["motor"], terse)
    expect admin.put("/kits/kit", record.replace("The", "The" + "x".repeat(room))).status() == 204
    expect admin.put("/kits/kit", record.replace("The", "The" + "x".repeat(room + 1)))
        .text_at("error")
      == "record_too_large"

    saved = admin.get("/kits/kit").body
    expect saved.size == 1 << 20 and admin.put("/kits/kit", saved).status() == 204
  })
}

test "there can be 200 kits, which can still be corrected" {
  with_server(() => {
    admin = record_catalog()
    for number in 1..=201 {
      expect put_kit(admin, "k{number}", [], ["motor"], bearing("A")).status()
        == if number <= 200 { 204 } else { 409 }
    }

    expect put_kit(admin, "k1", ["aqua"], ["motor"], bearing("B")).status() == 204
    expect anonymous().get("/kits").int_at("kits.size") == 200
  })
}
