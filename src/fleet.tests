// The catalog that the scenario tests share, and the people who use it.
import json
import server/scenarios { TestClient }
import ./scenes { log_in, owner_of, post_build, put_kit, sign_up }

// The motor, with its bearing, determines noise, and the panel determines ease. Nothing determines
// looks. So for noise, Aqua 1 is like the Cove, and Aqua 2 is like the Brook. For ease, only the
// Brook differs. Aqua 2 is the one on sale.
pub table Machine | model: Str | build: Int | bearing: Str | panel: Str {
  aqua_1          | "aqua"     | 1          | "A"          | "DIAL"
  aqua_2          | "aqua"     | 2          | "B"          | "DIAL"
  brook           | "brook"    | 1          | "B"          | "TOUCH"
  cove            | "cove"     | 1          | "A"          | "DIAL"
}

// Records the qualities and those machines, and returns the admin.
pub fn record_catalog() -> TestClient {
  admin = log_in("admin")
  for name in ["Ease", "Looks", "Noise"] { record_name(admin, "qualities", name) }
  for name in ["Aqua", "Brook", "Cove"] { record_name(admin, "models", name) }

  for machine in Machine.all {
    assemblies = washer(motor(machine.bearing), machine.panel)
    expect post_build(admin, machine.model, machine.build, assemblies).status() == 201
  }

  admin
}

fn record_name(admin: TestClient, collection: Str, name: Str) {
  body = json.object().put("name", name).finish()
  expect admin.put("/{collection}/{name.lower_ascii()}", body).status() == 200
}

pub data Fleet {
  admin: TestClient,
  ann: TestClient,
  bob: TestClient,
  cyd: TestClient,
  sam: TestClient,
}

// The catalog with two kits and four members. The kit `quiet` has bearing B, and `old-motor` is
// Aqua 1's whole motor.
pub fn fleet() -> Fleet {
  admin = record_catalog()
  expect put_kit(admin, "quiet", ["aqua", "cove"], ["motor", "bearing"], bearing("B")).status()
    == 204
  expect put_kit(admin, "old-motor", ["aqua"], ["motor"], motor("A")).status() == 204
  Fleet {
    admin,
    ann: owner_of("ann", [:aqua_1]),
    bob: owner_of("bob", [:aqua_1]),
    cyd: owner_of("cyd", [:brook]),
    sam: sign_up("sam"),
  }
}

// The kits k1 to k22 each replace the panel, so none of them changes the noise.
pub fn fleet_with_panels() -> Fleet {
  cast = fleet()
  for number in 1..=22 {
    expect put_kit(cast.admin, "k{number}", ["aqua", "cove"], ["panel"], panel("P{number}"))
        .status()
      == 204
  }

  cast
}

// ## Assemblies, as JSON

pub fn washer(motor_json: Str, panel_part: Str) -> Text {
  json.object().raw("motor", motor_json).raw("panel", panel(panel_part)).finish()
}

pub fn motor(bearing_revision: Str) -> Text {
  motor_holding(json.object().raw("bearing", bearing(bearing_revision)).finish())
}

pub fn motor_holding(contains: Str) -> Text {
  `{"part":"M1","revision":"A","determines":["noise"],"contains":` + contains + "}"
}

pub fn bearing(revision: Str) -> Text {
  json.object().put("part", "6204").put("revision", revision).finish()
}

pub fn panel(part: Str) -> Text {
  json.object().put("part", part).put("revision", "A").raw("determines", `["ease"]`).finish()
}
