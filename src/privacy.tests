// Each scene is played with and without a secret, and no outsider may be sent anything different.
// Every word in a scene is tried in every input, so these keep to a very small part of the fleet.
import server/scenarios { TestClient, anonymous }
import server/two_worlds
import ./scenes {
  answer, ask_about, give_stars, log_in, owner_of, post_build, put_build, put_kit, register, remark,
  sign_up, with_server,
}

with scenarios

fn motor(part: Str) -> Text {
  `{"motor":{"part":"PART","revision":"A","determines":["noise"]}}`.replace("PART", part)
}

const kit_motor = `{"part":"M1","revision":"A","determines":["noise"]}`

// two_worlds can't make up an assembly, so each outsider has to be seen to send one.
fn try_to_record_a_kit(outsiders: [TestClient]) {
  for outsider in outsiders {
    _ = put_kit(outsider, "aqua", ["aqua"], ["motor"], kit_motor)
  }
}

// Records models that share a motor, and returns the admin.
fn record(models: [Str]) -> TestClient {
  admin = log_in("admin")
  expect admin.put("/qualities/noise", `{"name":"noise"}`).status() == 200
  for model in models {
    expect admin.put("/models/{model}", "\{\"name\":\"{model}\"}").status() == 200
    expect post_build(admin, model, 1, motor("M1")).status() == 201
  }

  admin
}

test "nobody else can tell which machines a member has registered" {
  set_time_limit(5m)
  two_worlds.run(with_server, worlds => {
    (admin, ann, bob) = (record(["aqua"]), sign_up("ann"), sign_up("bob"))
    _ = ask_about(bob, "aqua", "noise", "Loud?")
    _ = worlds.secretly(
      owner: ann,
      outsiders: [bob, admin, anonymous()],
      () => register(ann, :aqua_1),
    )
    try_to_record_a_kit([bob, admin])
  })
}

test "nobody else can tell who gave a rating" {
  set_time_limit(5m)
  two_worlds.run(with_server, worlds => {
    (admin, bob) = (record(["aqua"]), sign_up("bob"))
    (ann, cyd) = (owner_of("ann", [:aqua_1]), owner_of("cyd", [:aqua_1]))
    _ = remark(ann, :aqua_1, "noise", "Loud")
    _ = worlds.secretly_either(
      owner: ann,
      outsiders: [bob, admin, anonymous()],
      () => give_stars(ann, :aqua_1, "noise", 1),
      () => give_stars(cyd, :aqua_1, "noise", 1),
    )
    try_to_record_a_kit([bob, admin])
  })
}

// Anyone may learn which builds match, so neither of the two motors matches the Cove's.
test "only engineers can tell which parts a build has" {
  set_time_limit(5m)
  two_worlds.run(with_server, worlds => {
    (admin, ann) = (record(["aqua", "cove"]), owner_of("ann", [:aqua_1]))
    question = ask_about(ann, "cove", "noise", "Loud?")
    _ = worlds.secretly_either(
      owner: admin,
      outsiders: [ann, anonymous()],
      () => put_build(admin, "aqua", 1, motor("M2")),
      () => put_build(admin, "aqua", 1, motor("M3")),
    )
    expect answer(ann, question, :aqua_1, "Yes").status() == 403
    try_to_record_a_kit([ann])
  })
}
