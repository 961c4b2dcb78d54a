// Tests of the whole server: who may send each request, and what survives a failure.
import server/access_test { Customer }
import server/request_search
import server/scenarios { day, wait }
import ./fleet { motor, panel, record_catalog, washer }
import ./scenes {
  answer, ask_about, correct_question, fit, give_stars, log_in, owner_of, post_build, put_build,
  put_kit, put_on_sale, put_password, register, remark, sign_up, with_server,
}

with scenarios

fn with_catalog(scene: fn()) {
  with_server(() => {
    _ = record_catalog()
    scene()
  })
}

// Creates one member. The next two tests find each route by themselves.
fn set_up_customer(name: Str) -> Customer {
  // This comes first, since it ends the member's sessions.
  _ = put_password(sign_up(name), "{name} password", "{name} password")

  (admin, owner, spare) = (log_in("admin"), log_in(name), log_in(name))
  build = admin.get("/models").int_at("models.0.builds.size") + 1
  nested = `{"drive":{"part":"D","revision":"A","contains":` + washer(motor("A"), "DIAL") + "}}"
  _ = post_build(admin, "aqua", build, nested)
  _ = put_build(admin, "aqua", build, nested.replace("DIAL", "TOUCH"))
  for kit in ["panel", "{name}-panel"] { _ = put_kit(admin, kit, ["aqua"], ["panel"], panel("P")) }
  _ = put_on_sale(admin, "aqua", 1)
  _ = admin.delete("/models/aqua/on-sale")
  _ = admin.put("/engineers/{name}", "")
  _ = admin.delete("/engineers/{name}")
  _ = register(owner, :aqua_1)
  _ = remark(owner, :aqua_1, "noise", "{name} finds it quiet")
  _ = give_stars(owner, :aqua_1, "noise", 4)
  _ = fit(owner, :aqua_1, ["panel", "{name}-panel"])
  _ = give_stars(owner, :aqua_1, "noise", 5)
  question = ask_about(owner, "cove", "noise", "{name} wonders if it hums")
  _ = correct_question(owner, question, "cove", "noise", "{name} wonders if it drones", build: 1)
  _ = answer(owner, question, :aqua_1, "{name} says it doesn't")

  // A leaver has to have used a record, or there's nothing for them to try once they've gone.
  leaver = owner_of("{name}-leaver", [:aqua_1])
  _ = register(spare, :aqua_1)

  Customer {
    people: [owner],
    leavers: [
      (spare, spare.new_request("POST", "/logout", "")),
      (leaver, leaver.new_request("DELETE", "/me", "")),
    ],
    staff: [admin],
    staff_only: [
      "PUT /qualities/:quality",
      "PUT /models/:model",
      "/models/:model/builds/*",
      "/models/:model/on-sale",
      "/kits/:kit",
      "/engineers/*",
    ],
  }
}

// This prints that no correction worked with `contains`. Whatever the set-up sends, the library
// puts a text where a nested assembly belongs, which gets 400. engineering.tests covers that
// request.
test "each route keeps members apart" {
  set_time_limit(5m)
  access_test.run(with_catalog, set_up_customer, [
    :shared("/qualities"),
    :shared("GET /models/*"),
    :shared("GET /kits"),
    :shared_reply("GET /me/inbox"),
    :shared_input("POST /questions/:id/answers", "id"),
  ])
}

test "no sequence of requests breaks a rule" (seed: request_search.Seed) {
  set_time_limit(5m)
  request_search.run(with_catalog, seed, set_up_customer)
}

test "an old session needs the password to delete the account" {
  with_server(() => {
    ann = sign_up("ann")
    wait(day)
    expect ann.delete("/me").status() == 403
    expect ann.call("DELETE", "/me", `{"password":"ann password"}`).status() == 204
  })
}
