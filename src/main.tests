// Tests of the whole server: who may send each request, and what survives a failure.
import server/access_test { Customer }
import server/request_search
import server/scenarios { day, wait }
import ./scenes { log_in, sign_up, with_server }

with scenarios

// Creates one member. The next two tests find each route by themselves.
fn set_up_customer(name: Str) -> Customer {
  Customer {
    people: [sign_up(name)],
    staff: [log_in("admin")],
    staff_only: ["PUT /qualities/:quality"],
  }
}

test "each route keeps members apart" {
  set_time_limit(5m)
  access_test.run(with_server, set_up_customer, [:shared("/qualities")])
}

test "no sequence of requests breaks a rule" (seed: request_search.Seed) {
  request_search.run(with_server, seed, set_up_customer)
}

test "an old session needs the password to delete the account" {
  with_server(() => {
    ann = sign_up("ann")
    wait(day)
    expect ann.delete("/me").status() == 403
    expect ann.call("DELETE", "/me", `{"password":"ann password"}`).status() == 204
  })
}
