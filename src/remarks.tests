import tasks
import server/scenarios { TestClient }
import ./fleet { record_catalog }
import ./scenes { give_up, owner_of, remark, with_server }

with scenarios

test "an owner remarks only on a recorded quality of a build that they own" {
  with_server(() => {
    _ = record_catalog()
    ann = owner_of("ann", [:aqua_1])
    expect remark(ann, :brook, "noise", "Loud").text_at("error") == "not_an_owner"
    expect remark(ann, :aqua_2, "noise", "Loud").status() == 403
    unrecorded = `{"model":"aqua","build":3,"quality":"noise","text":"Loud"}`
    expect ann.post("/remarks", unrecorded).status() == 403
    expect remark(ann, :aqua_1, "smell", "Loud").status() == 404
    expect remark(ann, :aqua_1, "noise", " ").status() == 400
    expect remark(ann, :aqua_1, "noise", "é".repeat(4_001)).status() == 400
    expect remark(ann, :aqua_1, "noise", "é".repeat(4_000)).status() == 201
    expect ann.get("/me/remarks").int_at("items.size") == 1
  })
}

test "only its author removes a remark, even after giving up the machine" {
  with_server(() => {
    (admin, ann) = (record_catalog(), owner_of("ann", [:aqua_1]))
    path = "/remarks/{remark(ann, :aqua_1, "noise", "Dreadful").text_at("id")}"
    expect give_up(ann, :aqua_1).status() == 204
    expect admin.delete(path).status() == 403
    expect owner_of("bob", [:aqua_1]).delete(path).status() == 403
    expect ann.delete(path).status() == 204
    expect ann.delete(path).status() == 404
  })
}

fn keyed_remark(owner: TestClient, number: Int) -> scenarios.Reply {
  remark(owner.with_header("idempotency-key", "key-{number}"), :aqua_1, "noise", "Quiet")
}

test "whatever fails, an acknowledged remark is kept and a retry doesn't save it twice" {
  set_time_limit(120s)
  with_server(() => {
    _ = record_catalog()
    ann = owner_of("ann", [:aqua_1])
    replies = simulate(() => tasks.map_index(3, number => keyed_remark(ann, number)))

    saved = ann.get("/me/remarks")
    for reply in replies {
      if reply.end is :status(201) { expect saved.contains(reply.text_at("id")) }
    }

    retries = tasks.map_index(3, number => keyed_remark(ann, number))
    expect retries.all(reply => reply.status() == 201)
    expect ann.get("/me/remarks").int_at("items.size") == 3
  })
}
