// The limit of 20 kinds of repaired machine in all of a member's posts together.
import server/scenarios { TestClient, anonymous, kill, start }
import ./catalog { Code }
import ./last_release
import ./posts { Byline, Post }
import ./scenes {
  Fleet, answer, ask_about, fit, fleet, give_stars, log_in, put_kit, remark, with_server,
}

with scenarios

// The kits k1 to k22 each replace the panel, so none of them changes the noise.
fn fleet_with_panels() -> Fleet {
  cast = fleet()
  for number in 1..=22 {
    panel = `{"part":"P#","revision":"A","determines":["ease"]}`.replace("#", "{number}")
    expect put_kit(cast.admin, "k{number}", ["aqua", "cove"], ["panel"], panel).status() == 204
  }

  cast
}

// Fits just this kit to the owner's Aqua 1, and returns the reply to a remark.
fn remark_with(owner: TestClient, kit: Str) -> scenarios.Reply {
  expect fit(owner, [kit]).status() == 204
  remark(owner, "aqua", "noise", "Quiet")
}

// A member of the last release posted a remark with each kit alone, up to this one. Its id is the
// kit's.
fn save_remarks(edit rows: last_release.Rows, by: Byline, last_kit: Int) {
  for number in 1..=last_kit {
    repaired = Byline { ..by, repairs: [Code("k{number}")] }
    rows.remarks.put("k{number}", Post { by: repaired, quality: "noise", text: "Quiet" })
  }
}

test "a post about a 21st kind is refused until the last post about another is removed" {
  with_server(() => {
    Fleet { ann, bob, sam, .. } = fleet_with_panels()
    question = ask_about(sam, "cove", "noise", "Is it quiet?")
    ids = List.filled_by(20, at => remark_with(ann, "k{at + 1}").text_at("id"))
    if each(false, true) {
      kill()
      start([])
    }

    page = anonymous().get("/models/aqua").body
    expect remark_with(ann, "k21").status() == 409
    expect give_stars(ann, "aqua", "noise", 5).status() == 409
    expect answer(ann, question, "aqua", "Yes").status() == 409
    expect anonymous().get("/models/aqua").body == page
    expect remark_with(bob, "k21").status() == 201

    expect fit(ann, []).status() == 204 and remark(ann, "aqua", "noise", "Quiet").status() == 201
    expect fit(ann, ["k1"]).status() == 204 and give_stars(ann, "aqua", "noise", 5).status() == 204
    expect ann.delete("/remarks/{ids[0]}").status() == 204
    expect remark_with(ann, "k21").status() == 409
    expect ann.delete("/me/ratings/aqua/1/noise").status() == 204
    expect remark_with(ann, "k21").status() == 201
  })
}

test "a member who is already over keeps every post, and can do everything but add a kind" {
  last_release.with_server(
    "amy",
    (rows, by) => save_remarks(edit rows, by, 21),
    () => {
      _ = fleet_with_panels()
      amy = log_in("amy")
      expect amy.put("/me/machines/aqua/1", "").status() == 204
      expect anonymous().get("/models/aqua/qualities/noise/remarks").int_at("items.size") == 21

      expect remark_with(amy, "k21").status() == 201
      expect remark_with(amy, "k22").status() == 409
      expect amy.delete("/remarks/k1").status() == 204 and remark_with(amy, "k22").status() == 409
      expect amy.delete("/remarks/k2").status() == 204 and remark_with(amy, "k22").status() == 201
    },
  )
}
