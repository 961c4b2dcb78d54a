// The limit of 20 kinds of repaired machine in all of a member's posts together.
import tasks
import server/scenarios { TestClient }
import ./catalog { Code }
import ./old_data
import ./posts { Byline, Remark }
import ./fleet { Fleet, Machine, fleet_with_panels }
import ./scenes {
  answer, ask_about, fit, give_stars, give_up, in_inbox, log_in, page_of, register, remark,
  remarks_on, restart, with_server,
}

with scenarios

// Fits just this kit to the owner's Aqua 1, and returns the reply to a remark.
fn remark_with(owner: TestClient, kit: Str) -> scenarios.Reply {
  expect fit(owner, :aqua_1, [kit]).status() == 204
  remark(owner, :aqua_1, "noise", "Quiet")
}

// A member of an earlier release posted a remark with each kit alone, up to this one. Its id is the
// kit's.
fn save_remarks(edit rows: old_data.Rows, by: Byline, last_kit: Int) {
  for number in 1..=last_kit {
    repaired = Byline { ..by, repairs: [Code("k{number}")] }
    rows.remarks.put("k{number}", Remark { by: repaired, quality: "noise", text: "Quiet" })
  }
}

test "a post about a 21st kind is refused until the last post about another is removed" {
  with_server(() => {
    Fleet { ann, bob, sam, .. } = fleet_with_panels()
    question = ask_about(sam, "cove", "noise", "Is it quiet?")
    ids = List.filled_by(20, at => remark_with(ann, "k{at + 1}").text_at("id"))
    if each(false, true) { restart() }

    page = page_of("aqua").body
    expect remark_with(ann, "k21").status() == 409
    expect give_stars(ann, :aqua_1, "noise", 5).status() == 409
    expect answer(ann, question, :aqua_1, "Yes").status() == 409
    expect page_of("aqua").body == page
    expect remark_with(bob, "k21").status() == 201

    expect fit(ann, :aqua_1, []).status() == 204
      and remark(ann, :aqua_1, "noise", "Quiet").status() == 201
    expect fit(ann, :aqua_1, ["k1"]).status() == 204
      and give_stars(ann, :aqua_1, "noise", 5).status() == 204
    expect ann.delete("/remarks/{ids[0]}").status() == 204
    expect remark_with(ann, "k21").status() == 409
    expect ann.delete("/me/ratings/aqua/1/noise").status() == 204
    expect remark_with(ann, "k21").status() == 201
  })
}

test "an answer holds its kind's place after its question is withdrawn and its machine given up" {
  with_server(() => {
    Fleet { ann, sam, .. } = fleet_with_panels()
    (first, second) =
      (ask_about(sam, "cove", "noise", "Loud?"), ask_about(sam, "cove", "noise", "Hum?"))
    for number in 1..=19 { expect remark_with(ann, "k{number}").status() == 201 }
    expect fit(ann, :aqua_1, ["k20"]).status() == 204
    answer_id = answer(ann, first, :aqua_1, "No").text_at("id")
    expect sam.delete("/questions/{first}").status() == 204

    expect give_up(ann, :aqua_1).status() == 204 and register(ann, :aqua_1).status() == 204
    expect fit(ann, :aqua_1, ["k21"]).status() == 204
    expect in_inbox(ann, "id") == [second] and answer(ann, second, :aqua_1, "No").status() == 409

    expect ann.delete("/answers/{answer_id}").status() == 204
    expect answer(ann, second, :aqua_1, "No").status() == 201
  })
}

test "a member who is already over keeps every post, and can do everything but add a kind" {
  old_data.with_server(
    "amy",
    (rows, by) => save_remarks(edit rows, by, 21),
    () => {
      _ = fleet_with_panels()
      amy = log_in("amy")
      expect register(amy, :aqua_1).status() == 204
      expect remarks_on("aqua", "noise").int_at("items.size") == 21

      expect remark_with(amy, "k21").status() == 201
      expect remark_with(amy, "k22").status() == 409
      expect amy.delete("/remarks/k1").status() == 204 and remark_with(amy, "k22").status() == 409
      expect amy.delete("/remarks/k2").status() == 204 and remark_with(amy, "k22").status() == 201
    },
  )
}

// ## Any posts, in any order

type Form = remark | rating | answer

data Kind { machine: Machine, kits: List<Text> }

// These differ from each other in just a model, a build, a kit or an order. The first is as built,
// and the second is among those that the member starts with.
const kinds: List<Kind> = [
  Kind { machine: :aqua_1, kits: [] },
  Kind { machine: :aqua_1, kits: ["k1"] },
  Kind { machine: :aqua_2, kits: ["k1"] },
  Kind { machine: :cove, kits: ["k1"] },
  Kind { machine: :aqua_1, kits: ["k1", "k2"] },
  Kind { machine: :aqua_1, kits: ["k2", "k1"] },
]

type Pick = Int where 0 <= it <= 5
type Step = post(Form, Pick) | remove_recent(Pick)
type NearLimit = Int where 18 <= it <= 22

// Returns the status, and the path that removes the post if it was accepted.
fn post(owner: TestClient, asker: TestClient, form: Form, kind: Kind) -> (Int, Text) {
  (machine, model, build) = (kind.machine, kind.machine.model, kind.machine.build)
  reply = match form {
    :remark => remark(owner, machine, "noise", "Quiet")
    :rating => give_stars(owner, machine, "noise", 5)
    :answer => answer(owner, ask_about(asker, model, "noise", "Quiet?", build), machine, "Yes")
  }

  (
    reply.status(),
    match reply.status() {
      201 => "/{form.name}s/{reply.text_at("id")}"
      else => "/me/ratings/{model}/{build}/noise"
    },
  )
}

fn set_up(owner: TestClient, kind: Kind) {
  expect register(owner, kind.machine).status() == 204
  expect fit(owner, kind.machine, kind.kits).status() == 204
}

fn play(at_first: Int, steps: [Step]) {
  old_data.with_server(
    "amy",
    (rows, by) => save_remarks(edit rows, by, at_first),
    () => {
      (sam, amy) = (fleet_with_panels().sam, log_in("amy"))
      var posted = List.filled_by(at_first, at => {
        ("/remarks/k{at + 1}", Kind { machine: :aqua_1, kits: ["k{at + 1}"] })
      })

      for step in steps {
        match step {
          :post(form, pick) => {
            kind = kinds[pick]
            set_up(amy, kind)
            (status, path) = post(amy, sam, form, kind)
            held = Set.of(posted.map(((_, other)) => other).filter(other => other.kits.size > 0))
            if kind.kits.is_empty() or held.has(kind) or held.size < 20 {
              expect status == if form is :rating { 204 } else { 201 }
              posted.push((path, kind))
            } else {
              expect status == 409
            }
          }
          :remove_recent(pick) => {
            path = copy posted[posted.size - 1 - pick].0
            expect amy.delete(path).status() == 204
            posted.retain(((other, _)) => other != path)
          }
        }
      }

      expect amy.delete("/me").status() == 204
    },
  )
}

test "a post is refused just if it would add a kind beyond 20" (
  at_first: NearLimit,
  steps: [Step; 12],
) {
  set_time_limit(120s)
  play(at_first, steps)
}

test "any two kinds are told apart, whatever is posted about them" {
  (first, second) = (Pick(each(0..=5)), Pick(each(0..=5)))
  play(19, [
    :post(each(Form.all), first),
    :post(:remark, second),
    :post(:rating, second),
    :post(:answer, second),
  ])
}

test "posts that are sent at the same time can't pass the limit together" {
  old_data.with_server(
    "amy",
    (rows, by) => save_remarks(edit rows, by, 19),
    () => {
      (sam, amy) = (fleet_with_panels().sam, log_in("amy"))
      for kind in kinds[2..5] { set_up(amy, kind) }
      statuses = simulate(
        only: [],
        () => tasks.map_index(3, at => post(amy, sam, Form.all[at], kinds[2 + at]).0),
      )
      expect statuses.sorted() == [201, 409, 409] or statuses.sorted() == [204, 409, 409]
    },
  )
}
