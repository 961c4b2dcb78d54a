// The limit on the text in all of a member's posts together.
import tasks
import server/scenarios { Reply, TestClient }
import ./fleet { Fleet, fleet }
import ./scenes {
  answer, ask_about, column, correct_question, give_stars, post_question, remark, restart,
  with_server,
}

with scenarios

// Posts 192,000 bytes, in 12 remarks, and returns their ids.
fn nearly_fill(owner: TestClient) -> List<Text> {
  List.filled_by(12, _ => remark(owner, :aqua_1, "noise", "🧺".repeat(4_000)).text_at("id"))
}

test "remarks, questions and answers share 200,000 bytes, and removing one frees its share" {
  with_server(() => {
    Fleet { ann, sam, .. } = fleet()
    remarks = nearly_fill(ann)
    expect remark(ann, :aqua_1, "noise", "🧺".repeat(4_000)).status() == 409
    for _ in 0..2 { _ = ask_about(ann, "aqua", "noise", "x".repeat(4_000)) }

    question = ask_about(sam, "cove", "noise", "Is it loud?")
    restart()
    expect answer(ann, question, :aqua_1, "Y").status() == 409
    expect give_stars(ann, :aqua_1, "noise", 1).status() == 204

    expect ann.delete("/remarks/{remarks[0]}").status() == 204
    expect answer(ann, question, :aqua_1, "Y").status() == 201
  })
}

type Kind = remarks | questions | answers

// Ann posts about noise. Sam asks what she answers, and Bob answers what she asks.
fn post(cast: Fleet, kind: Kind, text: Str) -> Reply {
  match kind {
    :remarks => remark(cast.ann, :aqua_1, "noise", text)
    :answers => answer(cast.ann, ask_about(cast.sam, "cove", "noise", "Loud?"), :aqua_1, text)
    :questions => {
      reply = post_question(cast.ann, "cove", "noise", text)
      if reply.status() == 201 {
        expect answer(cast.bob, reply.text_at("id"), :aqua_1, "Yes").status() == 201
      }

      reply
    }
  }
}

test "each kind of post counts to the byte, and is freed when it's removed" {
  (first, second) = (each(Kind.all), each(Kind.all))
  with_server(() => {
    cast = fleet()
    _ = nearly_fill(cast.ann)
    rest = "é".repeat(3_999)  // 7,998 bytes
    id = post(cast, first, rest).text_at("id")
    expect post(cast, second, "€").status() == 409
    expect post(cast, second, "é").status() == 201

    expect cast.ann.delete("/{first.name}/{id}").status() == 204
    expect post(cast, second, rest + "x").status() == 409
    expect post(cast, second, rest).status() == 201
  })
}

test "posts that are sent at the same time can't pass the limit together" {
  with_server(() => {
    cast = fleet()
    _ = nearly_fill(cast.ann)
    statuses = simulate(
      only: [],
      () => tasks.map_index(3, at => post(cast, Kind.all[at], "x".repeat(4_000)).status()),
    )
    expect statuses.sorted() == [201, 201, 409]
  })
}

test "a corrected question's text takes the old one's place" {
  with_server(() => {
    Fleet { sam, .. } = fleet()
    ids = List.filled_by(50, _ => ask_about(sam, "aqua", "noise", "a".repeat(4_000)))
    (id, same_size) = (ids[49], "b".repeat(4_000))
    expect correct_question(sam, id, "aqua", "noise", same_size).status() == 200
    expect correct_question(sam, id, "aqua", "noise", "b".repeat(3_999) + "é").status() == 409
    expect column(sam.get("/me/questions?limit=1"), "text") == [same_size]

    expect correct_question(sam, id, "aqua", "noise", "b".repeat(3_999)).status() == 200
    expect correct_question(sam, ids[0], "aqua", "noise", "b".repeat(3_999) + "é").status() == 200
    expect correct_question(sam, id, "aqua", "noise", same_size).status() == 409
  })
}
