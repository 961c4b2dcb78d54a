// Runs generated actions on the server and on a plain model, and compares every page and inbox. The
// model is written from SPEC.md and NOTES.md, and calls none of the server's code.
import json
import server/scenarios { Reply, TestClient, anonymous, kill, start }
import ./scenes {
  answer, column, give_stars, post_build, put_build, record_range, remark, sign_up, with_server,
}

table Machine | model: Str | build: Int {
  aqua_1      | "aqua"     | 1
  aqua_2      | "aqua"     | 2
  brook       | "brook"    | 1
  creek       | "creek"    | 1
}

table Slot | path: Str {
  drive    | "drive/"
  motor    | "drive/motor/"
  bearing  | "drive/motor/bearing/"
  panel    | "panel/"
}

type Member = ann | bo
type Quality = ease | noise  // in a page's order
type Stars = Int where 1 <= it <= 5

// Machines differ from a common design in a few ways, so that they often match.
type Tweak = revise(Slot) | replace(Slot) | toggle_mark(Slot, Quality) | omit_bearing
type Tweaks = List<Tweak> where it.size <= 2

type Action =
  | correct(Machine, Tweaks)
  | give_up(Member, Machine)
  | review(Member, Machine, Quality, Stars)
  | ask(Member, Machine, Quality)
  | answer_all(Member, Machine)
  | crash

// Short runs seldom have one owner rate two machines that match.
type Actions = [Action; 40]

data Part { slot: Slot, number: Text, revision: Text, marks: List<Quality> }

data Said {
  id: Text,
  by: Member,
  machine: Machine,
  quality: Quality,
  stars: Int = 0,
  question: Text = "",
}

// Each list of posts is newest first.
data World {
  parts: Map<Machine, List<Part>> = Map(),
  owned: List<(Member, Machine)> = [],
  reviews: List<Said> = [],
  questions: List<Said> = [],
  answers: List<Said> = [],
}

fn parts_with(tweaks: [Tweak]) -> List<Part> {
  slots = Slot.all.filter(slot => slot != :bearing or not tweaks.has(:omit_bearing))
  slots.map(slot => Part {
    slot,
    number: if tweaks.has(:replace(slot)) { "P2" } else { "P1" },
    revision: if tweaks.has(:revise(slot)) { "B" } else { "A" },
    marks: Quality.all.filter(quality => {
      is_usual = (slot, quality) is (:motor, :noise) | (:panel, :ease)
      is_usual != tweaks.has(:toggle_mark(slot, quality))
    }),
  })
}

fn json_inside(parts: [Part], outer: Str) -> Text {
  var object = json.object()
  for part in parts.filter(part => part.slot.path == "{outer}{part.slot.name}/") {
    fields = json.object()
      .put("part", part.number)
      .put("revision", part.revision)
      .put("determines", part.marks.map(mark => mark.name))
    object =
      object.object(part.slot.name, fields.raw("contains", json_inside(parts, part.slot.path)))
  }

  object.finish()
}

fn World.relevant(self, machine: Machine, quality: Quality) -> List<Text> {
  parts = @parts[machine]
  parts
    .filter(
      part => parts.any(
        outer => outer.marks.has(quality) and part.slot.path.starts_with(outer.slot.path)
      )
    )
    .map(part => "{part.slot.path} {part.number} {part.revision}")
}

fn World.are_alike(self, one: Machine, other: Machine, quality: Quality) -> Bool {
  relevant = @relevant(one, quality)
  one == other or (not relevant.is_empty() and relevant == @relevant(other, quality))
}

fn World.on_page(self, posts: [Said], page: Machine, quality: Quality) -> List<Said> {
  posts.filter(
    post => post.quality == quality
      and (post.machine.model == page.model or @are_alike(post.machine, page, quality))
  )
}

fn World.has_answered(self, member: Member, question: Said) -> Bool {
  @answers.any(post => post.by == member and post.question == question.id)
}

fn World.register(edit self, client: TestClient, member: Member, machine: Machine) {
  expect client.put("/me/machines/{machine.model}/{machine.build}", "").status() == 204
  @owned.push_unique((member, machine))
}

fn World.act(edit self, admin: TestClient, clients: [TestClient], action: Action) {
  match action {
    :correct(machine, tweaks) => {
      @parts[machine] = parts_with(tweaks)
      expect put_build(admin, machine.model, machine.build, json_inside(@parts[machine], ""))
          .status()
        == 204
    }
    :give_up(by, machine) => {
      reply = clients[Int(by)].delete("/me/machines/{machine.model}/{machine.build}")
      expect reply.status() == if @owned.has((by, machine)) { 204 } else { 404 }
      @owned.retain(pair => pair != (by, machine))
    }
    :review(by, machine, quality, stars) => {
      client = clients[Int(by)]
      @register(client, by, machine)
      expect give_stars(client, machine.model, quality.name, stars, machine.build).status() == 204
      id = remark(client, machine.model, quality.name, "{stars} stars", machine.build).text_at("id")
      @reviews.insert(0, Said { id, by, machine, quality, stars })
    }
    :ask(by, machine, quality) => {
      body = json.object()
        .put("model", machine.model)
        .put("build", machine.build)
        .put("quality", quality.name)
      id = clients[Int(by)].post("/questions", body.put("text", "Well?").finish()).text_at("id")
      @questions.insert(0, Said { id, by, machine, quality })
    }
    :answer_all(by, machine) => {
      @register(clients[Int(by)], by, machine)
      for question in copy @questions {
        reply = answer(clients[Int(by)], question.id, machine.model, "Yes", machine.build)
        is_alike = @are_alike(machine, question.machine, question.quality)
        expect reply.status()
          == if not is_alike { 403 } else if @has_answered(by, question) { 409 } else { 201 }
        if reply.status() == 201 {
          @answers.insert(0, Said {
            id: reply.text_at("id"),
            by,
            machine,
            quality: question.quality,
            question: question.id,
          })
        }
      }
    }
    :crash => {
      kill()
      start([])
    }
  }
}

// Checks the start of a list, which is all that a page has.
fn expect_listed(reply: Reply, list: Str, posts: [Said], page: Machine) {
  expect reply.int_at("{list}.items.size") == posts.size
  for at, post in posts {
    item = "{list}.items.{at}"
    expect reply.text_at("{item}.id") == post.id
    expect reply.text_at("{item}.source.model") == post.machine.model
    expect reply.int_at("{item}.source.build") == post.machine.build
    expect reply.json_at("{item}.source.borrowed") == "{post.machine.model != page.model}"
  }
}

fn World.check_page(self, page: Machine) {
  reply = anonymous().get("/models/{page.model}?build={page.build}")
  for quality in Quality.all {
    section = "qualities.{Int(quality)}"
    reviews = @on_page(@reviews, page, quality)
    expect_listed(reply, "{section}.remarks", reviews.first_items(5), page)

    counted = Member.all.filter_map(member => {
      theirs = reviews.filter(review => review.by == member)
      (theirs.first_where(review => review.machine.model == page.model) else theirs.first())?.stars
    })

    expect reply.int_at("{section}.rating.owners") == counted.size
    for stars in 1..=5 {
      expect reply.int_at("{section}.rating.stars.{stars - 1}")
        == counted.count(given => given == stars)
    }

    questions = @on_page(@questions, page, quality)
    expect_listed(reply, "{section}.questions", questions.first_items(5), page)
    for at, question in questions.first_items(5) {
      answers = @on_page(@answers, page, quality).filter(post => post.question == question.id)
      expect_listed(reply, "{section}.questions.items.{at}.answers", answers, page)
    }
  }
}

fn World.inbox(self, member: Member) -> List<Text> {
  waiting = @questions.filter(question => {
    question.by != member
      and not @has_answered(member, question)
      and @owned.any(
        ((owner, machine)) => owner == member
          and @are_alike(machine, question.machine, question.quality)
      )
  })

  waiting.map(question => question.id)
}

test "every page and inbox agrees with a plain model" (designs: [Tweaks; 4], actions: Actions)
    with scenarios {
  set_time_limit(120s)
  with_server(() => {
    (admin, clients) = (record_range(), [sign_up("ann"), sign_up("bo")])
    expect post_build(admin, "aqua", 2, `{}`).status() == 201

    var world = World {}
    for machine in Machine.all {
      world.act(admin, clients, :correct(machine, designs[Int(machine)]))
    }

    for action in actions {
      world.act(admin, clients, action)
      for page in Machine.all { world.check_page(page) }
      for member in Member.all {
        expect column(clients[Int(member)].get("/me/inbox"), "id") == world.inbox(member)
      }
    }
  })
}
