// Runs generated actions on the server and on a plain model, and compares every page and inbox. The
// model is written from SPEC.md and NOTES.md, and calls none of the server's code.
import format
import json { Json }
import server/scenarios { Reply, TestClient, anonymous }
import ./fleet { Machine, record_catalog }
import ./scenes {
  answer, correct_question, fit, give_stars, give_up, post_question, put_build, put_kit,
  put_on_sale, register, remark, restart, sign_up, with_server,
}

table Slot | path: Str {
  drive    | "drive/"
  motor    | "drive/motor/"
  bearing  | "drive/motor/bearing/"
  panel    | "panel/"
}

type Member = ann | bob | cyd | di | ed  // more than a page shows of one question's answers
type Quality = ease | noise
type Stars = Int where 1 <= it <= 5

// Machines differ from a common design in a few ways, so that they often match.
type Tweak = revise(Slot) | replace(Slot) | toggle_mark(Slot, Quality) | omit_bearing
type Tweaks = List<Tweak> where it.size <= 2

// A kit has one of the assemblies of a tweaked design, and fits every model but perhaps one.
type Kit = first | second | third
data KitDesign { slot: Slot, tweaks: Tweaks, misfit: Machine? }
type Kits = List<Kit> where it.size <= 3

// A machine with the kits that are fitted to it.
data Unit { machine: Machine, kits: List<Kit> = [] }

fn names_of(kits: [Kit]) -> List<Text> { kits.map(kit => copy kit.name) }

type Kind = remarks | questions | answers
type Pick = Int where 0 <= it <= 30  // a place in a list, which wraps round

// Without `names_build`, only the machine's model is sent.
data Correction { machine: Machine, names_build: Bool, quality: Quality, rewords: Bool }

type Action =
  | correct(Machine, Tweaks)
  | correct_kit(Kit, KitDesign)
  | repair(Member, Machine, Kits)
  | repair_all(Kits)
  | give_up(Member, Machine)
  | review(Member, Machine, Quality, Stars)
  | all_review(Quality, [(Machine, Stars); 5])
  | ask(Member, Machine, Quality)
  | all_ask(Quality, [Machine; 5])
  | correct_question(Pick, Correction)
  | correct_questions(Correction)
  | answer_all(Member, Machine)
  | all_answer([Machine; 5])
  | remove(Kind, Pick)
  | unrate(Pick)
  | rename(Machine)
  | sell(Machine)
  | sell_highest(Machine)
  | leave(Member)
  | crash

const verdicts: [Str] = ["Dreadful, avoid it", "Poor", "So-so", "Good", "Superb!"]  // by stars

// Short runs seldom have one owner rate two machines that match.
type Actions = [Action; 40]

data Part { slot: Slot, number: Text, revision: Text, marks: List<Quality> }

data Said {
  id: Text,
  by: Member,
  unit: Unit,
  quality: Quality,
  text: Text,
  posted_at: Text,
  question: Text = "",
  is_withdrawn: Bool = false,
}

fn Said.new(reply: Reply, by: Member, unit: Unit, quality: Quality, text: Str) -> Said {
  Said { id: reply.text_at("id"), by, unit, quality, text, posted_at: reply.text_at("posted_at") }
}

data Rated { by: Member, unit: Unit, quality: Quality, stars: Int }

// Each list of posts is newest first.
data World {
  admin: TestClient,
  clients: Map<Member, TestClient>,
  parts: Map<Machine, List<Part>> = Map(),
  names: Map<Text, Text> = Map.of_pairs([("aqua", "Aqua"), ("brook", "Brook"), ("cove", "Cove")]),
  named_builds: Map<Text, Int> = Map(),
  kits: Map<Kit, KitDesign> = Map(),
  owned: Map<(Member, Machine), List<Kit>> = Map(),
  ratings: List<Rated> = [],
  remarks: List<Said> = [],
  questions: List<Said> = [],
  answers: List<Said> = [],
}

fn parts_with(tweaks: [Tweak]) -> List<Part> {
  slots = Slot.all.filter(slot => slot != :bearing or not tweaks.has(:omit_bearing))
  slots.map(slot => Part {
    slot,
    number: if tweaks.has(:replace(slot)) { "P2" } else { "P1" },
    revision: if tweaks.has(:revise(slot)) { "B" } else { "A" },
    marks: Quality.all.filter(quality => {
      is_usual = (slot, quality) is (:motor, :noise) | (:panel, :ease)
      is_usual != tweaks.has(:toggle_mark(slot, quality))
    }),
  })
}

fn json_inside(parts: [Part], outer: Str) -> Text {
  var object = json.object()
  for part in parts.filter(part => part.slot.path == "{outer}{part.slot.name}/") {
    object = object.raw(part.slot.name, json_of(part, parts))
  }

  object.finish()
}

fn json_of(part: Part, parts: [Part]) -> Text {
  json.object()
    .put("part", part.number)
    .put("revision", part.revision)
    .put("determines", part.marks.map(mark => mark.name))
    .raw("contains", json_inside(parts, part.slot.path))
    .finish()
}

fn Part.is_within(self, slot: Slot) -> Bool { @slot.path.starts_with(slot.path) }

// The kit's own assembly comes first.
fn KitDesign.parts(self) -> List<Part> {
  tweaks = @tweaks.filter(tweak => tweak != :omit_bearing or @slot != :bearing)
  parts_with(tweaks).filter(part => part.is_within(@slot))
}

fn KitDesign.fits(self, model: Str) -> Bool {
  not (@misfit is some(machine) and machine.model == model)
}

// Returns none if a kit's path isn't there when its turn comes.
fn World.parts_of(self, unit: Unit) -> List<Part>? {
  var parts = copy @parts[unit.machine]
  for kit in unit.kits {
    design = @kits[kit]
    if not parts.any(part => part.slot == design.slot) { return none }
    parts = parts.filter(part => not part.is_within(design.slot)) + design.parts()
  }

  parts
}

fn World.may_have(self, owner: Member, machine: Machine, kit: Kit) -> Bool {
  @owned[(owner, machine)].has(kit) or @kits[kit].fits(machine.model)
}

fn relevant(parts: [Part], quality: Quality) -> List<Text> {
  parts
    .filter(part => parts.any(outer => outer.marks.has(quality) and part.is_within(outer.slot)))
    .map(part => "{part.slot.path} {part.number} {part.revision}")
    .sorted()
}

fn World.are_alike(self, unit: Unit, other: Machine, quality: Quality) -> Bool {
  ours = relevant(@parts_of(unit) else return false, quality)
  ours == relevant(@parts[other], quality) and (unit.machine == other or not ours.is_empty())
}

fn World.applies(self, unit: Unit, page: Machine, quality: Quality) -> Bool {
  unit.machine.model == page.model or @are_alike(unit, page, quality)
}

fn World.on_page(self, posts: [Said], page: Machine, quality: Quality) -> List<Said> {
  posts.filter(post => post.quality == quality and @applies(post.unit, page, quality))
}

fn World.answers_on(self, question_id: Str, page: Machine, quality: Quality) -> List<Said> {
  @on_page(@answers.filter(post => post.question == question_id), page, quality)
}

fn World.questions_on(self, page: Machine, quality: Quality) -> List<Said> {
  @questions.filter(question => {
    is_answered_here = not @answers_on(question.id, page, quality).is_empty()
    is_asked_here = not question.is_withdrawn and @applies(question.unit, page, quality)
    question.quality == quality and (is_answered_here or is_asked_here)
  })
}

fn World.is_on_sale(self, machine: Machine) -> Bool {
  if @named_builds.get(machine.model) is some(build) { return machine.build == build }
  Machine.all.all(other => other.model != machine.model or other.build <= machine.build)
}

fn World.meant_by(self, correction: Correction, earlier: Machine) -> Machine {
  model = correction.machine.model
  if correction.names_build { return correction.machine }
  if model == earlier.model { return earlier }
  Machine.all.first_where(machine => machine.model == model and @is_on_sale(machine))
    else panic("each model has a build on sale")
}

fn World.has_answered(self, member: Member, question: Said) -> Bool {
  @answers.any(post => post.by == member and post.question == question.id)
}

// Whether the member's posts leave room for one about this machine.
fn World.has_room(self, member: Member, unit: Unit) -> Bool {
  units = (@remarks + @answers).filter(post => post.by == member).map(post => post.unit)
    + @ratings.filter(rated => rated.by == member).map(rated => rated.unit)
  Set.of((units + [unit]).filter(other => not other.kits.is_empty())).size <= 20
}

// ## Actions
// Each sends its requests, checks their statuses against the model, and brings the model up to
// date.

fn World.act(edit self, action: Action) {
  match action {
    :correct(machine, tweaks) => @correct_build(machine, tweaks)
    :correct_kit(kit, design) => @correct_kit(kit, design)
    :repair(by, machine, kits) => @repair(by, machine, kits)
    :repair_all(kits) => for (by, machine) in @owned.keys() { @repair(by, machine, kits) }
    :give_up(by, machine) => @give_up(by, machine)
    :review(by, machine, quality, stars) => @review(by, machine, quality, stars)
    :all_review(quality, reviews) => for at, (machine, stars) in reviews {
      @review(Member.all[at], machine, quality, stars)
    }
    :ask(by, machine, quality) => @ask(by, machine, quality)
    :all_ask(quality, machines) => for at, machine in machines {
      @ask(Member.all[at], machine, quality)
    }
    :correct_question(pick, correction) => @correct_question(pick, correction)
    :correct_questions(correction) => for at in 0..min(@questions.size, 5) {
      @correct_question(at, correction)
    }
    :answer_all(by, machine) => @answer_all(by, machine)
    :all_answer(machines) => for at, machine in machines { @answer_all(Member.all[at], machine) }
    :remove(kind, pick) => @remove(kind, pick)
    :unrate(pick) => @unrate(pick)
    :rename(machine) => @rename(machine.model)
    :sell(machine) => @sell(machine)
    :sell_highest(machine) => @sell_highest(machine.model)
    :leave(member) => @leave(member)
    :crash => restart()
  }
}

fn World.correct_build(edit self, machine: Machine, tweaks: Tweaks) {
  @parts[machine] = parts_with(tweaks)
  assemblies = json_inside(@parts[machine], "")
  expect put_build(@admin, machine.model, machine.build, assemblies).status() == 204
}

fn World.correct_kit(edit self, kit: Kit, design: KitDesign) {
  @kits[kit] = design
  parts = design.parts()
  fits = @names.keys().filter(model => design.fits(model))
  path = design.slot.path.trim_suffix("/").split('/').map(slot => copy slot)
  expect put_kit(@admin, kit.name, fits, path, json_of(parts[0], parts)).status() == 204
}

fn World.register(edit self, by: Member, machine: Machine) -> Unit {
  expect register(@clients[by], machine).status() == 204
  Unit { machine, kits: @owned.get_or_insert((by, machine), []) }
}

fn World.repair(edit self, by: Member, machine: Machine, kits: Kits) {
  status = fit(@clients[by], machine, names_of(kits)).status()
  expect status == @status_of_repair(by, machine, kits)
  if status == 204 { @owned[(by, machine)] = kits }
}

fn World.status_of_repair(self, by: Member, machine: Machine, kits: Kits) -> Int {
  if Set.of(kits).size < kits.size { return 400 }
  if not @owned.has((by, machine)) { return 403 }
  if kits.any(kit => not @may_have(by, machine, kit)) { return 409 }
  if @parts_of(Unit { machine, kits }) is none { 409 } else { 204 }
}

fn World.give_up(edit self, by: Member, machine: Machine) {
  was_owned = @owned.swap_remove((by, machine)) is not none
  expect give_up(@clients[by], machine).status() == if was_owned { 204 } else { 404 }
}

// Registers the machine, rates it and remarks on it.
fn World.review(edit self, by: Member, machine: Machine, quality: Quality, stars: Stars) {
  unit = @register(by, machine)
  (has_room, text) = (@has_room(by, unit), verdicts[stars - 1])
  rated = give_stars(@clients[by], machine, quality.name, stars)
  reply = remark(@clients[by], machine, quality.name, text)
  expect (rated.status(), reply.status()) == if has_room { (204, 201) } else { (409, 409) }
  if not has_room { return }

  @ratings.retain(was => (was.by, was.unit, was.quality) != (by, unit, quality))
  @ratings.insert(0, Rated { by, unit, quality, stars })
  @remarks.insert(0, Said(reply, by, unit, quality, text))
}

fn World.ask(edit self, by: Member, machine: Machine, quality: Quality) {
  build = if @is_on_sale(machine) { none } else { some(machine.build) }
  text = "{verdicts[@questions.size % 5]}?"
  reply = post_question(@clients[by], machine.model, quality.name, text, build)
  @questions.insert(0, Said(reply, by, Unit { machine }, quality, text))
}

// Others try the correction first, and then its asker sends it.
fn World.correct_question(edit self, pick: Pick, correction: Correction) {
  if @questions.is_empty() { return }
  at = pick % @questions.size
  was = copy @questions[at]
  now = Said {
    ..was,
    unit: Unit { machine: @meant_by(correction, was.unit.machine) },
    quality: correction.quality,
    text: if correction.rewords { "{was.text}?" } else { was.text },
  }

  for other in @others_than(was.by) {
    expect correction.send(other, now) == if was.is_withdrawn { 404 } else { 403 }
  }

  status = correction.send(@clients[was.by], now)
  expect status == @status_of_correction(was, now)
  if status == 200 { @questions[at] = now }
}

fn Correction.send(self, client: TestClient, now: Said) -> Int {
  build = if @names_build { some(@machine.build) } else { none }
  correct_question(client, now.id, @machine.model, @quality.name, now.text, build).status()
}

fn World.status_of_correction(self, was: Said, now: Said) -> Int {
  if was.is_withdrawn { return 404 }
  if now != was and @answers.any(post => post.question == was.id) { 409 } else { 200 }
}

// The admin and one other member, neither of whom may touch this member's posts.
fn World.others_than(self, member: Member) -> List<TestClient> {
  [@admin, @clients[Member.all[(Int(member) + 1) % Member.all.size]]]
}

// Registers the machine, and tries to answer every question from it.
fn World.answer_all(edit self, by: Member, machine: Machine) {
  unit = @register(by, machine)
  for question in copy @questions { @answer(by, unit, question) }
}

fn World.answer(edit self, by: Member, unit: Unit, question: Said) {
  text = verdicts[@answers.size % 5]
  reply = answer(@clients[by], question.id, unit.machine, text)
  expect reply.status() == @status_of_answer(by, unit, question)
  if reply.status() != 201 { return }

  said = Said(reply, by, unit, question.quality, text)
  @answers.insert(0, Said { ..said, question: question.id })
}

fn World.status_of_answer(self, by: Member, unit: Unit, question: Said) -> Int {
  if question.is_withdrawn { return 404 }
  if not @are_alike(unit, question.unit.machine, question.quality) { return 403 }
  if @has_answered(by, question) or not @has_room(by, unit) { 409 } else { 201 }
}

// Others try to remove the post first, and then its author does.
fn World.remove(edit self, kind: Kind, pick: Pick) {
  edit posts = match kind {
    :remarks => @remarks
    :questions => @questions
    :answers => @answers
  }

  if posts.is_empty() { return }
  at = pick % posts.size
  post = copy posts[at]
  if kind is :questions { posts[at].is_withdrawn = true } else { _ = posts.remove(at) }

  path = "/{kind.name}/{post.id}"
  for other in @others_than(post.by) {
    expect other.delete(path).status() == if post.is_withdrawn { 404 } else { 403 }
  }

  expect @clients[post.by].delete(path).status() == if post.is_withdrawn { 404 } else { 204 }
}

fn World.unrate(edit self, pick: Pick) {
  if @ratings.is_empty() { return }
  Rated { by, unit, quality, .. } = copy @ratings[pick % @ratings.size]
  machine = unit.machine
  @ratings.retain(was => (was.by, was.unit.machine, was.quality) != (by, machine, quality))
  path = "/me/ratings/{machine.model}/{machine.build}/{quality.name}"
  expect @clients[by].delete(path).status() == 204
}

fn World.rename(edit self, model: Str) {
  @names[model] += "+"
  body = json.object().put("name", @names[model]).finish()
  expect @admin.put("/models/{model}", body).status() == 200
}

fn World.sell(edit self, machine: Machine) {
  @named_builds[machine.model] = machine.build
  expect put_on_sale(@admin, machine.model, machine.build).status() == 204
}

fn World.sell_highest(edit self, model: Str) {
  _ = @named_builds.swap_remove(model)
  expect @admin.delete("/models/{model}/on-sale").status() == 204
}

// Someone new then takes their name, and inherits nothing.
fn World.leave(edit self, member: Member) {
  body = json.object().put("password", "{member.name} password").finish()
  expect @clients[member].call("DELETE", "/me", body).status() == 204
  @clients[member] = sign_up(member.name)

  @owned.retain(((owner, _), _) => owner != member)
  @ratings.retain(rated => rated.by != member)
  @remarks.retain(post => post.by != member)
  for edit question in @questions {
    if question.by == member { question.is_withdrawn = true }
  }

  @answers.retain(post => post.by != member)
}

// ## What the server sends

type Average = Decimal(2)

data Source {
  model: Text,
  name: Text,
  build: Int,
  repairs: List<Text>,
  borrowed: Bool,
  same_parts: Bool,
}

data Share { source: Source, owners: Int }
data Rating { owners: Int, average: Average?, stars: List<Int>, sources: List<Share> }
data Post is Json { id: Text, author: Text?, text: Text?, posted_at: Text, source: Source }
data Question is Json { post: format.Flat<Post>, answers: Listing<Post> }

data Section {
  quality: Text,
  rating: Rating,
  same_parts_rating: Rating,
  remarks: Listing<Post>,
  questions: Listing<Question>,
}

data Page is Json { model: Text, name: Text, build: Int, qualities: List<Section> }

data Named { model: Text, name: Text, build: Int }

data Invitation is Json {
  id: Text,
  author: Text,
  quality: Text,
  text: Text,
  about: Named,
  answer_from: Named,
}

data Listing<T: Owned> { items: List<T>, next: Text? }
Listing<T: Json> is Json

// Follows a list's cursors to its end. `path` ends with a query, which doesn't have a `from`.
fn read_on<T: Json + Owned + Copy>(client: TestClient, path: Str, first: Listing<T>) -> List<T> {
  var items = copy first.items, next = copy first.next
  while next is some(cursor) {
    part = json.decode<Listing<T>>(client.get("{path}&from={cursor}").body)
    expect not part.items.is_empty()
    items.extend(part.items)
    next = part.next
  }

  items
}

// ## What it should send

fn World.source(self, unit: Unit, page: Machine, quality: Quality) -> Source {
  machine = unit.machine
  Source {
    model: machine.model,
    name: @names[machine.model],
    build: machine.build,
    repairs: names_of(unit.kits),
    borrowed: machine.model != page.model,
    same_parts: @are_alike(unit, page, quality),
  }
}

fn World.listed(self, posts: [Said], page: Machine, quality: Quality) -> List<Post> {
  posts.map(post => Post {
    id: post.id,
    author: if post.is_withdrawn { none } else { post.by.name },
    text: if post.is_withdrawn { none } else { post.text },
    posted_at: post.posted_at,
    source: @source(post.unit, page, quality),
  })
}

fn World.rating(self, ratings: [Rated], page: Machine, quality: Quality) -> Rating {
  counted = Member.all.filter_map(member => {
    theirs = ratings.filter(
      rated => rated.by == member
        and rated.quality == quality
        and @applies(rated.unit, page, quality)
    )
    alike = theirs.filter(rated => @are_alike(rated.unit, page, quality))
    tied = if alike.is_empty() { theirs } else { alike }
    tied.first_where(rated => rated.unit.machine.model == page.model) else tied.first()
  })

  var units =
    counted.map(rated => rated.unit).sorted_by(unit => (Int(unit.machine), names_of(unit.kits)))
  units.dedup()

  // With five owners or fewer, a mean is never halfway between two hundredths.
  (owners, total) = (counted.size, counted.sum(rated => rated.stars))
  Rating {
    owners,
    average: if owners == 0 { none } else { Average.units((100 * total + owners / 2) / owners) },
    stars: List.filled_by(5, at => counted.count(rated => rated.stars == at + 1)),
    sources: units.map(unit => Share {
      source: @source(unit, page, quality),
      owners: counted.count(rated => rated.unit == unit),
    }),
  }
}

fn World.check_page(self, page: Machine) {
  (reader, path) = (anonymous(), "/models/{page.model}")
  query = if @is_on_sale(page) { "limit=4" } else { "limit=4&build={page.build}" }
  shown = json.decode<Page>(reader.get("{path}?{query}").body)
  expect (shown.model, shown.name, shown.build) == (page.model, @names[page.model], page.build)
  expect shown.qualities.map(section => section.quality) == ["ease", "looks", "noise"]

  for quality in Quality.all {
    section = shown.qualities.first_where(listed => listed.quality == quality.name)
      else panic("a page has every quality")
    expect section.rating == @rating(@ratings, page, quality)

    alike =
      @ratings.filter(rated => rated.quality == quality and @are_alike(rated.unit, page, quality))
    expect section.same_parts_rating == @rating(alike, page, quality)

    // Whichever rating is chosen, everyone who rated these parts is counted by them.
    raters = alike.map(rated => rated.by)
    expect section.rating.sources
        .filter(share => share.source.same_parts)
        .sum(share => share.owners)
      == Set.of(raters).size

    lists = "{path}/qualities/{quality.name}"
    remarks = read_on(reader, "{lists}/remarks?{query}", section.remarks)
    expect remarks == @listed(@on_page(@remarks, page, quality), page, quality)
    expect section.remarks.items.size == min(remarks.size, 5)

    questions = read_on(reader, "{lists}/questions?{query}", section.questions)
    expect questions.map(question => question.post.value)
      == @listed(@questions_on(page, quality), page, quality)
    expect section.questions.items.size == min(questions.size, 5)

    // Whichever questions are listed, no answer that applies is lost, whatever its asker has done.
    for post in @on_page(@answers, page, quality) {
      expect questions.any(question => question.post.value.id == post.question)
    }

    for question in questions {
      id = question.post.value.id
      answers = read_on(reader, "{path}/questions/{id}/answers?{query}", question.answers)
      expect answers == @listed(@answers_on(id, page, quality), page, quality)
      expect question.answers.items.size == min(answers.size, 3)
    }

    for question in @questions.filter(
      question => question.is_withdrawn and question.quality == quality
    ) {
      if @answers_on(question.id, page, quality).is_empty() {
        expect reader.get("{path}/questions/{question.id}/answers?{query}").status() == 404
      }
    }
  }
}

fn World.named(self, machine: Machine) -> Named {
  Named { model: machine.model, name: @names[machine.model], build: machine.build }
}

// The member's machines that they could answer from.
fn World.qualifying(self, member: Member, question: Said) -> List<Machine> {
  Machine.all.filter(
    machine => @owned.get((member, machine)) is some(kits)
      and @are_alike(Unit { machine, kits }, question.unit.machine, question.quality)
  )
}

fn World.check_inbox(self, member: Member) {
  waiting = @questions.filter(question => {
    question.by != member
      and not question.is_withdrawn
      and not @has_answered(member, question)
      and not @qualifying(member, question).is_empty()
  })

  (client, path) = (@clients[member], "/me/inbox?limit=4")
  sent = read_on(client, path, json.decode<Listing<Invitation>>(client.get(path).body))
  expect sent.map(item => item.id) == waiting.map(question => question.id)
  for at, question in waiting {
    item = sent[at]
    expect (item.author, item.quality, item.text)
      == (question.by.name, question.quality.name, question.text)
    expect item.about == @named(question.unit.machine)
    expect @qualifying(member, question).any(machine => item.answer_from == @named(machine))
  }
}

fn compare(designs: [Tweaks; 4], kits: [KitDesign; 3], actions: [Action]) {
  with_server(() => {
    var world = World {
      admin: record_catalog(),
      clients: Map.of(Member.all, member => (member, sign_up(member.name))),
    }

    for machine in Machine.all { world.correct_build(machine, designs[Int(machine)]) }
    for kit in Kit.all { world.correct_kit(kit, kits[Int(kit)]) }

    for action in actions {
      world.act(action)
      for page in Machine.all { world.check_page(page) }
      for member in Member.all { world.check_inbox(member) }
    }
  })
}

test "every page and inbox agrees with a plain model" (
  designs: [Tweaks; 4],
  kits: [KitDesign; 3],
  actions: Actions,
) with scenarios {
  set_time_limit(120s)
  compare(designs, kits, actions)
}

// A revised bearing, the usual motor, and a motor that has no bearing.
fn revised_kits() -> [KitDesign; 3] {
  [
    KitDesign { slot: :bearing, tweaks: [:revise(:bearing)], misfit: none },
    KitDesign { slot: :motor, tweaks: [], misfit: :cove },
    KitDesign { slot: :motor, tweaks: [:omit_bearing], misfit: none },
  ]
}

test "rounds of repairs, reviews and corrections agree with the plain model" with scenarios {
  machines: [Machine; 5] = [:aqua_1, :brook, :cove, :aqua_2, :aqua_1]
  reviews: List<Action> = [
    Action.all_review(each(Quality.all), [
      (:aqua_1, 1),
      (:brook, 5),
      (:cove, 2),
      (:aqua_2, 4),
      (:aqua_1, 3),
    ]),
    Action.all_ask(:noise, machines),
    Action.all_answer(machines),
  ]

  var actions = copy reviews
  lists: List<Kits> = [[:first], [:first, :second], [:first, :third], [:third, :first], []]
  for kits in lists { actions += [Action.repair_all(kits)] + reviews }
  actions += [
    Action.repair_all([:first]),
    :correct(:aqua_1, [:omit_bearing]),
    :correct_kit(:first, KitDesign {
      slot: :drive,
      tweaks: [:toggle_mark(:motor, :noise)],
      misfit: :brook,
    }),
    :repair_all([:first, :second]),
    :correct(:brook, [:toggle_mark(:motor, :noise)]),
    :unrate(0),
    :leave(:bob),
  ]
  compare([[], [:revise(:bearing)], [:revise(:bearing)], []], revised_kits(), actions)
}

test "corrections to answered, unanswered and withdrawn questions agree with the plain model"
    with scenarios {
  machines: [Machine; 5] = [:aqua_1, :brook, :cove, :aqua_2, :aqua_1]
  correction = Correction {
    machine: each(:aqua_1, :brook),
    names_build: false,
    quality: each(Quality.all),
    rewords: each(false, true),
  }

  compare([[], [:revise(:bearing)], [:revise(:bearing)], []], revised_kits(), [
    :all_ask(:noise, machines),
    :answer_all(:ann, :cove),
    :remove(:questions, 0),
    :correct_questions(correction),
    :all_answer(machines),
    :correct_questions(Correction {
      machine: :aqua_1,
      names_build: true,
      quality: :noise,
      rewords: false,
    }),
  ])
}

// Generated runs often reach this too, but this one always has lists that run to several parts,
// with posts that don't apply among them.
test "long lists agree with the plain model" with scenarios {
  machines: [Machine; 5] = [:aqua_1, :brook, :cove, :aqua_2, :brook]
  reviews =
    Action.all_review(:noise, [(:aqua_1, 1), (:brook, 5), (:cove, 2), (:aqua_2, 4), (:brook, 1)])
  questions = Action.all_ask(:noise, machines)
  compare([[], [], [], []], revised_kits(), [
    reviews,
    reviews,
    reviews,
    questions,
    questions,
    questions,
    :all_answer(machines),
    :correct(:cove, [:revise(:bearing)]),
    :correct(:aqua_2, [:revise(:bearing)]),
    :sell(:aqua_1),
    :rename(:brook),
    :remove(:remarks, 3),
    :remove(:questions, 3),
    :remove(:answers, 0),
    :unrate(0),
    :leave(:bob),
  ])
}
