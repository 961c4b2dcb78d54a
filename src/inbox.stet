// The questions that are sent to an owner. An inbox is worked out when it's read, so it has the
// questions from before they registered, and follows corrections to the catalog.
import json { Json }
import server/http { Request, SignedIn }
import server/verbs { Verbs }
import ./catalog { BuildId, Code }
import ./lending
import ./paging { Listing, Wanted }
import ./posts { Question }
import ./state { database, State }

pub fn add_routes(edit router: http.Router<Text>) { router.read("GET /me/inbox", list) }

data Named { model: Text, name: Text, build: Int }

fn Named.new(state: State, id: BuildId) -> Named {
  Named { model: id.model, name: state.model_name(id), build: id.build }
}

// `answer_from` is a machine of the owner's that qualifies them.
data Invitation is Json {
  id: Text,
  author: Text,
  quality: Text,
  text: Text,
  posted_at: Moment,
  about: Named,
  answer_from: Named,
}

fn list(caller: SignedIn<Text>, request: Request, wanted: Wanted) -> Listing<Invitation> {
  database.read(request, state => {
    claim result == shown(state, caller.id, wanted)

    shown(state, caller.id, wanted)
  })
}

// Lists other people's open questions that the member can answer and hasn't, from the newest.
fn shown(state: State, member: Str, wanted: Wanted) -> Listing<Invitation> {
  claim paging.is_part_of(result, wanted, state.questions.contents())
  claim before Inbox.invitation(inbox, _, _) { inbox.member == member }

  var inbox = Inbox(state, member)
  paging.newest_first(state.questions.all(), wanted, (id, question) => {
    claim (result is not none) == is_sent(inbox.state, inbox.member, id, question)
    claim if result is some(item) { item.is_true_of(inbox.state, inbox.member, id, question) }

    inbox.invitation(id, question)
  })
}

// What one request has worked out. Many questions are about the same build and quality, which is
// only compared once.
type Inbox {
  state: read State,
  member: Text,
  owned: List<BuildId>,
  compared: Map<(BuildId, Code), BuildId?> = Map(),
}
  claim every build: BuildId { @owned.has(build) == @state.owns(@member, build) }
  claim every key, found in @compared { is_qualifying(found, @state, @owned, key.0, key.1) }

fn Inbox.new(state: State, member: Str) -> Inbox {
  Inbox { state, member, owned: state.machines.all().under(member).keys().map(key => key.1) }
}

// Returns none if the question isn't sent to this member.
fn Inbox.invitation(edit self, id: Str, question: Question) -> Invitation? {
  Question { build, quality, posted_at, .. } = question
  asked = try question.asked
  machine = try @compared.get_or_insert_by(
    (build, quality),
    () => qualifying(@state, @owned, build, quality),
  )
  if asked.author_id == @member or @state.has_answered(@member, id) { return none }

  Invitation {
    id,
    author: asked.author_name,
    quality,
    text: asked.text,
    posted_at,
    about: Named(@state, build),
    answer_from: Named(@state, machine),
  }
}

// Returns one of these machines that's equivalent to the build asked about, and that very build if
// it's among them.
fn qualifying(state: State, owned: [BuildId], asked: BuildId, quality: Code) -> BuildId? {
  claim is_qualifying(result, state, owned, asked, quality)

  if owned.has(asked) { return asked }
  for machine in owned {
    if lending.are_equivalent(state, machine, asked, quality) { return machine }
  }

  none
}

// ## The rule, for claims

// It's someone else's open question, which the member hasn't answered and owns a machine to answer
// from.
spec fn is_sent(state: State, member: Str, id: Str, question: Question) -> Bool {
  question.asked is some(asked)
    and asked.author_id != member
    and not state.has_answered(member, id)
    and any machine: BuildId { can_answer_from(state, member, machine, question) }
}

spec fn can_answer_from(state: State, member: Str, machine: BuildId, question: Question) -> Bool {
  state.owns(member, machine)
    and lending.is_equivalent(state, machine, question.build, question.quality)
}

// It has the question's own words and model, and a machine whose answer would be accepted.
spec fn Invitation.is_true_of(
  self,
  state: State,
  member: Str,
  id: Str,
  question: Question,
) -> Bool {
  @id == id
    and @quality == question.quality
    and question.asked?.text == @text
    and @about.names(question.build, state)
    and any machine: BuildId {
      @answer_from.names(machine, state) and can_answer_from(state, member, machine, question)
    }
}

spec fn Named.names(self, id: BuildId, state: State) -> Bool {
  @model == id.model and @build == id.build and state.models.row(id.model)?.name == @name
}

spec fn is_qualifying(
  found: BuildId?,
  state: State,
  owned: [BuildId],
  asked: BuildId,
  quality: Code,
) -> Bool {
  match found {
    some(machine) => owned.has(machine) and lending.is_equivalent(state, machine, asked, quality)
    none => every machine in owned { not lending.is_equivalent(state, machine, asked, quality) }
  }
}
