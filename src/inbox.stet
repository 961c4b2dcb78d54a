// The questions that are sent to an owner. An inbox is worked out when it's read, so it has the
// questions from before they registered, and follows their repairs and corrections to the catalog.
import json { Json }
import server/http { Request, SignedIn }
import server/verbs { Verbs }
import ./assembled { Assembled }
import ./catalog { BuildId, Code, Origin }
import ./matching
import ./paging { Listing, Wanted }
import ./posts { Question }
import ./state { database, State }

pub fn add_routes(edit router: http.Router<Text>) { router.read("GET /me/inbox", list) }

data Named { model: Text, name: Text, build: Int }

fn Named.new(state: State, id: BuildId) -> Named {
  Named { model: id.model, name: state.model_name(id), build: id.build }
}

// `answer_from` is a machine of the owner's that qualifies them.
data Invitation is Json {
  id: Text,
  author: Text,
  quality: Text,
  text: Text,
  posted_at: Moment,
  about: Named,
  answer_from: Named,
}

fn list(caller: SignedIn<Text>, request: Request, wanted: Wanted) -> Listing<Invitation> {
  database.read(request, state => {
    claim result == shown(state, caller.id, wanted)

    shown(state, caller.id, wanted)
  })
}

// Lists other people's open questions that the member can answer and hasn't, from the newest.
fn shown(state: State, member: Str, wanted: Wanted) -> Listing<Invitation> {
  claim paging.is_part_of(result, wanted, state.questions.contents())
  claim before Inbox.invitation(inbox, _, _) { inbox.member == member }

  var inbox = Inbox(state, member)
  paging.newest_first(state.questions.all(), wanted, (id, question) => {
    claim (result is not none) == is_sent(inbox.state, inbox.member, id, question)
    claim if result is some(item) { item.is_true_of(inbox.state, inbox.member, id, question) }

    inbox.invitation(id, question)
  })
}

// What one request has worked out. Many questions are about the same build and quality, which is
// only compared once.
type Inbox {
  state: read State,
  member: Text,
  owned: List<Assembled>,
  compared: Map<(BuildId, Code), BuildId?> = Map(),
}
  claim are_owned(@owned, @state, @member)
  claim every key, found in @compared { is_qualifying(found, @state, @owned, key.0, key.1) }

fn Inbox.new(state: State, member: Str) -> Inbox {
  owned = state.machines.all().under(member).to_list().map((((_, build), machine)) => {
    Assembled(state, Origin { build, repairs: machine.repairs })
  })

  Inbox { state, member, owned }
}

// Returns none if the question isn't sent to this member.
fn Inbox.invitation(edit self, id: Str, question: Question) -> Invitation? {
  Question { build, quality, posted_at, .. } = question
  asked = try question.asked
  machine = try @compared.get_or_insert_by(
    (build, quality),
    () => qualifying(@state, @owned, build, quality),
  )
  if asked.author_id == @member or @state.has_answered(@member, id) { return none }

  Invitation {
    id,
    author: asked.author_name,
    quality,
    text: asked.text,
    posted_at,
    about: Named(@state, build),
    answer_from: Named(@state, machine),
  }
}

// Returns one of these machines that's equivalent to the build asked about, and that very build if
// it's one of those.
fn qualifying(state: State, owned: [Assembled], asked: BuildId, quality: Code) -> BuildId? {
  claim if every machine in owned { machine.is_true_of(state) } {
    is_qualifying(result, state, owned, asked, quality)
  }

  for machine in owned {
    if machine.origin.build == asked and machine.matches(state, asked, quality) { return asked }
  }

  for machine in owned {
    if machine.matches(state, asked, quality) { return machine.origin.build }
  }

  none
}

// ## The rule, for claims

// It's someone else's open question, which the member hasn't answered and owns a machine to answer
// from.
spec fn is_sent(state: State, member: Str, id: Str, question: Question) -> Bool {
  question.asked is some(asked)
    and asked.author_id != member
    and not state.has_answered(member, id)
    and any machine: BuildId { can_answer_from(state, member, machine, question) }
}

spec fn can_answer_from(state: State, member: Str, machine: BuildId, question: Question) -> Bool {
  state.machine(member, machine) is some(origin)
    and matching.is_equivalent(state, origin, question.build, question.quality)
}

// It has the question's own words and model, and a machine whose answer would be accepted.
spec fn Invitation.is_true_of(
  self,
  state: State,
  member: Str,
  id: Str,
  question: Question,
) -> Bool {
  @id == id
    and @quality == question.quality
    and question.asked?.text == @text
    and @about.names(question.build, state)
    and any machine: BuildId {
      @answer_from.names(machine, state) and can_answer_from(state, member, machine, question)
    }
}

spec fn Named.names(self, id: BuildId, state: State) -> Bool {
  @model == id.model and @build == id.build and state.models.row(id.model)?.name == @name
}

// These are all of the member's machines, with their present repairs.
spec fn are_owned(owned: [Assembled], state: State, member: Str) -> Bool {
  (every machine in owned {
    machine.is_true_of(state) and state.machine(member, machine.origin.build) == machine.origin
  })
    and every build: BuildId {
      if state.owns(member, build) {
        any machine in owned { machine.origin.build == build }
      }
    }
}

spec fn is_qualifying(
  found: BuildId?,
  state: State,
  owned: [Assembled],
  asked: BuildId,
  quality: Code,
) -> Bool {
  match found {
    some(build) => any machine in owned {
      machine.origin.build == build
        and matching.is_equivalent(state, machine.origin, asked, quality)
    }
    none => every machine in owned {
      not matching.is_equivalent(state, machine.origin, asked, quality)
    }
  }
}
