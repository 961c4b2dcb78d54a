// The questions that are sent to an owner. An inbox is worked out when it's read, so it has the
// questions from before they registered, and follows corrections to the catalog.
import json { Json }
import server/http { Request, SignedIn }
import server/verbs { Verbs }
import ./catalog { BuildId, Code }
import ./lending
import ./paging { Listing, Wanted }
import ./state { database, State }

pub fn add_routes(edit router: http.Router<Text>) { router.read("GET /me/inbox", list) }

data Named { model: Text, name: Text, build: Int }

fn Named.new(state: State, id: BuildId) -> Named {
  Named { model: id.model, name: state.model_name(id), build: id.build }
}

// `answer_from` is a machine of the owner's that qualifies them.
data Invitation is Json {
  id: Text,
  author: Text,
  quality: Text,
  text: Text,
  posted_at: Moment,
  about: Named,
  answer_from: Named,
}

// Lists other people's questions that the caller can answer and hasn't, from the newest.
fn list(caller: SignedIn<Text>, request: Request, wanted: Wanted) -> Listing<Invitation> {
  database.read(request, state => {
    owned = state.machines.all().under(caller.id).map(row => row.key().1)

    // Many questions are about the same build and quality, which is only compared once.
    var compared = Map<(BuildId, Code), BuildId?>()
    Listing(state.questions.all().reversed().page(wanted.from, wanted.limit, (id, question) => {
      (by, quality) = (question.by, question.quality)
      machine = try compared.get_or_insert_by(
        (by.build, quality),
        () => qualifying(state, owned, by.build, quality),
      )
      if by.author_id == caller.id or state.has_answered(caller.id, id) { return none }

      Invitation {
        id,
        author: by.author_name,
        quality,
        text: question.text,
        posted_at: by.posted_at,
        about: Named(state, by.build),
        answer_from: Named(state, machine),
      }
    }))
  })
}

// Returns one of these machines that's equivalent to the build asked about, and that very build if
// it's among them.
fn qualifying(state: State, owned: [BuildId], asked: BuildId, quality: Code) -> BuildId? {
  claim (result is not none)
    == any machine in owned { lending.is_equivalent(state, machine, asked, quality) }
  claim if result is some(machine) {
    owned.has(machine) and lending.is_equivalent(state, machine, asked, quality)
  }

  if owned.has(asked) { return asked }
  for machine in owned {
    if lending.are_equivalent(state, machine, asked, quality) { return machine }
  }

  none
}
