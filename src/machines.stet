// The routes by which a member says which machines they own. Nobody else sees that list.
import error
import json { Json }
import server/http { Request, Response, SignedIn }
import server/verbs { Verbs }
import ./catalog { BuildId, BuildNumber, Code, Origin, Repairs }
import ./state { database, Machine, State }

pub fn add_routes(edit router: http.Router<Text>) {
  router.read("GET /me/machines", list)
  router.write("PUT /me/machines/:model/:build", register)
  router.write("DELETE /me/machines/:model/:build", unregister)
}

// Returns the member's machine as it's repaired now, and refuses anyone who hasn't registered one.
pub fn owned(state: State, member: Str, build: BuildId) -> Origin {
  state.machine(member, build)
    else fail error.forbidden("Register that machine first.", code: "not_an_owner")
}

data MachineView is Json { model: Text, build: Int, repairs: Repairs, registered_at: Moment }
data MachineList is Json { machines: List<MachineView> }

fn list(caller: SignedIn<Text>, request: Request) -> MachineList {
  database.read(request, state => {
    machines = state.machines.all().under(caller.id).map(row => {
      (_, id) = row.key()
      Machine { repairs, registered_at } = row.value()
      MachineView { model: id.model, build: id.build, repairs, registered_at }
    })

    MachineList { machines }
  })
}

fn register(caller: SignedIn<Text>, request: Request, model: Code, build: BuildNumber) -> Response {
  database.write(request, caller, (state, tx) => {
    id = BuildId { model, build }
    if not state.builds.has(id) { fail error.not_found() }

    if not state.owns(tx.user_id, id) {
      state.machines.insert((tx.user_id, id), Machine { registered_at: tx.now })
    }

    http.empty(204)
  })
}

// What they've posted about it stays, since they owned it then.
fn unregister(
  caller: SignedIn<Text>,
  request: Request,
  model: Code,
  build: BuildNumber,
) -> Response {
  database.write(request, caller, (state, tx) => {
    id = BuildId { model, build }
    if not state.owns(tx.user_id, id) { fail error.not_found() }

    state.machines.remove((tx.user_id, id))
    http.empty(204)
  })
}
