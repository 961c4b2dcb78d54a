// The kits that an owner has fitted to a machine.
import error
import json { Json }
import server/http { Request, Response, SignedIn }
import server/verbs { Verbs }
import ./assembled
import ./catalog { BuildId, BuildNumber, Code, Origin, Repairs }
import ./machines
import ./state { database, State }

pub fn add_routes(edit router: http.Router<Text>) {
  router.write("PUT /me/machines/:model/:build/repairs", set)
}

data NewRepairs is Json { kits: Repairs }

fn set(
  caller: SignedIn<Text>,
  request: Request,
  model: Code,
  build: BuildNumber,
  new: NewRepairs,
) -> Response {
  database.write(request, caller, (state, tx) => {
    claim succeeds
      == ((old state).machines.row((tx.user_id, BuildId { model, build })) is some(machine)
        and (every code in new.kits {
          (old state).kits.row(code) is some(kit)
            and (kit.fits.has(model) or machine.repairs.has(code))
        })
        and assembled.parts_of(old state, BuildId { model, build }, new.kits) is not none)
    claim if succeeds {
      state.machines.row((tx.user_id, BuildId { model, build }))?.repairs == new.kits
        and state.machines.differs_only_at(
          (old state).machines,
          (tx.user_id, BuildId { model, build }),
        )
    }

    id = BuildId { model, build }
    check_kits(state, machines.owned(state, tx.user_id, id), new.kits)

    _ = state.machines.update((tx.user_id, id), machine => { machine.repairs = new.kits })
    http.empty(204)
  })
}

fn check_kits(state: State, machine: Origin, repairs: Repairs) {
  if not repairs.all(code => state.kits.has(code)) { fail error.not_found() }

  // A kit that the machine has can stay, even if its model has been dropped from `fits`.
  added = repairs.filter(code => not machine.repairs.has(code))
  if not added.all(
    code => state.kits.get(code) is some(kit) and kit.fits.has(machine.build.model)
  ) {
    fail error.conflict("A kit doesn't fit that model.", code: "does_not_fit")
  }

  if assembled.parts_of(state, machine.build, repairs) is none {
    fail error.conflict(
      "That machine lacks the assembly that a kit replaces.",
      code: "no_such_path",
    )
  }
}
