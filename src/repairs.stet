// The kits that an owner has fitted to a machine, and what it's made of as a result.
import error
import json { Json }
import server/http { Request, Response, SignedIn }
import server/verbs { Verbs }
import ./catalog { BuildId, BuildNumber, Code, Origin, Repairs }
import ./design { Assemblies, Entry }
import ./differences
import ./machines
import ./state { database, State }

pub fn add_routes(edit router: http.Router<Text>) {
  router.write("PUT /me/machines/:model/:build/repairs", set)
}

data NewRepairs is Json { kits: Repairs }

fn set(
  caller: SignedIn<Text>,
  request: Request,
  model: Code,
  build: BuildNumber,
  new: NewRepairs,
) -> Response {
  database.write(request, caller, (state, tx) => {
    claim succeeds
      == ((old state).machines.row((tx.user_id, BuildId { model, build })) is some(machine)
        and (every code in new.kits {
          (old state).kits.row(code) is some(kit)
            and (kit.fits.has(model) or machine.repairs.has(code))
        })
        and parts_of(old state, BuildId { model, build }, new.kits) is not none)
    claim if succeeds {
      state.machines.row((tx.user_id, BuildId { model, build }))?.repairs == new.kits
        and state.machines.differs_only_at(
          (old state).machines,
          (tx.user_id, BuildId { model, build }),
        )
    }

    id = BuildId { model, build }
    check_kits(state, machines.owned(state, tx.user_id, id), new.kits)

    _ = state.machines.update((tx.user_id, id), machine => { machine.repairs = new.kits })
    http.empty(204)
  })
}

fn check_kits(state: State, machine: Origin, repairs: Repairs) {
  if not repairs.all(code => state.kits.has(code)) { fail error.not_found() }

  // A kit that the machine has can stay, even if its model has been dropped from `fits`.
  added = repairs.filter(code => not machine.repairs.has(code))
  if not added.all(
    code => state.kits.get(code) is some(kit) and kit.fits.has(machine.build.model)
  ) {
    fail error.conflict("A kit doesn't fit that model.", code: "does_not_fit")
  }

  if parts_of(state, machine.build, repairs) is none {
    fail error.conflict(
      "That machine lacks the assembly that a kit replaces.",
      code: "no_such_path",
    )
  }
}

// A build's assemblies once these kits have been fitted, in order, or none if a kit's path isn't
// there when its turn comes. It's never saved, so it follows corrections, and it doesn't look at
// `fits`, since dropping a model from that undoes no repair.
pub fn parts_of(state: State, build: BuildId, repairs: [Code]) -> Frozen<Assemblies>? {
  claim (result is not none) == has_every_path(state, build, repairs)
  claim if result is some(parts) {
    every path: [Code] {
      design.entry_at(parts, path) == entry_after(state, build, repairs, path)
    }
  }

  as_built = (try state.builds.get(build)).assemblies
  if repairs.is_empty() { return as_built }

  var parts = copy as_built.value
  for code in repairs {
    kit = try state.kits.get(code)
    if not design.replace_at(edit parts, kit.path, kit.assembly.value) { return none }
  }

  Frozen.of(parts)
}

// Returns whether `parts_of` would find every kit's path, without putting the machine together.
pub fn find_their_paths(state: State, build: BuildId, repairs: [Code]) -> Bool {
  claim result == has_every_path(state, build, repairs)

  for turn, code in repairs {
    if state.kits.read(code, kit => has_path(state, build, repairs[..turn], kit.path)) != true {
      return false
    }
  }

  state.builds.has(build)
}

fn has_path(state: State, build: BuildId, repairs: [Code], path: [Code]) -> Bool {
  claim result == (entry_after(state, build, repairs, path) is not none)

  code = repairs.last()
    else return state.builds.get(build) is some(record) and design.has_path(record.assemblies, path)

  state.kits.read(code, kit => {
    if not differences.leads_to(kit.path, path) {
      // allow(may-not-terminate): `repairs` gets shorter, and has at most five kits
      return has_path(state, build, repairs[..repairs.size - 1], path)
    }

    path.size == kit.path.size or design.has_path(kit.assembly.contains, path[kit.path.size..])
  }) == true
}

// ## The rule, for claims

// What's at a path comes from the last kit whose own path leads to it, or else from the build.
pub spec fn entry_after(state: State, build: BuildId, repairs: [Code], path: [Code]) -> Entry? {
  code = repairs.last() else {
    record = state.builds.row(build) else return none
    return design.entry_at(record.assemblies, path)
  }

  kit = state.kits.row(code) else return none
  if kit.path.is_prefix_of(path) {
    design.entry_within(kit.assembly, path[kit.path.size..])
  } else {
    entry_after(state, build, repairs[..repairs.size - 1], path)
  }
}

pub spec fn has_every_path(state: State, build: BuildId, repairs: [Code]) -> Bool {
  state.builds.row(build) is not none and every turn, code in repairs {
    state.kits.row(code) is some(kit)
      and entry_after(state, build, repairs[..turn], kit.path) is not none
  }
}
