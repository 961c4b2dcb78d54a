// Matches many machines with one page's build, for one quality. matching.stet says when to use
// this. No machine is put together: a repaired one matches if whatever differs in its build or in
// one of its kits has been replaced by a later kit.
import ./assembled
import ./catalog { BuildId, Code, Origin }
import ./design { Assemblies }
import ./differences { Differences }
import ./matching
import ./state { State }

// It lasts for one request, so it can't outlast a correction. `theirs` is the page's assemblies.
pub type Comparison {
  pub readonly state: read State,
  pub readonly page: BuildId,
  pub readonly quality: Code,
  theirs: Frozen<Assemblies>,
  is_determined: Bool,
  of_builds: Map<BuildId, Differences> = Map(),
  of_kits: Map<Code, Differences> = Map(),
}
  claim @state.builds.row(@page) is some(record) and identical(record.assemblies, @theirs)
  claim @is_determined == design.has_relevant_parts(@theirs, @quality)
  claim every build, found in @of_builds {
    @state.builds.row(build) is some(record)
      and found.are_of_build(record.assemblies, @theirs, @quality, is_inside: false)
  }

  claim every code, found in @of_kits {
    @state.kits.row(code) is some(kit)
      and found.are_of_kit(kit.assembly, kit.path, @theirs, @quality, is_inside: false)
  }

pub fn Comparison.new(state: State, page: BuildId, quality: Code) -> Comparison {
  theirs = assemblies_of(state, page)
  Comparison { state, page, quality, theirs, is_determined: design.is_determined(theirs, quality) }
}

pub fn Comparison.matches(edit self, origin: Origin) -> Bool {
  claim result == matching.is_equivalent(@state, origin, @page, @quality)
  claim identical(@state, old @state) and @page == old @page and @quality == old @quality

  if origin.repairs.is_empty() { return @matches_as_built(origin.build) }

  proof equivalence_by_differences(@state, origin, @page, @quality)
  (@is_determined or origin.build == @page)
    and find_their_paths(@state, origin.build, origin.repairs)
    and @differs_only_under([], origin.build, origin.repairs)
}

// No kit can make up for a difference here, so this stops at the first one and keeps none.
fn Comparison.matches_as_built(self, build: BuildId) -> Bool {
  claim result == matching.is_equivalent(@state, build.as_built(), @page, @quality)

  build == @page
    or (@state.builds.get(build) is some(record)
      and design.have_same_relevant_parts(record.assemblies, @theirs, @quality))
}

// Returns whether the build, with these kits, differs from the page's only where later kits have
// replaced it.
fn Comparison.differs_only_under(
  edit self,
  take replaced: List<List<Code>>,
  build: BuildId,
  kits: [Code],
) -> Bool {
  claim identical(@state, old @state) and @page == old @page and @quality == old @quality
  claim result == every path: [Code] {
    differences.is_under(path, old replaced)
      or not differs_at(@state, build, kits, path, @theirs, @quality)
  }

  code = kits.last() else {
    found = @of_builds.get_or_insert_by(build, () => {
      differences.of_build(assemblies_of(@state, build), @theirs, @quality)
    })

    return found.are_under(replaced)
  }

  found = @of_kits.get_or_insert_by(code, () => {
    kit = @state.kits.get(code) else panic("a fitted kit is recorded")
    differences.of_kit(kit.assembly, kit.path, @theirs, @quality)
  })

  if not found.are_under(replaced) { return false }

  replaced.push(@state.kits.read(code, kit => copy kit.path) else panic("a fitted kit is recorded"))

  // allow(may-not-terminate): `kits` gets shorter, and has at most five
  @differs_only_under(replaced, build, kits[..kits.size - 1])
}

// Returns whether each kit's path is there when its turn comes.
fn find_their_paths(state: State, build: BuildId, repairs: [Code]) -> Bool {
  claim result == matching.has_every_path(state, build, repairs)

  for turn, code in repairs {
    if state.kits.read(code, kit => has_path_after(state, build, repairs[..turn], kit.path))
        != true {
      return false
    }
  }

  state.builds.has(build)
}

// Returns whether the build has an assembly at this path once these kits have been fitted.
fn has_path_after(state: State, build: BuildId, repairs: [Code], path: [Code]) -> Bool {
  claim result == (matching.entry_after(state, build, repairs, path) is not none)

  code = repairs.last()
    else return state.builds.get(build) is some(record) and design.has_path(record.assemblies, path)

  state.kits.read(code, kit => {
    if not differences.leads_to(kit.path, path) {
      // allow(may-not-terminate): `repairs` gets shorter, and has at most five kits
      return has_path_after(state, build, repairs[..repairs.size - 1], path)
    }

    path.size == kit.path.size or design.has_path(kit.assembly.contains, path[kit.path.size..])
  }) == true
}

fn assemblies_of(state: State, build: BuildId) -> Frozen<Assemblies> {
  state.builds.get(build)?.assemblies else panic("a compared build is recorded")
}

// ## For claims

spec fn differs_at(
  state: State,
  build: BuildId,
  kits: [Code],
  path: [Code],
  theirs: Assemblies,
  quality: Code,
) -> Bool {
  entry = matching.entry_after(state, build, kits, path)
  differences.differs(entry, theirs, path, quality, is_inside: false)
}

// The rule for a repaired machine, in terms that don't put it together.
proof fn equivalence_by_differences(state: State, origin: Origin, page: BuildId, quality: Code) {
  claim if origin.repairs.size > 0 and state.builds.row(page) is some(theirs) {
    matching.is_equivalent(state, origin, page, quality)
      == ((design.has_relevant_parts(theirs.assemblies, quality) or origin.build == page)
        and matching.has_every_path(state, origin.build, origin.repairs)
        and every path: [Code] {
          not differs_at(state, origin.build, origin.repairs, path, theirs.assemblies, quality)
        })
  }

  theirs = state.builds.row(page) else return
  ours = assembled.parts_of(state, origin.build, origin.repairs) else return
  differences.none_differs_if_all_match(ours, theirs.assemblies, quality)
}
