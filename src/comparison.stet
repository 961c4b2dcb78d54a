// Compares many machines with one page's build, for one quality. Owners can combine kits in very
// many ways, so no repaired machine is put together. Each build and each kit is compared once, and
// a machine matches if whatever differs in one of them has been replaced by a later kit.
import ./catalog { BuildId, Code, Origin }
import ./design { Assemblies }
import ./differences { Differences }
import ./lending
import ./repairs
import ./state { State }

// It lasts for one request, so it can't outlast a correction. `theirs` is the page's assemblies.
pub type Comparison {
  pub readonly state: read State,
  pub readonly page: BuildId,
  pub readonly quality: Code,
  theirs: Frozen<Assemblies>,
  is_determined: Bool,
  of_builds: Map<BuildId, Differences> = Map(),
  of_kits: Map<Code, Differences> = Map(),
}
  claim @state.builds.row(@page) is some(record) and identical(record.assemblies, @theirs)
  claim @is_determined == design.has_relevant_parts(@theirs, @quality)
  claim every build, found in @of_builds {
    @state.builds.row(build) is some(record)
      and found.are_of_build(record.assemblies, @theirs, @quality, false)
  }

  claim every code, found in @of_kits {
    @state.kits.row(code) is some(kit)
      and found.are_of_kit(kit.assembly, kit.path, @theirs, @quality, false)
  }

pub fn Comparison.new(state: State, page: BuildId, quality: Code) -> Comparison {
  theirs = assemblies_of(state, page)
  Comparison { state, page, quality, theirs, is_determined: design.is_determined(theirs, quality) }
}

pub fn Comparison.matches(edit self, origin: Origin) -> Bool {
  claim result == lending.is_equivalent(@state, origin, @page, @quality)
  claim identical(@state, old @state) and @page == old @page and @quality == old @quality

  if origin.repairs.is_empty() {
    return lending.are_equivalent(@state, origin, @page, @quality)
  }

  proof equivalence_by_differences(@state, origin, @page, @quality)
  (@is_determined or origin.build == @page)
    and repairs.find_their_paths(@state, origin.build, origin.repairs)
    and @differs_only_under([], origin.build, origin.repairs)
}

// Returns whether the build, with these kits, differs from the page's only where later kits have
// replaced it.
fn Comparison.differs_only_under(
  edit self,
  take replaced: List<List<Code>>,
  build: BuildId,
  kits: [Code],
) -> Bool {
  claim identical(@state, old @state) and @page == old @page and @quality == old @quality
  claim result == every path: [Code] {
    differences.is_under(path, old replaced)
      or not differs_at(@state, build, kits, path, @theirs, @quality)
  }

  code = kits.last() else {
    found = @of_builds.get_or_insert_by(build, () => {
      differences.of_build(assemblies_of(@state, build), @theirs, @quality, false)
    })

    return found.are_under(replaced)
  }

  found = @of_kits.get_or_insert_by(code, () => {
    kit = @state.kits.get(code) else panic("a fitted kit is recorded")
    differences.of_kit(kit.assembly, kit.path, @theirs, @quality, false)
  })

  if not found.are_under(replaced) { return false }

  replaced.push(@state.kits.read(code, kit => copy kit.path) else panic("a fitted kit is recorded"))

  // allow(may-not-terminate): `kits` gets shorter, and has at most five
  @differs_only_under(replaced, build, kits[..kits.size - 1])
}

fn assemblies_of(state: State, build: BuildId) -> Frozen<Assemblies> {
  state.builds.get(build)?.assemblies else panic("a compared build is recorded")
}

// ## For claims

spec fn differs_at(
  state: State,
  build: BuildId,
  kits: [Code],
  path: [Code],
  theirs: Assemblies,
  quality: Code,
) -> Bool {
  differences.differs(repairs.entry_after(state, build, kits, path), theirs, path, quality, false)
}

// The rule for a repaired machine, in terms that don't put it together.
proof fn equivalence_by_differences(state: State, origin: Origin, page: BuildId, quality: Code) {
  claim if origin.repairs.size > 0 and state.builds.row(page) is some(theirs) {
    lending.is_equivalent(state, origin, page, quality)
      == ((design.has_relevant_parts(theirs.assemblies, quality) or origin.build == page)
        and repairs.has_every_path(state, origin.build, origin.repairs)
        and every path: [Code] {
          not differs_at(state, origin.build, origin.repairs, path, theirs.assemblies, quality)
        })
  }

  theirs = state.builds.row(page) else return
  ours = repairs.parts_of(state, origin.build, origin.repairs) else return
  differences.none_differs_if_all_match(ours, theirs.assemblies, quality)
}
