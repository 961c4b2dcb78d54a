// Whether a machine, as repaired, is equivalent to a build for one quality.
//
// For one machine and one build, call `are_equivalent`. Two requests ask too often for that, and
// each has a way of its own to save work. All three are proved to follow `is_equivalent`.
// - An inbox matches a few machines with many builds, so it puts each machine together once, as an
//   `assembled.Assembled`. Each match then stops at the first part that differs.
// - A page matches thousands of machines with one build, and putting each together would be too
//   slow. So a `comparison.Comparison` finds all of each build's and each kit's differences
//   once, and judges a repaired machine from those.
import ./assembled { Assembled }
import ./catalog { BuildId, Code, Origin }
import ./design { Entry }
import ./state { State }

// Returns whether an owner of this machine can speak for the other build, as built.
pub fn are_equivalent(state: State, one: Origin, other: BuildId, quality: Code) -> Bool {
  claim result == is_equivalent(state, one, other, quality)

  Assembled(state, one).matches(state, other, quality)
}

// ## The rule, for claims

// It's that build as built, or has the same relevant parts as repaired, or it's of that build and
// has no relevant parts either way.
pub spec fn is_equivalent(state: State, one: Origin, other: BuildId, quality: Code) -> Bool {
  opaque
  (one.build == other and one.repairs.size == 0)
    or (assembled.parts_of(state, one.build, one.repairs) is some(ours)
      and state.builds.row(other) is some(theirs)
      and (design.same_relevant_parts(ours, theirs.assemblies, quality)
        or (one.build == other
          and not design.has_relevant_parts(ours, quality)
          and not design.has_relevant_parts(theirs.assemblies, quality))))
}

// What's at a path comes from the last kit whose own path leads to it, or else from the build.
pub spec fn entry_after(state: State, build: BuildId, repairs: [Code], path: [Code]) -> Entry? {
  code = repairs.last() else {
    record = state.builds.row(build) else return none
    return design.entry_at(record.assemblies, path)
  }

  kit = state.kits.row(code) else return none
  if kit.path.is_prefix_of(path) {
    design.entry_within(kit.assembly, path[kit.path.size..])
  } else {
    entry_after(state, build, repairs[..repairs.size - 1], path)
  }
}

pub spec fn has_every_path(state: State, build: BuildId, repairs: [Code]) -> Bool {
  state.builds.row(build) is not none and every turn, code in repairs {
    state.kits.row(code) is some(kit)
      and entry_after(state, build, repairs[..turn], kit.path) is not none
  }
}

// ## The harm

// If a page's motor determines noise, and the last kit fitted to a machine put another bearing in
// its motor, nothing said of that machine's noise passes for the page's, even if it's of that
// build.
pub proof fn a_new_part_is_never_taken_for_the_old(
  state: State,
  origin: Origin,
  page: BuildId,
  quality: Code,
  outer: [Code],
) {
  claim if origin.repairs.last() is some(code)
      and state.kits.row(code) is some(kit)
      and state.builds.row(page) is some(theirs)
      and design.assembly_at(theirs.assemblies, outer) is some(marked)
      and marked.determines.has(quality)
      and outer.is_prefix_of(kit.path)
      and design.part_at(theirs.assemblies, kit.path)
        != (kit.assembly.part, kit.assembly.revision) {
    not is_equivalent(state, origin, page, quality)
  }

  code = origin.repairs.last() else return
  kit = state.kits.row(code) else return
  build = state.builds.row(page) else return
  theirs = build.assemblies
  ours = assembled.parts_of(state, origin.build, origin.repairs) else return
  marked = design.assembly_at(theirs, outer) else return
  if marked.determines.has(quality)
      and outer.is_prefix_of(kit.path)
      and design.part_at(theirs, kit.path) != design.part_at(ours, kit.path) {
    design.a_changed_part_stops_borrowing(theirs, ours, quality, outer, kit.path)
  }
}
