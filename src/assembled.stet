// Puts one machine together, to match it with many builds. matching.stet says when to use this.
import ./catalog { BuildId, Code, Origin }
import ./design { Assemblies }
import ./matching
import ./state { State }

// A machine with its kits fitted. It has no parts if a correction has left one of those kits
// without its path.
pub type Assembled { pub readonly origin: Origin, parts: Frozen<Assemblies>? }

pub fn Assembled.new(state: State, origin: Origin) -> Assembled {
  claim result.origin == origin and result.is_true_of(state)

  Assembled { origin, parts: parts_of(state, origin.build, origin.repairs) }
}

pub fn Assembled.matches(self, state: State, other: BuildId, quality: Code) -> Bool {
  claim if @is_true_of(state) {
    result == matching.is_equivalent(state, @origin, other, quality)
  }

  is_own_build = @origin.build == other
  if is_own_build and @origin.repairs.is_empty() { return true }

  ours = @parts else return false
  theirs = (state.builds.get(other) else return false).assemblies
  design.have_same_relevant_parts(ours, theirs, quality)
    or (is_own_build
      and not design.is_determined(ours, quality)
      and not design.is_determined(theirs, quality))
}

// A build's assemblies once these kits have been fitted, in order, or none if a kit's path isn't
// there when its turn comes. It's never saved, so it follows corrections, and it doesn't look at
// `fits`, since dropping a model from that undoes no repair.
pub fn parts_of(state: State, build: BuildId, repairs: [Code]) -> Frozen<Assemblies>? {
  claim (result is not none) == matching.has_every_path(state, build, repairs)
  claim if result is some(parts) {
    every path: [Code] {
      design.entry_at(parts, path) == matching.entry_after(state, build, repairs, path)
    }
  }

  claim if repairs.size == 0 { identical(result, state.builds.row(build)?.assemblies) }

  as_built = (try state.builds.get(build)).assemblies
  if repairs.is_empty() { return as_built }

  var parts = copy as_built.value
  for code in repairs {
    kit = try state.kits.get(code)
    if not design.replace_at(edit parts, kit.path, kit.assembly.value) { return none }
  }

  Frozen.of(parts)
}

// ## For claims

pub spec fn Assembled.is_true_of(self, state: State) -> Bool {
  identical(@parts, parts_of(state, @origin.build, @origin.repairs))
}
