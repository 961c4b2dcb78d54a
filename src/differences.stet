// Where a build or a kit differs from a page's build, as far as one quality goes. Each assembly is
// judged as if those around it were the page's, so a kit's differences are the same in any machine.
import ./catalog { Code }
import ./design { Assemblies, Assembly, Entry, Marking }

// A tree of the slots that lead to the outermost assemblies that differ, and of no others.
pub type Differences { is_here: Bool = false, inside: Map<Code, Differences> = Map() }

// Compares a build with theirs. `is_inside` says that an enclosing assembly is relevant, so callers
// who start at a machine's top leave it out.
pub fn of_build(
  ours: Assemblies,
  theirs: Assemblies,
  quality: Code,
  is_inside: Bool = false,
) -> Differences {
  claim result.are_of_build(ours, theirs, quality, is_inside)

  var found = Differences {}
  for slot, our in ours {
    invariant every path: [Code] {
      if found.has(path) {
        differs(design.entry_at(ours, path), theirs, path, quality, is_inside)
      }
    }

    invariant every path: [Code] {
      if differs(design.entry_at(ours, path), theirs, path, quality, is_inside)
          and ours.has(path[0])
          and not _rest.has(path[0]) {
        found.covers(path)
      }
    }

    // allow(may-not-terminate): each call is a level deeper in records that are at most 16 deep
    found.add(slot, in_slot(our, slot, theirs, quality, is_inside))
  }

  for slot, _ in theirs {
    invariant every path: [Code] {
      if found.has(path) {
        differs(design.entry_at(ours, path), theirs, path, quality, is_inside)
      }
    }

    invariant every path: [Code] {
      if differs(design.entry_at(ours, path), theirs, path, quality, is_inside)
          and (ours.has(path[0]) or not _rest.has(path[0])) {
        found.covers(path)
      }
    }

    if not ours.has(slot) {
      found.add(slot, in_slot(none, slot, theirs, quality, is_inside))
    }
  }

  found
}

// The same for an assembly that's put at the path `at`, and all that's inside it.
pub fn of_kit(
  our: Assembly,
  at: [Code],
  theirs: Assemblies,
  quality: Code,
  is_inside: Bool = false,
) -> Differences {
  require at.size > 0
  claim result.are_of_kit(our, at, theirs, quality, is_inside)

  slot = at[0]
  inner = if at.size == 1 {
    in_slot(our, slot, theirs, quality, is_inside)
  } else if theirs.get(slot) is some(their) {
    // allow(may-not-terminate): `at` gets shorter, and has at most 16 slots
    of_kit(our, at[1..], their.contains, quality, is_inside or their.determines.has(quality))
  } else {
    of_kit(our, at[1..], Assemblies(), quality, is_inside)
  }

  var found = Differences {}
  found.add(slot, inner)
  found
}

// The result begins at the slot, so its paths leave that out.
fn in_slot(
  our: read Assembly?,
  slot: Code,
  theirs: Assemblies,
  quality: Code,
  is_inside: Bool,
) -> Differences {
  claim every path: [Code] {
    if path.first() == slot and result.has(path[1..]) {
      differs(entry_in(our, path[1..]), theirs, path, quality, is_inside)
    }
  }

  claim every path: [Code] {
    if path.first() == slot
        and differs(entry_in(our, path[1..]), theirs, path, quality, is_inside) {
      result.covers(path[1..])
    }
  }

  their: read Assembly? = theirs.get(slot)
  their_part = relevant_part(their, quality, is_inside)
  if relevant_part(our, quality, is_inside) != their_part { return Differences { is_here: true } }

  nothing = Assemblies()
  our_contents: read Assemblies = if our is some(one) { one.contains } else { nothing }
  their_contents: read Assemblies = if their is some(other) { other.contains } else { nothing }
  of_build(our_contents, their_contents, quality, their_part is not none)
}

fn relevant_part(assembly: read Assembly?, quality: Code, is_inside: Bool) -> (Str, Str)? {
  found = try assembly
  if is_inside or found.determines.has(quality) {
    (found.part[..], found.revision[..])
  } else {
    none
  }
}

fn Differences.add(edit self, slot: Code, take inner: Differences) {
  claim every path: [Code] {
    if @has(path) {
      (old self).has(path) or (path.first() == slot and (old inner).has(path[1..]))
    }
  }

  claim every path: [Code] {
    if if path.first() == slot { (old inner).covers(path[1..]) } else { (old self).covers(path) } {
      @covers(path)
    }
  }

  if inner.is_here or not inner.inside.is_empty() { @inside[slot] = inner }
}

// Returns whether each difference is at one of these paths, or inside what's there.
pub fn Differences.are_under(self, outers: [List<Code>]) -> Bool {
  claim if result {
    every path: [Code] {
      if @covers(path) { is_under(path, outers) }
    }
  } else {
    any path: [Code] { @has(path) and not is_under(path, outers) }
  }

  @first_outside(outers) is none
}

fn Differences.first_outside(self, outers: [List<Code>]) -> List<Code>? {
  claim if result is some(path) { @has(path) and not is_under(path, outers) }
  claim if result is none {
    every path: [Code] {
      if @covers(path) { is_under(path, outers) }
    }
  }

  if outers.any(outer => outer.is_empty()) { return none }
  if @is_here { return List<Code>() }

  for slot, inner in @inside {
    if inner.first_outside(within(slot, outers)) is some(path) { return [slot] + path }
  }

  none
}

// The rest of each path that begins with this slot.
fn within(slot: Code, paths: [List<Code>]) -> List<List<Code>> {
  claim every path: [Code] {
    if path.first() == slot and every outer in paths { outer.size > 0 } {
      is_under(path[1..], result) == is_under(path, paths)
    }
  }

  paths.filter_map(path => if path.first() == slot { copy path[1..] } else { none })
}

// Returns whether `outer` leads to the assembly at this path, or to one that encloses it.
pub fn leads_to(outer: [Code], path: [Code]) -> Bool {
  claim result == outer.is_prefix_of(path)

  outer.size <= path.size and path[..outer.size] == outer
}

// ## For claims

// The build differs at each of these, and nowhere outside them.
pub spec fn Differences.are_of_build(
  self,
  ours: Assemblies,
  theirs: Assemblies,
  quality: Code,
  is_inside: Bool,
) -> Bool {
  (every path: [Code] {
    if @has(path) {
      differs(design.entry_at(ours, path), theirs, path, quality, is_inside)
    }
  })
    and every path: [Code] {
      if differs(design.entry_at(ours, path), theirs, path, quality, is_inside) { @covers(path) }
    }
}

pub spec fn Differences.are_of_kit(
  self,
  our: Assembly,
  at: [Code],
  theirs: Assemblies,
  quality: Code,
  is_inside: Bool,
) -> Bool {
  (every path: [Code] {
    if @has(path) { kit_differs(our, at, theirs, path, quality, is_inside) }
  })
    and every path: [Code] {
      if kit_differs(our, at, theirs, path, quality, is_inside) { @covers(path) }
    }
}

pub spec fn Differences.has(self, path: [Code]) -> Bool {
  slot = path.first() else return @is_here
  @inside.get(slot) is some(inner) and inner.has(path[1..])
}

// It has this path, or one that leads to it.
pub spec fn Differences.covers(self, path: [Code]) -> Bool {
  @is_here
    or (path.first() is some(slot) and @inside.get(slot) is some(inner) and inner.covers(path[1..]))
}

spec fn kit_differs(
  our: Assembly,
  at: [Code],
  theirs: Assemblies,
  path: [Code],
  quality: Code,
  is_inside: Bool,
) -> Bool {
  at.is_prefix_of(path)
    and differs(design.entry_within(our, path[at.size..]), theirs, path, quality, is_inside)
}

pub spec fn is_under(path: [Code], outers: [List<Code>]) -> Bool {
  any outer in outers { outer.is_prefix_of(path) }
}

// Whether this entry, at this path of their machine, would change its relevant parts there.
pub spec fn differs(
  entry: Entry?,
  theirs: Assemblies,
  path: [Code],
  quality: Code,
  is_inside: Bool,
) -> Bool {
  slot = path.first() else return false
  their = theirs.get(slot) else return if_relevant(entry, quality, is_inside) is not none
  if path.size > 1 {
    differs(entry, their.contains, path[1..], quality, is_inside or their.determines.has(quality))
  } else {
    if_relevant(entry, quality, is_inside) != design.relevant_at(theirs, path, quality, is_inside)
  }
}

spec fn if_relevant(entry: Entry?, quality: Code, is_inside: Bool) -> (Marking, Marking)? {
  (part, revision, determines) = entry else return none
  if is_inside or determines.has(quality) { (part, revision) } else { none }
}

spec fn entry_in(assembly: read Assembly?, path: [Code]) -> Entry? {
  found = assembly else return none
  design.entry_within(found, path)
}

// Judging each assembly by itself comes to the same as comparing the two machines.
pub proof fn none_differs_if_all_match(ours: Assemblies, theirs: Assemblies, quality: Code) {
  claim none_differs(ours, theirs, quality) == all_match(ours, theirs, quality)

  prove every path: [Code] {
    if none_differs(ours, theirs, quality) {
      is_same_at(ours, theirs, path, quality, is_inside: false)
    }
  } by {
    at_one_path(ours, theirs, path, quality)
  }
}

proof fn at_one_path(ours: Assemblies, theirs: Assemblies, path: [Code], quality: Code) {
  claim if none_differs(ours, theirs, quality) {
    is_same_at(ours, theirs, path, quality, is_inside: false)
  }

  claim if all_match(ours, theirs, quality) {
    not differs(design.entry_at(ours, path), theirs, path, quality, is_inside: false)
  }

  outer = outermost(ours, theirs, path, quality, is_inside: false)
  prove if none_differs(ours, theirs, quality) {
    not differs(design.entry_at(ours, outer), theirs, outer, quality, is_inside: false)
  }

  prove if all_match(ours, theirs, quality) {
    is_same_at(ours, theirs, outer, quality, is_inside: false)
  }
}

spec fn none_differs(ours: Assemblies, theirs: Assemblies, quality: Code) -> Bool {
  every path: [Code] {
    not differs(design.entry_at(ours, path), theirs, path, quality, is_inside: false)
  }
}

spec fn all_match(ours: Assemblies, theirs: Assemblies, quality: Code) -> Bool {
  every path: [Code] { is_same_at(ours, theirs, path, quality, is_inside: false) }
}

spec fn is_same_at(
  ours: Assemblies,
  theirs: Assemblies,
  path: [Code],
  quality: Code,
  is_inside: Bool,
) -> Bool {
  design.relevant_at(ours, path, quality, is_inside)
    == design.relevant_at(theirs, path, quality, is_inside)
}

// If they differ at this path in either sense, they do in both at the result.
spec fn outermost(
  ours: Assemblies,
  theirs: Assemblies,
  path: [Code],
  quality: Code,
  is_inside: Bool,
) -> [Code] {
  claim result.is_prefix_of(path)
  claim if differs(design.entry_at(ours, path), theirs, path, quality, is_inside)
      or not is_same_at(ours, theirs, path, quality, is_inside) {
    differs(design.entry_at(ours, result), theirs, result, quality, is_inside)
      and not is_same_at(ours, theirs, result, quality, is_inside)
  }

  if path.size <= 1 { return path }
  slot = path[0]
  if not is_same_at(ours, theirs, [slot], quality, is_inside) { return [slot] }
  our = ours.get(slot)?.contains else Assemblies()
  their = theirs.get(slot)?.contains else Assemblies()
  counts = design.relevant_at(theirs, [slot], quality, is_inside) is not none
  [slot] + outermost(our, their, path[1..], quality, counts)
}
