// What a machine is made of, and when two machines are the same as far as one quality goes.
import json { Json }
import ./catalog { Code }

// A part number or a revision. These are compared exactly, so a doubt means no match.
pub type Marking = Text where is_marking(it), "must be 1 to 64 ASCII characters, without spaces"

fn is_marking(text: Str) -> Bool {
  1 <= text.size <= 64 and text.bytes.all(byte => byte is '!'..='~')
}

// Assemblies by their slot, which is their place in the machine or in a larger assembly, such as
// "motor". An assembly's path is the slots that lead to it.
pub type Assemblies = Map<Code, Assembly>

// An assembly is relevant to each quality that it determines, and so is everything inside it.
pub data Assembly {
  part: Marking,
  revision: Marking,
  determines: List<Code> = [],
  contains: Map<Code, Assembly> = Map(),
}

pub Assembly is Json

// Puts another assembly in place of the one at this path, and of all that's inside it. Returns
// false if there's none there.
pub fn replace_at(edit assemblies: Assemblies, path: [Code], take new: Assembly) -> Bool {
  claim result == (entry_at(old assemblies, path) is not none)
  claim if result {
    every other: [Code] {
      entry_at(assemblies, other)
        == if path.is_prefix_of(other) {
          entry_within(old new, other[path.size..])
        } else {
          entry_at(old assemblies, other)
        }
    }
  }

  slot = path.first() else return false
  edit outer = assemblies.get(slot) else return false
  if path.size > 1 { return replace_at(edit outer.contains, path[1..], new) }
  outer = new
  true
}

pub fn has_path(assemblies: Assemblies, path: [Code]) -> Bool {
  claim result == (entry_at(assemblies, path) is not none)

  outer = assemblies.get(path.first() else return false) else return false
  path.size == 1 or has_path(outer.contains, path[1..])
}

// Compares two whole sets of assemblies. `matching.are_equivalent` adds builds and kits to this.
pub fn have_same_relevant_parts(ours: Assemblies, theirs: Assemblies, quality: Code) -> Bool {
  claim result == same_relevant_parts(ours, theirs, quality)

  // Two machines with nothing recorded for a quality have nothing known in common.
  is_determined(ours, quality)
    and first_unmatched(ours, theirs, quality) is none
    and first_unmatched(theirs, ours, quality) is none
}

// Returns whether any of these assemblies determines the quality.
pub fn is_determined(assemblies: Assemblies, quality: Code) -> Bool {
  claim result == has_relevant_parts(assemblies, quality)

  first_unmatched(assemblies, Assemblies(), quality) is not none
}

// Returns the path of a relevant assembly of ours that they lack, that isn't relevant in theirs, or
// that's another part or revision there. The flags say that an enclosing assembly is relevant.
fn first_unmatched(
  ours: Assemblies,
  theirs: Assemblies,
  quality: Code,
  in_ours: Bool = false,
  in_theirs: Bool = false,
) -> List<Code>? {
  claim if result is some(path) {
    not is_matched(ours, theirs, path, quality, in_ours, in_theirs)
  }

  claim if result is none {
    every path: [Code] { is_matched(ours, theirs, path, quality, in_ours, in_theirs) }
  }

  nothing = Assemblies()
  for slot, our in ours {
    invariant every path: [Code] {
      if path.size > 0 and not _rest.has(path[0]) {
        is_matched(ours, theirs, path, quality, in_ours, in_theirs)
      }
    }

    our_counts = in_ours or our.determines.has(quality)
    if theirs.get(slot) is some(their) {
      their_counts = in_theirs or their.determines.has(quality)
      is_same = our.part == their.part and our.revision == their.revision
      if our_counts and not (their_counts and is_same) { return [slot] }

      inner = first_unmatched(our.contains, their.contains, quality, our_counts, their_counts)
      if inner is some(path) { return [slot] + path }
      prove every path: [Code] {
        if path.size > 1 and path[0] == slot {
          is_matched(our.contains, their.contains, path[1..], quality, our_counts, their_counts)
        }
      }
    } else {
      if our_counts { return [slot] }
      if first_unmatched(our.contains, nothing, quality) is some(path) { return [slot] + path }
      prove every path: [Code] {
        if path.size > 1 and path[0] == slot {
          is_matched(our.contains, nothing, path[1..], quality, false, false)
        }
      }
    }
  }

  none
}

// ## The rule, for claims

// Something is relevant to the quality, and at every path, either neither machine has a relevant
// assembly, or both have the same part in the same revision.
pub spec fn same_relevant_parts(ours: Assemblies, theirs: Assemblies, quality: Code) -> Bool {
  has_relevant_parts(ours, quality) and every path: [Code] {
    relevant_at(ours, path, quality, false) == relevant_at(theirs, path, quality, false)
  }
}

pub spec fn has_relevant_parts(assemblies: Assemblies, quality: Code) -> Bool {
  any path: [Code] { relevant_at(assemblies, path, quality, false) is not none }
}

// The part and revision at this path, if there's an assembly there and it's relevant.
pub spec fn relevant_at(
  assemblies: Assemblies,
  path: [Code],
  quality: Code,
  is_inside: Bool,
) -> (Marking, Marking)? {
  slot = path.first() else return none
  assembly = assemblies.get(slot) else return none
  is_relevant = is_inside or assembly.determines.has(quality)
  if path.size > 1 {
    return relevant_at(assembly.contains, path[1..], quality, is_relevant)
  }

  if is_relevant { (assembly.part, assembly.revision) } else { none }
}

spec fn is_matched(
  ours: Assemblies,
  theirs: Assemblies,
  path: [Code],
  quality: Code,
  in_ours: Bool,
  in_theirs: Bool,
) -> Bool {
  our = relevant_at(ours, path, quality, in_ours)
  our is none or our == relevant_at(theirs, path, quality, in_theirs)
}

// An assembly's part, its revision and what it determines.
pub type Entry = (Marking, Marking, List<Code>)

pub spec fn entry_at(assemblies: Assemblies, path: [Code]) -> Entry? {
  assembly = assembly_at(assemblies, path) else return none
  (assembly.part, assembly.revision, assembly.determines)
}

// The empty path leads to the assembly itself.
pub spec fn entry_within(assembly: Assembly, path: [Code]) -> Entry? {
  if path.size > 0 { return entry_at(assembly.contains, path) }
  (assembly.part, assembly.revision, assembly.determines)
}

// ## The harm

pub spec fn assembly_at(assemblies: Assemblies, path: [Code]) -> Assembly? {
  slot = path.first() else return none
  assembly = assemblies.get(slot) else return none
  if path.size > 1 { assembly_at(assembly.contains, path[1..]) } else { assembly }
}

pub spec fn part_at(assemblies: Assemblies, path: [Code]) -> (Marking, Marking)? {
  assembly = assembly_at(assemblies, path) else return none
  (assembly.part, assembly.revision)
}

// If a motor determines noise, and it or a bearing anywhere inside it is revised, replaced, added
// or left out, nobody is shown reviews of the other motor's noise.
pub proof fn a_changed_part_stops_borrowing(
  ours: Assemblies,
  theirs: Assemblies,
  quality: Code,
  outer: [Code],
  path: [Code],
) {
  require assembly_at(ours, outer) is some(marked) and marked.determines.has(quality)
  require outer.size <= path.size and path[..outer.size] == outer
  require part_at(ours, path) != part_at(theirs, path)

  claim not same_relevant_parts(ours, theirs, quality)
  claim not same_relevant_parts(theirs, ours, quality)
  claim has_relevant_parts(ours, quality)

  relevance_reaches_inside(ours, outer, path[outer.size..], quality, false)
  relevance_reaches_inside(theirs, outer, path[outer.size..], quality, false)
}

proof fn all_is_relevant_inside(assemblies: Assemblies, path: [Code], quality: Code) {
  claim relevant_at(assemblies, path, quality, true) == part_at(assemblies, path)

  if path.size > 1 and assemblies.get(path[0]) is some(assembly) {
    all_is_relevant_inside(assembly.contains, path[1..], quality)
  }
}

proof fn relevance_reaches_inside(
  assemblies: Assemblies,
  outer: [Code],
  inner: [Code],
  quality: Code,
  is_inside: Bool,
) {
  claim if assembly_at(assemblies, outer) is some(marked) and marked.determines.has(quality) {
    relevant_at(assemblies, outer, quality, is_inside) is not none
  }

  claim if relevant_at(assemblies, outer, quality, is_inside) is not none {
    relevant_at(assemblies, outer + inner, quality, is_inside) == part_at(assemblies, outer + inner)
  }

  if outer.size > 0 and assemblies.get(outer[0]) is some(assembly) {
    is_relevant = is_inside or assembly.determines.has(quality)
    if outer.size > 1 {
      relevance_reaches_inside(assembly.contains, outer[1..], inner, quality, is_relevant)
    } else {
      all_is_relevant_inside(assembly.contains, inner, quality)
    }
  }
}
