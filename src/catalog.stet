// What the maker's engineers record: the qualities that owners review, the models, the builds in
// which each model was made, and the kits that repair them.
import json { Json }
import ./design { Assemblies, Assembly }

// The name of a quality, a model or a kit in a URL. It has one spelling, so "WM-1" can't be a
// second "wm-1".
pub type Code = Text where is_code(it), "must be 1 to 64 lower-case letters, digits, - or _"

fn is_code(text: Str) -> Bool {
  1 <= text.size <= 64 and text.bytes.all(byte => byte is 'a'..='z' | '0'..='9' | '-' | '_')
}

// A name for people to read.
pub type Name = Text
  where not it.is_blank() and it.char_count() <= 100, "must be 1 to 100 characters"

pub data Quality { name: Name }

// Unless engineers have named the build on sale, it's the highest.
pub data Model { name: Name, named_build: BuildNumber? = none }

// A build is a production run of a model, in which every machine has the same parts. Its number is
// on the machine's rating plate.
pub type BuildNumber = Int where 1 <= it <= max_build_number
pub const max_build_number = 9_999

pub data BuildId { model: Code, build: BuildNumber }
pub BuildId is Ordered

// Every page reads every build, so reading one mustn't copy its assemblies.
pub data Build { assemblies: Frozen<Assemblies> }

// A repair kit, whose assembly wholly replaces the one at its path. `fits` lists the models that it
// may be fitted to from now on.
pub data Kit { name: Name, fits: List<Code>, path: Slots, assembly: Frozen<Assembly> }
pub Kit is Json

pub type Slots = List<Code> where 1 <= it.size <= max_levels, "must be 1 to 16 slots"
pub const max_levels = 16

// The kits fitted to a machine, in the order that they apply. It's empty for one that's as built.
pub type Repairs = List<Code>
  where it.size <= 5 and has_no_repeats(it), "must be at most five kits, with none twice"

fn has_no_repeats(kits: [Code]) -> Bool { kits.all(kit => kits.count(other => other == kit) == 1) }

// The kind of machine that a post is about.
pub data Origin { build: BuildId, repairs: Repairs }
pub Origin is Ordered

pub fn BuildId.as_built(self) -> Origin {
  claim result.build == self and result.repairs.size == 0

  Origin { build: self, repairs: [] }
}
