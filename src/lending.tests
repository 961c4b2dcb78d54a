import ./catalog { Build, BuildNumber, Model }
import ./design { Assembly, Marking }

fn add(edit state: State, model: Code, build: BuildNumber, motor_revision: Marking) {
  motor = Assembly { part: "M1", revision: motor_revision, determines: ["noise"] }
  var assemblies = design.Assemblies()
  assemblies["motor"] = motor
  state.models.put(model, Model { name: "The {model}" })
  state.builds.put(BuildId { model, build }, Build { assemblies: Frozen.of(assemblies) })
}

// Aqua's motor was revised in its second build. Cove has the old one, and Brook the new one.
fn listed(model: Code, build: BuildNumber, quality: Code) -> List<Source> {
  var state = State {}
  add(edit state, "aqua", 1, "A")
  add(edit state, "aqua", 2, "B")
  add(edit state, "cove", 1, "A")
  add(edit state, "brook", 1, "B")
  Scope(state, BuildId { model, build }, quality).sources.values()
}

test "a page draws on all its model's builds, and on the siblings that match its own build" {
  expect listed("aqua", 2, "noise") == [
    Source {
      model: "aqua",
      name: "The aqua",
      build: 1,
      repairs: [],
      borrowed: false,
      same_parts: false,
    },
    Source {
      model: "aqua",
      name: "The aqua",
      build: 2,
      repairs: [],
      borrowed: false,
      same_parts: true,
    },
    Source {
      model: "brook",
      name: "The brook",
      build: 1,
      repairs: [],
      borrowed: true,
      same_parts: true,
    },
  ]
}

test "a sibling lends only the build that matches" {
  expect listed("cove", 1, "noise") == [
    Source {
      model: "aqua",
      name: "The aqua",
      build: 1,
      repairs: [],
      borrowed: true,
      same_parts: true,
    },
    Source {
      model: "cove",
      name: "The cove",
      build: 1,
      repairs: [],
      borrowed: false,
      same_parts: true,
    },
  ]
}

test "a quality that nothing determines has only the model's own posts" {
  expect listed("cove", 1, "ease") == [
    Source {
      model: "cove",
      name: "The cove",
      build: 1,
      repairs: [],
      borrowed: false,
      same_parts: true,
    },
  ]
}
