import json

// The motor determines noise, and nothing else does.
const washer = """
  \{"drive": \{"part": "FRAME", "revision": "A", "contains": \{
    "motor": \{"part": "MOTOR", "revision": "A", "determines": ["noise"], "contains": \{
      "bearing": \{"part": "BEARING", "revision": "A"},
      "rotor": \{"part": "ROTOR", "revision": "A"}}},
    "belt": \{"part": "BELT", "revision": "A"}}}}
  """

fn joined(found: Differences, outer: Str = "") -> List<Text> {
  var paths = List<Text>()
  if found.is_here { paths.push(outer.trim_suffix("/")) }
  for slot, inner in found.inside { paths.append(joined(inner, "{outer}{slot}/")) }
  paths
}

fn in_edited_build(original: Str, replacement: Str) -> List<Text> {
  ours = json.decode<Assemblies>(washer.replace(original, replacement))
  joined(of_build(ours, json.decode<Assemblies>(washer), "noise"))
}

fn in_kit(at: [Code], part: Marking, determines: List<Code> = []) -> List<Text> {
  our = Assembly { part, revision: "A", determines }
  joined(of_kit(our, at, json.decode<Assemblies>(washer), "noise"))
}

test "a build differs at the outermost relevant assemblies that don't match" {
  expect in_edited_build("FRAME", "OTHER") == []
  expect in_edited_build("OTOR", "OTOR-2") == ["drive/motor"]
  expect in_edited_build(`["noise"]`, "[]") == ["drive/motor"]
  expect in_edited_build(`"rotor"`, `"fan"`) == ["drive/motor/fan", "drive/motor/rotor"]
  expect in_edited_build(`"drive"`, `"base"`) == ["base/motor", "drive/motor"]
}

test "a kit is relevant if it says so, or if it's inside what's relevant to the page" {
  expect in_kit(["drive", "motor", "bearing"], "BEARING") == []
  expect in_kit(["drive", "motor", "bearing"], "OTHER") == ["drive/motor/bearing"]
  expect in_kit(["drive", "belt"], "OTHER") == []
  expect in_kit(["drive", "belt"], "BELT", ["noise"]) == ["drive/belt"]
  expect in_kit(["door", "seal"], "SEAL") == []
  expect in_kit(["door", "seal"], "SEAL", ["noise"]) == ["door/seal"]
}

test "a kit differs where it lacks a relevant assembly" {
  expect in_kit(["drive"], "FRAME") == ["drive/motor"]
  expect in_kit(["drive", "motor"], "MOTOR", ["noise"])
    == ["drive/motor/bearing", "drive/motor/rotor"]
}

test "differences are under some paths only if every one of them is" {
  ours = json.decode<Assemblies>(washer.replace(`"rotor"`, `"fan"`))
  found = of_build(ours, json.decode<Assemblies>(washer), "noise")
  expect found.are_under([["drive"]]) and found.are_under([["door"], ["drive", "motor"]])
  expect found.are_under([["drive", "motor", "rotor"], ["drive", "motor", "fan"]])
  expect not found.are_under([["drive", "motor", "rotor"], ["drive", "motor", "fan", "blade"]])
  expect not found.are_under([]) and not found.are_under([["motor"]])
}
