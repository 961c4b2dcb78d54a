fn parse(text: Str) -> Assemblies { json.decode<Assemblies>(text) }

// The motor determines noise and the panel ease of use. The frame and the belt determine nothing.
const washer = """
  \{"drive": \{"part": "FRAME-1", "revision": "A", "contains": \{
    "motor": \{"part": "MOTOR-1", "revision": "B", "determines": ["noise"], "contains": \{
      "bearing": \{"part": "BEARING-1", "revision": "C"}}},
    "belt": \{"part": "BELT-1", "revision": "D"}}},
   "panel": \{"part": "PANEL-1", "revision": "E", "determines": ["ease"]}}
  """

// Compares the washer with an edited copy, in both directions.
fn still_shares(quality: Code, original: Str, replacement: Str) -> Bool {
  expect washer.contains(original)
  (ours, theirs) = (parse(washer), parse(washer.replace(original, replacement)))
  expect have_same_relevant_parts(ours, theirs, quality)
    == have_same_relevant_parts(theirs, ours, quality)
  have_same_relevant_parts(ours, theirs, quality)
}

test "another part or revision stops just the qualities that it determines" {
  (original, replacement) = each(("MOTOR-1", "MOTOR-2"), (`"B"`, `"Z"`), (`"B"`, `"b"`))
  expect not still_shares("noise", original, replacement)
  expect still_shares("ease", original, replacement)
}

test "everything inside a relevant assembly has to match" {
  expect not still_shares("noise", `"C"`, `"Z"`)
  expect not still_shares("noise", `"bearing": {"part": "BEARING-1", "revision": "C"}`, "")
  expect not still_shares(
    "noise",
    `"bearing":`,
    `"fan": {"part": "F", "revision": "A"}, "bearing":`,
  )
}

test "what's around or beside a relevant assembly may differ" {
  expect still_shares("noise", "FRAME-1", "FRAME-2")
  expect still_shares("noise", "BELT-1", "BELT-2")
  expect still_shares("noise", `"belt"`, `"chain"`)
}

test "the same part in another slot doesn't match" {
  expect not still_shares("noise", `"motor"`, `"pump"`)
  expect not still_shares("noise", `"drive"`, `"base"`)
}

test "both records have to agree on what's relevant" {
  expect not still_shares("noise", `"D"`, `"D", "determines": ["noise"]`)
  expect not still_shares("noise", `["noise"]`, "[]")
  expect still_shares("noise", `"C"`, `"C", "determines": ["noise"]`)
}

test "a quality that nothing determines isn't shared, even by identical machines" {
  expect not have_same_relevant_parts(parse(washer), parse(washer), "cleaning")
  expect not have_same_relevant_parts(Assemblies(), Assemblies(), "noise")
}

test "the order of the slots doesn't matter" {
  motor = `"motor": {"part": "M", "revision": "A", "determines": ["noise"]}`
  drum = `"drum": {"part": "D", "revision": "A", "determines": ["noise"]}`
  expect have_same_relevant_parts(parse("\{{motor}, {drum}}"), parse("\{{drum}, {motor}}"), "noise")
}

test "a slot can't be filled twice, and a revision can't be left out" {
  expect parse(washer.replace(`"belt"`, `"motor"`)) fails json.Error { .. }
  expect parse(`{"motor": {"part": "M"}}`) fails json.Error { .. }
  expect parse(`{"motor": {"part": "M", "revision": ""}}`) fails json.Error { .. }
}

test "a replacement takes the place of an assembly, its contents and what it determines" {
  (original, new) = (parse(washer), Assembly { part: "MOTOR-2", revision: "A" })
  var parts = parse(washer)
  expect replace_at(edit parts, ["drive", "motor"], new) and parts["drive"].contains["motor"] == new
  expect replace_at(edit parts, ["drive", "motor"], original["drive"].contains["motor"])
  expect parts == original
}

test "nothing is replaced at a path that isn't there" {
  var parts = parse(washer)
  paths: List<List<Code>> = [[], ["motor"], ["drive", "pump"], ["drive", "belt", "bearing"]]
  for path in paths {
    expect not replace_at(edit parts, path, Assembly { part: "P", revision: "A" })
  }

  expect parts == parse(washer)
}
