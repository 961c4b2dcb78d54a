import server/scenarios { anonymous }
import ./fleet { Machine, fleet, motor, record_catalog, washer }
import ./scenes {
  column, owner_of, page_of, post_build, put_build, remark, remarks_on, section, with_server,
}

with scenarios

// The texts of the remarks about one quality, from the newest.
fn texts(model: Str, quality: Str, build: Int? = none) -> List<Text> {
  column(remarks_on(model, quality, build), "text")
}

fn brook_noise_from(cursor: Str) -> List<Text> {
  column(anonymous().get("/models/brook/qualities/noise/remarks?from={cursor}"), "text")
}

test "good and bad remarks are borrowed for just the qualities whose parts match" {
  with_server(() => {
    _ = record_catalog()
    ann = owner_of("ann", [:aqua_2])
    for text in ["Whisper quiet", "Deafening"] { _ = remark(ann, :aqua_2, "noise", text) }
    for text in ["Simple", "Baffling"] { _ = remark(ann, :aqua_2, "ease", text) }

    for model in ["aqua", "brook"] {
      expect texts(model, "noise") == ["Deafening", "Whisper quiet"]
    }

    for model in ["aqua", "cove"] { expect texts(model, "ease") == ["Baffling", "Simple"] }
    expect texts("cove", "noise").is_empty() and texts("brook", "ease").is_empty()
  })
}

test "a page names the model that each remark was written about" {
  with_server(() => {
    _ = record_catalog()
    _ = remark(owner_of("ann", [:aqua_2]), :aqua_2, "noise", "Quiet")
    _ = remark(owner_of("bob", [:brook]), :brook, "noise", "Loud")

    noise = section("brook", "noise")
    expect page_of("brook").text_at("name") == "Brook" and noise.text_at("name") == "Noise"
    expect noise.text_at("remarks.items.1.author") == "ann"
    expect noise.json_at("remarks.items.0.source")
      == `{"model":"brook","name":"Brook","build":1,"repairs":[],"borrowed":false,"same_parts":true}`
    expect noise.json_at("remarks.items.1.source")
      == `{"model":"aqua","name":"Aqua","build":2,"repairs":[],"borrowed":true,"same_parts":true}`
  })
}

test "a revision in production changes what's borrowed, and loses none of the model's own remarks" {
  with_server(() => {
    admin = record_catalog()
    for machine in [Machine.aqua_2, Machine.brook, Machine.cove] {
      _ = remark(owner_of("{machine.model}-owner", [machine]), machine, "noise", machine.model)
    }

    expect post_build(admin, "aqua", 3, washer(motor("A"), "DIAL")).status() == 201
    expect texts("aqua", "noise") == ["cove", "aqua"]
    expect texts("aqua", "noise", build: 2) == ["brook", "aqua"]
    expect texts("brook", "noise") == ["brook", "aqua"]
    expect texts("cove", "noise") == ["cove"]

    expect page_of("aqua").int_at("build") == 3
    expect section("aqua", "noise").json_at("remarks.items.1.source.same_parts") == "false"
  })
}

test "a corrected record moves remarks at once" {
  with_server(() => {
    admin = record_catalog()
    _ = remark(owner_of("ann", [:aqua_2]), :aqua_2, "noise", "Quiet")
    expect texts("brook", "noise") == ["Quiet"]
    expect put_build(admin, "aqua", 2, washer(motor("A"), "DIAL")).status() == 204
    expect texts("brook", "noise").is_empty() and texts("cove", "noise") == ["Quiet"]
  })
}

test "a page's cursor leads to the rest of its remarks" {
  with_server(() => {
    _ = record_catalog()
    ann = owner_of("ann", [:aqua_2, :cove])
    for number in 0..7 {
      for machine in [Machine.aqua_2, Machine.cove] {
        _ = remark(ann, machine, "noise", "{machine.model} {number}")
      }
    }

    noise = section("brook", "noise")
    expect noise.text_at("remarks.items.4.text") == "aqua 2"
    expect brook_noise_from(noise.text_at("remarks.next")) == ["aqua 1", "aqua 0"]
  })
}

test "a list has 50 items unless it's given a limit, and starts again if `from` is no cursor" {
  path = each("/models/cove/qualities/noise/remarks", "/me/remarks")
  with_server(() => {
    ann = fleet().ann
    for number in 1..=51 { _ = remark(ann, :aqua_1, "noise", "{number}") }

    first = ann.get(path)
    expect column(first, "text") == List.filled_by(50, at => "{51 - at}")
    rest = ann.get("{path}?from={first.text_at("next")}")
    expect column(rest, "text") == ["1"] and rest.json_at("next") == "null"

    expect column(ann.get("{path}?from=junk&limit=1"), "text") == ["51"]
    for limit in [0, 201] { expect ann.get("{path}?limit={limit}").status() == 400 }
  })
}

// The proofs take the store's word for how a list is cut into parts.
test "no remark is lost behind many that don't apply, or because a part is too large" {
  set_time_limit(120s)
  with_server(() => {
    _ = record_catalog()
    (ann, writers) =
      (owner_of("ann", [:cove]), List.filled_by(20, at => owner_of("writer{at}", [:aqua_2])))
    longest = "🧺".repeat(4_000)
    ids = List.filled_by(
      200,
      at => remark(writers[at % 20], :aqua_2, "noise", longest).text_at("id"),
    )
    for _ in 0..500 { expect remark(ann, :cove, "noise", "Loud").status() == 201 }

    var listed = List<Text>(), from = ""
    loop {
      part = anonymous().get("/models/brook/qualities/noise/remarks?limit=200&from={from}")
      expect 0 < part.int_at("items.size") < 200
      listed.append(column(part, "id"))
      if part.json_at("next") == "null" { break }
      from = part.text_at("next")
    }

    expect listed == ids.reversed()
  })
}

test "a cursor skips nothing when remarks come and go between parts" {
  with_server(() => {
    _ = record_catalog()
    ann = owner_of("ann", [:aqua_2])
    for text in ["1", "2", "3", "4"] { _ = remark(ann, :aqua_2, "noise", text) }

    first = anonymous().get("/models/brook/qualities/noise/remarks?limit=2")
    for id in column(first, "id") { expect ann.delete("/remarks/{id}").status() == 204 }
    _ = remark(ann, :aqua_2, "noise", "5")
    expect brook_noise_from(first.text_at("next")) == ["2", "1"]
    expect brook_noise_from("nonsense") == ["5", "2", "1"]
  })
}

test "there's no page for what isn't recorded" {
  with_server(() => {
    expect record_catalog().put("/models/delta", `{"name":"Delta"}`).status() == 200
    for path in ["delta", "ebb", "aqua?build=3", "aqua/qualities/smell/remarks"] {
      expect anonymous().get("/models/{path}").status() == 404
    }
  })
}

test "a member who leaves takes their remarks off every page" {
  with_server(() => {
    _ = record_catalog()
    ann = owner_of("ann", [:aqua_2])
    _ = remark(ann, :aqua_2, "noise", "Quiet")
    expect ann.delete("/me").status() == 204
    expect texts("aqua", "noise").is_empty() and texts("brook", "noise").is_empty()
  })
}
