import tasks
import server/scenarios { move_clock }
import ./fleet { Fleet, Machine, fleet, fleet_with_panels, motor, record_catalog, washer }
import ./scenes {
  column, fit, give_stars, owner_of, post_build, restart, section, sign_up, with_server,
}

with scenarios

// A field of the noise rating on a model's page.
fn noise(model: Str, field: Str, build: Int? = none) -> Text {
  section(model, "noise", build).json_at("rating.{field}")
}

test "high and low ratings are borrowed alike, and their models are named" {
  with_server(() => {
    _ = record_catalog()
    expect give_stars(owner_of("ann", [:aqua_2]), :aqua_2, "noise", 5).status() == 204
    expect give_stars(owner_of("bob", [:aqua_2]), :aqua_2, "noise", 1).status() == 204
    expect give_stars(owner_of("cyd", [:brook]), :brook, "noise", 4).status() == 204

    expect noise("brook", "owners") == "3" and noise("brook", "average") == "3.33"
    expect noise("brook", "stars") == "[1,0,0,1,1]"
    expect noise("brook", "sources.0")
      == `{"source":{"model":"aqua","name":"Aqua","build":2,"repairs":[],"borrowed":true,"same_parts":true},"owners":2}`
    expect noise("cove", "owners") == "0" and noise("cove", "average") == "null"
    expect noise("cove", "sources") == "[]"
  })
}

test "an owner of several machines counts once on each page" {
  with_server(() => {
    admin = record_catalog()
    expect post_build(admin, "cove", 2, washer(motor("B"), "DIAL")).status() == 201
    ann = owner_of("ann", [:aqua_2, :brook])
    _ = give_stars(ann, :brook, "noise", 2)
    _ = give_stars(ann, :aqua_2, "noise", 5)
    expect noise("aqua", "stars") == "[0,0,0,0,1]" and noise("brook", "stars") == "[0,1,0,0,0]"
    expect noise("cove", "stars") == "[0,0,0,0,1]"

    _ = give_stars(ann, :brook, "noise", 1)
    expect noise("cove", "stars") == "[1,0,0,0,0]" and noise("cove", "sources.size") == "1"

    expect ann.delete("/me/ratings/brook/1/noise").status() == 204
    expect ann.delete("/me/ratings/brook/1/noise").status() == 404
    expect noise("brook", "stars") == "[0,0,0,0,1]"
    expect ann.get("/me/ratings").json_at("items")
      == `[{"model":"aqua","build":2,"repairs":[],"quality":"noise","stars":5}]`
  })
}

test "an owner's rating of a page's parts isn't replaced by a later one of other parts" {
  with_server(() => {
    _ = record_catalog()
    ann = owner_of("ann", [:aqua_1, :aqua_2, :brook])
    pages = [Machine.aqua_2, Machine.aqua_1, Machine.brook]
    _ = give_stars(ann, :aqua_2, "noise", 1)
    _ = give_stars(ann, :aqua_1, "noise", 5)
    expect pages.map(page => noise(page.model, "average", page.build)) == ["1.00", "5.00", "1.00"]
    expect pages.all(page => noise(page.model, "owners", page.build) == "1")

    _ = give_stars(ann, :brook, "noise", 2)
    expect pages.map(page => noise(page.model, "average", page.build)) == ["1.00", "5.00", "2.00"]
  })
}

test "a borrowed rating of the same parts comes before one of the model's other parts" {
  with_server(() => {
    _ = record_catalog()
    ann = owner_of("ann", [:aqua_1, :aqua_2, :brook])
    _ = give_stars(ann, :brook, "noise", 2)
    _ = give_stars(ann, :aqua_1, "noise", 5)
    expect noise("aqua", "average") == "2.00"
      and noise("aqua", "sources.0.source.name") == `"Brook"`

    expect ann.delete("/me/ratings/brook/1/noise").status() == 204
    expect noise("aqua", "average") == "5.00" and noise("brook", "average") == "null"
    expect noise("aqua", "sources.0.source")
      == `{"model":"aqua","name":"Aqua","build":1,"repairs":[],"borrowed":false,"same_parts":false}`
  })
}

test "an owner's later rating counts, even if the clock was set back in between" {
  with_server(() => {
    expect post_build(record_catalog(), "cove", 2, washer(motor("B"), "DIAL")).status() == 201
    ann = owner_of("ann", [:aqua_2, :brook])
    (earlier, later) = each((Machine.aqua_2, Machine.brook), (Machine.brook, Machine.aqua_2))
    expect give_stars(ann, earlier, "noise", 5).status() == 204

    move_clock(-2h)
    restart()
    expect give_stars(ann, later, "noise", 1).status() == 204
    expect noise("cove", "stars") == "[1,0,0,0,0]"
  })
}

test "ratings that one owner sends at the same time count once" {
  with_server(() => {
    _ = record_catalog()
    (ann, bob) = (owner_of("ann", [:aqua_2, :brook]), owner_of("bob", [:aqua_2]))
    sent = [
      (ann, Machine.aqua_2),
      (ann, Machine.aqua_2),
      (ann, Machine.brook),
      (bob, Machine.aqua_2),
    ]
    statuses = simulate(
      only: [],
      () => tasks.map_index(4, at => give_stars(sent[at].0, sent[at].1, "noise", 5).status()),
    )
    expect statuses.all(status => status == 204)
    expect noise("aqua", "stars") == "[0,0,0,0,2]" and noise("brook", "owners") == "2"
  })
}

test "a rating needs an owner, a recorded quality and 1 to 5 stars" {
  with_server(() => {
    _ = record_catalog()
    ann = owner_of("ann", [:aqua_2])
    expect give_stars(ann, :brook, "noise", 3).status() == 403
    expect give_stars(ann, :aqua_2, "smell", 3).status() == 404
    for stars in [0, 6] {
      expect give_stars(ann, :aqua_2, "noise", stars).status() == 400
    }

    expect noise("aqua", "owners") == "0"
  })
}

// ## Repaired machines, whose kits fleet.tests describes

// One figure on each page, as its average and its number of owners.
fn on_each_page(quality: Str, figure: Str = "rating") -> List<Text> {
  Machine.all.map(page => {
    shown = section(page.model, quality, page.build)
    "{shown.json_at("{figure}.average")} of {shown.int_at("{figure}.owners")}"
  })
}

test "rating again replaces only a rating with the same repairs, and deleting removes them all" {
  with_server(() => {
    ann = fleet().ann
    _ = give_stars(ann, :aqua_1, "noise", 1)
    _ = fit(ann, :aqua_1, ["quiet"])
    _ = give_stars(ann, :aqua_1, "noise", 5)
    expect on_each_page("noise") == ["1.00 of 1", "5.00 of 1", "5.00 of 1", "1.00 of 1"]

    _ = give_stars(ann, :aqua_1, "noise", 4)
    expect ann.get("/me/ratings").json_at("items")
      == `[{"model":"aqua","build":1,"repairs":[],"quality":"noise","stars":1},{"model":"aqua","build":1,"repairs":["quiet"],"quality":"noise","stars":4}]`
    expect on_each_page("noise") == ["1.00 of 1", "4.00 of 1", "4.00 of 1", "1.00 of 1"]

    _ = give_stars(ann, :aqua_1, "ease", 3)
    expect ann.delete("/me/ratings/aqua/1/noise").status() == 204
    expect on_each_page("noise").all(figure => figure == "null of 0")
    expect column(ann.get("/me/ratings"), "quality") == ["ease"]
  })
}

test "of two ratings of the same parts, before and after a repair, the later counts" {
  with_server(() => {
    ann = fleet().ann
    _ = give_stars(ann, :aqua_1, "ease", 2)
    _ = fit(ann, :aqua_1, ["quiet"])
    _ = give_stars(ann, :aqua_1, "ease", 4)
    expect on_each_page("ease") == ["4.00 of 1", "4.00 of 1", "null of 0", "4.00 of 1"]
    expect section("cove", "ease").json_at("rating.sources")
      == `[{"source":{"model":"aqua","name":"Aqua","build":1,"repairs":["quiet"],"borrowed":true,"same_parts":true},"owners":1}]`

    _ = fit(ann, :aqua_1, [])
    _ = give_stars(ann, :aqua_1, "ease", 3)
    expect on_each_page("ease") == ["3.00 of 1", "3.00 of 1", "null of 0", "3.00 of 1"]
  })
}

test "the same-parts rating leaves out the model's machines that have other parts" {
  with_server(() => {
    Fleet { ann, bob, cyd, .. } = fleet()
    _ = give_stars(bob, :aqua_1, "noise", 1)
    _ = fit(ann, :aqua_1, ["quiet"])
    _ = give_stars(ann, :aqua_1, "noise", 5)
    _ = give_stars(cyd, :brook, "noise", 4)
    expect on_each_page("noise") == ["3.00 of 2", "3.33 of 3", "4.50 of 2", "1.00 of 1"]
    expect on_each_page("noise", "same_parts_rating")
      == ["1.00 of 1", "4.50 of 2", "4.50 of 2", "1.00 of 1"]

    shown = section("aqua", "noise", build: 1)
    expect shown.int_at("rating.sources.size") == 2
    expect shown.json_at("same_parts_rating.sources.0") == shown.json_at("rating.sources.0")
    expect section("aqua", "looks", build: 1).json_at("same_parts_rating")
      == `{"owners":0,"average":null,"stars":[0,0,0,0,0],"sources":[]}`
  })
}

test "a rating's sources are in order of model, build and repairs, whoever rated first" {
  with_server(() => {
    admin = fleet_with_panels().admin
    expect post_build(admin, "aqua", 10, washer(motor("A"), "DIAL")).status() == 201
    _ = give_stars(owner_of("first", [:cove]), :cove, "noise", 5)
    second = sign_up("second")
    _ = second.put("/me/machines/aqua/10", "")
    _ = second.put("/me/ratings/aqua/10/noise", `{"stars":5}`)
    _ = give_stars(owner_of("third", [:aqua_2]), :aqua_2, "noise", 1)
    lists: List<List<Text>> = [["k2"], ["k10"], []]
    for at, kits in lists {
      owner = owner_of("later{at}", [:aqua_1])
      _ = fit(owner, :aqua_1, kits)
      _ = give_stars(owner, :aqua_1, "noise", 5)
    }

    shown = section("aqua", "noise")
    expect shown.json_at("rating.average") == "4.33" and shown.int_at("rating.owners") == 6
    expect shown.json_at("same_parts_rating.average") == "5.00"
      and shown.int_at("same_parts_rating.owners") == 5

    sources = List.filled_by(shown.int_at("rating.sources.size"), at => {
      source = "rating.sources.{at}.source"
      "{shown.text_at("{source}.name")} {shown.int_at("{source}.build")} {shown.json_at("{source}.repairs")}"
    })

    expect sources
      == ["Aqua 1 []", `Aqua 1 ["k10"]`, `Aqua 1 ["k2"]`, "Aqua 2 []", "Aqua 10 []", "Cove 1 []"]
  })
}

test "a rating that's sent during a repair is about the machine before it or after it" {
  with_server(() => {
    ann = fleet().ann
    statuses = simulate(only: [], () => tasks.map_index(3, at => {
      (if at == 1 {
        fit(ann, :aqua_1, ["quiet"])
      } else {
        give_stars(ann, :aqua_1, "noise", 5)
      }).status()
    }))

    expect statuses == [204, 204, 204]

    own = ann.get("/me/ratings")
    lists = List.filled_by(own.int_at("items.size"), at => own.json_at("items.{at}.repairs"))
    expect lists is ["[]"] | [`["quiet"]`] | ["[]", `["quiet"]`]

    (old_bearing, new_bearing) = (lists.has("[]"), lists.has(`["quiet"]`))
    expect on_each_page("noise")
      == [true, true, new_bearing, old_bearing].map<Text>(counts => if counts {
        "5.00 of 1"
      } else {
        "null of 0"
      })
  })
}
