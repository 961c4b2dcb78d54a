import tasks
import server/scenarios { anonymous, kill, move_clock, start }
import ./scenes {
  give_stars, owner_of, post_build, record_range, revised_range, washer, with_server,
}

with scenarios

// A field of the noise rating on a model's page.
fn noise(model: Str, field: Str) -> Text {
  anonymous().get("/models/{model}").json_at("qualities.1.rating.{field}")
}

test "high and low ratings are borrowed alike, and their models are named" {
  with_server(() => {
    _ = record_range()
    expect give_stars(owner_of("ann", ["aqua"]), "aqua", "noise", 5).status() == 204
    expect give_stars(owner_of("bo", ["aqua"]), "aqua", "noise", 1).status() == 204
    expect give_stars(owner_of("cy", ["brook"]), "brook", "noise", 4).status() == 204

    expect noise("brook", "owners") == "3" and noise("brook", "average") == "3.33"
    expect noise("brook", "stars") == "[1,0,0,1,1]"
    expect noise("brook", "sources.0")
      == `{"source":{"model":"aqua","name":"Aqua","build":1,"repairs":[],"borrowed":true,"same_parts":true},"owners":2}`
    expect noise("creek", "owners") == "0" and noise("creek", "average") == "null"
    expect noise("creek", "sources") == "[]"
  })
}

test "an owner of several machines counts once on each page" {
  with_server(() => {
    admin = record_range()
    expect post_build(admin, "creek", 2, washer("A", "DIAL")).status() == 201
    ann = owner_of("ann", ["aqua", "brook"])
    _ = give_stars(ann, "brook", "noise", 2)
    _ = give_stars(ann, "aqua", "noise", 5)
    expect noise("aqua", "stars") == "[0,0,0,0,1]" and noise("brook", "stars") == "[0,1,0,0,0]"
    expect noise("creek", "stars") == "[0,0,0,0,1]"

    _ = give_stars(ann, "brook", "noise", 1)
    expect noise("creek", "stars") == "[1,0,0,0,0]" and noise("creek", "sources.size") == "1"

    expect ann.delete("/me/ratings/brook/1/noise").status() == 204
    expect ann.delete("/me/ratings/brook/1/noise").status() == 404
    expect noise("brook", "stars") == "[0,0,0,0,1]"
    expect ann.get("/me/ratings").json_at("items")
      == `[{"model":"aqua","build":1,"quality":"noise","stars":5}]`
  })
}

test "an owner's rating of a page's parts isn't replaced by a later one of other parts" {
  with_server(() => {
    ann = revised_range().ann
    pages = ["aqua?build=2", "aqua?build=1", "brook"]
    _ = give_stars(ann, "aqua", "noise", 1, build: 2)
    _ = give_stars(ann, "aqua", "noise", 5, build: 1)
    expect pages.map(page => noise(page, "average")) == ["1.00", "5.00", "1.00"]
    expect pages.all(page => noise(page, "owners") == "1")

    _ = give_stars(ann, "brook", "noise", 2)
    expect pages.map(page => noise(page, "average")) == ["1.00", "5.00", "2.00"]
  })
}

test "a borrowed rating of the same parts comes before one of the model's other parts" {
  with_server(() => {
    ann = revised_range().ann
    _ = give_stars(ann, "brook", "noise", 2)
    _ = give_stars(ann, "aqua", "noise", 5, build: 1)
    expect noise("aqua", "average") == "2.00"
      and noise("aqua", "sources.0.source.name") == `"Brook"`

    expect ann.delete("/me/ratings/brook/1/noise").status() == 204
    expect noise("aqua", "average") == "5.00" and noise("brook", "average") == "null"
    expect noise("aqua", "sources.0.source")
      == `{"model":"aqua","name":"Aqua","build":1,"repairs":[],"borrowed":false,"same_parts":false}`
  })
}

test "an owner's later rating counts, even if the clock was set back in between" {
  with_server(() => {
    expect post_build(record_range(), "creek", 2, washer("A", "DIAL")).status() == 201
    ann = owner_of("ann", ["aqua", "brook"])
    (earlier, later) = each(("aqua", "brook"), ("brook", "aqua"))
    expect give_stars(ann, earlier, "noise", 5).status() == 204

    move_clock(-2h)
    kill()
    start([])
    expect give_stars(ann, later, "noise", 1).status() == 204
    expect noise("creek", "stars") == "[1,0,0,0,0]"
  })
}

test "ratings that one owner sends at the same time count once" {
  with_server(() => {
    _ = record_range()
    (ann, bo) = (owner_of("ann", ["aqua", "brook"]), owner_of("bo", ["aqua"]))
    sent = [(ann, "aqua"), (ann, "aqua"), (ann, "brook"), (bo, "aqua")]
    statuses = simulate(
      only: [],
      () => tasks.map_index(4, at => give_stars(sent[at].0, sent[at].1, "noise", 5).status()),
    )
    expect statuses.all(status => status == 204)
    expect noise("aqua", "stars") == "[0,0,0,0,2]" and noise("brook", "owners") == "2"
  })
}

test "a rating needs an owner, a recorded quality and 1 to 5 stars" {
  with_server(() => {
    _ = record_range()
    ann = owner_of("ann", ["aqua"])
    expect give_stars(ann, "brook", "noise", 3).status() == 403
    expect give_stars(ann, "aqua", "smell", 3).status() == 404
    for stars in [0, 6] {
      expect give_stars(ann, "aqua", "noise", stars).status() == 400
    }

    expect noise("aqua", "owners") == "0"
  })
}
