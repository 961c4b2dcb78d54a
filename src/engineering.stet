// The routes for qualities, models and builds, which engineers write.
import error
import json { Json }
import server/http { Anyone, Created, Reply, Request, Response, Staff }
import server/verbs { Verbs }
import ./catalog { Build, BuildId, BuildNumber, Code, max_levels, Model, Name, Quality }
import ./design { Assemblies }
import ./state { database, State }

const max_assemblies = 1_000
pub const max_record_bytes = 1 << 20

pub fn add_routes(edit router: http.Router<Text>) {
  router.read("GET /qualities", list_qualities)
  router.write("PUT /qualities/:quality", put_quality)
  router.read("GET /models", list_models)
  router.write("PUT /models/:model", put_model)
  router.write("PUT /models/:model/on-sale", name_on_sale)
  router.write("DELETE /models/:model/on-sale", reset_on_sale)
  router.read("GET /models/:model/builds/:build", show_build)

  router.with(http.Options { max_body: max_record_bytes }, group => {
    group.write("POST /models/:model/builds", add_build)
    group.write("PUT /models/:model/builds/:build", correct_build)
  })
}

data Naming is Json { name: Name }
data QualityView is Json { quality: Text, name: Text }
data QualityList is Json { qualities: List<QualityView> }

fn list_qualities(_: Anyone, request: Request) -> QualityList {
  database.read(request, state => {
    rows = state.qualities.all()
    QualityList {
      qualities: rows.map(row => QualityView { quality: row.key(), name: row.value().name }),
    }
  })
}

fn put_quality(caller: Staff<Text>, request: Request, quality: Code, naming: Naming) -> Response {
  database.write(request, caller, (state, _) => {
    state.qualities.put(quality, Quality { name: naming.name })
    http.json_of(200, QualityView { quality, name: naming.name })
  })
}

data ModelView { model: Text, name: Text, builds: List<BuildNumber>, on_sale: BuildNumber? }
ModelView is Json { writes_null = true }
data ModelList is Json { models: List<ModelView> }

fn ModelView.new(state: State, model: Code, name: Str) -> ModelView {
  ModelView {
    model,
    name,
    builds: state.build_numbers(model),
    on_sale: state.find_build(model, none)?.build,
  }
}

fn list_models(_: Anyone, request: Request) -> ModelList {
  database.read(request, state => {
    ModelList {
      models: state.models.all().map(row => ModelView(state, row.key(), row.value().name)),
    }
  })
}

fn put_model(caller: Staff<Text>, request: Request, model: Code, naming: Naming) -> Response {
  database.write(request, caller, (state, _) => {
    claim every code: Code {
      state.models.row(code)?.named_build == (old state).models.row(code)?.named_build
    }

    if not state.models.update(model, row => { row.name = naming.name }) {
      state.models.insert(model, Model { name: naming.name })
    }

    http.json_of(200, ModelView(state, model, naming.name))
  })
}

data OnSale is Json { build: BuildNumber }

fn name_on_sale(caller: Staff<Text>, request: Request, model: Code, wanted: OnSale) -> Response {
  database.write(request, caller, (state, _) => {
    claim if succeeds {
      state.is_chosen(BuildId { model, build: wanted.build }, model, none)
        and state.models.differs_only_at((old state).models, model)
    }

    if not state.builds.has(BuildId { model, build: wanted.build }) { fail error.not_found() }
    set_named_build(edit state, model, wanted.build)
    http.empty(204)
  })
}

fn reset_on_sale(caller: Staff<Text>, request: Request, model: Code) -> Response {
  database.write(request, caller, (state, _) => {
    claim if succeeds {
      state.models.row(model)?.named_build is none
        and state.models.differs_only_at((old state).models, model)
    }

    set_named_build(edit state, model, none)
    http.empty(204)
  })
}

fn set_named_build(edit state: State, model: Code, build: BuildNumber?) {
  if not state.models.update(model, row => { row.named_build = build }) { fail error.not_found() }
}

data NewBuild is Json { build: BuildNumber, assemblies: Assemblies }
data Correction is Json { assemblies: Assemblies }

fn show_build(_: Staff<Text>, model: Code, build: BuildNumber) -> Response {
  found = error.found(database.state().builds.get(BuildId { model, build }))
  http.json(200, record_json(found.assemblies))
}

fn record_json(assemblies: Assemblies) -> Text {
  json.encode_deep(Correction { assemblies }) catch TooDeep(_) {
    panic("a checked build is at most 16 levels deep")
  }
}

// A change in production is a new build. This never replaces one, since the reviews of the old
// parts would then be taken for reviews of the new ones.
fn add_build(caller: Staff<Text>, request: Request, model: Code, new: NewBuild) -> Response {
  database.write(request, caller, (state, _) => {
    claim if succeeds {
      not (old state).builds.has(BuildId { model, build: new.build })
        and records_only(state, old state, BuildId { model, build: new.build }, new.assemblies)
    }

    found = error.found(state.models.get(model))
    id = BuildId { model, build: new.build }
    if state.builds.has(id) {
      fail error.conflict("That build is already recorded.", code: "build_exists")
    }

    state.builds.insert(id, checked_build(state, new.assemblies))
    Created(ModelView(state, model, found.name)).respond()
  })
}

// This is for a record that was wrong or incomplete. Pages and inboxes follow it at once.
fn correct_build(
  caller: Staff<Text>,
  request: Request,
  model: Code,
  build: BuildNumber,
  correction: Correction,
) -> Response {
  database.write(request, caller, (state, _) => {
    claim if succeeds {
      records_only(state, old state, BuildId { model, build }, correction.assemblies)
    }

    id = BuildId { model, build }
    if not state.builds.has(id) { fail error.not_found() }

    state.builds.put(id, checked_build(state, correction.assemblies))
    http.empty(204)
  })
}

// This build has just these assemblies, and every other build and every model is as it was.
spec fn records_only(after: State, before: State, id: BuildId, assemblies: Assemblies) -> Bool {
  after.builds.differs_only_at(before.builds, id)
    and identical(after.models, before.models)
    and after.builds.row(id) is some(saved)
    and identical(saved.assemblies.value, assemblies)
}

fn checked_build(state: State, assemblies: Assemblies) -> Build {
  check_assemblies(state, assemblies, levels_above: 0)
  check_record_size(record_json(assemblies))
  Build { assemblies: Frozen.of(assemblies) }
}

pub fn check_assemblies(state: State, assemblies: Assemblies, levels_above: Size) {
  count = check_and_count(state, assemblies, max_levels - levels_above)
  error.check(
    count <= max_assemblies,
    "A build or a kit has at most 1,000 assemblies.",
    code: "too_many_assemblies",
  )
}

// A record is read back with every field, so it may be larger than it was when it was sent.
pub fn check_record_size(read_back: Str) {
  if read_back.size > max_record_bytes {
    fail error.new(413, "A record has to read back in 1 MiB.", code: "record_too_large")
  }
}

// A misspelled quality is refused, since its assembly would silently be left out of comparisons.
fn check_and_count(state: State, assemblies: Assemblies, levels_left: Int) -> Int {
  var count = 0
  for _, assembly in assemblies {
    error.check(levels_left > 0, "Assemblies nest at most 16 deep.", code: "too_deep")
    error.check(
      assembly.determines.all(quality => state.qualities.has(quality)),
      "An assembly determines a quality that isn't recorded.",
      code: "unknown_quality",
    )
    count += 1 + check_and_count(state, assembly.contains, levels_left - 1)
  }

  count
}
