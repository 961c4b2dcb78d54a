// The routes for repair kits, which engineers write.
import error
import json { Json }
import server/http { Anyone, Request, Response, Staff }
import server/verbs { Verbs }
import ./catalog { Code, Kit }
import ./design { Assemblies }
import ./engineering
import ./state { database, State }

pub fn add_routes(edit router: http.Router<Text>) {
  router.read("GET /kits", list)
  router.read("GET /kits/:kit", show)

  router.with(http.Options { max_body: engineering.max_record_bytes }, group => {
    // allow(mass-assignment): a kit is just what an engineer records, and reads back as it was sent
    group.write("PUT /kits/:kit", put)
  })
}

// What anyone may know of a kit, which leaves out its path and its parts.
data KitView is Json { kit: Text, name: Text, fits: List<Code> }
data KitList is Json { kits: List<KitView> }

fn list(_: Anyone, request: Request) -> KitList {
  database.read(request, state => {
    rows = state.kits.all().to_list()
    KitList {
      kits: rows.map(((code, kit)) => KitView { kit: code, name: kit.name, fits: kit.fits }),
    }
  })
}

fn show(_: Staff<Text>, kit: Code) -> Response {
  http.json(200, record_json(error.found(database.state().kits.get(kit))))
}

fn record_json(kit: Kit) -> Text {
  json.encode_deep(kit) catch TooDeep(_) { panic("a checked kit is at most 16 levels deep") }
}

// This records a kit or corrects one. Pages and inboxes follow a correction at once.
fn put(caller: Staff<Text>, request: Request, kit: Code, record: Kit) -> Response {
  database.write(request, caller, (state, _) => {
    claim if succeeds {
      state.kits.differs_only_at((old state).kits, kit)
        and identical(state.builds, (old state).builds)
        and identical(state.kits.row(kit), some(record))
    }

    check_record(state, record)
    state.kits.put(kit, record)
    http.empty(204)
  })
}

fn check_record(state: State, kit: Kit) {
  error.check(
    kit.fits.all(model => state.models.has(model)),
    "The kit fits a model that isn't recorded.",
    code: "unknown_model",
  )

  levels_above = kit.path.size - 1
  var in_slot = Assemblies()
  in_slot[kit.path[levels_above]] = kit.assembly
  engineering.check_assemblies(state, in_slot, levels_above)
  engineering.check_record_size(record_json(kit))
}
