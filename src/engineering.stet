// The routes for the catalog, which engineers write.
import json { Json }
import server/http { Anyone, Request, Response, Staff }
import server/verbs { Verbs }
import ./catalog { Code, Name, Quality }
import ./state { database }

pub fn add_routes(edit router: http.Router<Text>) {
  router.read("GET /qualities", list_qualities)
  router.write("PUT /qualities/:quality", put_quality)
}

data Naming is Json { name: Name }
data QualityView is Json { quality: Text, name: Text }
data QualityList is Json { qualities: List<QualityView> }

fn list_qualities(_: Anyone, request: Request) -> QualityList {
  database.read(request, state => {
    rows = state.qualities.all()
    QualityList {
      qualities: rows.map(row => QualityView { quality: row.key(), name: row.value().name }),
    }
  })
}

fn put_quality(caller: Staff<Text>, request: Request, quality: Code, naming: Naming) -> Response {
  database.write(request, caller, (state, _) => {
    state.qualities.put(quality, Quality { name: naming.name })
    http.json_of(200, QualityView { quality, name: naming.name })
  })
}
