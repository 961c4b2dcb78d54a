// Rows in the layout of the first release, before there were repairs or withdrawn questions.
import server/rules
import server/saved_state { Tx }
import server/scenarios
import server/store
import ./catalog { Build, BuildId, Code, Model, Quality }
import ./old_data
import ./scenes { questions_on, restart, section }

data OldRating { stars: Int, sequence: Text }
data OldByline { author_id: Text, author_name: Text, build: BuildId, posted_at: Moment }
data OldPost { by: OldByline, quality: Code, text: Text }

type OldState {
  qualities: store.Table<Code, Quality> = store.Table(),
  models: store.Table<Code, Model> = store.Table(),
  builds: store.Table<BuildId, Build> = store.Table(),
  remarks: store.Table<Text, OldPost> = store.Table(),
  questions: store.Table<Text, OldPost> = store.Table(),
  ratings: store.Table<(Code, BuildId, Text), OldRating> = store.Table(),
}

OldState is store.Tables

OldState is saved_state.Stored {
  keeps_members = true

  fn rules(_before: OldState, _after: OldState, edit _tx: Tx) {}
}

const old_database = saved_state.Database<OldState>.new()

fn save_old_rows() {
  build = BuildId { model: "aqua", build: 1 }
  by = OldByline { author_id: "ann", author_name: "ann", build, posted_at: Moment.epoch() + 1h }
  with saved_state.Store = old_database.open() {
    old_database.change(rules.no_caller(), (state, _) => {
      state.qualities.put("noise", Quality { name: "Noise" })
      state.models.put("aqua", Model { name: "Aqua" })
      state.builds.put(build, Build { assemblies: Frozen.of(Map()) })
      state.remarks.put("r1", OldPost { by, quality: "noise", text: "Loud" })
      state.questions.put("q1", OldPost { by, quality: "noise", text: "Loud?" })
      state.ratings.put(("noise", build, "ann"), OldRating { stars: 2, sequence: "1" })
      state.ratings.put(("noise", build, "bob"), OldRating { stars: 5, sequence: "2" })
    })
  }
}

test "earlier ratings and remarks are about machines as built" with scenarios {
  old_data.with_server_after(save_old_rows, () => {
    for _ in 0..2 {
      noise = section("aqua", "noise")
      expect noise.json_at("same_parts_rating.stars") == "[0,1,0,0,1]"
      expect noise.json_at("rating.sources.0.source.repairs") == "[]"
      expect noise.json_at("remarks.items.0.source.repairs") == "[]"
      restart()
    }
  })
}

test "an earlier question keeps its asker, words, build and time" with scenarios {
  old_data.with_server_after(save_old_rows, () => {
    for _ in 0..2 {
      expect questions_on("aqua", "noise").json_at("items")
        == `[{"id":"q1","author":"ann","text":"Loud?","posted_at":"1970-01-01T01:00:00.000Z","source":{"model":"aqua","name":"Aqua","build":1,"repairs":[],"borrowed":false,"same_parts":true},"answers":{"items":[],"next":null}}]`
      restart()
    }
  })
}
