// The stored data, and the rules that every change to it has to follow.
import server/saved_state { Tx }
import server/store
import ./catalog { Build, BuildId, BuildNumber, Code, max_build_number, Model, Quality }

// A higher role includes the lower ones. Shoppers and owners have role 0.
pub const engineer_role = 1
pub const admin_role = 2

// A model's page has a section for every quality.
const max_qualities = 50

pub type State {
  pub qualities: store.Table<Code, Quality> = store.Table(),
  pub models: store.Table<Code, Model> = store.Table(),
  pub builds: store.Table<BuildId, Build> = store.Table(),
}

pub State is store.Tables

pub const database = saved_state.Database<State>.new()

// The model's builds, from the first to the one on sale.
pub fn State.build_numbers(self, model: Code) -> List<BuildNumber> {
  (first, last) = (BuildId { model, build: 1 }, BuildId { model, build: max_build_number })
  @builds.all().from(first).through(last).map(row => row.key().build)
}

pub State is saved_state.Stored {
  keeps_members = true

  fn rules(before: State, after: State, edit tx: Tx) {
    // A new table won't compile until it's listed here.
    State { qualities, models, builds } = after

    is_catalog_unchanged = qualities.all_changes(before.qualities, (_, _, _) => false)
      and models.all_changes(before.models, (_, _, _) => false)
      and builds.all_changes(before.builds, (_, _, _) => false)
    tx.guard_rule(
      "only engineers change the catalog",
      tx.role >= engineer_role or is_catalog_unchanged,
    )

    // Posts refer to these, and have to be able to name their model.
    is_catalog_kept = qualities.all_changes(before.qualities, (_, _, row) => row is not none)
      and models.all_changes(before.models, (_, _, row) => row is not none)
      and builds.all_changes(
        before.builds,
        (id, _, row) => row is not none and models.has(id.model),
      )
    tx.guard_rule("the catalog loses nothing, and each build has a model", is_catalog_kept)

    tx.guard_rule(
      "there are at most 50 qualities",
      qualities.size() <= max_qualities,
      message: "There are too many qualities.",
    )
  }
}
