// The stored data, and the rules that every change to it has to follow.
import server/saved_state { Tx }
import server/store
import ./catalog { Code, Quality }

// A higher role includes the lower ones. Shoppers and owners have role 0.
pub const engineer_role = 1
pub const admin_role = 2

// A model's page has a section for every quality.
const max_qualities = 50

pub type State { pub qualities: store.Table<Code, Quality> = store.Table() }
pub State is store.Tables

pub const database = saved_state.Database<State>.new()

pub State is saved_state.Stored {
  keeps_members = true

  fn rules(before: State, after: State, edit tx: Tx) {
    // A new table won't compile until it's listed here.
    State { qualities } = after

    is_catalog_unchanged = qualities.all_changes(before.qualities, (_, _, _) => false)
    tx.guard_rule(
      "only engineers change the catalog",
      tx.role >= engineer_role or is_catalog_unchanged,
    )

    tx.guard_rule(
      "there are at most 50 qualities",
      qualities.size() <= max_qualities,
      message: "There are too many qualities.",
    )
  }
}
