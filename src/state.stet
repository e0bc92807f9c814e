// The stored data, and the rules that every change to it has to pass.
import server/private_rows { Private }
import server/saved_state { Tx }
import server/store
import ./chemistry { Code, Makeup, Percent }

pub const staff_role = 1
pub const admin_role = 2

pub const max_materials = 1_000

pub type Name = Text
  where not it.is_blank() and it.size <= 200, "must be 1 to 200 bytes, and not blank"

pub data Analysis { name: Name, oxides: Makeup }

// The codes of the materials on a shelf, and its owner's tolerance in percentage points.
pub data Stock { materials: Set<Text> = Set(), tolerance: Percent = 0.5 }

pub type State {
  pub materials: store.Table<Text, Analysis> = store.Table(),      // by code
  pub shelves: store.Table<Text, Private<Stock>> = store.Table(),  // by member id
}

pub State is store.Tables

pub const database = saved_state.Database<State>.new()

// Deletes a removed member's rows. The library calls it as that member.
pub fn State.remove_member(edit self, edit tx: Tx, _member_id: Str) {
  State { materials: _, shelves: _ } = self  // A new table has to be listed here.
  @shelves.remove(tx.user_id)
}

pub State is saved_state.Stored {
  keeps_members = true

  fn rules(before: State, after: State, edit tx: Tx) {
    State { materials, shelves } = after  // A new table has to be listed here.

    by_staff = materials.all_changes(before.materials, (_, _, _) => tx.role >= staff_role)
    tx.guard_rule("only staff change materials", by_staff)

    // Shelves and recipes refer to materials by their codes.
    none_removed = materials.all_changes(before.materials, (_, _, now) => now is not none)
    tx.guard_rule("a material is never removed", none_removed)

    tx.guard_rule(
      "the catalog has at most 1,000 materials",
      materials.size() <= max_materials,
      message: "The catalog is full.",
    )

    own_shelf = shelves.all_changes(before.shelves, (owner, _, _) => owner == tx.user_id)
      and shelves.all_new_values(before.shelves, row => row.owner, owner => owner == tx.user_id)
    tx.guard_rule("a member changes only their own shelf", own_shelf)
  }
}
