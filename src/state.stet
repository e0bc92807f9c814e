// The stored data, and the rules that every change to it has to pass.
import json { Json }
import server/private_rows { Private }
import server/saved_state { Tx }
import server/store
import ./chemistry { Basis, Code, Grams, Makeup, Percent }

pub const staff_role = 1
pub const admin_role = 2

const max_materials = 1_000
const max_recipes_each = 500
const max_follows_each = 500

pub type Name = Text
  where not it.is_blank() and it.size <= 200, "must be 1 to 200 bytes, and not blank"

pub data Analysis { name: Name, oxides: Makeup }

// The codes of the materials on a shelf, its owner's tolerance in percentage points, and what
// those are points of.
pub data Stock { materials: Set<Text> = Set(), tolerance: Percent = 0.5, basis: Basis = :dry }

pub type Notes = Text where it.size <= 4_000

pub data Line is Json { material: Code, grams: Grams }

pub type Lines = List<Line>
  where is_batch(it),
    "must be 1 to 50 different materials, of at least 1 g each and at most 1,000,000 g in all"

fn is_batch(lines: [Line]) -> Bool {
  1 <= lines.size <= 50
    and lines.all(
      line => line.grams > 0 and lines.count(each => each.material == line.material) == 1
    )
    and lines.sum(line => Int(line.grams)) <= chemistry.max_batch_grams
}

// Members can't change their names, so the copy here doesn't go stale.
pub data Recipe {
  author_id: Text,
  author_name: Text,
  posted_at: Moment,
  name: Name,
  notes: Notes,
  lines: Lines,
}

pub data RecipeIndexes { author: store.Index<(Text, Moment)> }

pub RecipeIndexes is store.Indexes<Text, Recipe> {
  fn add_keys(edit self, _id: Text, recipe: Recipe) {
    @author.add((recipe.author_id, recipe.posted_at))
  }
}

pub data Follow { author_name: Text }

pub data FollowIndexes { author: store.Index<Text> }

pub FollowIndexes is store.Indexes<(Text, Text), Follow> {
  fn add_keys(edit self, key: (Text, Text), _follow: Follow) { @author.add(key.1) }
}

// The type of `State.materials`.
pub type Catalog = store.Table<Text, Analysis>

pub type State {
  pub materials: store.Table<Text, Analysis> = store.Table(),      // by code
  pub shelves: store.Table<Text, Private<Stock>> = store.Table(),  // by member id
  pub recipes: store.Table<Text, Recipe, store.InMemory, RecipeIndexes> = store.Table(),

  // The key is the follower's id, and then the author's.
  pub follows: store.Table<(Text, Text), Follow, store.InMemory, FollowIndexes> = store.Table(),
}

pub State is store.Tables

pub const database = saved_state.Database<State>.new()

// Deletes a removed member's rows. The library calls it as that member.
pub fn State.remove_member(edit self, edit tx: Tx, _member_id: Str) {
  // A new table has to be listed here.
  State { materials: _, shelves: _, recipes: _, follows: _ } = self
  @shelves.remove(tx.user_id)
  for id in @recipes.all_by(it => it.author).under(tx.user_id).keys() { @recipes.remove(id) }
  _ = @follows.remove_range(:under(tx.user_id))
  for key in @follows.all_with_key(it => it.author, tx.user_id).keys() { @follows.remove(key) }
}

pub State is saved_state.Stored {
  keeps_members = true

  fn rules(before: State, after: State, edit tx: Tx) {
    State { materials, shelves, recipes, follows } = after  // A new table has to be listed here.

    by_staff = materials.all_changes(before.materials, (_, _, _) => tx.role >= staff_role)
    kept_by_staff = tx.keeps_rule("only staff change materials", by_staff)
    proved require kept_by_staff

    // This isn't a `where` on Makeup, since a saved type can't be narrowed without a migration. It
    // doesn't call `is_possible`, which the route does, so that one slip can't change both.
    possible = materials.all_new_values(
      before.materials,
      analysis => analysis.oxides,
      makeup => makeup.values().sum(share => share.units) <= 10_000,
    )
    kept_possible = tx.keeps_rule("a makeup adds up to at most 100%", possible)
    proved require kept_possible

    // Shelves and recipes refer to materials by their codes.
    none_removed = materials.all_changes(before.materials, (_, _, now) => now is not none)
    kept_none_removed = tx.keeps_rule("a material is never removed", none_removed)
    proved require kept_none_removed

    tx.guard_rule(
      "the catalog has at most 1,000 materials",
      materials.size() <= max_materials,
      message: "The catalog is full.",
    )

    own_shelf = shelves.all_changes(before.shelves, (owner, _, _) => owner == tx.user_id)
      and shelves.all_new_values(before.shelves, row => row.owner, owner => owner == tx.user_id)
    kept_own_shelf = tx.keeps_rule("a member changes only their own shelf", own_shelf)
    proved require kept_own_shelf

    own_recipes = recipes.all_changes(before.recipes, (_, was, now) => match (was, now) {
      (none, some(posted)) => posted.author_id == tx.user_id
      (some(removed), none) => removed.author_id == tx.user_id or tx.role >= staff_role
      else => was == now
    })

    kept_own_recipes = tx.keeps_rule(
      "a recipe is posted by its author, and only they or staff remove it",
      own_recipes,
    )
    proved require kept_own_recipes

    known_materials = recipes.all_new_values(
      before.recipes,
      recipe => recipe.lines,
      lines => lines.all(line => materials.has(line.material)),
    )
    kept_known_materials = tx.keeps_rule("a recipe's materials are in the catalog", known_materials)
    proved require kept_known_materials

    tx.guard_rule(
      "a member has at most 500 recipes",
      recipes.all_by(it => it.author).under(tx.user_id).count() <= max_recipes_each,
      message: "You have too many recipes.",
    )

    // An author who leaves takes their followers' rows with them.
    own_follows = follows.all_changes(before.follows, ((follower, author), _, now) => {
      follower == tx.user_id or (author == tx.user_id and now is none)
    })

    kept_own_follows = tx.keeps_rule("nobody is made to follow someone", own_follows)
    proved require kept_own_follows

    tx.guard_rule(
      "a member follows at most 500 others",
      follows.count_under(tx.user_id) <= max_follows_each,
      message: "You follow too many potters.",
    )
  }
}
