// Puts recipes in a feed's order, a page at a time.
//
// A recipe's standing isn't known until it has been reworked. So a feed goes through the recipes
// once for each standing, doing only the work that it takes to recognize that one.
import json
import ./chemistry { Ingredient }
import ./promises
import ./report { Report }
import ./rework { Rework, Standing }
import ./state { State }
import ./studio { Studio }

// Where a page begins: in the pass for `standing`, at this recipe or the next older one.
pub data Cursor { standing: Standing, id: Text }

pub Cursor is Shown {
  fn text(self) -> Text { "{@standing.name}.{@id}" }
}

pub Cursor is FromText {
  misfit = "must be the `next` of an earlier page"

  fn read(text: Str) -> Cursor? {
    (standing, id) = text.cut('.')
    Cursor { standing: try Standing.from_name(standing), id: try id }
  }
}

pub data Page { entries: List<Report>, next: Cursor? }
pub Page is json.Json { writes_null = true }

// The spec's order, written apart from the order of Standing's cases.
spec fn rank(standing: Standing) -> Int {
  match standing {
    :exact => 0
    :close => 1
    :one_purchase => 2
    :out_of_reach => 3
  }
}

// About what it takes to read a recipe.
const steps_per_recipe = 2_000

// `ids` is newest first. The page ends early once it has taken over `max_steps`, but always gets
// past at least one recipe.
pub fn page(
  state: State,
  mine: Studio,
  ids: [Text],
  start: Cursor?,
  limit: Int,
  max_steps: Size,
) -> Page {
  require limit >= 1
  proved require identical(mine.saved, state.materials)
  claim every entry in result.entries { promises.is_true_to(entry, state, mine.stock) }
  claim every at in 1..result.entries.size {
    rank(result.entries[at - 1].standing) <= rank(result.entries[at].standing)
  }

  // The order holds from one page to the next as well.
  claim every entry in result.entries {
    (if start is some(cursor) { rank(cursor.standing) <= rank(entry.standing) })
      and (if result.next is some(cursor) { rank(entry.standing) <= rank(cursor.standing) })
  }

  claim if start is some(first) and result.next is some(next) {
    rank(first.standing) <= rank(next.standing)
  }

  var entries = List<Report>(), steps = 0
  for pass, standing in Standing.all {
    for id in ids {
      invariant every entry in entries { rank(entry.standing) <= pass }

      if start is some(cursor) and cursor.is_past(standing, id) { continue }
      if steps > max_steps { return Page { entries, next: Cursor { standing, id } } }

      recipe = state.recipes.get(id) else panic("the ids come from this state")
      original = mine.ingredients(recipe)
      steps += steps_per_recipe + original.size * mine.shelf.materials.size
      reworked = rework_for_pass(standing, original, mine) else continue
      steps += reworked.steps
      if reworked.standing != standing { continue }

      if entries.size == limit { return Page { entries, next: Cursor { standing, id } } }
      entries.push(mine.report(id, recipe, reworked))
    }
  }

  Page { entries, next: none }
}

fn Cursor.is_past(self, standing: Standing, id: Str) -> Bool {
  if standing == @standing { id > @id } else { Int(standing) < Int(@standing) }
}

// Returns none if the recipe plainly doesn't have this standing.
fn rework_for_pass(standing: Standing, original: [Ingredient], mine: Studio) -> Rework? {
  if mine.shelf.has_all(original) != (standing is :exact) { return none }
  match standing {
    :exact | :close => rework.from_shelf(original, mine.shelf)
    :one_purchase | :out_of_reach => rework.with_shopping(original, mine.shelf, mine.for_sale)
  }
}
