// Puts recipes in a feed's order, a page at a time.
//
// A recipe's standing isn't known until it has been reworked. So a feed goes through the recipes
// once for each standing, doing only the work that it takes to recognize that one.
import json
import ./chemistry { Ingredient }
import ./promises
import ./report { Report }
import ./rework { Rework, Standing }
import ./state { State }
import ./studio { Studio }

// Where a page begins: in the pass for `standing`, at this recipe or the next older one.
pub data Cursor { standing: Standing, id: Text }

pub Cursor is Shown {
  fn text(self) -> Text { "{@standing.name}.{@id}" }
}

pub Cursor is FromText {
  misfit = "must be the `next` of an earlier page"

  fn read(text: Str) -> Cursor? {
    (standing, id) = text.cut('.')
    Cursor { standing: try Standing.from_name(standing), id: try id }
  }
}

pub data Page { entries: List<Report>, next: Cursor? }
pub Page is json.Json { writes_null = true }

// The spec's order, written apart from the order of Standing's cases.
spec fn rank(standing: Standing) -> Int {
  match standing {
    :exact => 0
    :close => 1
    :one_purchase => 2
    :out_of_reach => 3
  }
}

// A feed's order is by standing, and then by id, newest first.
pub spec fn precedes(a: Cursor, b: Cursor) -> Bool {
  if a.standing == b.standing { a.id > b.id } else { rank(a.standing) < rank(b.standing) }
}

pub spec fn place(entry: Report) -> Cursor {
  Cursor { standing: entry.standing, id: entry.original.id }
}

pub spec fn is_in_order(entries: [Report]) -> Bool {
  entries.strictly_sorted((a, b) => precedes(place(a), place(b)))
}

// The place is at or after `start`, and before `next`. None leaves that end open.
pub spec fn is_between(start: Cursor?, at: Cursor, next: Cursor?) -> Bool {
  (if start is some(first) { not precedes(at, first) })
    and (if next is some(end) { precedes(at, end) })
}

// The entry shows its recipe as `Studio.reworked` does, whichever pass found it.
pub spec fn is_fully_reworked(entry: Report, state: State, mine: Studio) -> Bool {
  state.recipes.row(entry.original.id) is some(recipe)
    and if mine.reworked(recipe) returns full { entry.shows(full) }
}

// If the recipe with this id has this standing, it's among the entries.
pub spec fn is_filled(at: Cursor, entries: [Report], state: State, mine: Studio) -> Bool {
  recipe = state.recipes.row(at.id) else return true
  if mine.reworked(recipe) returns full {
    full.standing != at.standing or any entry in entries { entry.original.id == at.id }
  }
}

// About what it takes to read a recipe, and to look for each of its materials on the shelf.
fn steps_to_read(original: [Ingredient], mine: Studio) -> Int {
  2_000 + original.size * (200 + 10 * mine.shelf.materials.size)
}

// `ids` is newest first. The page ends early once it has taken over `max_steps`, but always gets
// past at least one recipe.
pub fn page(
  state: State,
  mine: Studio,
  ids: [Text],
  start: Cursor?,
  limit: Int,
  max_steps: Size,
) -> Page {
  require limit >= 1
  proved require identical(mine.saved, state.materials), ids.strictly_sorted((a, b) => a > b)
  claim every entry in result.entries {
    promises.is_true_to(entry, state, mine.stock, mine.shelf.size)
  }

  // The page has those of the recipes whose places are from `start` up to its `next`, and no
  // others, in order. So the pages together have each recipe just once.
  claim every entry in result.entries {
    ids.has(entry.original.id)
      and is_between(start, place(entry), result.next)
      and is_fully_reworked(entry, state, mine)
  }

  claim every at: Cursor {
    if ids.has(at.id) and is_between(start, at, result.next) {
      is_filled(at, result.entries, state, mine)
    }
  }

  claim is_in_order(result.entries)

  // Each page moves on, so a feed comes to an end.
  claim if result.next is some(next) {
    ids.has(next.id) and if start is some(first) { precedes(first, next) }
  }

  claim result.entries.size <= limit

  var entries = List<Report>(), steps = 0
  for pass, standing in Standing.all {
    invariant if start is some(first) and (steps > 0 or entries.size > 0) {
      is_done(first, pass, [])
    }

    for at, id in ids {
      invariant entries.size <= limit
        and are_all_so_far(entries, state, mine, ids, start, pass, ids[..at])
      invariant if start is some(first) and (steps > 0 or entries.size > 0) {
        is_done(first, pass, ids[..at])
      }

      prove rank(standing) == pass

      if start is some(cursor) and cursor.is_past(standing, id) { continue }
      if steps > max_steps { return Page { entries, next: Cursor { standing, id } } }

      recipe = state.recipes.get(id) else panic("the ids come from this state")
      original = mine.ingredients(recipe)
      steps += steps_to_read(original, mine)
      reworked = rework_for_pass(standing, original, mine) else continue
      steps += reworked.steps
      if reworked.standing != standing { continue }

      if entries.size == limit { return Page { entries, next: Cursor { standing, id } } }
      entries.push(mine.report(id, recipe, reworked))
    }
  }

  Page { entries, next: none }
}

// The entries are just the recipes whose places are from `start` up to where the search has got.
spec fn are_all_so_far(
  entries: [Report],
  state: State,
  mine: Studio,
  ids: [Text],
  start: Cursor?,
  pass: Int,
  seen: [Text],
) -> Bool {
  none_is_extra = every entry in entries {
    ids.has(entry.original.id)
      and is_between(start, place(entry), none)
      and is_done(place(entry), pass, seen)
      and is_fully_reworked(entry, state, mine)
  }

  none_is_missing = every at: Cursor {
    if ids.has(at.id) and is_between(start, at, none) and is_done(at, pass, seen) {
      is_filled(at, entries, state, mine)
    }
  }

  is_in_order(entries) and none_is_extra and none_is_missing
}

// The search has got past this place, once it has looked at the recipes `seen` in this pass.
spec fn is_done(at: Cursor, pass: Int, seen: [Text]) -> Bool {
  rank(at.standing) < pass
    or (rank(at.standing) == pass and seen.last() is some(id) and at.id >= id)
}

fn Cursor.is_past(self, standing: Standing, id: Str) -> Bool {
  if standing == @standing { id > @id } else { Int(standing) < Int(@standing) }
}

// Returns none if the recipe plainly doesn't have this standing.
fn rework_for_pass(standing: Standing, original: [Ingredient], mine: Studio) -> Rework? {
  require 1 <= chemistry.weight(original) <= chemistry.max_batch_grams
  claim if rework.with_shopping(original, mine.shelf, mine.for_sale) returns full {
    if result is some(found) and found.standing == standing {
      identical(found, full)
    } else {
      full.standing != standing
    }
  }

  if mine.shelf.has_all(original) != (standing is :exact) { return none }
  match standing {
    :exact | :close => rework.from_shelf(original, mine.shelf)
    :one_purchase | :out_of_reach => rework.with_shopping(original, mine.shelf, mine.for_sale)
  }
}
