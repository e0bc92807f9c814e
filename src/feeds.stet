// The routes that show recipes reworked for the caller's shelf.
import error
import server/http { Request, SignedIn }
import server/verbs { Verbs }
import ./access { Viewer }
import ./chemistry { BatchGrams }
import ./promises
import ./ranking { Cursor, Page }
import ./recipes { PageSize }
import ./report { Report }
import ./state { database, State }
import ./studio { Studio }

pub fn add_routes(edit router: http.Router<Text>) {
  router.read("GET /feed", show_feed)
  router.read("GET /recipes/:id/rework", show_rework)
}

// A page stops after about 0.1 s of work, so that no feed is too long to read.
const max_page_steps = 300_000_000

pub data Wanted is http.Query { from: Cursor?, limit: PageSize = 20, since: Moment? }

// An empty `grams` is refused, unlike an empty `from` or `since`.
data Batch { grams: BatchGrams? }
Batch is http.Query { null_is_none = false }

fn studio_for(state: State, viewer: Viewer, size: BatchGrams?) -> Studio {
  claim identical(result.saved, state.materials) and result.shelf.size == size
  claim identical(result.stock, access.stock(state, viewer))

  Studio(state, access.stock(state, viewer), size)
}

fn show_feed(caller: SignedIn<Text>, request: Request, wanted: Wanted, batch: Batch) -> Page {
  database.read(request, state => feed(state, access.viewer_for(caller), wanted, batch.grams))
}

pub fn feed(state: State, viewer: Viewer, wanted: Wanted, size: BatchGrams?) -> Page {
  claim every entry in result.entries {
    promises.is_true_to(entry, state, access.stock(state, viewer), size)
  }

  // The page has just those of the followed recipes that come from its cursor up to its `next`.
  claim every entry in result.entries {
    is_followed(state, viewer.id(), wanted.since else Moment.epoch(), entry.original.id)
      and ranking.is_between(wanted.from, ranking.place(entry), result.next)
      and ranking.is_fully_reworked(entry, state, studio_for(state, viewer, size))
  }

  claim every at: Cursor {
    if is_followed(state, viewer.id(), wanted.since else Moment.epoch(), at.id)
        and ranking.is_between(wanted.from, at, result.next) {
      ranking.is_filled(at, result.entries, state, studio_for(state, viewer, size))
    }
  }

  claim ranking.is_in_order(result.entries)
  claim if wanted.from is some(first) and result.next is some(next) {
    ranking.precedes(first, next)
  }

  mine = studio_for(state, viewer, size)
  ids = followed_recipes(state, viewer.id(), wanted.since else Moment.epoch())
  ranking.page(state, mine, ids, wanted.from, wanted.limit, max_page_steps)
}

// The recipe is on the board, is by a potter whom they follow, and isn't older than `since`.
pub spec fn is_followed(state: State, follower: Str, since: Moment, id: Str) -> Bool {
  state.recipes.row(id) is some(recipe)
    and state.follows.row((follower, recipe.author_id)) is not none
    and recipe.posted_at >= since
}

// Returns their ids, newest first.
fn followed_recipes(state: State, follower: Str, since: Moment) -> List<Text> {
  claim every id: Text { result.has(id) == is_followed(state, follower, since, id) }
  claim result.strictly_sorted((a, b) => a > b)

  follows = state.follows.all().under(follower).keys()
  prove every key: (Text, Text) {
    follows.has(key) == (key.0 == follower and state.follows.row(key) is not none)
  }

  var ids = List<Text>()
  for at, (_, author) in follows {
    invariant every id: Text {
      ids.has(id) == follows[..at].any(key => is_posted_by(state, key.1, since, id))
    }

    ids.append(posted_by(state, author, since))
  }

  newest_first(ids)
}

fn newest_first(take ids: List<Text>) -> List<Text> {
  claim result.strictly_sorted((a, b) => a > b)
  claim every id: Text { result.has(id) == (old ids).has(id) }

  ids.sort()
  ids.dedup()  // There are no repeats, but a proof doesn't know that of an index.
  ids.reverse()
  ids
}

fn posted_by(state: State, author: Str, since: Moment) -> List<Text> {
  claim every id in result { is_posted_by(state, author, since, id) }
  claim every id: Text {
    if is_posted_by(state, author, since, id) { result.has(id) }
  }

  state.recipes.all_by(it => it.author).from((author, since)).under(author).keys()
}

spec fn is_posted_by(state: State, author: Str, since: Moment, id: Str) -> Bool {
  state.recipes.row(id) is some(recipe) and recipe.author_id == author and recipe.posted_at >= since
}

fn show_rework(caller: SignedIn<Text>, request: Request, id: Str, batch: Batch) -> Report {
  database.read(request, state => one_rework(state, access.viewer_for(caller), id, batch.grams))
}

pub fn one_rework(state: State, viewer: Viewer, id: Str, size: BatchGrams?) -> Report {
  claim succeeds == state.recipes.has(id)
  claim if succeeds {
    result.original.id == id
      and promises.is_true_to(result, state, access.stock(state, viewer), size)
      and ranking.is_fully_reworked(result, state, studio_for(state, viewer, size))
  }

  recipe = error.found(state.recipes.get(id))
  mine = studio_for(state, viewer, size)
  mine.report(id, recipe, mine.reworked(recipe))
}
