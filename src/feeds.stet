// The routes that show recipes reworked for the caller's shelf.
import error
import server/http { Request, SignedIn }
import server/verbs { Verbs }
import ./access { Viewer }
import ./promises
import ./ranking { Cursor, Page }
import ./recipes { PageSize }
import ./report { Report }
import ./state { database, State }
import ./studio { Studio }

pub fn add_routes(edit router: http.Router<Text>) {
  router.read("GET /feed", show_feed)
  router.read("GET /recipes/:id/rework", show_rework)
}

// A page stops after about 0.1 s of work, so that no feed is too long to read.
const max_page_steps = 300_000_000

pub data Wanted is http.Query { from: Cursor?, limit: PageSize = 20, since: Moment? }

fn show_feed(caller: SignedIn<Text>, request: Request, wanted: Wanted) -> Page {
  database.read(request, state => feed(state, access.viewer_for(caller), wanted))
}

pub fn feed(state: State, viewer: Viewer, wanted: Wanted) -> Page {
  claim every entry in result.entries {
    promises.is_true_to(entry, state, access.stock(state, viewer))
  }

  mine = Studio(state, access.stock(state, viewer))
  ids = followed_recipes(state, viewer.id(), wanted.since else Moment.epoch())
  ranking.page(state, mine, ids, wanted.from, wanted.limit, max_page_steps)
}

// Returns their ids, newest first.
fn followed_recipes(state: State, follower: Str, since: Moment) -> List<Text> {
  var ids = List<Text>()
  for (_, author) in state.follows.all().under(follower).keys() {
    ids.append(state.recipes.all_by(it => it.author).under(author).from((author, since)).keys())
  }

  ids.sort()
  ids.reverse()
  ids
}

fn show_rework(caller: SignedIn<Text>, request: Request, id: Str) -> Report {
  database.read(request, state => one_rework(state, access.viewer_for(caller), id))
}

pub fn one_rework(state: State, viewer: Viewer, id: Str) -> Report {
  claim succeeds == state.recipes.has(id)
  claim if succeeds {
    result.original.id == id and promises.is_true_to(result, state, access.stock(state, viewer))
  }

  recipe = error.found(state.recipes.get(id))
  mine = Studio(state, access.stock(state, viewer))
  mine.report(id, recipe, mine.reworked(recipe))
}
