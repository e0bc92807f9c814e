// The routes that show recipes reworked for the caller's shelf.
import error
import server/http { Request, SignedIn }
import server/verbs { Verbs }
import ./access
import ./report { Report }
import ./rework
import ./state { database }
import ./studio { Studio }

pub fn add_routes(edit router: http.Router<Text>) {
  router.read("GET /recipes/:id/rework", show_rework)
}

fn show_rework(caller: SignedIn<Text>, request: Request, id: Str) -> Report {
  database.read(request, state => {
    recipe = error.found(state.recipes.get(id))
    mine = Studio(state, access.stock(state, access.viewer_for(caller)))
    mine.report(
      id,
      recipe,
      rework.with_shopping(mine.ingredients(recipe), mine.shelf, mine.for_sale),
    )
  })
}
