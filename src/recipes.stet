// The routes for the board of recipes, which every member can read.
import error
import json { Json }
import server/http { Created, Reply, Request, Response, SignedIn }
import server/verbs { Verbs }
import ./access
import ./materials
import ./state { database, Line, Lines, Name, Notes, Recipe }

pub fn add_routes(edit router: http.Router<Text>) {
  router.read("GET /recipes", list)
  router.read("GET /recipes/:id", show)
  router.write("POST /recipes", post)
  router.write("DELETE /recipes/:id", delete)
}

pub data RecipeView is Json {
  id: Text,
  name: Text,
  author: Text,
  posted_at: Moment,
  notes: Text,
  batch_grams: Int,
  ingredients: List<Line>,
}

pub spec fn RecipeView.shows(self, id: Str, recipe: Recipe) -> Bool {
  @id == id
    and @name == recipe.name
    and @author == recipe.author_name
    and @posted_at == recipe.posted_at
    and @notes == recipe.notes
    and @ingredients == recipe.lines
    and @batch_grams == recipe.lines.sum(line => Int(line.grams))
}

pub fn view(id: Str, recipe: Recipe) -> RecipeView {
  claim result.shows(id, recipe)

  RecipeView {
    id,
    name: recipe.name,
    author: recipe.author_name,
    posted_at: recipe.posted_at,
    notes: recipe.notes,
    batch_grams: recipe.lines.sum(line => Int(line.grams)),
    ingredients: recipe.lines,
  }
}

pub type PageSize = Int where 1 <= it <= 100
data Wanted is http.Query { from: Text = "", limit: PageSize = 20 }

data BoardView { recipes: List<RecipeView>, next: Text? }
BoardView is Json { writes_null = true }

fn list(_: SignedIn<Text>, request: Request, wanted: Wanted) -> BoardView {
  database.read(request, state => {
    newest_first = state.recipes.all().reversed()
    page = newest_first.page(wanted.from, wanted.limit, (id, recipe) => view(id, recipe))
    BoardView { recipes: page.items, next: page.next }
  })
}

fn show(_: SignedIn<Text>, request: Request, id: Str) -> RecipeView {
  database.read(request, state => view(id, error.found(state.recipes.get(id))))
}

data NewRecipe is Json { name: Name, notes: Notes = "", ingredients: Lines }

fn post(caller: SignedIn<Text>, request: Request, new: NewRecipe) -> Response {
  database.write(request, caller, (state, tx) => {
    for at, line in new.ingredients {
      materials.check_known(state, line.material, field: "ingredients[{at}].material")
    }

    author = tx.members.get(tx.user_id) else panic("a removed member can't make a change")
    recipe = Recipe {
      author_id: tx.user_id,
      author_name: author.name,
      posted_at: tx.now,
      name: new.name,
      notes: new.notes,
      lines: new.ingredients,
    }

    id = tx.new_id()
    state.recipes.insert(id, recipe)
    Created(view(id, recipe)).respond()
  })
}

fn delete(caller: SignedIn<Text>, request: Request, id: Str) -> Response {
  database.write(request, caller, (state, tx) => {
    access.permit_removal(tx, error.found(state.recipes.get(id)))
    state.recipes.remove(id)
    http.empty(204)
  })
}
