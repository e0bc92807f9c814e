// The routes for the supplier's catalog of materials.
import error
import json { Json }
import server/http { Request, Response, SignedIn, Staff }
import server/verbs { Verbs }
import ./chemistry { Code, Makeup }
import ./state { Analysis, database, Name, State }

pub fn add_routes(edit router: http.Router<Text>) {
  router.read("GET /materials", list)
  router.with(http.Options { logged_params: ["code"] }, group => {
    group.write("PUT /materials/:code", enter)
  })
}

data MaterialView is Json { code: Text, name: Text, oxides: Makeup }
data CatalogView is Json { materials: List<MaterialView>, known_oxides: List<Text> }

fn view(code: Str, analysis: Analysis) -> MaterialView {
  MaterialView { code, name: analysis.name, oxides: analysis.oxides }
}

fn list(_: SignedIn<Text>, request: Request) -> CatalogView {
  database.read(request, state => CatalogView {
    materials: state.materials.all().map(row => view(row.key(), row.value())),
    known_oxides: chemistry.formulas,
  })
}

data NewAnalysis is Json { name: Name, oxides: Makeup }

// Adds a material, or corrects one.
fn enter(caller: Staff<Text>, request: Request, code: Code, new: NewAnalysis) -> Response {
  database.write(request, caller, (state, _) => {
    error.check(chemistry.is_possible(new.oxides), "the oxides add up to more than 100%")
    status: u16 = if state.materials.has(code) { 200 } else { 201 }
    analysis = Analysis { name: new.name, oxides: new.oxides }
    state.materials.put(code, analysis)
    http.json_of(status, view(code, analysis))
  })
}

// Refuses a request whose `field` names a material that isn't in the catalog.
pub fn check_known(state: State, code: Str, field: Str) {
  if state.materials.has(code) { return }
  fail error.with_field(
    error.bad_request("there's no such material", code: "unknown_material"),
    field,
  )
}
