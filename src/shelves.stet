// The routes for each potter's shelf, tolerance and basis.
import error
import json { Json }
import server/http { Request, Response, SignedIn }
import server/private_rows { Private }
import server/verbs { Verbs }
import ./access { Viewer }
import ./chemistry { Basis, Code, Percent }
import ./materials
import ./state { database, State, Stock }

pub fn add_routes(edit router: http.Router<Text>) {
  router.read("GET /shelf", show)
  router.write("PATCH /shelf", change)
  router.write("PUT /shelf/:code", add)
  router.write("DELETE /shelf/:code", remove)
}

pub data ShelfView is Json { materials: List<Text>, tolerance: Percent, basis: Basis }

fn view(stock: Stock) -> ShelfView {
  ShelfView {
    materials: stock.materials.keys().sorted(),
    tolerance: stock.tolerance,
    basis: stock.basis,
  }
}

fn show(caller: SignedIn<Text>, request: Request) -> ShelfView {
  database.read(request, state => own_shelf(state, access.viewer_for(caller)))
}

pub fn own_shelf(state: State, viewer: Viewer) -> ShelfView { view(access.stock(state, viewer)) }

data Changes { materials: List<Code>?, tolerance: Percent?, basis: Basis? }
Changes is Json { null_is_none = false }

fn change(caller: SignedIn<Text>, request: Request, changes: Changes) -> Response {
  edit_stock(caller, request, (state, stock) => {
    if changes.tolerance is some(tolerance) { stock.tolerance = tolerance }
    if changes.basis is some(basis) { stock.basis = basis }
    if changes.materials is some(codes) {
      stock.materials = Set()
      for at, code in codes {
        materials.check_known(state, code, field: "materials[{at}]")
        stock.materials.add(code)
      }
    }
  })
}

fn add(caller: SignedIn<Text>, request: Request, code: Code) -> Response {
  edit_stock(caller, request, (state, stock) => {
    if not state.materials.has(code) { fail error.not_found() }
    stock.materials.add(code)
  })
}

fn remove(caller: SignedIn<Text>, request: Request, code: Code) -> Response {
  edit_stock(caller, request, (_, stock) => {
    if not stock.materials.has(code) { fail error.not_found() }
    stock.materials.swap_remove(code)
  })
}

// Edits the caller's shelf in one change, and responds with the result.
fn edit_stock(
  caller: SignedIn<Text>,
  request: Request,
  make_edit: pure fn(State, edit Stock) fails error.Error,
) -> Response {
  database.write(request, caller, (state, tx) => {
    var stock = access.stock(state, access.writer_for(tx))
    make_edit(state, edit stock)
    state.shelves.put(tx.user_id, Private(tx.user_id, stock))
    http.json_of(200, view(stock))
  })
}
