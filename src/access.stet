// Who may do what. Handlers look inside private rows only through these functions, and don't test
// the caller themselves.
import error
import server/http
import server/private_rows { Private, Reader }
import server/saved_state { Tx }
import ./state { admin_role, Recipe, staff_role, State, Stock }

// Who is asking. The field is private, so that handlers can't read a row themselves.
pub check Viewer { reader: Reader }

pub fn viewer_for(caller: http.SignedIn<Text>) -> Viewer {
  claim result.reader.owner == caller.id

  Viewer { reader: private_rows.read_as(caller.id) }
}

// Who a change is for, which a handler can't set.
pub fn writer_for(tx: Tx) -> Viewer {
  claim result.reader.owner == tx.user_id

  Viewer { reader: private_rows.read_as(tx.user_id) }
}

pub fn Viewer.id(self) -> Str { @reader.owner }

// What's on the viewer's shelf. A new member has no row, and an empty shelf.
pub fn stock(state: State, viewer: Viewer) -> Stock {
  claim match state.shelves.row(viewer.reader.owner) {
    none => result.materials.is_empty() and result.tolerance == 0.5 and result.basis is :dry
    some(row) => row.read(viewer.reader) is some(saved) and identical(result, saved)
  }

  stored = state.shelves.get(viewer.reader.owner) else return Stock {}
  read_stock(viewer, stored) else panic("a shelf is stored under its owner")
}

fn read_stock(viewer: Viewer, stored: Private<Stock>) -> Stock? {
  claim if result is not none { stored.owner == viewer.reader.owner }

  stored.read(viewer.reader)
}

// Staff host the board, so they can take down anyone's recipe.
pub fn permit_removal(tx: Tx, recipe: Recipe) {
  if recipe.author_id != tx.user_id and tx.role < staff_role { fail error.forbidden() }
}

// If staff could appoint each other, one who was dismissed could keep a second account.
pub fn permit_appointment(tx: Tx) {
  if tx.role < admin_role { fail error.forbidden() }
}

// This needn't be part of the change, since no existing member is ever made an admin.
pub fn permit_leaving(caller: http.SignedIn<Text>) {
  if caller.role < admin_role { return }
  fail error.forbidden(
    "an admin can't delete their own account, because only an admin can appoint staff"
  )
}
