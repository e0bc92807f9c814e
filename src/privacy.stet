// Proves that what a member is shown doesn't depend on anyone else's shelf. Nothing calls this
// code: `stet prove` proves it.
import error
import server/private_rows { Private }
import ./access { Viewer }
import ./chemistry { BatchGrams }
import ./feeds { Wanted }
import ./ranking { Page }
import ./report { Report }
import ./shelves { ShelfView }
import ./state { State, Stock }

// Every GET route that reads a shelf, with its parameters. Add a case for each new one.
pub type Get = shelf | feed(wanted: Wanted, size: BatchGrams?) | rework(id: Text, size: BatchGrams?)

type Outcome = shelf(ShelfView) | feed(Page) | rework(Report) | refused(error.Error)

fn outcome_of(state: State, viewer: Viewer, get: Get) -> Outcome {
  match get {
    :shelf => :shelf(shelves.own_shelf(state, viewer))
    :feed(wanted, size) => :feed(feeds.feed(state, viewer, wanted, size))
    :rework(id, size) =>
      :rework(feeds.one_rework(state, viewer, id, size) catch refusal { return :refused(refusal) })
  }
}

// Setting, changing or removing someone else's materials, tolerance or basis changes no reply or
// refusal.
pub fn other_shelf_changes_no_reply(
  edit state: State,
  viewer: Viewer,
  get: Get,
  owner: Str,
  other: Stock?,
) -> ProofOnly<Bool> fails nothing {
  claim result

  if owner == viewer.id() { return proof_only(true) }

  before = outcome_of(state, viewer, get)
  if other is some(stock) {
    state.shelves.put(owner, Private(owner, stock))
  } else {
    state.shelves.remove(owner)
  }

  after = outcome_of(state, viewer, get)
  proof_only(identical(before, after))
}
