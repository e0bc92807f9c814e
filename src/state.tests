// These tests break each rule in `State.rules` on purpose. The routes never do, so nothing else
// would notice if a rule were weakened or removed.

fn sample_state() -> State {
  var state = State {}
  add_material(edit state, "silica")
  state.shelves.put("ann", Private("ann", Stock {}))
  state
}

// Returns whether the rules let `user_id` make this edit to the sample. Only "staff" is staff.
fn is_allowed(user_id: Str, make_edit: fn(edit State)) -> Bool {
  before = sample_state()
  role = if user_id == "staff" { staff_role } else { 0 }
  var after = copy before, tx = saved_state.fake_tx(user_id, Moment.epoch(), role)
  make_edit(edit after)
  saved_state.run_rules(before, after, edit tx)
  tx.broken_rule is none
}

fn add_material(edit state: State, code: Str) {
  state.materials.put(code, Analysis { name: "Powder", oxides: Map() })
}

test "only staff change materials, and nobody removes one" {
  expect is_allowed("staff", state => add_material(edit state, "talc"))
  expect not is_allowed("ann", state => add_material(edit state, "talc"))
  expect not is_allowed("staff", state => state.materials.remove("silica"))
}

test "the catalog has at most 1,000 materials" {
  expect is_allowed("staff", state => for i in 1..1_000 { add_material(edit state, "{i}") })
  expect not is_allowed("staff", state => for i in 1..1_001 { add_material(edit state, "{i}") })
}

test "a member changes only their own shelf" {
  expect is_allowed("ann", state => state.shelves.remove("ann"))
  expect not is_allowed("staff", state => state.shelves.remove("ann"))
  expect not is_allowed("bo", state => state.shelves.put("bo", Private("ann", Stock {})))
}

test "a removed member's rows are deleted, and nobody else's are" {
  leaver = each("ann", "cy")
  var state = sample_state(), tx = saved_state.fake_tx(leaver, Moment.epoch())
  state.remove_member(edit tx, leaver)
  saved_state.run_rules(sample_state(), state, edit tx)
  expect tx.broken_rule is none

  kept = if leaver == "ann" { 0 } else { 1 }
  expect state.shelves.size() == kept
}
