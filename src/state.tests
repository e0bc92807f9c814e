// These tests break each rule in `State.rules` on purpose. The routes never do, so nothing else
// would notice if a rule were weakened or removed.

fn sample_state() -> State {
  var state = State {}
  add_material(edit state, "silica")
  state
}

// Returns whether the rules let `user_id` make this edit to the sample. Only "staff" is staff.
fn is_allowed(user_id: Str, make_edit: fn(edit State)) -> Bool {
  before = sample_state()
  role = if user_id == "staff" { staff_role } else { 0 }
  var after = copy before, tx = saved_state.fake_tx(user_id, Moment.epoch(), role)
  make_edit(edit after)
  saved_state.run_rules(before, after, edit tx)
  tx.broken_rule is none
}

fn add_material(edit state: State, code: Str) {
  state.materials.put(code, Analysis { name: "Powder", oxides: Map() })
}

test "only staff change materials, and nobody removes one" {
  expect is_allowed("staff", state => add_material(edit state, "talc"))
  expect not is_allowed("ann", state => add_material(edit state, "talc"))
  expect not is_allowed("staff", state => state.materials.remove("silica"))
}

test "the catalog has at most 1,000 materials" {
  expect is_allowed("staff", state => for i in 1..1_000 { add_material(edit state, "{i}") })
  expect not is_allowed("staff", state => for i in 1..1_001 { add_material(edit state, "{i}") })
}
