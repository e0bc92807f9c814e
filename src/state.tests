// These tests break each rule in `State.rules` on purpose. The routes never do, so nothing else
// would notice if a rule were weakened or removed.

import bytes
import ./samples

fn sample_state() -> State {
  var state = State {}
  add_material(edit state, "silica")
  state.shelves.put("ann", Private("ann", Stock {}))
  add_recipe(edit state, "0", "ann")
  add_follow(edit state, "ann", "bo")
  add_follow(edit state, "bo", "ann")
  state
}

// Returns whether the rules let `user_id` make this edit to the sample. Only "staff" is staff.
fn is_allowed(user_id: Str, make_edit: fn(edit State)) -> Bool {
  before = sample_state()
  role = if user_id == "staff" { staff_role } else { 0 }
  var after = copy before, tx = saved_state.fake_tx(user_id, Moment.epoch(), role)
  make_edit(edit after)
  saved_state.run_rules(before, after, edit tx)
  tx.broken_rule is none
}

fn add_material(edit state: State, code: Str, oxides: Str = "\{}") {
  state.materials.put(code, Analysis { name: "Powder", oxides: json.decode<Makeup>(oxides) })
}

fn add_recipe(edit state: State, id: Str, author: Str, material: Code = "silica") {
  state.recipes.put(id, samples.recipe([Line { material, grams: 100 }], author))
}

fn add_follow(edit state: State, follower: Str, author: Str) {
  state.follows.put((follower, author), Follow { author_name: author })
}

test "only staff change materials, and nobody removes one" {
  expect is_allowed("staff", state => add_material(edit state, "talc"))
  expect not is_allowed("ann", state => add_material(edit state, "talc"))
  expect not is_allowed("staff", state => state.materials.remove("silica"))
}

test "a makeup adds up to at most 100%, whether it's new or corrected" {
  code = each("talc", "silica")
  expect is_allowed("staff", state => add_material(edit state, code, `{"SiO2":60,"MgO":40}`))
  expect not is_allowed("staff", state => add_material(edit state, code, `{"SiO2":60,"MgO":40.01}`))
}

test "the catalog has at most 1,000 materials" {
  expect is_allowed("staff", state => for i in 1..1_000 { add_material(edit state, "{i}") })
  expect not is_allowed("staff", state => for i in 1..1_001 { add_material(edit state, "{i}") })
}

test "a member changes only their own shelf" {
  expect is_allowed("ann", state => state.shelves.remove("ann"))
  expect not is_allowed("staff", state => state.shelves.remove("ann"))
  expect not is_allowed("bo", state => state.shelves.put("bo", Private("ann", Stock {})))
}

test "a recipe is posted by its author, and only they or staff remove it" {
  expect not is_allowed("bo", state => add_recipe(edit state, "1", "ann"))
  expect not is_allowed("bo", state => add_recipe(edit state, "0", "bo"))
  expect not is_allowed("bo", state => state.recipes.remove("0"))
  expect is_allowed("ann", state => state.recipes.remove("0"))
  expect is_allowed("staff", state => state.recipes.remove("0"))
}

test "a recipe's materials are in the catalog" {
  expect not is_allowed("ann", state => add_recipe(edit state, "1", "ann", "moon-dust"))
}

test "a member has at most 500 recipes" {
  expect is_allowed("ann", state => for i in 1..500 { add_recipe(edit state, "{i}", "ann") })
  expect not is_allowed("ann", state => for i in 1..501 { add_recipe(edit state, "{i}", "ann") })
}

test "nobody is made to follow someone" {
  expect is_allowed("cy", state => add_follow(edit state, "cy", "ann"))
  expect not is_allowed("cy", state => add_follow(edit state, "ann", "cy"))
  expect not is_allowed("cy", state => state.follows.remove(("ann", "bo")))
}

test "a member follows at most 500 others" {
  expect is_allowed("ann", state => for i in 1..500 { add_follow(edit state, "ann", "{i}") })
  expect not is_allowed("ann", state => for i in 1..501 { add_follow(edit state, "ann", "{i}") })
}

test "a removed member's rows are deleted, and nobody else's are" {
  leaver = each("ann", "cy")
  var state = sample_state(), tx = saved_state.fake_tx(leaver, Moment.epoch())
  state.remove_member(edit tx, leaver)
  saved_state.run_rules(sample_state(), state, edit tx)
  expect tx.broken_rule is none

  kept = if leaver == "ann" { 0 } else { 1 }
  expect state.shelves.size() == kept and state.recipes.size() == kept
  expect state.follows.size() == 2 * kept
}

test "a removed member takes all of their recipes and follows, and leaves the rest" {
  var state = sample_state(), tx = saved_state.fake_tx("ann", Moment.epoch())
  for other in ["an", "anna", "cy"] {
    add_recipe(edit state, "for {other}", "ann")
    add_recipe(edit state, "by {other}", other)
    add_follow(edit state, "ann", other)
    add_follow(edit state, other, "ann")
    add_follow(edit state, other, "bo")
  }

  state.remove_member(edit tx, "ann")
  expect state.recipes.all().keys() == ["by an", "by anna", "by cy"]
  expect state.follows.all().keys() == [("an", "bo"), ("anna", "bo"), ("cy", "bo")]
}

data OldStock { materials: Set<Text>, tolerance: Percent }
data OldRow is bytes.Bytes { stock: OldStock }
data NewRow is bytes.Bytes { stock: Stock }

test "a shelf that was saved without a basis is dry" {
  saved = bytes.encode(OldRow { stock: OldStock { materials: Set.of(["silica"]), tolerance: 2 } })
  expect bytes.try_decode<NewRow>(saved)?.stock
    == Stock { materials: Set.of(["silica"]), tolerance: 2, basis: :dry }
}
