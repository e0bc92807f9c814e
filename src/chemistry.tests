import ./samples { blend, leach_4321 }

fn oxide(formula: Str) -> Int { formulas.find(formula) else panic("no such oxide") }

expect formulas.size == oxide_count and Set.of(formulas).size == oxide_count

// 400 g at 68.5%, 300 g at 100% and 100 g at 45.7% come to 619.7 g.
expect total(leach_4321(), oxide("SiO2")) == 6_197_000

test "a gap is in points of the batch, and may be just at the tolerance" {
  original = blend([("silica", 500), ("whiting", 500)])
  substitute = blend([("silica", 490), ("whiting", 510)])
  expect gap(original, substitute, oxide("SiO2")) == 1
  expect gap(original, substitute, oxide("CaO")) == 0.57  // 0.561, rounded up
  expect is_close(original, substitute, 1) and not is_close(original, substitute, 0.99)
}

test "a trace of an oxide counts, whichever blend has it" {
  (plain, tinted) = (blend([("silica", 1_000_000)]), blend([("silica", 999_999), ("cobalt", 1)]))
  expect gap(plain, tinted, oxide("CoO")) == 0.01 and gap(tinted, plain, oxide("CoO")) == 0.01
  expect not is_close(plain, tinted, 0) and is_close(tinted, tinted, 0)
}
