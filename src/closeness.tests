import ./samples { blend }

fn gap(original: [Ingredient], substitute: [Ingredient], formula: Str) -> Hundredths {
  compare(original, substitute, :dry)[formulas.find(formula) else panic("no such oxide")].gap()
}

test "a gap is in points of the batch, and may be just at the tolerance" {
  original = blend([("silica", 500), ("whiting", 500)])
  substitute = blend([("silica", 490), ("whiting", 510)])
  expect gap(original, substitute, "SiO2") == 1
  expect gap(original, substitute, "CaO") == 0.57  // 0.561, rounded up
  expect is_close(original, substitute, 1, :dry) and not is_close(original, substitute, 0.99, :dry)
}

test "a trace of an oxide counts, whichever blend has it" {
  (plain, tinted) = (blend([("silica", 1_000_000)]), blend([("silica", 999_999), ("cobalt", 1)]))
  expect gap(plain, tinted, "CoO") == 0.01 and gap(tinted, plain, "CoO") == 0.01
  expect not is_close(plain, tinted, 0, :dry) and is_close(tinted, tinted, 0, :dry)
}

// The first leaves 780.5 g of glaze, of which 64.06% is silica. The second leaves 776.11 g, and
// 63.14%.
test "as fired, each blend has its own weight, however large the batch" {
  times = each(1, 1_000)
  original = blend([("silica", 500 * times), ("whiting", 500 * times)])
  substitute = blend([("silica", 490 * times), ("whiting", 510 * times)])
  expect is_close(original, substitute, 0.93, :fired)
  expect not is_close(original, substitute, 0.92, :fired)
}

test "dry, each blend has its own weight too" {
  (before, after) = (each(1, 7, 10_000), each(1, 3, 10_000))
  original = blend([("silica", 50 * before), ("whiting", 50 * before)])
  substitute = blend([("silica", 49 * after), ("whiting", 51 * after)])
  expect gap(original, substitute, "SiO2") == 1 and gap(original, substitute, "CaO") == 0.57
  expect is_close(original, substitute, 1, :dry) and not is_close(original, substitute, 0.99, :dry)
}
