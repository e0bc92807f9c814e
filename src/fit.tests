import random
import ./chemistry { Hundredths }
import ./samples { blend, leach_4321, material }

fn shelf(codes: [Str]) -> List<Material> { codes.map(code => material(code)) }

// The 40 g of potash from Custer feldspar take 372 g of G200. Silica makes up the weight.
test "one feldspar stands in for another" {
  expect fit(leach_4321(), shelf(["g200", "kaolin", "silica", "whiting"]), 1, :dry).blend
    == blend([("g200", 372), ("kaolin", 98), ("silica", 333), ("whiting", 197)])
}

test "a recipe's own materials are found again among others" {
  basis = each(Basis.all)
  all = samples.analyses.map(((code, _)) => material(code))
  expect fit(leach_4321(), all, 1, basis).blend
    == blend([("custer", 400), ("kaolin", 100), ("silica", 300), ("whiting", 200)])
}

test "there's no blend without a useful material" {
  basis = each(Basis.all)
  expect fit(leach_4321(), [], 1, basis).blend is none
  expect fit(leach_4321(), shelf(["cobalt"]), 1, basis).blend is none
}

test "a batch of one gram goes to one material" {
  basis = each(Basis.all)
  expect fit(blend([("custer", 1)]), shelf(["g200", "silica"]), 1, basis).blend
    == blend([("g200", 1)])
}

test "a tighter tolerance spreads the gap over more oxides" {
  found = fit(leach_4321(), shelf(["g200", "kaolin", "silica", "whiting"]), 0.15, :dry)
  expect found.is_close(leach_4321(), 0.15, :dry)
}

// Wollastonite loses nothing in the kiln, so it gives too much of both oxides unless it's padded.
test "a batch isn't padded with a colorant to make it close" {
  original = blend([("silica", 390), ("wollastonite", 250), ("whiting", 360)])
  padded = blend([("silica", 180), ("wollastonite", 760), ("cobalt", 60)])
  expect closeness.compare(original, padded, :dry).all(shares => shares.meets(6))
  found = fit(original, shelf(["cobalt", "silica", "wollastonite"]), 6, :dry)
  expect found.blend is some(nearest) and nearest.all(each => each.material.code != "cobalt")
}

test "dolomite isn't used for magnesia in a glaze with no lime, though that would be close" {
  original = blend([("silica", 800), ("alumina", 175), ("talc", 25)])
  by_hand = blend([("silica", 813), ("alumina", 172), ("dolomite", 15)])
  expect closeness.is_close(original, by_hand, 0.5, :dry)
  found = fit(original, shelf(["alumina", "dolomite", "silica"]), 0.5, :dry)
  expect not found.is_close(original, 0.5, :dry) and not found.was_cut_short
}

fn Fit.is_close(self, original: [Ingredient], tolerance: Percent, basis: Basis) -> Bool {
  @blend is some(found) and closeness.is_close(original, found, tolerance, basis)
}

// Whether the powder has a hazardous oxide that's under 0.5% of the original.
fn brings_new_hazard(powder: Material, original: [Ingredient]) -> Bool {
  any oxide, formula in chemistry.formulas {
    samples.hazardous.has(formula)
      and powder.shares[oxide] > 0
      and chemistry.total(original, oxide) < 50 * weight(original)
  }
}

// Tries every blend of three materials.
fn has_close_blend(
  original: [Ingredient],
  materials: [Material],
  tolerance: Percent,
  basis: Basis,
  size: BatchGrams?,
) -> Bool {
  batch = size else weight(original)
  barred = materials.filter(each => brings_new_hazard(each, original))
  for a in 0..=batch {
    for b in 0..=batch - a {
      weights = [a, b, batch - a - b]
      tried = List.filled_by(3, at => Ingredient { material: materials[at], grams: weights[at] })
      is_allowed = tried.all(each => each.grams == 0 or not barred.has(each.material))
      if is_allowed and closeness.is_close(original, tried, tolerance, basis) { return true }
    }
  }

  false
}

// Fits three materials to 300 drawn recipes, each at a tolerance below `widest`, and compares that
// with trying every blend. A substitute has up to 20 g. So does its recipe, unless `is_sized`.
fn compare_with_every_blend(
  seed: u64,
  basis: Basis,
  widest: Percent,
  has_margins: Bool = false,
  is_sized: Bool = false,
) {
  var rng = random.new(seed), close_count = 0
  for _ in 0..300 {
    materials = samples.random_catalog(edit rng, 6, oxides: 3, has_margins)
    most_posted = if is_sized { [10, 2_000, 1_000_000][rng.below(3)] } else { 20 }
    original = samples.random_blend(edit rng, materials[3..], 1 + rng.below(most_posted))
    tolerance = Hundredths.units(rng.below(widest.units))
    size: BatchGrams? = if is_sized { 1 + rng.below(20) } else { none }

    exists = has_close_blend(original, materials[..3], tolerance, basis, size)
    found = fit(original, materials[..3], tolerance, basis, size)
    expect found.is_close(original, tolerance, basis) == exists and not found.was_cut_short
    if found.blend is some(mixed) { expect weight(mixed) == (size else weight(original)) }
    if exists { close_count += 1 }
  }

  expect 50 < close_count < 250
}

test "a small batch is close just when trying every blend finds one" {
  compare_with_every_blend(seed: 1, each(Basis.all), widest: 15)
}

test "a small batch keeps its margins just when trying every blend finds one that does" {
  compare_with_every_blend(seed: 6, each(Basis.all), widest: 40, has_margins: true)
}

test "a recipe of any weight is close at a small size just when trying every blend finds one" {
  (has_margins, basis) = (each(false, true), each(Basis.all))
  compare_with_every_blend(seed: 7, basis, widest: 30, has_margins, is_sized: true)
}

// Half and half is within 0.00003 g of each oxide in 100 g.
test "a size at which whole grams just miss is ruled out, and not given up on" {
  original = blend([("silica", 499_001), ("whiting", 499_001), ("wollastonite", 1)])
  found = fit(original, shelf(["silica", "whiting"]), 0, :dry, size: 100)
  expect not found.is_close(original, 0, :dry) and not found.was_cut_short
}

test "each gum is rounded by itself, halves up, and has to leave some room" {
  basis = each(Basis.all)
  (gum, starch) = (samples.made_of("gum", `{}`), samples.made_of("starch", `{"Na2O":0}`))
  owned = [gum, material("silica"), starch]
  original = blend([("custer", 20)])
    + [Ingredient { material: gum, grams: 30 }, Ingredient { material: starch, grams: 50 }]

  cases: List<(BatchGrams, Text)> = [
    (1, ""),
    (2, ""),
    (3, ""),
    (4, "gum 1, silica 1, starch 2"),
    (5, ""),
    (15, "gum 5, silica 2, starch 8"),
    (1_000_000, "gum 300000, silica 200000, starch 500000"),
  ]

  for (size, expected) in cases {
    found = fit(original, owned, 1, basis, size)
    shown =
      found.blend.map(mixed => mixed.map(each => "{each.material.code} {each.grams}").join(", "))
    expect (shown else "") == expected and found.has_no_room == (shown is none)
  }
}

test "a blend that's known to exist is found, at any batch size and tolerance" {
  basis = each(Basis.all)
  batch = each(100, 1_000, 1_000_000)
  tolerance = Hundredths.units(each(0, 5, 100))
  var rng = random.new(2)
  for _ in 0..20 {
    materials = samples.random_materials(edit rng, 20, oxides: 14)
    original = samples.random_blend(edit rng, materials[..6], batch)
    renamed = materials.reversed().map(each => Material { ..each, code: "other-{each.code}" })
    expect fit(original, renamed, tolerance, basis).is_close(original, tolerance, basis)
  }
}

// Each tolerance is the least that some blend of the shelf is known to meet.
test "a close blend of quite different materials is found" {
  basis = each(Basis.all)
  batch = each(100, 1_000, 1_000_000)
  var rng = random.new(3)
  for _ in 0..30 {
    materials = samples.random_materials(edit rng, 30, oxides: 8)
    original = samples.random_blend(edit rng, materials[..6], batch)
    nearest =
      fit(original, materials[6..20], 100, basis).blend else panic("the materials are useful")
    gaps = closeness.compare(original, nearest, basis).map(shares => shares.gap())
    tolerance = gaps.max() else panic("there are oxides")
    expect fit(original, materials[6..], tolerance, basis).is_close(original, tolerance, basis)
  }
}

// With many more materials than oxides, countless blends tie, and few of them are in whole grams.
test "a search that misses a perfect blend on a rich shelf says so" {
  basis = each(Basis.all)
  var rng = random.new(2), missed = 0
  for _ in 0..50 {
    materials = samples.random_materials(edit rng, 40, oxides: 14)
    original = samples.random_blend(edit rng, materials[..6], 1_000_000)
    renamed = materials.reversed().map(each => Material { ..each, code: "other-{each.code}" })
    expect fit(original, renamed, 0.01, basis).is_close(original, 0.01, basis)

    perfect = fit(original, renamed, 0, basis)
    expect perfect.is_close(original, 0, basis) != perfect.was_cut_short
    if perfect.was_cut_short { missed += 1 }
  }

  expect missed > 0
}

test "a close blend is found among many materials that are nearly alike" {
  original = blend([("ball-clay", 420), ("frit-3124", 420), ("g200", 250), ("dolomite", 240)])
  owned = shelf([
    "ball-clay", "bentonite", "frit-3110", "frit-3124", "frit-3134", "g200", "kaolin", "magnesite",
    "minspar", "silica", "talc", "wollastonite",
  ])

  expect fit(original, owned, 0.5, :dry).is_close(original, 0.5, :dry)
}

// A lot of one of the real minerals, with up to a twentieth less of each oxide.
fn draw_lot(edit rng: random.Rng, code: Str) -> Material {
  minerals = samples.analyses + samples.more_analyses
  var lot = Material { ..material(minerals[rng.below(minerals.size)].0), code }
  for edit share in lot.shares { share -= u16(rng.below(Int(share) / 20 + 1)) }
  lot
}

// This is the hard kind of shelf, and a tight tolerance makes it harder. It has the recipe's own
// lots under other codes, so there's always a close blend.
test "among lots that are nearly alike, 7 searches in 8 find a close blend, and the rest say so" {
  set_time_limit(120s)
  basis = each(Basis.all)
  var rng = random.new(5), missed = 0
  for _ in 0..200 {
    lots = List.filled_by(30, number => draw_lot(edit rng, "lot-{number}"))
    original = samples.random_blend(edit rng, lots[..5], batch: [100, 1_000][rng.below(2)])
    renamed = lots.reversed().map(each => Material { ..each, code: "other-{each.code}" })

    found = fit(original, renamed, 0.05, basis)
    expect found.is_close(original, 0.05, basis) != found.was_cut_short
    if found.was_cut_short { missed += 1 }
  }

  expect missed <= 25
}

// A batch of fluff is only 11 g short of lime, but that's over half of the 20 g that it leaves.
test "as fired, a blend that mostly burns off isn't taken for the nearest" {
  materials = [samples.made_of("fluff", `{"SiO2":2}`), material("wollastonite")]
  expect fit(blend([("silica", 300), ("whiting", 700)]), materials, 0.5, :fired).blend
    == blend([("wollastonite", 1_000)])
}

// Every material has 0%, 1% or 2% of every oxide, so all 15 margins are hard to keep.
test "the search doesn't give up where many margins bind at once" {
  set_time_limit(120s)
  (basis, grams) = (each(Basis.all), each(20, 20_000))
  var rng = random.new(1), close_count = 0
  for _ in 0..20 {
    var materials = samples.random_materials(edit rng, 70, oxides: 1)
    for edit drawn in materials {
      for edit share in drawn.shares { share = u16(100 * rng.below(3)) }
    }

    original = materials[20..].map(drawn => Ingredient { material: drawn, grams })
    found = fit(original, materials[..20], 1, basis)
    expect not found.was_cut_short
    if found.is_close(original, 1, basis) { close_count += 1 }
  }

  expect close_count >= 5
}
