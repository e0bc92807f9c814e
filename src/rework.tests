import random
import ./chemistry { Hundredths }
import ./samples { blend, leach_4321, made_of, material }

fn shelf_of(codes: [Str], tolerance: Percent = 1) -> Shelf {
  Shelf { materials: codes.map(code => material(code)), tolerance, basis: :dry }
}

test "a recipe whose materials are all on the shelf needs no substitute" {
  reworked = from_shelf(leach_4321(), shelf_of(["custer", "g200", "kaolin", "silica", "whiting"]))
  expect reworked.standing is :exact and reworked.substitute is none
}

test "the reader's tolerance decides what's close" {
  codes = ["g200", "kaolin", "silica", "whiting"]
  expect from_shelf(leach_4321(), shelf_of(codes, 0.5)).standing is :close

  strict = from_shelf(leach_4321(), shelf_of(codes, 0.01))
  expect strict.standing is :out_of_reach and strict.substitute is not none
}

test "the same chemistry from another material is still a substitute" {
  flint = Material { ..material("silica"), code: "flint" }
  reworked =
    from_shelf(blend([("silica", 100)]), Shelf { materials: [flint], tolerance: 0, basis: :dry })
  expect reworked.standing is :close
}

test "an empty shelf makes nothing, whatever the tolerance" {
  reworked = from_shelf(leach_4321(), shelf_of([], 100))
  expect reworked.standing is :out_of_reach and reworked.substitute is none
}

fn shop(original: [Ingredient], codes: [Str]) -> Rework {
  catalog = samples.analyses.map(((code, _)) => material(code))
  with_shopping(original, shelf_of(codes), catalog.filter(each => not codes.has(each.code)))
}

test "the one material that's missing is the one to buy, though another would do" {
  original = blend([("g200", 400), ("silica", 300), ("whiting", 200), ("kaolin", 100)])
  expect shop(original, ["kaolin", "silica", "whiting"]).purchase
    == Purchase { material: material("g200"), would_be: :exact }
}

test "one purchase can stand in for two materials, and needn't be in the recipe" {
  original = blend([("frit-3134", 500), ("custer", 250), ("kaolin", 150), ("silica", 100)])
  expect shop(original, ["kaolin", "silica"]).standing is :out_of_reach

  lenient = with_shopping(
    original,
    shelf_of(["kaolin", "silica"], 2),
    ["custer", "frit-3124", "frit-3134"].map(code => material(code)),
  )
  expect lenient.purchase == Purchase { material: material("frit-3124"), would_be: :close }
}

test "a missing material with no oxides can be bought too" {
  gum = Material("gum", "CMC gum", Map())
  original = blend([("silica", 90)]) + [Ingredient { material: gum, grams: 10 }]
  expect with_shopping(original, shelf_of(["silica"]), [gum]).standing is :one_purchase
}

// Beside 200 g of gum, the grit is too weak, and a weaker sand would be no help. With no gum, the
// grit is too strong, and the sand is just what it needs.
test "gum that would spoil a blend doesn't rule out another purchase" {
  (grit, sand) = (made_of("grit", `{"SiO2":90}`), made_of("sand", `{"SiO2":70}`))
  gum = made_of("gum", `{}`)
  original = blend([("silica", 800)]) + [Ingredient { material: gum, grams: 200 }]
  reworked =
    with_shopping(original, Shelf { materials: [grit], tolerance: 1, basis: :dry }, [gum, sand])
  expect reworked.purchase == Purchase { material: sand, would_be: :close }
}

// Shops for 300 cases, and compares that with trying each material. `draw` returns a recipe, a
// shelf and the materials that are for sale.
fn compare_with_each_purchase(
  seed: u64,
  draw: fn(edit random.Rng) -> (Blend, Shelf, List<Material>),
) {
  var rng = random.new(seed), purchases = 0, hopeless = 0
  for _ in 0..300 {
    (original, shelf, for_sale) = draw(edit rng)
    reworked = with_shopping(original, shelf, for_sale)
    expect (reworked.standing is :exact) == original.all(each => not for_sale.has(each.material))
    if reworked.standing is :exact | :close { continue }

    exists =
      for_sale.any(each => from_shelf(original, shelf.plus(each)).standing is not :out_of_reach)
    expect (reworked.standing is :one_purchase) == exists and not reworked.was_cut_short
    if exists { purchases += 1 } else { hopeless += 1 }
  }

  expect purchases > 30 and hopeless > 30
}

test "a purchase is found just when trying each material finds one" {
  (has_margins, basis) = (each(false, true), each(Basis.all))
  compare_with_each_purchase(seed: 4, rng => {
    catalog = samples.random_catalog(edit rng, 30, oxides: 6, has_margins)
    original = samples.random_blend(edit rng, catalog[26..], 1_000)
    shelf = Shelf {
      materials: copy catalog[..rng.below(8)],
      tolerance: Hundredths.units(50 + rng.below(400)),
      basis,
    }

    (original, shelf, copy catalog[shelf.materials.size..])
  })
}

test "at any size, a purchase for a recipe with gum is found just when trying each finds one" {
  basis = each(Basis.all)
  compare_with_each_purchase(seed: 8, rng => {
    var catalog = samples.random_materials(edit rng, 8, oxides: 3) + [made_of("gum", `{}`)]
    original = samples.random_blend(edit rng, catalog[6..].reversed(), 1_077)
    rng.shuffle(edit catalog)
    shelf = Shelf {
      materials: catalog[..rng.below(6)].sorted_by(each => each.code[..]),
      tolerance: Hundredths.units(rng.below(300)),
      basis,
      size: 1 + rng.below([10, 100, 5_000][rng.below(3)]),
    }

    (original, shelf, copy catalog[shelf.materials.size..])
  })
}

// Where the gum rounds up, as to 3 g in 260, no blend has enough silica.
test "the one material that's missing is suggested, though no blend of this size could be close" {
  (flint, gum) = (made_of("flint", `{"SiO2":100}`), made_of("gum", `{}`))
  original = blend([("silica", 690), ("whiting", 300)]) + [Ingredient { material: gum, grams: 10 }]
  (missing, owned) = each(("silica", "whiting"), ("whiting", "silica"))
  for size in 1..=300 {
    shelf = Shelf { materials: [flint, gum, material(owned)], tolerance: 0, basis: :dry, size }
    reworked = with_shopping(original, shelf, [material(missing)])
    if missing == "silica" and size % 100 == 0 {
      expect reworked.standing is :close  // Every weight is whole, so flint will do.
    } else {
      expect reworked.purchase == Purchase { material: material(missing), would_be: :exact }
    }
  }
}

test "a search for a purchase that runs out of work says so" {
  original = blend([("frit-3134", 500), ("custer", 250), ("kaolin", 150), ("silica", 100)])
  shelf = shelf_of(["kaolin", "silica"], 2)
  for_sale = ["custer", "frit-3124", "frit-3134"].map(code => material(code))
  finished = with_shopping(original, shelf, for_sale)
  expect finished.standing is :one_purchase and not finished.was_cut_short

  var stops = 0
  for max_steps in 0..=finished.steps by 1_000 {
    hurried = with_shopping(original, shelf, for_sale, max_steps)
    expect hurried.substitute == finished.substitute
    expect hurried.purchase == if hurried.was_cut_short { none } else { finished.purchase }
    if hurried.was_cut_short { stops += 1 }
  }

  expect 0 < stops < finished.steps / 1_000
}

test "a search for a purchase says so if it gave up on one of the materials" {
  original = blend(samples.hard_recipe.map(((code, grams)) => (code[..], grams)))
  shelf =
    shelf_of(samples.hard_shelf.filter(code => code != "magnesite").map(code => code[..]), 0.5)
  expect not from_shelf(original, shelf).was_cut_short

  reworked = with_shopping(original, shelf, [material("magnesite")])
  expect reworked.standing is :out_of_reach and reworked.was_cut_short
}
