// What a fitted blend has to be, in the terms that claims use. The code calls none of this, so that
// one slip can't change both.
import ./chemistry { BatchGrams, formulas, Ingredient, Material, oxide_count, supplied }
import ./hazards { is_hazardous }

pub spec fn batch_for(original: [Ingredient], size: BatchGrams?) -> Int {
  if size is some(grams) { grams } else { original.sum(each => Int(each.grams)) }
}

// The blend uses only these materials, and weighs just this much.
pub spec fn is_made_of(blend: [Ingredient], materials: [Material], total_grams: Int) -> Bool {
  blend.sum(each => Int(each.grams)) == total_grams
    and every each in blend { materials.has(each.material) }
}

pub spec fn has_minerals(blend: [Ingredient]) -> Bool {
  any each in blend { each.grams > 0 and each.material.has_oxides() }
}

// The blend's gum, or whatever else has no oxides, is just the original's that's among these
// materials, in the same proportions of the batch.
pub spec fn keeps_gum(
  blend: [Ingredient],
  materials: [Material],
  original: [Ingredient],
  batch: Int,
) -> Bool {
  is_permutation(
    by_code(blend.filter(each => not each.material.has_oxides())),
    gum_due(materials, original, batch),
  )
}

pub spec fn by_code(blend: [Ingredient]) -> List<(Text, Int)> {
  blend.map(each => (each.material.code, Int(each.grams)))
}

pub spec fn gum_due(
  materials: [Material],
  original: [Ingredient],
  batch: Int,
) -> List<(Text, Int)> {
  owned = original.filter(each => not each.material.has_oxides() and materials.has(each.material))
  rescaled(by_code(owned), batch, original.sum(each => Int(each.grams)))
}

// Takes weights from a batch of `posted` grams to one of `batch`, and leaves out any that come
// to 0.
pub spec fn rescaled(weights: [(Text, Int)], batch: Int, posted: Int) -> List<(Text, Int)> {
  weights.map(each => (each.0, in_proportion(each.1, batch, posted))).filter(each => each.1 > 0)
}

// `grams` times `batch` over `posted`, to the nearest gram, halves up.
pub spec fn in_proportion(grams: Int, batch: Int, posted: Int) -> Int {
  if posted > 0 { (2 * grams * batch + posted) / (2 * posted) } else { 0 }
}

// The original doesn't use the material, but does use one of these that has the same makeup.
pub spec fn is_needless(material: Material, materials: [Material], original: [Ingredient]) -> Bool {
  (every each in original { each.material.code != material.code }) and any each in original {
    materials.has(each.material) and each.material.shares == material.shares
  }
}

// Neither rule below keeps the material out of a substitute, or from being the purchase.
pub spec fn is_allowed(material: Material, original: [Ingredient]) -> Bool {
  keeps_hazard_rule(material, original) and keeps_iron_rule(material, original)
}

// The original uses the material, or has at least 0.5% of each hazardous oxide that it carries.
pub spec fn keeps_hazard_rule(material: Material, original: [Ingredient]) -> Bool {
  (any each in original { each.material.code == material.code }) or every oxide in 0..oxide_count {
    if is_barred(oxide, original) { material.shares[oxide] == 0 }
  }
}

pub spec fn are_barred(oxides: [Int], original: [Ingredient]) -> Bool {
  every oxide: Int {
    oxides.has(oxide) == (0 <= oxide < oxide_count and is_barred(oxide, original))
  }
}

spec fn is_barred(oxide: Int, original: [Ingredient]) -> Bool {
  require 0 <= oxide < oxide_count

  is_hazardous(oxide) and supplied(original, oxide) < 50 * original.sum(each => Int(each.grams))
}

pub spec fn keeps_iron_rule(material: Material, original: [Ingredient]) -> Bool {
  calls_for_iron(original) or not is_iron_stain(material)
}

// The places of Fe2O3 and FeO in `formulas`. These are for claims, and offers.stet has its own.
pub const ferric: Int = formulas.find("Fe2O3") else panic("it's a known oxide")
pub const ferrous: Int = formulas.find("FeO") else panic("it's a known oxide")

pub spec fn calls_for_iron(original: [Ingredient]) -> Bool {
  (any each in original { is_iron_stain(each.material) })
    or supplied(original, ferric) + supplied(original, ferrous)
      >= 50 * original.sum(each => Int(each.grams))
}

pub spec fn is_iron_stain(material: Material) -> Bool {
  2 * (Int(material.shares[ferric]) + Int(material.shares[ferrous]))
    > material.shares.sum(share => Int(share))
}
