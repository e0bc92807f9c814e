// Keeps oxides that can poison someone who eats from a pot out of recipes that don't call for them.
import ./chemistry { formulas, Ingredient, Material, oxide_count, Percent }

const hazardous_formulas: List<Text> = ["PbO", "BaO", "CdO", "BeO", "As2O3", "Sb2O3", "U3O8"]

pub const hazardous_oxides: List<Int> =
  hazardous_formulas.map(formula => formulas.find(formula) else panic("it's a known oxide"))

// The hazardous oxides that the material has any of.
pub fn carried_by(material: Material) -> List<Int> {
  claim result.is_empty() == carries_none(material)

  prove every oxide: Int {
    hazardous_oxides.has(oxide) == (0 <= oxide < oxide_count and is_hazardous(oxide))
  }

  hazardous_oxides.filter(oxide => material.shares[oxide] > 0)
}

pub spec fn carries_none(material: Material) -> Bool {
  every oxide in 0..oxide_count {
    if is_hazardous(oxide) { material.shares[oxide] == 0 }
  }
}

// Less than this in the dry batch is a trace, which lets in no other source of the oxide.
const min_percent: Percent = 0.5

// The hazardous oxides of which the original has at most a trace.
pub fn barred_oxides(original: [Ingredient]) -> List<Int> {
  claim are_barred(result, original)

  prove every oxide: Int {
    hazardous_oxides.has(oxide) == (0 <= oxide < oxide_count and is_hazardous(oxide))
  }

  enough = min_percent.units * chemistry.weight(original)
  hazardous_oxides.filter(oxide => chemistry.total(original, oxide) < enough)
}

// Whether the material may go into a substitute. `barred` is the original's `barred_oxides`.
pub fn allows(material: Material, original: [Ingredient], barred: [Int]) -> Bool {
  claim if are_barred(barred, original) { result == is_allowed(material, original) }

  barred.all(oxide => material.shares[oxide] == 0) or material.is_in(original)
}

// The original uses the material, or has at least 0.5% of each hazardous oxide that it carries.
// These specs have their own list and threshold, so that one slip can't change both them and the
// code.
pub spec fn is_allowed(material: Material, original: [Ingredient]) -> Bool {
  (any each in original { each.material.code == material.code }) or every oxide in 0..oxide_count {
    if is_barred(oxide, original) { material.shares[oxide] == 0 }
  }
}

pub spec fn are_barred(oxides: [Int], original: [Ingredient]) -> Bool {
  every oxide: Int {
    oxides.has(oxide) == (0 <= oxide < oxide_count and is_barred(oxide, original))
  }
}

spec fn is_barred(oxide: Int, original: [Ingredient]) -> Bool {
  require 0 <= oxide < oxide_count

  is_hazardous(oxide)
    and chemistry.supplied(original, oxide) < 50 * original.sum(each => Int(each.grams))
}

pub spec fn is_hazardous(oxide: Int) -> Bool {
  require 0 <= oxide < oxide_count

  formulas[oxide] is "PbO" | "BaO" | "CdO" | "BeO" | "As2O3" | "Sb2O3" | "U3O8"
}
