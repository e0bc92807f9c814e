// The oxides that can poison someone who eats from a pot.
import ./chemistry { formulas, Material, oxide_count }

const hazardous_formulas: List<Text> = ["PbO", "BaO", "CdO", "BeO", "As2O3", "Sb2O3", "U3O8"]

pub const hazardous_oxides: List<Int> =
  hazardous_formulas.map(formula => formulas.find(formula) else panic("it's a known oxide"))

// The hazardous oxides that the material has any of.
pub fn carried_by(material: Material) -> List<Int> {
  claim result.is_empty() == carries_none(material)

  prove every oxide: Int {
    hazardous_oxides.has(oxide) == (0 <= oxide < oxide_count and is_hazardous(oxide))
  }

  hazardous_oxides.filter(oxide => material.shares[oxide] > 0)
}

pub spec fn carries_none(material: Material) -> Bool {
  every oxide in 0..oxide_count {
    if is_hazardous(oxide) { material.shares[oxide] == 0 }
  }
}

// This has its own list, so that one slip can't change both the claims and the code.
pub spec fn is_hazardous(oxide: Int) -> Bool {
  require 0 <= oxide < oxide_count

  formulas[oxide] is "PbO" | "BaO" | "CdO" | "BeO" | "As2O3" | "Sb2O3" | "U3O8"
}
