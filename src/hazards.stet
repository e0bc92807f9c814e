// The oxides that can poison someone who eats from a pot.
import ./chemistry { formulas, oxide_count }

pub spec fn is_hazardous(oxide: Int) -> Bool {
  require 0 <= oxide < oxide_count

  formulas[oxide] is "PbO" | "BaO" | "CdO" | "BeO" | "As2O3" | "Sb2O3" | "U3O8"
}
