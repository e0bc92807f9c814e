// Keeps iron stains out of recipes whose only iron is a trace in their clay. Iron has no margin, so
// nothing else stops a fit from using one as filler, and tinting a clear glaze.
import ./chemistry { formulas, Ingredient, Material, Percent, supplied, total }

// The places of Fe2O3 and FeO in `formulas`.
pub const ferric: Int = formulas.find("Fe2O3") else panic("it's a known oxide")
pub const ferrous: Int = formulas.find("FeO") else panic("it's a known oxide")

// Less than this in the dry batch is a trace.
const min_percent: Percent = 0.5

// Whether iron is more than half of the material's oxides.
pub fn is_stain(material: Material) -> Bool {
  2 * (Int(material.shares[ferric]) + Int(material.shares[ferrous])) > material.fired_share()
}

// Whether the original uses an iron stain, or has more than a trace of iron.
pub fn admits_stains(original: [Ingredient]) -> Bool {
  claim result == calls_for_iron(original)

  enough = min_percent.units * chemistry.weight(original)
  total(original, ferric) + total(original, ferrous) >= enough
    or original.any(each => is_stain(each.material))
}

spec fn calls_for_iron(original: [Ingredient]) -> Bool {
  (any each in original { is_stain(each.material) })
    or supplied(original, ferric) + supplied(original, ferrous)
      >= 50 * original.sum(each => Int(each.grams))
}

pub spec fn is_allowed(material: Material, original: [Ingredient]) -> Bool {
  calls_for_iron(original) or not is_stain(material)
}
