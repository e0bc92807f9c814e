// Decides which materials may be offered for a recipe, in a substitute or as a purchase.
import ./chemistry { formulas, Ingredient, Material, oxide_count, Percent, total }
import ./fit_specs
import ./hazards { hazardous_oxides }

// What the rules need to know of one recipe. It's worked out once, to screen many materials.
pub type Screen {
  pub readonly original: [Ingredient],
  oxides: List<Int>,
  barred_oxides: List<Int>,
  calls_for_iron: Bool,
}
  claim fit_specs.are_barred(@barred_oxides, @original)
  claim @calls_for_iron == fit_specs.calls_for_iron(@original)

pub fn Screen.new(original: [Ingredient]) -> Screen {
  claim identical(result.original, original)

  Screen {
    original,
    oxides: chemistry.oxides_in(original),
    barred_oxides: barred_oxides(original),
    calls_for_iron: calls_for_iron(original),
  }
}

// Both a fit and the search for a purchase ask this, so a new rule only has to be added here.
pub fn Screen.may_offer(self, material: Material) -> Bool {
  claim result == (@is_useful(material) and fit_specs.is_allowed(material, @original))

  @is_useful(material) and @keeps_hazard_rule(material) and @keeps_iron_rule(material)
}

// About what it takes to copy a material and screen it.
pub fn steps_per_material(original: [Ingredient]) -> Int { 200 + 10 * original.size }

// Whether the original uses the material, or its oxides are most of what the material supplies.
// Another might bring a blend within the tolerance, but a clear glaze that's padded with cobalt is
// blue, whatever the tolerance says. NOTES.md has what this rule costs.
fn Screen.is_useful(self, material: Material) -> Bool {
  wanted = @oxides.sum(oxide => Int(material.shares[oxide]))
  2 * wanted > material.fired_share() or material.is_in(@original)
}

// Less than this in the dry batch is a trace, which lets in no other source of the oxide.
const min_percent: Percent = 0.5

// An oxide that can poison someone stays out of a recipe that doesn't call for it.
fn Screen.keeps_hazard_rule(self, material: Material) -> Bool {
  claim result == fit_specs.keeps_hazard_rule(material, @original)

  @barred_oxides.all(oxide => material.shares[oxide] == 0) or material.is_in(@original)
}

// The hazardous oxides of which the original has at most a trace.
fn barred_oxides(original: [Ingredient]) -> List<Int> {
  claim fit_specs.are_barred(result, original)

  prove every oxide: Int {
    hazardous_oxides.has(oxide) == (0 <= oxide < oxide_count and hazards.is_hazardous(oxide))
  }

  enough = min_percent.units * chemistry.weight(original)
  hazardous_oxides.filter(oxide => total(original, oxide) < enough)
}

// An iron stain stays out of a recipe whose only iron is a trace in its clay. Iron has no margin,
// so nothing else stops a fit from using one as filler, and tinting a clear glaze.
fn Screen.keeps_iron_rule(self, material: Material) -> Bool {
  claim result == fit_specs.keeps_iron_rule(material, @original)

  @calls_for_iron or not is_iron_stain(material)
}

// The places of Fe2O3 and FeO in `formulas`.
const ferric: Int = formulas.find("Fe2O3") else panic("it's a known oxide")
const ferrous: Int = formulas.find("FeO") else panic("it's a known oxide")

// Whether the original uses an iron stain, or has more than a trace of iron.
fn calls_for_iron(original: [Ingredient]) -> Bool {
  claim result == fit_specs.calls_for_iron(original)

  enough = min_percent.units * chemistry.weight(original)
  total(original, ferric) + total(original, ferrous) >= enough
    or original.any(each => is_iron_stain(each.material))
}

// Whether iron is more than half of the material's oxides.
fn is_iron_stain(material: Material) -> Bool {
  claim result == fit_specs.is_iron_stain(material)

  2 * (Int(material.shares[ferric]) + Int(material.shares[ferrous])) > material.fired_share()
}
