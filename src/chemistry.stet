// Oxides, and the materials that supply them.

// The oxides that an analysis may list. The list is closed, so that a typo such as "Si02" can't
// pass for another oxide. Analyses report fluorine beside the oxides, so it counts as one. Makeups
// are saved by formula, so the list can grow.
pub const formulas: List<Text> = [
  "SiO2", "Al2O3", "B2O3", "P2O5", "Li2O", "Na2O", "K2O", "BeO", "MgO", "CaO", "SrO", "BaO", "ZnO",
  "PbO", "Bi2O3", "TiO2", "ZrO2", "SnO2", "Sb2O3", "As2O3", "CeO2", "Fe2O3", "FeO", "MnO", "MnO2",
  "CoO", "CuO", "Cu2O", "Cr2O3", "NiO", "V2O5", "CdO", "MoO3", "WO3", "Ag2O", "Y2O3", "La2O3",
  "Pr2O3", "Nd2O3", "Ho2O3", "Er2O3", "U3O8", "SO3", "F",
]

pub type Formula = Text where formulas.has(it), "isn't a known oxide"

pub type Hundredths = Decimal(2)
pub type Percent = Hundredths where 0 <= it <= 100

// The supplier's name for a material in paths and recipes, such as "custer-feldspar".
pub type Code = Text where is_code(it), "must be 1 to 40 lower-case letters, digits or hyphens"

fn is_code(text: Str) -> Bool {
  1 <= text.size <= 40 and text.bytes.all(byte => byte is 'a'..='z' | '0'..='9' | '-')
}

// Each oxide's share of a material's dry weight. Whatever is left of 100% burns off in the kiln.
pub type Makeup = Map<Formula, Percent>

pub fn is_possible(makeup: Makeup) -> Bool { makeup.values().sum(share => share.units) <= 10_000 }
