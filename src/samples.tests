// Materials and recipes for the tests. The analyses are typical of the real materials.
import json
import random
import ./chemistry { Blend, Grams, Ingredient, Makeup, Material }
import ./state { Line, Recipe }

// In the order of their codes, as the store keeps them.
pub const analyses: List<(Text, Text)> = [
  ("alumina", `{"Al2O3":65.4}`),
  ("ball-clay", `{"SiO2":55.2,"Al2O3":27.9,"K2O":1,"Na2O":0.3,"MgO":0.4,"Fe2O3":1.1,"TiO2":1.2}`),
  ("cobalt", `{"CoO":63}`),
  ("custer", `{"SiO2":68.5,"Al2O3":17,"K2O":10,"Na2O":3,"CaO":0.3,"Fe2O3":0.15}`),
  ("dolomite", `{"CaO":30.4,"MgO":21.9}`),
  ("frit-3124", `{"SiO2":55.3,"Al2O3":9.9,"B2O3":13.7,"CaO":14.1,"Na2O":6.3,"K2O":0.7}`),
  ("frit-3134", `{"SiO2":46.5,"B2O3":23.1,"CaO":20.1,"Na2O":10.3}`),
  ("g200", `{"SiO2":66.3,"Al2O3":18.5,"K2O":10.75,"Na2O":3.04,"CaO":0.81,"Fe2O3":0.08}`),
  ("kaolin", `{"SiO2":45.7,"Al2O3":37.4,"K2O":0.33,"CaO":0.18,"Fe2O3":0.79,"TiO2":0.37}`),
  ("silica", `{"SiO2":100}`),
  ("whiting", `{"CaO":56.1}`),
  ("wollastonite", `{"SiO2":51.7,"CaO":48.3}`),
]

pub const more_analyses: List<(Text, Text)> = [
  ("bentonite", `{"SiO2":59,"Al2O3":20,"Na2O":3,"MgO":2,"CaO":1,"K2O":1,"Fe2O3":3.5}`),
  ("frit-3110", `{"SiO2":69.8,"Al2O3":3.7,"B2O3":2.6,"CaO":6.3,"Na2O":15.3,"K2O":2.3}`),
  ("magnesite", `{"MgO":47.8}`),
  ("minspar", `{"SiO2":68.8,"Al2O3":18.2,"K2O":4.1,"Na2O":6.5,"CaO":1.5,"Fe2O3":0.07}`),
  ("talc", `{"SiO2":63.4,"MgO":31.9}`),
]

// At 0.5 points, this shelf has a close blend for this recipe, but the search gives up first.
pub const hard_recipe: List<(Text, Grams)> = [
  ("minspar", 170),
  ("ball-clay", 110),
  ("dolomite", 240),
  ("frit-3124", 310),
]

pub const hard_shelf: List<Text> = [
  "alumina", "ball-clay", "bentonite", "cobalt", "custer", "frit-3110", "frit-3124", "frit-3134",
  "magnesite", "minspar", "silica", "wollastonite",
]

pub const hazardous: List<Text> = ["PbO", "BaO", "CdO", "BeO", "As2O3", "Sb2O3", "U3O8"]
pub const colorants: List<Text> = ["CoO", "Cr2O3", "CuO", "Cu2O", "MnO", "MnO2", "NiO", "V2O5"]

pub fn material(code: Str) -> Material {
  known = analyses + more_analyses
  (_, oxides) = known.first_where(each => each.0 == code) else panic("no such sample")
  made_of(code, oxides)
}

pub fn made_of(code: Str, oxides: Str) -> Material {
  Material(code, code, json.try_decode<Makeup>(oxides) else panic("a sample is a makeup"))
}

pub fn blend(lines: [(Str, Grams)]) -> Blend {
  lines.map(((code, grams)) => Ingredient { material: material(code), grams })
}

pub fn leach_4321() -> Blend {
  blend([("custer", 400), ("silica", 300), ("whiting", 200), ("kaolin", 100)])
}

pub fn recipe(lines: [Line], author: Str = "ann") -> Recipe {
  Recipe {
    author_id: author,
    author_name: author,
    posted_at: Moment.epoch(),
    name: "Glaze",
    notes: "",
    lines: copy lines,
  }
}

// Each has some of the first few oxides that aren't hazardous, so any may stand in for any other.
// Its shares are very unequal, and it loses up to 20% in the kiln.
pub fn random_materials(edit rng: random.Rng, count: Size, oxides: Size) -> List<Material> {
  harmless = List
    .filled_by(chemistry.oxide_count, oxide => Int(oxide))
    .filter(oxide => not hazardous.has(chemistry.formulas[oxide]))
  List.filled_by(count, number => {
    parts = List.filled_by(oxides, _ => 1 + rng.below(10).pow(3))
    fired = 8_000 + rng.below(2_001)
    var shares = [u16(0); chemistry.oxide_count]
    for at, part in parts { shares[harmless[at]] = u16(fired * part / parts.sum()) }
    Material { code: "m{number.zero_pad(4)}", name: "Powder", shares }
  })
}

// The same, but if `has_margins`, the first oxide is a colorant and the second is lead.
pub fn random_catalog(
  edit rng: random.Rng,
  count: Size,
  oxides: Size,
  has_margins: Bool,
) -> List<Material> {
  var materials = random_materials(edit rng, count, oxides)
  if not has_margins { return materials }
  for edit each in materials {
    for at, formula in ["CuO", "PbO"] {
      each.shares.swap(at, chemistry.formulas.find(formula) else panic("it's a known oxide"))
    }
  }

  materials
}

pub fn random_blend(edit rng: random.Rng, materials: [Material], batch: Grams) -> Blend {
  var mixed = Blend(), left = batch
  for at, each in materials {
    grams = if at == materials.size - 1 { left } else { rng.below(left / 2 + 1) }
    if grams > 0 { mixed.push(Ingredient { material: each, grams }) }
    left -= grams
  }

  mixed
}
