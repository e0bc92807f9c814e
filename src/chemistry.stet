// Oxides, the materials that supply them, and how much of each a blend has. All of the arithmetic
// here is exact.

// The oxides that an analysis may list. The list is closed, so that a typo such as "Si02" can't
// pass for another oxide. Analyses report fluorine beside the oxides, so it counts as one. Makeups
// are saved by formula, so the list can grow.
pub const formulas: List<Text> = [
  "SiO2", "Al2O3", "B2O3", "P2O5", "Li2O", "Na2O", "K2O", "BeO", "MgO", "CaO", "SrO", "BaO", "ZnO",
  "PbO", "Bi2O3", "TiO2", "ZrO2", "SnO2", "Sb2O3", "As2O3", "CeO2", "Fe2O3", "FeO", "MnO", "MnO2",
  "CoO", "CuO", "Cu2O", "Cr2O3", "NiO", "V2O5", "CdO", "MoO3", "WO3", "Ag2O", "Y2O3", "La2O3",
  "Pr2O3", "Nd2O3", "Ho2O3", "Er2O3", "U3O8", "SO3", "F",
]

// Code that adds oxides up numbers them by their places in `formulas`.
pub const oxide_count = 44

proof fn formulas_differ(a: Int, b: Int) {
  require 0 <= a < oxide_count, 0 <= b < oxide_count
  claim formulas.size == oxide_count
  claim if formulas[a] == formulas[b] { a == b }
}

pub type Formula = Text where formulas.has(it), "isn't a known oxide"

pub type Hundredths = Decimal(2)
pub type Percent = Hundredths where 0 <= it <= 100

// The supplier's name for a material in paths and recipes, such as "custer-feldspar".
pub type Code = Text where is_code(it), "must be 1 to 40 lower-case letters, digits or hyphens"

fn is_code(text: Str) -> Bool {
  1 <= text.size <= 40 and text.bytes.all(byte => byte is 'a'..='z' | '0'..='9' | '-')
}

// Each oxide's share of a material's dry weight. Whatever is left of 100% burns off in the kiln.
pub type Makeup = Map<Formula, Percent>

pub fn is_possible(makeup: Makeup) -> Bool { makeup.values().sum(share => share.units) <= 10_000 }

// `shares` has each oxide's share in hundredths of a percent.
pub data Material { code: Text, name: Text, shares: [u16; oxide_count] }

pub fn Material.new(code: Str, name: Str, makeup: Makeup) -> Material {
  claim result.code == code and result.name == name
  claim every oxide in 0..oxide_count { Int(result.shares[oxide]) == share_in(makeup, oxide) }

  var shares = [u16(0); oxide_count]
  for formula, share in makeup {
    invariant every at in 0..oxide_count {
      Int(shares[at]) == if _rest.has(formulas[at]) { 0 } else { share_in(makeup, at) }
    }

    oxide = formulas.find(formula) else panic("a Formula is in the list")
    prove every at in 0..oxide_count {
      if formulas[at] == formula { at == oxide }
    } by {
      formulas_differ(at, oxide)
    }

    shares[oxide] = u16(share.units)
  }

  Material { code, name, shares }
}

pub spec fn share_in(makeup: Makeup, oxide: Int) -> Int {
  require 0 <= oxide < oxide_count

  makeup.get(formulas[oxide])?.units else 0
}

// How much of it is left after the kiln, in hundredths of a percent.
pub fn Material.fired_share(self) -> Int { @shares.sum(share => Int(share)) }

// A material with none, such as gum, leaves nothing in the glaze.
pub fn Material.has_oxides(self) -> Bool { @shares.any(share => share > 0) }

pub const max_batch_grams = 1_000_000
pub type Grams = Int where 0 <= it <= max_batch_grams
pub type BatchGrams = Int where 1 <= it <= max_batch_grams

pub data Ingredient { material: Material, grams: Grams }
pub type Blend = List<Ingredient>

pub fn Material.is_in(self, blend: [Ingredient]) -> Bool {
  blend.any(ingredient => ingredient.material.code == @code)
}

pub fn weight(blend: [Ingredient]) -> Int { blend.sum(ingredient => Int(ingredient.grams)) }

// How much of an oxide the blend has, in ten-thousandths of a gram.
pub fn total(blend: [Ingredient], oxide: Int) -> Int {
  require 0 <= oxide < oxide_count

  blend.sum(ingredient => ingredient.grams * Int(ingredient.material.shares[oxide]))
}

// How much all of the blend's oxides weigh, in ten-thousandths of a gram.
pub fn fired_weight(blend: [Ingredient]) -> Int {
  claim result == all_supplied(blend)

  proof adds_up_by_material(blend)
  blend.sum(ingredient => ingredient.grams * ingredient.material.fired_share())
}

// How much of the dry batch burns off, to the nearest hundredth of a percent.
pub fn loss(blend: [Ingredient]) -> Hundredths {
  Hundredths.units(10_000 * weight(blend) - fired_weight(blend)).div(weight(blend), :half_up)
}

// What an oxide's share is a share of: the dry batch, or what's left of it after the kiln.
pub type Basis = dry | fired

pub fn oxides_in(blend: [Ingredient]) -> List<Int> {
  List.filled_by(oxide_count, oxide => Int(oxide)).filter(oxide => total(blend, oxide) > 0)
}

// This shares no code with `total`, so that one slip can't change both.
pub spec fn supplied(blend: [Ingredient], oxide: Int) -> Int {
  require 0 <= oxide < oxide_count

  blend.sum(each => each.grams * Int(each.material.shares[oxide]))
}

pub spec fn all_supplied(blend: [Ingredient]) -> Int {
  range_list(0, oxide_count).sum(oxide => supplied(blend, oxide))
}

proof fn adds_up_by_material(blend: [Ingredient]) {
  claim all_supplied(blend) == blend.sum(each => each.grams * each.material.fired_share())

  if blend.is_empty() { return }
  adds_up_by_material(blend[..blend.size - 1])
  adds_up_by_oxide(blend, oxide_count)
}

// The last ingredient adds its own part of the first `count` oxides.
proof fn adds_up_by_oxide(blend: [Ingredient], count: Int) {
  require blend.size > 0, 0 <= count <= oxide_count
  claim range_list(0, count).sum(oxide => supplied(blend, oxide))
    == range_list(0, count).sum(oxide => supplied(blend[..blend.size - 1], oxide))
      + blend[blend.size - 1].grams * blend[blend.size - 1].material.shares[..count].sum(
        share => Int(share)
      )

  if count > 0 { adds_up_by_oxide(blend, count - 1) }
}
