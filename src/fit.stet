// Fits a blend of given materials to a recipe's oxide totals.
//
// A linear program proposes weights, which are rounded to whole grams. Nothing here decides what's
// close: each proposal goes to `chemistry.is_close`, which is exact.
import ./chemistry { Blend, Grams, Ingredient, Material, oxide_count, Percent, weight }
import ./linear { Program, Term }

// The blend uses only these materials, and weighs just what the original does.
pub spec fn is_mixable(blend: [Ingredient], materials: [Material], original: [Ingredient]) -> Bool {
  blend.sum(each => Int(each.grams)) == original.sum(each => Int(each.grams))
    and every each in blend { materials.has(each.material) }
}

// Whether most of what the material supplies is oxides that the original has. Any other could only
// pad the batch, and a clear glaze that's padded with cobalt is blue, whatever the tolerance says.
pub fn is_useful(material: Material, original: [Ingredient]) -> Bool {
  var balance = 0
  for oxide, share in material.shares {
    if share == 0 { continue }
    is_wanted = original.any(each => each.material.shares[oxide] > 0)
    balance += if is_wanted { Int(share) } else { -Int(share) }
  }

  balance > 0
}

pub data Fit {
  blend: Blend? = none,  // It's none if no material is useful.
  steps: Int = 0,        // The work that it took, as `linear` counts it.
}

pub fn fit(original: [Ingredient], materials: [Material]) -> Fit {
  require 1 <= weight(original) <= chemistry.max_batch_grams
  claim if result.blend is some(blend) { is_mixable(blend, materials, original) }

  useful = materials.filter(material => is_useful(material, original))
  if useful.is_empty() { return Fit {} }

  // With no tolerance there's always a solution, and even a stalled attempt rounds to a blend.
  var model = Model(original, useful), steps = 0
  _ = model.program.solve(edit steps)
  Fit { blend: weigh_out(model.program, useful, weight(original)), steps }
}

// The numbers of the two constraints that hold a sum from below and from above.
type Bounds { low: Int, high: Int }

// `gap` is the variable for how many grams the blend is off by in this oxide.
type Balance { oxide: Int, gap: Int, bounds: Bounds }

// The program's first variables are the grams of each material.
type Model { program: Program, batch: Bounds, balances: List<Balance> }

// Where the chemistry is a tie, this keeps the materials that the recipe's author used.
const cost_of_new_material = 1e-4

// A gram too many matters more where the original has little: it's lost in 60% of silica, but
// doubles 0.1% of iron.
fn cost_of_gap(percent_in_original: F64) -> F64 { 1.0 / (percent_in_original + 0.25).sqrt() }

fn Model.new(original: [Ingredient], materials: [Material]) -> Model {
  grams = F64(weight(original))
  targets = List.filled_by(oxide_count, oxide => F64(chemistry.total(original, oxide)) / 10_000)
  oxides = List
    .filled_by(oxide_count, oxide => Int(oxide))
    .filter(oxide => targets[oxide] > 0 or materials.any(material => material.shares[oxide] > 0))

  material_costs = materials.map(material => {
    if original.any(each => each.material.code == material.code) {
      0.0
    } else {
      cost_of_new_material
    }
  })

  gap_costs = oxides.map(oxide => cost_of_gap(100 * targets[oxide] / grams))
  var program = Program(material_costs + gap_costs)

  everything: List<Term> = List.filled_by(materials.size, at => (Int(at), 1.0))
  batch = Bounds {
    low: program.at_least(everything, grams),
    high: program.at_most(everything, grams),
  }

  var balances = List<Balance>()
  for oxide in oxides {
    gap = materials.size + balances.size
    supply: List<Term> =
      List.filled_by(materials.size, at => (Int(at), fraction(materials[at], oxide)))
    bounds = Bounds {
      low: program.at_least(supply + [(gap, 1.0)], targets[oxide]),
      high: program.at_most(supply + [(gap, -1.0)], targets[oxide]),
    }

    balances.push(Balance { oxide, gap, bounds })
  }

  Model { program, batch, balances }
}

fn fraction(material: Material, oxide: Int) -> F64 { F64(material.shares[oxide]) / 10_000 }

// Rounds the program's weights down, and gives each gram that's left to the material that's
// furthest short. The sum is right whatever the program holds.
fn weigh_out(program: Program, materials: [Material], batch: Grams) -> Blend {
  require not materials.is_empty()
  claim result.sum(each => Int(each.grams)) == batch
  claim every each in result { materials.has(each.material) }

  var weights = List<Grams>(), left = batch
  for at in 0..materials.size {
    invariant left >= 0 and weights.sum() + left == batch

    grams = program.value(at).to_int_clamped(0, left)
    weights.push(grams)
    left -= grams
  }

  var shortfalls = List.filled_by(weights.size, at => program.value(at) - F64(weights[at]))
  while left > 0 {
    invariant left >= 0 and weights.sum() + left == batch

    at = shortfalls.find_max_by(shortfall => shortfall) else panic("there's a material")
    weights[at] += 1
    shortfalls[at] -= 1
    left -= 1
  }

  var blend = Blend()
  for at, grams in weights {
    invariant blend.sum(each => Int(each.grams)) == weights[..at].sum()

    if grams > 0 { blend.push(Ingredient { material: materials[at], grams }) }
  }

  blend
}
