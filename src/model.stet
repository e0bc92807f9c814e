// States a fit as a linear program, whose solutions are weights in fractions of a gram.
import ./chemistry { Basis, BatchGrams, Ingredient, Material, oxide_count, Percent, weight }
import ./closeness
import ./linear { Program, Term }

part obstacle

// The program's variables are the grams of each material, then the gaps, and then `cushion_used`.
//
// As fired, they're the grams that each leaves in a fixed weight of glaze. That keeps the shares
// linear, and gives no advantage to a blend that mostly burns off.
pub type Model {
  pub program: Program,
  pub readonly basis: Basis,
  wholes: List<F64>,   // Each material's `whole`.
  mineral_grams: F64,  // What the gum leaves of the batch, which the materials add up to.
  basis_grams: F64,    // The weight that's 100%: the dry batch, or the glaze as fired.
  slack: F64,          // How far past the tolerance a gap may go, in grams.
  sum_bounds: Bounds,  // The constraints that hold their sum to `mineral_grams`.
  balances: List<Balance>,
  ceilings: List<(Int, Int)> = [],  // A hazardous oxide, and the constraint that holds it down.
  cushion_used: Int,
}

// The numbers of the two constraints that hold a sum from below and from above.
type Bounds { low: Int, high: Int }

// `gap` is the variable for how many grams of this oxide the blend is from its `target`.
type Balance { oxide: Int, target: F64, gap: Int, bounds: Bounds }

pub fn Model.new(
  original: [Ingredient],
  materials: [Material],
  mineral_grams: F64,
  batch_grams: BatchGrams,
  basis: Basis,
) -> Model {
  // An oxide's total in the original, over `units_per_gram`, is its grams in the program.
  (basis_grams, units_per_gram) = match basis {
    :dry => (F64(batch_grams), F64(10_000 * weight(original)) / F64(batch_grams))
    :fired => (mineral_grams, F64(chemistry.fired_weight(original)) / mineral_grams)
  }

  targets =
    List.filled_by(oxide_count, oxide => F64(chemistry.total(original, oxide)) / units_per_gram)
  oxides = List
    .filled_by(oxide_count, oxide => Int(oxide))
    .filter(oxide => targets[oxide] > 0 or materials.any(material => material.shares[oxide] > 0))

  material_costs =
    List.filled_by(materials.size, at => cost_of_material(materials[at], at, original))
  gap_costs = oxides.map(oxide => cost_of_gap(100 * targets[oxide] / basis_grams))
  var program = Program(material_costs + gap_costs + [cost_of_cushion])

  everything: List<Term> = List.filled_by(materials.size, at => (Int(at), 1.0))
  sum_bounds = Bounds {
    low: program.at_least(everything, mineral_grams),
    high: program.at_most(everything, mineral_grams),
  }

  wholes = materials.map(material => whole(material, basis))
  var balances = List<Balance>()
  for oxide in oxides {
    gap = materials.size + balances.size
    supplied = supply(materials, wholes, oxide)
    bounds = Bounds {
      low: program.at_least(supplied + [(gap, 1.0)], targets[oxide]),
      high: program.at_most(supplied + [(gap, -1.0)], targets[oxide]),
    }

    balances.push(Balance { oxide, target: targets[oxide], gap, bounds })
  }

  Model {
    program,
    basis,
    wholes,
    mineral_grams,
    basis_grams,
    slack: if basis is :dry {
      dry_slack(weight(original), batch_grams)
    } else {
      slack_per_gram * basis_grams
    },
    sum_bounds,
    balances,
    cushion_used: materials.size + oxides.size,
  }
}

// How much of the material counts on this basis, in hundredths of a percent.
fn whole(material: Material, basis: Basis) -> F64 {
  match basis {
    :dry => 10_000
    :fired => F64(material.fired_share())
  }
}

fn supply(materials: [Material], wholes: [F64], oxide: Int) -> List<Term> {
  List.filled_by(materials.size, at => (Int(at), F64(materials[at].shares[oxide]) / wholes[at]))
}

// A gram costs too little to outweigh the chemistry, but a tie goes to the author's own materials.
// No two cost the same, since the simplex method can go round in circles among equals.
fn cost_of_material(material: Material, position: Int, original: [Ingredient]) -> F64 {
  F64(position + 2).ln() * (if material.is_in(original) { 1e-6 } else { 1e-4 })
}

// A gram too many matters more where the original has little: it's lost in 60% of silica, but
// doubles 0.1% of iron.
fn cost_of_gap(percent_in_original: F64) -> F64 { 1.0 / (percent_in_original + 0.25).sqrt() }

// Rounding errors grow with the batch. This covers them, and very seldom lets in another blend.
const slack_per_gram = 5e-11

// At the posted size, dry gaps are whole ten-thousandths of a gram, and at others they go in finer
// steps. Half a step lets in no other blend, and keeps rounding errors from shutting one out.
fn dry_slack(posted_grams: Int, batch_grams: Int) -> F64 {
  max(
    0.00005 / F64(posted_grams / posted_grams.gcd(batch_grams)),
    slack_per_gram * F64(batch_grams),
  )
}

// Holds each oxide to the tolerance, and to any margin that it has.
pub fn Model.limit_gaps(edit self, materials: [Material], tolerance: Percent) {
  tolerated = Limit { grams: F64(tolerance) / 100 * @basis_grams, slack: @slack }

  // Margins pull hard against each other, and would use up a cushion at its usual price.
  has_margins = @balances.any(balance => @margin(balance, tolerated) is not none)
  all_used = tolerated.cushion() * (if has_margins { 100.0 } else { 1.0 })
  _ = @program.at_most([(@cushion_used, 1.0)], all_used)

  for balance in copy @balances {
    var either_way = tolerated
    if @margin(balance, tolerated) is some(margin) {
      if closeness.has_margin(balance.oxide, :low) {
        either_way = margin
      } else {
        supplied = supply(materials, @wholes, balance.oxide)
        @ceilings.push((balance.oxide, @hold(supplied, balance.target, margin, all_used)))
      }
    }

    _ = @hold([(balance.gap, 1.0)], 0, either_way, all_used)
  }
}

// Returns the oxide's margin, if it has one that's tighter than the tolerance.
fn Model.margin(self, balance: Balance, tolerated: Limit) -> Limit? {
  least = F64(closeness.least_margin) / 100 * @basis_grams
  margin_grams = max(balance.target / F64(closeness.margin_divisor), least)
  if margin_grams >= tolerated.grams or not closeness.has_margin(balance.oxide, :high) {
    return none
  }

  Limit { grams: margin_grams, slack: slack_per_gram * @basis_grams }
}

// How large a gap may be, and how far past that a rounding error may take it.
type Limit { grams: F64, slack: F64 }

const cushion_grams = 0.5
const cost_of_cushion = 10.0

// Rounding would often spoil a solution that's just at a limit, so the program pays for coming this
// near it.
fn Limit.cushion(self) -> F64 { min(@grams / 2, cushion_grams) }

// Keeps the terms from passing `base` by more than the limit, and returns the constraint's number.
// Its cushion is gone when `cushion_used` reaches `all_used`.
fn Model.hold(edit self, terms: [Term], base: F64, limit: Limit, all_used: F64) -> Int {
  cushion = limit.cushion()
  rate = if cushion < all_used { cushion / all_used } else { 1.0 }
  @program.at_most(terms + [(@cushion_used, -rate)], base + limit.grams + limit.slack - cushion)
}

// How many grams of each material a solution calls for.
pub fn Model.dry_weights(self, solved: Program) -> List<F64> {
  weights = List.filled_by(@wholes.size, at => solved.value(at) * @dry_per_gram(at))
  if @basis is :dry { return weights }

  scale = @mineral_grams / weights.sum()
  weights.map(grams => grams * scale)
}

fn Model.dry_per_gram(self, material: Int) -> F64 { 10_000 / @wholes[material] }

// Splits the program at a weight that's far from whole. It prefers a small one, which has fewer
// values to try. The likelier half comes first.
pub fn Model.branches(self, take program: Program, weights: [F64]) -> List<Program> {
  at = weights.find_max_by(grams => (grams - grams.round()).abs() / (grams + 1).sqrt())
    else panic("there's a material")
  floor = weights[at].floor()

  var less = copy program, more = program
  match @basis {
    :dry => {
      _ = less.at_most([(at, 1.0)], floor)
      _ = more.at_least([(at, 1.0)], floor + 1)
    }
    :fired => {
      _ = less.at_most(@dry_excess(at, floor), 0)
      _ = more.at_least(@dry_excess(at, floor + 1), 0)
    }
  }

  if weights[at] - floor < 0.5 { [less, more] } else { [more, less] }
}

// As fired, these add up to more than 0 just when `dry_weights` gives the material over `grams`.
fn Model.dry_excess(self, material: Int, grams: F64) -> List<Term> {
  List.filled_by(@wholes.size, at => {
    own = if at == material { 1.0 } else { 0.0 }
    (Int(at), (own - grams / @mineral_grams) * @dry_per_gram(at))
  })
}

// The work of `branches`, if the blend has this many materials. As fired, each half's constraint
// adds up a row for every one of them.
pub fn Model.steps_to_branch(self, materials_used: Size) -> Int {
  if @basis is :fired { 2 * materials_used * (@wholes.size + @balances.size) } else { 0 }
}
