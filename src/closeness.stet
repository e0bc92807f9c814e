// How far apart two blends are, and whether that's close. All of the arithmetic here is exact.
import ./chemistry {
  Basis, formulas, Hundredths, Ingredient, oxide_count, Percent, supplied, total,
}
import ./hazards

// Iron and titanium are left out, since clays carry them.
const colorant_formulas: List<Text> = ["CoO", "Cr2O3", "CuO", "Cu2O", "MnO", "MnO2", "NiO", "V2O5"]

const colorants: List<Int> =
  colorant_formulas.map(formula => formulas.find(formula) else panic("it's a known oxide"))

// An oxide's margin is a tenth of its share in the original, or 0.06 points if that's more.
pub const margin_divisor = 10
pub const least_margin: Percent = 0.06

pub type Direction = high | low

pub fn has_margin(oxide: Int, direction: Direction) -> Bool {
  claim if 0 <= oxide < oxide_count {
    result == (is_colorant(oxide) or (direction is :high and hazards.is_hazardous(oxide)))
  }

  colorants.has(oxide) or (direction is :high and hazards.hazardous_oxides.has(oxide))
}

// One oxide's share of each blend. Divided by `scale`, they're in hundredths of a percent.
pub data Shares { oxide: Int, original: i128, substitute: i128, scale: i128 } where scale > 0

// Returns the shares of every known oxide, in order. The blends needn't weigh the same.
pub fn compare(original: [Ingredient], substitute: [Ingredient], basis: Basis) -> List<Shares> {
  claim result.size == oxide_count
  claim every oxide, shares in result {
    shares.oxide == oxide and every tolerance: Percent {
      may_change(oxide, shares.original, shares.substitute, shares.scale, tolerance)
        == oxide_is_within(oxide, original, substitute, tolerance, basis)
    }
  }

  (original_factor, substitute_factor, scale) = match basis {
    :dry => {
      (before, after) = (i128(chemistry.weight(original)), i128(chemistry.weight(substitute)))
      (after, before, before * after)
    }
    :fired => {
      before = i128(chemistry.fired_weight(original))
      after = i128(chemistry.fired_weight(substitute))
      (10_000 * after, 10_000 * before, before * after)
    }
  }

  List.filled_by(oxide_count, oxide => Shares {
    oxide,
    original: total(original, oxide) * original_factor,
    substitute: total(substitute, oxide) * substitute_factor,
    scale,
  })
}

pub fn Shares.distance(self) -> i128 { (@substitute - @original).abs() }

pub fn Shares.direction(self) -> Direction {
  if @substitute > @original { :high } else { :low }
}

// Turns a share or a distance into percentage points.
pub fn Shares.points(self, scaled: i128, rounding: Round) -> Hundredths {
  Hundredths.units(Int(scaled.div_round(@scale, rounding) else panic("a scale isn't 0")))
}

// It's rounded up, so that a gap never looks as if it's within a tolerance when it isn't.
pub fn Shares.gap(self) -> Hundredths { @points(@distance(), :up) }

pub fn Shares.meets(self, tolerance: Percent) -> Bool { @distance() <= tolerance.units * @scale }

pub fn Shares.is_past_margin(self) -> Bool {
  margin_divisor * @distance() > @original
    and not @meets(least_margin)
    and has_margin(@oxide, @direction())
}

pub fn Shares.is_within(self, tolerance: Percent) -> Bool {
  claim if 0 <= @oxide < oxide_count {
    result == may_change(@oxide, @original, @substitute, @scale, tolerance)
  }

  @meets(tolerance) and not @is_past_margin()
}

pub fn is_close(
  original: [Ingredient],
  substitute: [Ingredient],
  tolerance: Percent,
  basis: Basis,
) -> Bool {
  claim result == every_oxide_is_within(original, substitute, tolerance, basis)

  compare(original, substitute, basis).all(shares => shares.is_within(tolerance))
}

// What "close" means. These share no code, lists or numbers with `is_close`, so that one slip can't
// change both.
pub spec fn every_oxide_is_within(
  original: [Ingredient],
  substitute: [Ingredient],
  tolerance: Percent,
  basis: Basis,
) -> Bool {
  every oxide in 0..oxide_count {
    oxide_is_within(oxide, original, substitute, tolerance, basis)
  }
}

pub spec fn oxide_is_within(
  oxide: Int,
  original: [Ingredient],
  substitute: [Ingredient],
  tolerance: Percent,
  basis: Basis,
) -> Bool {
  require 0 <= oxide < oxide_count

  (before, after) = (supplied(original, oxide), supplied(substitute, oxide))
  match basis {
    :dry => {
      (was, now) = (original.sum(each => Int(each.grams)), substitute.sum(each => Int(each.grams)))
      may_change(oxide, before * now, after * was, was * now, tolerance)
    }
    :fired => {
      (was, now) = (chemistry.all_supplied(original), chemistry.all_supplied(substitute))
      may_change(oxide, before * (10_000 * now), after * (10_000 * was), was * now, tolerance)
    }
  }
}

// The oxide's share may go from `before / scale` to `after / scale` hundredths of a percent.
pub spec fn may_change(
  oxide: Int,
  before: Int,
  after: Int,
  scale: Int,
  tolerance: Percent,
) -> Bool {
  require 0 <= oxide < oxide_count

  (rise, ten_margins) = (after - before, max(before, 60 * scale))
  scale > 0
    and -tolerance.units * scale <= rise <= tolerance.units * scale
    and (if is_colorant(oxide) { -ten_margins <= 10 * rise <= ten_margins })
    and (if hazards.is_hazardous(oxide) { 10 * rise <= ten_margins })
}

// Whatever the tolerance, a chrome green isn't close with no chrome or with twice as much, and nor
// is a glaze with twice the lead, unless the original has only a trace.
pub proof fn never_lost_or_doubled(
  oxide: Int,
  before: Int,
  after: Int,
  scale: Int,
  tolerance: Percent,
) {
  require 0 <= oxide < oxide_count, before > 6 * scale
  require may_change(oxide, before, after, scale, tolerance)
  claim if is_colorant(oxide) { 0 < after < 2 * before }
  claim if hazards.is_hazardous(oxide) { after < 2 * before }
}

spec fn is_colorant(oxide: Int) -> Bool {
  require 0 <= oxide < oxide_count

  formulas[oxide] is "CoO" | "Cr2O3" | "CuO" | "Cu2O" | "MnO" | "MnO2" | "NiO" | "V2O5"
}
