// Turns weights in fractions of a gram into a blend in whole grams.
import ./chemistry { Blend, Grams, Ingredient, Material }

// Rounds the proposed weights down, and gives each gram that's left to the material that's furthest
// short. The sum is right whatever is proposed.
pub fn weigh_out(proposed: [F64], materials: [Material], total_grams: Grams) -> Blend {
  require not materials.is_empty()
  claim result.sum(each => Int(each.grams)) == total_grams
  claim every each in result { materials.has(each.material) }

  var weights = List<Grams>(), left = total_grams
  for at in 0..materials.size {
    grams = proposed[at].to_int_clamped(0, left)
    weights.push(grams)
    left -= grams
  }

  var shortfalls = List.filled_by(weights.size, at => proposed[at] - F64(weights[at]))
  while left > 0 {
    invariant left >= 0 and weights.sum() + left == total_grams

    at = shortfalls.find_max_by(shortfall => shortfall) else panic("there's a material")
    weights[at] += 1
    shortfalls[at] -= 1
    left -= 1
  }

  var blend = Blend()
  for at, grams in weights {
    if grams > 0 { blend.push(Ingredient { material: materials[at], grams }) }
  }

  blend
}
