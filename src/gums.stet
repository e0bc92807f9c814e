// Weighs out gum, which is any material with no oxides.
import ./chemistry { BatchGrams, Blend, Ingredient, Material, weight }
import ./fit_specs { by_code, gum_due, has_minerals, in_proportion, rescaled }

// Gum keeps its posted proportion, or the fit would use it as filler.
pub fn weigh(original: [Ingredient], materials: [Material], batch_grams: BatchGrams) -> Blend {
  claim by_code(result) == gum_due(materials, original, batch_grams)
  claim every each in result {
    not each.material.has_oxides()
      and materials.has(each.material)
      and each.material.is_in(original)
  }

  posted_grams = weight(original)
  owned = original.filter(each => not each.material.has_oxides() and materials.has(each.material))
  scaled = owned.map(each => Ingredient {
    material: each.material,
    grams: each.grams.mul_div(batch_grams, posted_grams, :half_up)
      else panic("a recipe weighs something"),
  })

  proof is_rescaled(owned, scaled, batch_grams, posted_grams)
  scaled.filter(each => each.grams > 0)
}

proof fn is_rescaled(before: [Ingredient], after: [Ingredient], batch: Int, posted: Int) {
  require before.size == after.size
  require every at, each in after {
    each.material.code == before[at].material.code
      and each.grams == in_proportion(before[at].grams, batch, posted)
  }

  claim by_code(after.filter(each => each.grams > 0)) == rescaled(by_code(before), batch, posted)

  if before.size > 0 {
    is_rescaled(before[..before.size - 1], after[..after.size - 1], batch, posted)
  }
}

// Mixing minerals with gum loses neither.
pub proof fn mixing_keeps_both(blend: [Ingredient], minerals: [Ingredient], gum: [Ingredient]) {
  require is_permutation(blend, minerals + gum), minerals.sum(each => Int(each.grams)) > 0
  require every each in minerals { each.material.has_oxides() }
  require every each in gum { not each.material.has_oxides() }
  claim is_permutation(by_code(blend.filter(each => not each.material.has_oxides())), by_code(gum))
  claim has_minerals(blend)

  kept = blend.filter(each => not each.material.has_oxides())
  prove is_permutation(kept, gum)
}
