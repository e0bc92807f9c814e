// Decides where a recipe stands for one reader, and what they could mix in its place.
import ./chemistry { Blend, every_oxide_is_within, Ingredient, Material, Percent, weight }
import ./fit { Fit, is_mixable }

// What a reader owns, in the order of the materials' codes, and how close is close to them.
pub data Shelf { materials: List<Material>, tolerance: Percent }

pub fn Shelf.has_all(self, original: [Ingredient]) -> Bool {
  original.all(each => @materials.has(each.material))
}

// These are in the order that a feed shows them.
pub type Standing = exact | close | out_of_reach

pub data Rework {
  standing: Standing,
  substitute: Blend? = none,    // Unless it's close, this is the nearest that the shelf comes.
  was_cut_short: Bool = false,  // A better standing wasn't ruled out.
  steps: Int = 0,
}

pub fn rework(original: [Ingredient], shelf: Shelf) -> Rework {
  require 1 <= weight(original) <= chemistry.max_batch_grams
  claim is_truthful(result, original, shelf)

  if shelf.has_all(original) { return Rework { standing: :exact } }

  Fit { blend, was_cut_short, steps } = fit.fit(original, shelf.materials, shelf.tolerance)
  is_close = blend is some(found) and chemistry.is_close(original, found, shelf.tolerance)
  Rework {
    standing: if is_close { :close } else { :out_of_reach },
    substitute: blend,
    was_cut_short,
    steps,
  }
}

pub spec fn is_truthful(reworked: Rework, original: [Ingredient], shelf: Shelf) -> Bool {
  owns_everything = every each in original { shelf.materials.has(each.material) }
  (reworked.standing is :exact) == owns_everything and match reworked.substitute {
    none => reworked.standing is not :close
    some(blend) => not owns_everything
      and is_mixable(blend, shelf.materials, original)
      and (reworked.standing is :close) == every_oxide_is_within(original, blend, shelf.tolerance)
  }
}
