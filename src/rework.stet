// Decides where a recipe stands for one reader, and what they could mix in its place.
import ./chemistry { Basis, BatchGrams, Blend, Ingredient, Material, Percent, weight }
import ./closeness { every_oxide_is_within }
import ./fit { Fit }
import ./fit_specs
import ./model { Obstacle }
import ./offers { Screen }

// What a reader owns, in the order of the materials' codes, how close is close to them, and how
// much they want to mix. With no `size`, that's each recipe's own batch.
pub data Shelf {
  materials: List<Material>,
  tolerance: Percent,
  basis: Basis,
  size: BatchGrams? = none,
}

pub fn Shelf.has_all(self, original: [Ingredient]) -> Bool {
  original.all(each => @materials.has(each.material))
}

// The order matters, because a fit may break ties by it. This has to be just the shelf that the
// reader would have after buying the material.
pub fn Shelf.plus(self, material: Material) -> Shelf {
  claim if is_in_order(@materials) and every each in @materials { each.code != material.code } {
    is_in_order(result.materials)
  }

  claim is_permutation(result.materials, @materials + [material])
  claim result.tolerance == @tolerance and result.basis == @basis and result.size == @size

  var materials = copy @materials
  materials.insert(@materials.count(each => each.code < material.code), material)
  Shelf { materials, tolerance: @tolerance, basis: @basis, size: @size }
}

pub spec fn is_in_order(materials: [Material]) -> Bool {
  materials.strictly_sorted((a, b) => a.code < b.code)
}

// These are in the order that a feed shows them.
pub type Standing = exact | close | one_purchase | out_of_reach

pub data Purchase { material: Material, would_be: Standing }

pub data Rework {
  standing: Standing,
  substitute: Blend? = none,  // Unless it's close, this is the nearest that the shelf comes.
  has_no_room: Bool = false,  // There's no substitute, because gum would fill the batch.
  purchase: Purchase? = none,
  is_size_to_blame: Bool = false,  // It isn't close, but would be at the recipe's own batch size.
  was_cut_short: Bool = false,     // A better standing wasn't ruled out.
  obstacle: Obstacle? = none,
  steps: Int = 0,
}

// Reworks a recipe without looking for anything to buy.
pub fn from_shelf(original: [Ingredient], shelf: Shelf) -> Rework {
  require 1 <= weight(original) <= chemistry.max_batch_grams
  claim is_truthful(result, original, shelf)
  claim result.purchase is none and result.standing is not :one_purchase

  if shelf.has_all(original) { return Rework { standing: :exact } }

  Fit { blend, has_no_room, was_cut_short, obstacle, steps } =
    fit.fit(original, shelf.materials, shelf.tolerance, shelf.basis, shelf.size)
  is_close =
    blend is some(found) and closeness.is_close(original, found, shelf.tolerance, shelf.basis)
  Rework {
    standing: if is_close { :close } else { :out_of_reach },
    substitute: blend,
    has_no_room,
    was_cut_short,
    obstacle,
    steps,
  }
}

// One recipe may take this much work, or 50 to 100 ms, before the search for a purchase stops.
const max_shopping_steps = 200_000_000

// About what it takes to test a material against one obstacle.
const steps_per_obstacle = 100

// `for_sale` is the materials that aren't on the shelf.
pub fn with_shopping(
  original: [Ingredient],
  shelf: Shelf,
  for_sale: [Material],
  max_steps: Int = max_shopping_steps,
) -> Rework {
  require 1 <= weight(original) <= chemistry.max_batch_grams
  claim is_truthful(result, original, shelf)

  // Nobody buys a bag of powder for nothing.
  claim if result.purchase is some(purchase) {
    for_sale.has(purchase.material)
      and purchase.would_be is :exact | :close
      and from_shelf(original, shelf.plus(purchase.material)).standing == purchase.would_be
  }

  // Nobody is sent shopping with no warning, unless the search of their own shelf finished and
  // found nothing close.
  claim match result.standing {
    :exact | :close => identical(result, from_shelf(original, shelf))
    :one_purchase | :out_of_reach => from_shelf(original, shelf).standing is :out_of_reach
      and (result.was_cut_short or not from_shelf(original, shelf).was_cut_short)
  }

  now = from_shelf(original, shelf)
  if now.standing is :exact | :close { return now }

  shopped = find_purchase(now, original, shelf, for_sale, max_steps)
  if shelf.size is none or shelf.size == weight(original) { return shopped }

  // This comes last, so that it takes none of the work that's allowed for finding a purchase.
  as_posted = from_shelf(original, Shelf { ..shelf, size: none })
  Rework {
    ..shopped,
    is_size_to_blame: as_posted.standing is :close,
    steps: shopped.steps + as_posted.steps,
  }
}

// `now` is the rework from the shelf alone, which isn't close.
fn find_purchase(
  now: Rework,
  original: [Ingredient],
  shelf: Shelf,
  for_sale: [Material],
  max_steps: Int,
) -> Rework {
  var obstacles = List<Obstacle>(), was_cut_short = now.was_cut_short, steps = now.steps
  if now.obstacle is some(obstacle) { obstacles.push(obstacle) }

  // The only material that's missing makes the recipe exact, even where rounding the gum is an
  // obstacle to every blend.
  lacks_one = original.count(each => not shelf.materials.has(each.material)) == 1

  screen = Screen(original)
  steps += for_sale.size * offers.steps_per_material(original)
  for at in shopping_order(original, for_sale) {
    if steps > max_steps { return Rework { ..now, was_cut_short: true, steps } }
    material = for_sale[at]
    steps += steps_per_obstacle * obstacles.size
    completes = lacks_one and material.is_in(original)
    if not completes and obstacles.any(obstacle => obstacle.rules_out(material)) { continue }
    if not screen.may_offer(material) { continue }

    then = from_shelf(original, shelf.plus(material))
    steps += then.steps
    if then.standing is :exact | :close {
      purchase = Purchase { material, would_be: then.standing }
      return Rework { ..now, standing: :one_purchase, purchase, steps }
    }

    // What stops the larger shelf stops the reader's own too, unless it's gum, which a blend can't
    // leave out.
    if material.has_oxides() and then.obstacle is some(obstacle) { obstacles.push(obstacle) }
    if then.was_cut_short { was_cut_short = true }
  }

  Rework { ..now, was_cut_short, steps }
}

// Positions in `for_sale`, beginning with the materials that the recipe's author used.
fn shopping_order(original: [Ingredient], for_sale: [Material]) -> List<Int> {
  var used = List<Int>(), others = List<Int>()
  for at, material in for_sale {
    if material.is_in(original) { used.push(at) } else { others.push(at) }
  }

  used + others
}

// A recipe is exact just when the reader has all of its materials. A substitute can be mixed from
// their shelf, weighs what they asked for, and is close just when every oxide is within their
// tolerance and any margin. It has the recipe's gum in proportion, if they own it, but isn't all
// gum. It has no twin of an author's material that they own. Neither it nor the purchase breaks the
// rule on hazardous oxides or the one on iron stains.
pub spec fn is_truthful(reworked: Rework, original: [Ingredient], shelf: Shelf) -> Bool {
  owns_everything = every each in original { shelf.materials.has(each.material) }
  batch = fit_specs.batch_for(original, shelf.size)
  (reworked.standing is :exact) == owns_everything
    and (reworked.standing is :one_purchase) == (reworked.purchase is not none)
    and (if reworked.purchase is some(purchase) {
      fit_specs.is_allowed(purchase.material, original)
    })
    and match reworked.substitute {
      none => reworked.standing is not :close
      some(blend) => not owns_everything
        and fit_specs.is_made_of(blend, shelf.materials, batch)
        and fit_specs.keeps_gum(blend, shelf.materials, original, batch)
        and fit_specs.has_minerals(blend)
        and (every each in blend { fit_specs.is_allowed(each.material, original) })
        and (every each in blend {
          not fit_specs.is_needless(each.material, shelf.materials, original)
        })
        and (reworked.standing is :close)
          == every_oxide_is_within(original, blend, shelf.tolerance, shelf.basis)
    }
}
