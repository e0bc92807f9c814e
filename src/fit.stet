// Searches for a blend of given materials that fits a recipe's oxide totals.
//
// model.stet proposes weights, and rounding.stet makes them whole grams. Nothing here decides
// what's close: each proposal goes to `closeness.is_close`, which is exact.
import ./chemistry { Basis, BatchGrams, Blend, Grams, Ingredient, Material, Percent, weight }
import ./closeness
import ./fit_specs { batch_for, has_minerals, is_allowed, is_made_of, is_needless, keeps_gum }
import ./gums
import ./linear { Program }
import ./model { Model, Obstacle }
import ./offers { Screen }
import ./rounding { weigh_out }

pub data Fit {
  blend: Blend? = none,         // It's none if nothing that has oxides may be offered.
  has_no_room: Bool = false,    // It's also none if gum would fill the batch.
  was_cut_short: Bool = false,  // The blend isn't close, but one that is wasn't ruled out.
  obstacle: Obstacle? = none,   // Why none is close, if not even fractions of a gram would do.
  steps: Int = 0,               // The work that it took, as `linear` counts it.
}

// Returns a close blend if it finds one, and otherwise the nearest. With no `size`, it weighs what
// the original does.
pub fn fit(
  original: [Ingredient],
  materials: [Material],
  tolerance: Percent,
  basis: Basis,
  size: BatchGrams? = none,
) -> Fit {
  require 1 <= weight(original) <= chemistry.max_batch_grams
  claim if result.blend is some(blend) { is_made_of(blend, materials, batch_for(original, size)) }
  claim if result.blend is some(blend) {
    keeps_gum(blend, materials, original, batch_for(original, size))
  }

  claim if result.blend is some(blend) {
    every each in blend {
      is_allowed(each.material, original) and not is_needless(each.material, materials, original)
    }
  }

  claim if result.blend is some(blend) { has_minerals(blend) }

  screen = Screen(original)
  owned = original.filter(each => materials.has(each.material))
  minerals = materials.filter(material => {
    screen.may_offer(material)
      and material.has_oxides()
      and (not has_twin_in(material, owned) or material.is_in(original))
  })

  steps = steps_per_blend + materials.size * offers.steps_per_material(original)
  if minerals.is_empty() { return Fit { steps } }

  batch_grams = size else weight(original)
  gum = gums.weigh(original, materials, batch_grams)
  mineral_grams = batch_grams - weight(gum)
  if mineral_grams <= 0 { return Fit { has_no_room: true, steps } }

  found = fit_minerals(original, minerals, gum, mineral_grams, tolerance, basis)
  blend = found.blend.map(weighed => (weighed + gum).sorted_by(each => each.material.code[..]))
  if blend is some(mixed) and found.blend is some(weighed) {
    proof gums.mixing_keeps_both(mixed, weighed, gum)
  }

  Fit { ..found, blend, steps: steps + found.steps }
}

// A cost isn't enough to keep out the twin of an author's material: the search would turn to it as
// soon as it had capped the other's weight.
fn has_twin_in(material: Material, blend: [Ingredient]) -> Bool {
  blend.any(each => each.material.shares == material.shares)
}

// Shares out `mineral_grams`, which is what the gum leaves of the batch.
fn fit_minerals(
  original: [Ingredient],
  materials: [Material],
  gum: [Ingredient],
  mineral_grams: Grams,
  tolerance: Percent,
  basis: Basis,
) -> Fit {
  claim if result.blend is some(blend) { is_made_of(blend, materials, mineral_grams) }

  batch_grams = mineral_grams + weight(gum)
  var model = Model(original, materials, F64(mineral_grams), batch_grams, basis), steps = 0

  // With no tolerance there's always a solution, and even a stalled attempt rounds to a blend.
  _ = model.program.solve(edit steps)
  nearest = weigh_out(model.dry_weights(model.program), materials, mineral_grams)
  if closeness.is_close(original, nearest + gum, tolerance, basis) {
    return Fit { blend: nearest, steps }
  }

  model.limit_gaps(materials, tolerance)
  if model.program.solve(edit steps) is :impossible(weights) {
    return Fit { blend: nearest, obstacle: model.obstacle(weights), steps }
  }

  found = search(model, original, materials, gum, mineral_grams, tolerance)
  Fit { ..found, blend: found.blend else nearest, steps: steps + found.steps }
}

// Finding whole weights can take exponential time, so a search stops after 5 to 10 ms of work.
// That also bounds the memory of the programs that are waiting.
const max_search_steps = 20_000_000

// About what it takes to weigh out a blend and test it.
const steps_per_blend = 10_000

// Looks for a close blend by branch and bound. If the weights don't round to one, it takes a weight
// such as 12.4 g, and tries both at most 12 and at least 13. It goes breadth first, since a half
// with no close blend can go on trading one feldspar for another, a gram at a time.
fn search(
  model: Model,
  original: [Ingredient],
  materials: [Material],
  gum: [Ingredient],
  mineral_grams: Grams,
  tolerance: Percent,
) -> Fit {
  claim if result.blend is some(blend) { is_made_of(blend, materials, mineral_grams) }

  var waiting = Deque<Program>(), steps = 0, has_stalled = false
  waiting.push_back(model.program)
  while steps < max_search_steps {
    var program = waiting.pop_front() else break
    steps += steps_per_blend
    outcome = program.solve(edit steps)
    if outcome is :stalled { has_stalled = true }
    if outcome is not :solved { continue }

    weights = model.dry_weights(program)
    blend = weigh_out(weights, materials, mineral_grams)
    if closeness.is_close(original, blend + gum, tolerance, model.basis) {
      return Fit { blend, steps }
    }

    for half in model.branches(program, weights) { waiting.push_back(half) }
    steps += model.steps_to_branch(blend.size)
  }

  Fit { was_cut_short: has_stalled or not waiting.is_empty(), steps }
}
