// What a reader is promised of a report, stated only in terms of what's saved and what's sent.
// This shares only types and the list of oxides with the code that makes a report. The functions
// and other constants that it imports are for claims alone, so one slip can't change both.
import ./chemistry { BatchGrams, oxide_count, share_in }
import ./closeness { may_change }
import ./fit_specs { ferric, ferrous, rescaled }
import ./hazards { is_hazardous }
import ./report { Report, Substitute, warns_of }
import ./state { Catalog, Line, Recipe, State, Stock }

// The report shows a recipe that's on the board, and keeps the promises below for this shelf and
// size.
pub spec fn is_true_to(report: Report, state: State, stock: Stock, size: BatchGrams?) -> Bool {
  state.recipes.row(report.original.id) is some(recipe)
    and are_kept(report, report.original.id, recipe, stock, size, state.materials)
}

// The report shows this recipe, and all that it says is true of this shelf, size and catalog.
pub spec fn are_kept(
  report: Report,
  id: Str,
  recipe: Recipe,
  stock: Stock,
  size: BatchGrams?,
  catalog: Catalog,
) -> Bool {
  owns_everything = every line in recipe.lines { stock.materials.has(line.material) }
  batch = batch_for(recipe.lines, size)

  report.original.shows(id, recipe)
    and report.basis == stock.basis
    and (report.standing is :exact) == owns_everything
    and (report.standing is :one_purchase) == (report.purchase is not none)
    and adds_no_hazard(report, recipe.lines, catalog)
    and offers_only_what_is_allowed(report, recipe.lines, catalog)
    and names_new_hazards(report, recipe.lines, catalog)
    and match report.substitute {
      none => report.standing is not :close
      some(shown) => shown.untested
        and not owns_everything
        and (every line in shown.ingredients {
          stock.materials.has(line.material) and line.grams >= 0
        })
        and grams(shown.ingredients) == batch
        and shown.batch_grams == batch
        and keeps_gum(recipe.lines, shown.ingredients, stock, batch, catalog)
        and has_minerals(shown.ingredients, catalog)
        and (every line in shown.ingredients {
          not is_needless(line.material, recipe.lines, stock, catalog)
        })
        and shown.close == (report.standing is :close)
        and shown.close == is_close(recipe.lines, shown.ingredients, stock, catalog)
        and rows_are_judged_rightly(recipe.lines, shown, stock, catalog)
    }
}

pub spec fn batch_for(original: [Line], size: BatchGrams?) -> Int {
  if size is some(asked) { asked } else { grams(original) }
}

pub spec fn rows_are_judged_rightly(
  original: [Line],
  shown: Substitute,
  stock: Stock,
  catalog: Catalog,
) -> Bool {
  every row in shown.oxides {
    any oxide in 0..oxide_count {
      row.oxide == chemistry.formulas[oxide]
        and row.within == is_within(oxide, original, shown.ingredients, stock, catalog)
    }
  }
}

// The substitute's lines that have no oxides are just those of the original that the reader owns,
// in the same proportions of the batch. One that comes to 0 g is left out.
pub spec fn keeps_gum(
  original: [Line],
  substitute: [Line],
  stock: Stock,
  batch: Int,
  catalog: Catalog,
) -> Bool {
  owned =
    original.filter(line => is_gum(line.material, catalog) and stock.materials.has(line.material))
  is_permutation(
    weights(substitute.filter(line => is_gum(line.material, catalog))),
    rescaled(weights(owned), batch, grams(original)),
  )
}

// However the gum rounds, nobody is told to mix a glaze that would all burn off.
pub spec fn has_minerals(lines: [Line], catalog: Catalog) -> Bool {
  any line in lines { line.grams > 0 and not is_gum(line.material, catalog) }
}

// The author didn't use the material, and the reader owns one with the same makeup that they did.
pub spec fn is_needless(code: Str, original: [Line], stock: Stock, catalog: Catalog) -> Bool {
  (every line in original { line.material != code }) and any line in original {
    stock.materials.has(line.material) and every oxide in 0..oxide_count {
      share(line.material, oxide, catalog) == share(code, oxide, catalog)
    }
  }
}

pub spec fn weights(lines: [Line]) -> List<(Text, Int)> {
  lines.map(line => (line.material, Int(line.grams)))
}

pub spec fn is_gum(code: Str, catalog: Catalog) -> Bool {
  every oxide in 0..oxide_count { share(code, oxide, catalog) == 0 }
}

// The codes of the substitute's materials, and of the purchase.
spec fn offered(report: Report) -> List<Text> {
  mixed: List<Text> = if report.substitute is some(shown) {
    shown.ingredients.map(line => line.material)
  } else {
    []
  }

  if report.purchase is some(purchase) { mixed + [purchase.material] } else { mixed }
}

// A hazardous oxide that the original lacks is in neither the substitute nor the purchase.
spec fn adds_no_hazard(report: Report, original: [Line], catalog: Catalog) -> Bool {
  every oxide in 0..oxide_count {
    if is_hazardous(oxide) and amount(original, oxide, catalog) == 0 {
      offers_none_of(report, oxide, catalog)
    }
  }
}

spec fn offers_none_of(report: Report, oxide: Int, catalog: Catalog) -> Bool {
  require 0 <= oxide < oxide_count

  every code in offered(report) { share(code, oxide, catalog) == 0 }
}

pub spec fn offers_only_what_is_allowed(
  report: Report,
  original: [Line],
  catalog: Catalog,
) -> Bool {
  every code in offered(report) { is_allowed(code, original, catalog) }
}

// Neither rule below keeps the material out of a substitute, or from being the purchase.
pub spec fn is_allowed(code: Str, original: [Line], catalog: Catalog) -> Bool {
  keeps_hazard_rule(code, original, catalog) and keeps_iron_rule(code, original, catalog)
}

// The original uses the material, or has at least 0.5% of each hazardous oxide that it carries.
spec fn keeps_hazard_rule(code: Str, original: [Line], catalog: Catalog) -> Bool {
  (any line in original { line.material == code }) or every oxide in 0..oxide_count {
    if is_hazardous(oxide) and share(code, oxide, catalog) > 0 {
      amount(original, oxide, catalog) >= 50 * grams(original)
    }
  }
}

spec fn keeps_iron_rule(code: Str, original: [Line], catalog: Catalog) -> Bool {
  calls_for_iron(original, catalog) or not is_iron_stain(code, catalog)
}

// The original uses an iron stain, or Fe2O3 and FeO together are at least 0.5% of its dry batch.
spec fn calls_for_iron(original: [Line], catalog: Catalog) -> Bool {
  (any line in original { is_iron_stain(line.material, catalog) })
    or amount(original, ferric, catalog) + amount(original, ferrous, catalog)
      >= 50 * grams(original)
}

pub spec fn is_iron_stain(code: Str, catalog: Catalog) -> Bool {
  2 * (share(code, ferric, catalog) + share(code, ferrous, catalog))
    > range_list(0, oxide_count).sum(oxide => share(code, oxide, catalog))
}

pub proof fn allowed_adds_no_hazard(report: Report, recipe: Recipe, catalog: Catalog) {
  require offers_only_what_is_allowed(report, recipe.lines, catalog)
  claim adds_no_hazard(report, recipe.lines, catalog)

  // A recipe has at least 1 g of each of its materials, so none carries an oxide that it lacks.
  prove every line in recipe.lines { line.grams > 0 }
  prove every oxide in 0..oxide_count {
    if is_hazardous(oxide) and amount(recipe.lines, oxide, catalog) == 0 {
      offers_none_of(report, oxide, catalog)
    }
  }
}

pub spec fn names_new_hazards(report: Report, original: [Line], catalog: Catalog) -> Bool {
  every code in offered(report) { is_no_surprise(code, report.note, original, catalog) }
}

// The original uses the material, or it carries no hazardous oxide, or the note warns of it.
pub spec fn is_no_surprise(code: Str, note: Str, original: [Line], catalog: Catalog) -> Bool {
  (any line in original { line.material == code })
    or (every oxide in 0..oxide_count {
      if is_hazardous(oxide) { share(code, oxide, catalog) == 0 }
    })
    or (catalog.row(code) is some(analysis) and warns_of(note, analysis.name))
}

pub spec fn is_close(original: [Line], substitute: [Line], stock: Stock, catalog: Catalog) -> Bool {
  every oxide in 0..oxide_count { is_within(oxide, original, substitute, stock, catalog) }
}

// The oxide meets the reader's tolerance, and any margin that applies to it.
pub spec fn is_within(
  oxide: Int,
  original: [Line],
  substitute: [Line],
  stock: Stock,
  catalog: Catalog,
) -> Bool {
  require 0 <= oxide < oxide_count

  (before, after) = (amount(original, oxide, catalog), amount(substitute, oxide, catalog))

  // Each amount is over its own blend's weight, so this brings them to one denominator.
  match stock.basis {
    :dry => {
      (was, now) = (grams(original), grams(substitute))
      may_change(oxide, before * now, after * was, was * now, stock.tolerance)
    }
    :fired => {
      (was, now) = (fired(original, catalog), fired(substitute, catalog))
      may_change(oxide, before * (10_000 * now), after * (10_000 * was), was * now, stock.tolerance)
    }
  }
}

pub spec fn grams(lines: [Line]) -> Int { lines.sum(line => Int(line.grams)) }

// How much all of the lines' oxides weigh, in ten-thousandths of a gram.
pub spec fn fired(lines: [Line], catalog: Catalog) -> Int {
  range_list(0, oxide_count).sum(oxide => amount(lines, oxide, catalog))
}

// How much of an oxide the lines supply, in ten-thousandths of a gram.
pub spec fn amount(lines: [Line], oxide: Int, catalog: Catalog) -> Int {
  require 0 <= oxide < oxide_count

  lines.sum(line => line.grams * share(line.material, oxide, catalog))
}

pub spec fn share(code: Str, oxide: Int, catalog: Catalog) -> Int {
  require 0 <= oxide < oxide_count

  analysis = catalog.row(code) else return 0
  share_in(analysis.oxides, oxide)
}
