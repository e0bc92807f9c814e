// Ties a blend, which the code works with, to the saved lines that promises.stet speaks of.
part of studio

// The report was made from a truthful rework of this recipe, whose ingredients are `original`.
spec fn is_made_from(
  made: Report,
  recipe: Recipe,
  original: [Ingredient],
  reworked: Rework,
  mine: Studio,
) -> Bool {
  is_weighed_from(original, recipe.lines, mine.saved)
    and is_owned_as_saved(original, mine)
    and rework.is_truthful(reworked, original, mine.shelf)
    and (if reworked.purchase is some(purchase) { mine.for_sale.has(purchase.material) })
    and made.shows(reworked)
    and (reworked.standing is :exact or report.names_new_hazards(made.note, original, reworked))
    and if made.substitute is some(shown) and reworked.substitute is some(blend) {
      report.are_judged_rightly(shown.oxides, original, blend, mine.shelf)
    }
}

proof fn report_keeps_promises(
  made: Report,
  id: Str,
  recipe: Recipe,
  original: [Ingredient],
  reworked: Rework,
  mine: Studio,
) {
  require is_made_from(made, recipe, original, reworked, mine)
  require made.original.shows(id, recipe), made.basis == mine.shelf.basis
  claim promises.are_kept(made, id, recipe, mine.stock, mine.shelf.size, mine.saved)

  prove (every each in original { mine.shelf.materials.has(each.material) })
    == (every line in recipe.lines { mine.stock.materials.has(line.material) })

  totals_match_saved_lines(original, recipe.lines, mine.saved)
  if reworked.substitute is some(blend) and made.substitute is some(shown) {
    totals_match_saved_lines(blend, shown.ingredients, mine.saved)
    is_close_matches_promise(
      original, blend, recipe.lines, shown.ingredients, mine.stock, mine.saved,
    )
    keeps_gum_implies_promise(original, blend, recipe.lines, shown.ingredients, mine)
    has_minerals_implies_promise(blend, shown.ingredients, mine.saved)
    prove every line in shown.ingredients { mine.stock.materials.has(line.material) }
    prove every at, line in shown.ingredients {
      not promises.is_needless(line.material, recipe.lines, mine.stock, mine.saved)
    } by {
      is_needless_matches_promise(blend[at].material, original, recipe.lines, mine)
    }
  }

  offers_keep_promises(made, recipe, original, reworked, mine)
  promises.allowed_adds_no_hazard(made, recipe, mine.saved)
}

proof fn offers_keep_promises(
  made: Report,
  recipe: Recipe,
  original: [Ingredient],
  reworked: Rework,
  mine: Studio,
) {
  require is_made_from(made, recipe, original, reworked, mine)
  claim promises.offers_only_what_is_allowed(made, recipe.lines, mine.saved)
  claim promises.names_new_hazards(made, recipe.lines, mine.saved)

  if reworked.substitute is some(blend) and made.substitute is some(shown) {
    prove every at, line in shown.ingredients {
      promises.is_allowed(line.material, recipe.lines, mine.saved)
        and promises.is_no_surprise(line.material, made.note, recipe.lines, mine.saved)
    } by {
      is_allowed_matches_promise(blend[at].material, original, recipe.lines, mine.saved)
      is_no_surprise_matches_promise(
        blend[at].material,
        made.note,
        original,
        recipe.lines,
        mine.saved,
      )
    }
  }

  if reworked.purchase is some(purchase) {
    // The purchase is held to the same rules as the substitute's materials.
    is_allowed_matches_promise(purchase.material, original, recipe.lines, mine.saved)
    is_no_surprise_matches_promise(purchase.material, made.note, original, recipe.lines, mine.saved)
  }
}

// Each lemma below says that what's true of a blend, or of one material, is true of its saved form.

proof fn totals_match_saved_lines(blend: [Ingredient], lines: [Line], saved: Catalog) {
  require is_weighed_from(blend, lines, saved)
  claim blend.sum(each => Int(each.grams)) == promises.grams(lines)
  claim every oxide in 0..oxide_count {
    chemistry.supplied(blend, oxide) == promises.amount(lines, oxide, saved)
  }

  claim chemistry.all_supplied(blend) == promises.fired(lines, saved)
}

proof fn is_close_matches_promise(
  original: [Ingredient],
  blend: [Ingredient],
  posted: [Line],
  shown: [Line],
  stock: Stock,
  saved: Catalog,
) {
  require is_weighed_from(original, posted, saved), is_weighed_from(blend, shown, saved)
  claim closeness.every_oxide_is_within(original, blend, stock.tolerance, stock.basis)
    == promises.is_close(posted, shown, stock, saved)
  claim every oxide in 0..oxide_count {
    closeness.oxide_is_within(oxide, original, blend, stock.tolerance, stock.basis)
      == promises.is_within(oxide, posted, shown, stock, saved)
  }

  totals_match_saved_lines(original, posted, saved)
  totals_match_saved_lines(blend, shown, saved)
}

proof fn keeps_gum_implies_promise(
  original: [Ingredient],
  blend: [Ingredient],
  posted: [Line],
  shown: [Line],
  mine: Studio,
) {
  require is_weighed_from(original, posted, mine.saved), is_weighed_from(blend, shown, mine.saved)
  require fit_specs.keeps_gum(
    blend,
    mine.shelf.materials,
    original,
    fit_specs.batch_for(original, mine.shelf.size),
  )
  require is_owned_as_saved(original, mine)
  claim promises.keeps_gum(
    posted,
    shown,
    mine.stock,
    promises.batch_for(posted, mine.shelf.size),
    mine.saved,
  )

  picked_weights_match_saved_lines(
    blend,
    shown,
    each => not each.material.has_oxides(),
    line => promises.is_gum(line.material, mine.saved),
  )
  picked_weights_match_saved_lines(
    original,
    posted,
    each => not each.material.has_oxides() and mine.shelf.materials.has(each.material),
    line => promises.is_gum(line.material, mine.saved) and mine.stock.materials.has(line.material),
  )
}

proof fn picked_weights_match_saved_lines(
  blend: [Ingredient],
  lines: [Line],
  picks: fn(Ingredient) -> Bool,
  picks_line: fn(Line) -> Bool,
) {
  require blend.size == lines.size
  require every at, each in blend {
    each.material.code == lines[at].material
      and each.grams == lines[at].grams
      and picks(each) == picks_line(lines[at])
  }

  claim fit_specs.by_code(blend.filter(picks)) == promises.weights(lines.filter(picks_line))

  if blend.size > 0 {
    picked_weights_match_saved_lines(
      blend[..blend.size - 1],
      lines[..lines.size - 1],
      picks,
      picks_line,
    )
  }
}

proof fn has_minerals_implies_promise(blend: [Ingredient], lines: [Line], saved: Catalog) {
  require is_weighed_from(blend, lines, saved), fit_specs.has_minerals(blend)
  claim promises.has_minerals(lines, saved)

  at = blend.find_where(each => each.grams > 0 and each.material.has_oxides()) else return
  prove lines[at].grams > 0 and not promises.is_gum(lines[at].material, saved)
}

proof fn is_allowed_matches_promise(
  material: Material,
  original: [Ingredient],
  lines: [Line],
  saved: Catalog,
) {
  require is_as_saved(material, saved), is_weighed_from(original, lines, saved)
  claim fit_specs.is_allowed(material, original) == promises.is_allowed(material.code, lines, saved)

  totals_match_saved_lines(original, lines, saved)
  is_iron_stain_matches_promise(material, saved)
  prove every at, line in lines {
    fit_specs.is_iron_stain(original[at].material) == promises.is_iron_stain(line.material, saved)
  }
}

proof fn is_iron_stain_matches_promise(material: Material, saved: Catalog) {
  require is_as_saved(material, saved)
  claim fit_specs.is_iron_stain(material) == promises.is_iron_stain(material.code, saved)
}

proof fn is_no_surprise_matches_promise(
  material: Material,
  note: Str,
  original: [Ingredient],
  lines: [Line],
  saved: Catalog,
) {
  require is_as_saved(material, saved), is_weighed_from(original, lines, saved)
  claim report.is_no_surprise(material, note, original)
    == promises.is_no_surprise(material.code, note, lines, saved)
}

proof fn is_needless_matches_promise(
  material: Material,
  original: [Ingredient],
  lines: [Line],
  mine: Studio,
) {
  require is_as_saved(material, mine.saved), is_weighed_from(original, lines, mine.saved)
  require is_owned_as_saved(original, mine)
  claim fit_specs.is_needless(material, mine.shelf.materials, original)
    == promises.is_needless(material.code, lines, mine.stock, mine.saved)
}
