// Ties a blend, which the code works with, to the saved lines that promises.stet speaks of.
part of studio

proof fn same_totals(blend: [Ingredient], lines: [Line], saved: Catalog) {
  require is_weighed_from(blend, lines, saved)
  claim blend.sum(each => Int(each.grams)) == promises.grams(lines)
  claim every oxide in 0..oxide_count {
    chemistry.supplied(blend, oxide) == promises.amount(lines, oxide, saved)
  }

  claim chemistry.all_supplied(blend) == promises.fired(lines, saved)
}

proof fn same_closeness(
  original: [Ingredient],
  blend: [Ingredient],
  posted: [Line],
  shown: [Line],
  stock: Stock,
  saved: Catalog,
) {
  require is_weighed_from(original, posted, saved), is_weighed_from(blend, shown, saved)
  claim closeness.every_oxide_is_within(original, blend, stock.tolerance, stock.basis)
    == promises.is_close(posted, shown, stock, saved)
  claim every oxide in 0..oxide_count {
    closeness.oxide_is_within(oxide, original, blend, stock.tolerance, stock.basis)
      == promises.is_within(oxide, posted, shown, stock, saved)
  }

  same_totals(original, posted, saved)
  same_totals(blend, shown, saved)
}

proof fn same_gum(
  original: [Ingredient],
  blend: [Ingredient],
  posted: [Line],
  shown: [Line],
  mine: Studio,
) {
  require is_weighed_from(original, posted, mine.saved), is_weighed_from(blend, shown, mine.saved)
  require fit_specs.keeps_gum(
    blend,
    mine.shelf.materials,
    original,
    fit_specs.batch_for(original, mine.shelf.size),
  )
  require every each in original {
    mine.shelf.materials.has(each.material) == mine.stock.materials.has(each.material.code)
  }

  claim promises.keeps_gum(
    posted,
    shown,
    mine.stock,
    promises.batch_for(posted, mine.shelf.size),
    mine.saved,
  )

  same_lines(
    blend,
    shown,
    each => not each.material.has_oxides(),
    line => promises.is_gum(line.material, mine.saved),
  )
  same_lines(
    original,
    posted,
    each => not each.material.has_oxides() and mine.shelf.materials.has(each.material),
    line => promises.is_gum(line.material, mine.saved) and mine.stock.materials.has(line.material),
  )
}

proof fn same_lines(
  blend: [Ingredient],
  lines: [Line],
  picks: fn(Ingredient) -> Bool,
  picks_line: fn(Line) -> Bool,
) {
  require blend.size == lines.size
  require every at, each in blend {
    each.material.code == lines[at].material
      and each.grams == lines[at].grams
      and picks(each) == picks_line(lines[at])
  }

  claim fit_specs.by_code(blend.filter(picks)) == promises.weights(lines.filter(picks_line))

  if blend.size > 0 {
    same_lines(blend[..blend.size - 1], lines[..lines.size - 1], picks, picks_line)
  }
}

proof fn same_minerals(blend: [Ingredient], lines: [Line], saved: Catalog) {
  require is_weighed_from(blend, lines, saved), fit_specs.has_minerals(blend)
  claim promises.has_minerals(lines, saved)

  at = blend.find_where(each => each.grams > 0 and each.material.has_oxides()) else return
  prove lines[at].grams > 0 and not promises.is_gum(lines[at].material, saved)
}

proof fn same_verdict(material: Material, original: [Ingredient], lines: [Line], saved: Catalog) {
  require is_as_saved(material, saved), is_weighed_from(original, lines, saved)
  claim fit_specs.is_allowed(material, original) == promises.is_allowed(material.code, lines, saved)

  same_totals(original, lines, saved)
  same_stain(material, saved)
  prove every at, line in lines {
    fit_specs.is_iron_stain(original[at].material) == promises.is_iron_stain(line.material, saved)
  }
}

proof fn same_stain(material: Material, saved: Catalog) {
  require is_as_saved(material, saved)
  claim fit_specs.is_iron_stain(material) == promises.is_iron_stain(material.code, saved)
}

proof fn same_warning(
  material: Material,
  note: Str,
  original: [Ingredient],
  lines: [Line],
  saved: Catalog,
) {
  require is_as_saved(material, saved), is_weighed_from(original, lines, saved)
  claim report.is_no_surprise(material, note, original)
    == promises.is_no_surprise(material.code, note, lines, saved)
}

proof fn same_need(material: Material, original: [Ingredient], lines: [Line], mine: Studio) {
  require is_as_saved(material, mine.saved), is_weighed_from(original, lines, mine.saved)
  require every each in original {
    mine.shelf.materials.has(each.material) == mine.stock.materials.has(each.material.code)
  }

  claim fit_specs.is_needless(material, mine.shelf.materials, original)
    == promises.is_needless(material.code, lines, mine.stock, mine.saved)
}
