// The catalog as one reader sees it, split into what they own and what they could buy. It's read
// afresh for each request, so a rework never outlives a change to a shelf or a material.
import ./chemistry { BatchGrams, Blend, Ingredient, Material, oxide_count, share_in }
import ./closeness
import ./fit_specs
import ./promises
import ./recipes
import ./report { Report }
import ./rework { Rework, Shelf }
import ./state { Catalog, Line, Recipe, State, Stock }

pub type Studio {
  pub readonly shelf: Shelf,
  pub readonly for_sale: List<Material>,
  catalog: Map<Text, Material>,

  // The rows that it was made from.
  pub readonly saved: ProofOnly<Catalog>,
  pub readonly stock: ProofOnly<Stock>,
}
  claim @shelf.tolerance == @stock.tolerance and @shelf.basis == @stock.basis
  claim rework.is_in_order(@shelf.materials)
  claim every material in @shelf.materials {
    is_as_saved(material, @saved) and @stock.materials.has(material.code)
  }
  claim every material in @for_sale {
    is_as_saved(material, @saved) and not @stock.materials.has(material.code)
  }
  claim every code, material in @catalog {
    material.code == code
      and if @stock.materials.has(code) {
        @shelf.materials.has(material)
      } else {
        @for_sale.has(material)
      }
  }

  // No material is left out.
  claim every code: Text { @saved.row(code) is none or @catalog.has(code) }

pub spec fn is_as_saved(material: Material, saved: Catalog) -> Bool {
  saved.row(material.code) is some(analysis)
    and material.name == analysis.name
    and every oxide in 0..oxide_count {
      Int(material.shares[oxide]) == share_in(analysis.oxides, oxide)
    }
}

// The blend has these lines' weights, of materials that are as saved.
spec fn is_weighed_from(blend: [Ingredient], lines: [Line], saved: Catalog) -> Bool {
  blend.size == lines.size and every at, each in blend {
    each.material.code == lines[at].material
      and each.grams == lines[at].grams
      and is_as_saved(each.material, saved)
  }
}

pub fn Studio.new(state: State, stock: Stock, size: BatchGrams? = none) -> Studio {
  claim identical(result.saved, state.materials) and identical(result.stock, stock)
  claim result.shelf.size == size

  all = read_materials(state.materials)
  owned = all.filter(material => stock.materials.has(material.code))
  Studio {
    shelf: Shelf { materials: owned, tolerance: stock.tolerance, basis: stock.basis, size },
    for_sale: all.filter(material => not stock.materials.has(material.code)),
    catalog: Map.of(all, material => (material.code, material)),
    saved: proof_only(state.materials),
    stock: proof_only(stock),
  }
}

fn read_materials(saved: Catalog) -> List<Material> {
  claim result.size == saved.entries().size and rework.is_in_order(result)
  claim every at, material in result {
    material.code == saved.entries()[at].0 and is_as_saved(material, saved)
  }

  saved.all().to_list().map(((code, analysis)) => Material(code, analysis.name, analysis.oxides))
}

pub fn Studio.ingredients(self, recipe: Recipe) -> Blend {
  claim is_weighed_from(result, recipe.lines, @saved)
  claim every each in result {
    @shelf.materials.has(each.material) == @stock.materials.has(each.material.code)
  }

  recipe.lines.map(line => Ingredient {
    material: @catalog.get(line.material) else panic("a recipe's materials are in the catalog"),
    grams: line.grams,
  })
}

pub fn Studio.reworked(self, recipe: Recipe) -> Rework {
  rework.with_shopping(@ingredients(recipe), @shelf, @for_sale)
}

pub fn Studio.report(self, id: Str, recipe: Recipe, reworked: Rework) -> Report {
  proved require rework.is_truthful(reworked, @ingredients(recipe), @shelf)
  proved require if reworked.purchase is some(purchase) { @for_sale.has(purchase.material) }
  claim result.shows(reworked)
  claim promises.are_kept(result, id, recipe, @stock, @shelf.size, @saved)

  original = @ingredients(recipe)
  made = Report(recipes.view(id, recipe), original, reworked, @shelf)
  prove (every each in original { @shelf.materials.has(each.material) })
    == (every line in recipe.lines { @stock.materials.has(line.material) })
  proof same_totals(original, recipe.lines, @saved)
  if reworked.substitute is some(blend) and made.substitute is some(shown) {
    proof same_totals(blend, shown.ingredients, @saved)
    proof same_closeness(original, blend, recipe.lines, shown.ingredients, @stock, @saved)
    proof same_gum(original, blend, recipe.lines, shown.ingredients, self)
    proof same_minerals(blend, shown.ingredients, @saved)
    prove every line in shown.ingredients { @stock.materials.has(line.material) }
    prove every at, line in shown.ingredients {
      promises.is_allowed(line.material, recipe.lines, @saved)
    } by {
      same_verdict(blend[at].material, original, recipe.lines, @saved)
    }

    prove every at, line in shown.ingredients {
      promises.is_no_surprise(line.material, made.note, recipe.lines, @saved)
    } by {
      same_warning(blend[at].material, made.note, original, recipe.lines, @saved)
    }

    prove every at, line in shown.ingredients {
      not promises.is_needless(line.material, recipe.lines, @stock, @saved)
    } by {
      same_need(blend[at].material, original, recipe.lines, self)
    }
  }

  if reworked.purchase is some(purchase) {
    // The purchase is held to the same rules as the substitute's materials.
    proof same_verdict(purchase.material, original, recipe.lines, @saved)
    proof same_warning(purchase.material, made.note, original, recipe.lines, @saved)
  }

  proof promises.allowed_adds_no_hazard(made, recipe, @saved)
  made
}

proof fn same_totals(blend: [Ingredient], lines: [Line], saved: Catalog) {
  require is_weighed_from(blend, lines, saved)
  claim blend.sum(each => Int(each.grams)) == promises.grams(lines)
  claim every oxide in 0..oxide_count {
    chemistry.supplied(blend, oxide) == promises.amount(lines, oxide, saved)
  }

  claim chemistry.all_supplied(blend) == promises.fired(lines, saved)
}

proof fn same_closeness(
  original: [Ingredient],
  blend: [Ingredient],
  posted: [Line],
  shown: [Line],
  stock: Stock,
  saved: Catalog,
) {
  require is_weighed_from(original, posted, saved), is_weighed_from(blend, shown, saved)
  claim closeness.every_oxide_is_within(original, blend, stock.tolerance, stock.basis)
    == promises.is_close(posted, shown, stock, saved)
  claim every oxide in 0..oxide_count {
    closeness.oxide_is_within(oxide, original, blend, stock.tolerance, stock.basis)
      == promises.is_within(oxide, posted, shown, stock, saved)
  }

  same_totals(original, posted, saved)
  same_totals(blend, shown, saved)
}

proof fn same_gum(
  original: [Ingredient],
  blend: [Ingredient],
  posted: [Line],
  shown: [Line],
  mine: Studio,
) {
  require is_weighed_from(original, posted, mine.saved), is_weighed_from(blend, shown, mine.saved)
  require fit_specs.keeps_gum(
    blend,
    mine.shelf.materials,
    original,
    fit_specs.batch_for(original, mine.shelf.size),
  )
  require every each in original {
    mine.shelf.materials.has(each.material) == mine.stock.materials.has(each.material.code)
  }

  claim promises.keeps_gum(
    posted,
    shown,
    mine.stock,
    promises.batch_for(posted, mine.shelf.size),
    mine.saved,
  )

  same_lines(
    blend,
    shown,
    each => not each.material.has_oxides(),
    line => promises.is_gum(line.material, mine.saved),
  )
  same_lines(
    original,
    posted,
    each => not each.material.has_oxides() and mine.shelf.materials.has(each.material),
    line => promises.is_gum(line.material, mine.saved) and mine.stock.materials.has(line.material),
  )
}

proof fn same_minerals(blend: [Ingredient], lines: [Line], saved: Catalog) {
  require is_weighed_from(blend, lines, saved), fit_specs.has_minerals(blend)
  claim promises.has_minerals(lines, saved)

  at = blend.find_where(each => each.grams > 0 and each.material.has_oxides()) else return
  prove lines[at].grams > 0 and not promises.is_gum(lines[at].material, saved)
}

proof fn same_lines(
  blend: [Ingredient],
  lines: [Line],
  picks: fn(Ingredient) -> Bool,
  picks_line: fn(Line) -> Bool,
) {
  require blend.size == lines.size
  require every at, each in blend {
    each.material.code == lines[at].material
      and each.grams == lines[at].grams
      and picks(each) == picks_line(lines[at])
  }

  claim fit_specs.by_code(blend.filter(picks)) == promises.weights(lines.filter(picks_line))

  if blend.size > 0 {
    same_lines(blend[..blend.size - 1], lines[..lines.size - 1], picks, picks_line)
  }
}

proof fn same_verdict(material: Material, original: [Ingredient], lines: [Line], saved: Catalog) {
  require is_as_saved(material, saved), is_weighed_from(original, lines, saved)
  claim fit_specs.is_allowed(material, original) == promises.is_allowed(material.code, lines, saved)

  same_totals(original, lines, saved)
  same_stain(material, saved)
  prove every at, line in lines {
    fit_specs.is_iron_stain(original[at].material) == promises.is_iron_stain(line.material, saved)
  }
}

proof fn same_stain(material: Material, saved: Catalog) {
  require is_as_saved(material, saved)
  claim fit_specs.is_iron_stain(material) == promises.is_iron_stain(material.code, saved)
}

proof fn same_warning(
  material: Material,
  note: Str,
  original: [Ingredient],
  lines: [Line],
  saved: Catalog,
) {
  require is_as_saved(material, saved), is_weighed_from(original, lines, saved)
  claim report.is_no_surprise(material, note, original)
    == promises.is_no_surprise(material.code, note, lines, saved)
}

proof fn same_need(material: Material, original: [Ingredient], lines: [Line], mine: Studio) {
  require is_as_saved(material, mine.saved), is_weighed_from(original, lines, mine.saved)
  require every each in original {
    mine.shelf.materials.has(each.material) == mine.stock.materials.has(each.material.code)
  }

  claim fit_specs.is_needless(material, mine.shelf.materials, original)
    == promises.is_needless(material.code, lines, mine.stock, mine.saved)
}

// Adding a suggested purchase to the saved shelf gives the standing that was promised, at the same
// size. Nothing calls this: it's here to be proved.
pub fn purchase_works(state: State, stock: Stock, size: BatchGrams?, recipe: Recipe) -> Bool
    fails nothing {
  claim result

  mine = Studio(state, stock, size)
  purchase = mine.reworked(recipe).purchase else return true

  var larger = copy stock
  larger.materials.add(purchase.material.code)
  richer = Studio(state, larger, size)

  bought = mine.shelf.plus(purchase.material)
  proof shelf_is_as_saved(mine)
  proof shelf_is_as_saved(richer)
  prove every material in bought.materials { richer.shelf.materials.has(material) }
  prove every material in richer.shelf.materials { bought.materials.has(material) }
  proof same_members_sorted(bought.materials, richer.shelf.materials, (a, b) => a.code < b.code)
  prove identical(bought, richer.shelf)
  prove identical(mine.ingredients(recipe), richer.ingredients(recipe))
  richer.reworked(recipe).standing == purchase.would_be
}

proof fn shelf_is_as_saved(mine: Studio) {
  claim every material: Material {
    mine.shelf.materials.has(material)
      == (is_as_saved(material, mine.saved) and mine.stock.materials.has(material.code))
  }
}

proof fn saved_once(a: Material, b: Material, saved: Catalog) {
  about is_as_saved(a, saved), is_as_saved(b, saved)

  require is_as_saved(a, saved), is_as_saved(b, saved), a.code == b.code

  claim identical(a, b)
}
