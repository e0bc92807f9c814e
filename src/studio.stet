// The catalog as one reader sees it, split into what they own and what they could buy. It's read
// afresh for each request, so a rework never outlives a change to a shelf or a material.
import ./chemistry { BatchGrams, Blend, Ingredient, Material, oxide_count, share_in }
import ./closeness
import ./fit_specs
import ./promises
import ./recipes
import ./report { Report }
import ./rework { Rework, Shelf }
import ./state { Catalog, Line, Recipe, State, Stock }

part proofs/purchase, proofs/saved_lines

pub type Studio {
  pub readonly shelf: Shelf,
  pub readonly for_sale: List<Material>,
  catalog: Map<Text, Material>,

  // The rows that it was made from.
  pub readonly saved: ProofOnly<Catalog>,
  pub readonly stock: ProofOnly<Stock>,
}
  claim @shelf.tolerance == @stock.tolerance and @shelf.basis == @stock.basis
  claim rework.is_in_order(@shelf.materials)
  claim every material in @shelf.materials {
    is_as_saved(material, @saved) and @stock.materials.has(material.code)
  }
  claim every material in @for_sale {
    is_as_saved(material, @saved) and not @stock.materials.has(material.code)
  }
  claim every code, material in @catalog {
    material.code == code
      and if @stock.materials.has(code) {
        @shelf.materials.has(material)
      } else {
        @for_sale.has(material)
      }
  }

  // No material is left out.
  claim every code: Text { @saved.row(code) is none or @catalog.has(code) }

pub spec fn is_as_saved(material: Material, saved: Catalog) -> Bool {
  saved.row(material.code) is some(analysis)
    and material.name == analysis.name
    and every oxide in 0..oxide_count {
      Int(material.shares[oxide]) == share_in(analysis.oxides, oxide)
    }
}

// The blend has these lines' weights, of materials that are as saved.
spec fn is_weighed_from(blend: [Ingredient], lines: [Line], saved: Catalog) -> Bool {
  blend.size == lines.size and every at, each in blend {
    each.material.code == lines[at].material
      and each.grams == lines[at].grams
      and is_as_saved(each.material, saved)
  }
}

// Each of the blend's materials is on the studio's shelf just when it's on the saved one.
spec fn is_owned_as_saved(blend: [Ingredient], mine: Studio) -> Bool {
  every each in blend {
    mine.shelf.materials.has(each.material) == mine.stock.materials.has(each.material.code)
  }
}

pub fn Studio.new(state: State, stock: Stock, size: BatchGrams? = none) -> Studio {
  claim identical(result.saved, state.materials) and identical(result.stock, stock)
  claim result.shelf.size == size

  all = read_materials(state.materials)
  owned = all.filter(material => stock.materials.has(material.code))
  Studio {
    shelf: Shelf { materials: owned, tolerance: stock.tolerance, basis: stock.basis, size },
    for_sale: all.filter(material => not stock.materials.has(material.code)),
    catalog: Map.of(all, material => (material.code, material)),
    saved: proof_only(state.materials),
    stock: proof_only(stock),
  }
}

fn read_materials(saved: Catalog) -> List<Material> {
  claim result.size == saved.entries().size and rework.is_in_order(result)
  claim every at, material in result {
    material.code == saved.entries()[at].0 and is_as_saved(material, saved)
  }

  saved.all().to_list().map(((code, analysis)) => Material(code, analysis.name, analysis.oxides))
}

pub fn Studio.ingredients(self, recipe: Recipe) -> Blend {
  claim is_weighed_from(result, recipe.lines, @saved)
  claim is_owned_as_saved(result, self)

  recipe.lines.map(line => Ingredient {
    material: @catalog.get(line.material) else panic("a recipe's materials are in the catalog"),
    grams: line.grams,
  })
}

pub fn Studio.reworked(self, recipe: Recipe) -> Rework {
  rework.with_shopping(@ingredients(recipe), @shelf, @for_sale)
}

pub fn Studio.report(self, id: Str, recipe: Recipe, reworked: Rework) -> Report {
  proved require rework.is_truthful(reworked, @ingredients(recipe), @shelf)
  proved require if reworked.purchase is some(purchase) { @for_sale.has(purchase.material) }
  claim result.shows(reworked)
  claim promises.are_kept(result, id, recipe, @stock, @shelf.size, @saved)

  original = @ingredients(recipe)
  made = Report(recipes.view(id, recipe), original, reworked, @shelf)
  proof report_keeps_promises(made, id, recipe, original, reworked, self)
  made
}
