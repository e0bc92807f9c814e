// The catalog as one reader sees it, split into what they own and what they could buy. It's read
// afresh for each request, so a rework never outlives a change to a shelf or a material.
import ./chemistry { Blend, Ingredient, Material }
import ./recipes
import ./report { Report }
import ./rework { Rework, Shelf }
import ./state { Recipe, State, Stock }

pub type Studio {
  pub readonly shelf: Shelf,
  pub readonly for_sale: List<Material>,
  catalog: Map<Text, Material>,
}

pub fn Studio.new(state: State, stock: Stock) -> Studio {
  claim every material in result.shelf.materials { stock.materials.has(material.code) }
  claim result.shelf.tolerance == stock.tolerance

  all = state.materials.all().map(row => Material(row.key(), row.value().name, row.value().oxides))
  owned = all.filter(material => stock.materials.has(material.code))
  Studio {
    shelf: Shelf { materials: owned, tolerance: stock.tolerance },
    for_sale: all.filter(material => not stock.materials.has(material.code)),
    catalog: Map.of(all, material => (material.code, material)),
  }
}

pub fn Studio.ingredients(self, recipe: Recipe) -> Blend {
  recipe.lines.map(line => Ingredient {
    material: @catalog.get(line.material) else panic("a recipe's materials are in the catalog"),
    grams: line.grams,
  })
}

pub fn Studio.report(self, id: Str, recipe: Recipe, reworked: Rework) -> Report {
  proved require rework.is_truthful(reworked, @ingredients(recipe), @shelf)
  claim result.shows(reworked)

  Report(recipes.view(id, recipe), @ingredients(recipe), reworked, @shelf.tolerance)
}
