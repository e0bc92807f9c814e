// Proves that a suggested purchase does what was promised, once it's on the saved shelf.
part of studio

// Adding a suggested purchase to the saved shelf gives the standing that was promised, at the same
// size. Nothing calls this: it's here to be proved.
pub fn purchase_works(state: State, stock: Stock, size: BatchGrams?, recipe: Recipe) -> Bool
    fails nothing {
  claim result

  mine = Studio(state, stock, size)
  purchase = mine.reworked(recipe).purchase else return true

  var larger = copy stock
  larger.materials.add(purchase.material.code)
  richer = Studio(state, larger, size)

  bought = mine.shelf.plus(purchase.material)
  proof shelf_is_as_saved(mine)
  proof shelf_is_as_saved(richer)
  prove every material in bought.materials { richer.shelf.materials.has(material) }
  prove every material in richer.shelf.materials { bought.materials.has(material) }
  proof same_members_sorted(bought.materials, richer.shelf.materials, (a, b) => a.code < b.code)
  prove identical(bought, richer.shelf)
  prove identical(mine.ingredients(recipe), richer.ingredients(recipe))
  richer.reworked(recipe).standing == purchase.would_be
}

proof fn shelf_is_as_saved(mine: Studio) {
  claim every material: Material {
    mine.shelf.materials.has(material)
      == (is_as_saved(material, mine.saved) and mine.stock.materials.has(material.code))
  }
}

proof fn saved_once(a: Material, b: Material, saved: Catalog) {
  about is_as_saved(a, saved), is_as_saved(b, saved)

  require is_as_saved(a, saved), is_as_saved(b, saved), a.code == b.code

  claim identical(a, b)
}
