// Gum, which has no oxides, keeps its posted proportion and is never filler.
import server/scenarios
import /src/chemistry { Basis }
import ./catalogs { chrome_lead_and_gum, flint_and_gum, with_catalog }
import ./replies { advice, mix, mixes, substitute_grams }
import ./steps {
  choose_basis, clear_glaze, flint_shelf, resized, rework_for, sign_up, sign_up_on,
  wollastonite_shelf,
}

test "a substitute has just the gum that was posted, or none if the reader has none"
    with scenarios {
  basis = each(Basis.all)
  with_catalog(chrome_lead_and_gum, () => {
    (ann, lines) = (sign_up_on(basis, "ann"), clear_glaze() + [("gum", 10)])
    shown = rework_for(ann, lines, wollastonite_shelf() + ["gum"])
    expect shown.json_at("substitute.ingredients.0") == `{"material":"gum","grams":10}`
    expect substitute_grams(shown) == 1_010
    expect advice(shown) == if basis is :fired { "close" } else { "exact after buying whiting" }

    without = rework_for(ann, lines, wollastonite_shelf())
    expect substitute_grams(without) == 1_010 and not mixes(without, "gum")
    expect (advice(without) == "close") == (basis is :fired)
  })
}

test "gum keeps its proportion, to the nearest gram" with scenarios {
  with_catalog(flint_and_gum, () => {
    ann = sign_up("ann")
    lines = [("silica", 490), ("kaolin", 250), ("whiting", 250), ("gum", 10)]
    dry = rework_for(ann, lines, flint_shelf() + ["gum"], tolerance: 0)
    expect mix(resized(ann, dry, 5_000)) == "close: flint 2450, gum 50, kaolin 1250, whiting 1250"

    choose_basis(ann, :fired)
    fired = rework_for(ann, [("silica", 990), ("gum", 10)], ["flint", "gum"], tolerance: 0)
    expect mix(resized(ann, fired, 260)) == "close: flint 257, gum 3"
    expect mix(resized(ann, fired, 250)) == "close: flint 247, gum 3"
    expect mix(resized(ann, fired, 240)) == "close: flint 238, gum 2"
    expect mix(resized(ann, fired, 40)) == "close: flint 40"
  })
}

test "gum alone is no substitute, and has none" with scenarios {
  basis = each(Basis.all)
  with_catalog(chrome_lead_and_gum, () => {
    ann = sign_up_on(basis, "ann")
    bare = rework_for(ann, clear_glaze() + [("gum", 10)], ["gum"])
    expect advice(bare) == "out_of_reach" and bare.json_at("substitute") == "null"

    glue = rework_for(ann, [("gum", 10)], wollastonite_shelf())
    expect advice(glue) == "exact after buying gum" and glue.json_at("substitute") == "null"
  })
}

test "there's no substitute if gum would fill the batch, and the note says so" with scenarios {
  basis = each(Basis.all)
  with_catalog(flint_and_gum, () => {
    ann = sign_up_on(basis, "ann")
    plain = rework_for(ann, [("silica", 25), ("gum", 75)], ["flint", "gum"], tolerance: 100)
    expect mix(resized(ann, plain, 3)) == "close: flint 1, gum 2"

    full = resized(ann, plain, 2)
    expect full.json_at("substitute") == "null" and advice(full) == "exact after buying silica"
    expect full.text_at("note")
      .starts_with("At this batch size, the gum would leave no room for anything else. If you buy")
  })
}
