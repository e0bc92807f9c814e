// Asking for a substitute of another weight than the recipe's.
import server/scenarios
import ./catalogs { flint_and_gum, metal_oxides, with_catalog }
import ./replies { advice, column, mix }
import ./steps { clear_glaze, flint_shelf, post, resized, rework_for, sign_up, sign_up_on }

test "a substitute comes in the size that's asked for, which changes no later reply"
    with scenarios {
  with_catalog(flint_and_gum, () => {
    ann = sign_up("ann")
    plain = rework_for(ann, clear_glaze(), flint_shelf(), tolerance: 0)
    (shelf, feed) = (ann.get("/shelf"), ann.get("/feed"))
    expect mix(plain) == "close: flint 500, kaolin 250, whiting 250"
    expect plain.int_at("substitute.batch_grams") == 1_000

    tile = resized(ann, plain, 100)
    expect mix(tile) == "close: flint 50, kaolin 25, whiting 25"
    expect tile.int_at("original.batch_grams") == 1_000
    for side in ["original", "substitute"] {
      expect column(tile, side) == ["61.50", "9.75", "14.00"]
      expect tile.json_at("substitute.loss.{side}") == "14.75"
    }

    expect mix(resized(ann, plain, 5_000)) == "close: flint 2500, kaolin 1250, whiting 1250"
    expect mix(resized(ann, plain, 1_000_000))
      == "close: flint 500000, kaolin 250000, whiting 250000"

    expect ann.get("/recipes/{plain.text_at("original.id")}/rework").body == plain.body
    expect ann.get("/shelf").body == shelf.body and ann.get("/feed").body == feed.body
    expect resized(ann, plain, 1_000).body == plain.body
  })
}

test "as fired, the size is still of the dry batch" with scenarios {
  with_catalog(flint_and_gum, () => {
    ann = sign_up_on(:fired, "ann")
    plain = rework_for(ann, [("silica", 91), ("whiting", 150)], ["wollastonite"], tolerance: 0)
    bucket = resized(ann, plain, 5_000)
    expect mix(bucket) == "close: wollastonite 5000"
    expect bucket.json_at("substitute.loss") == `{"original":27.39,"substitute":0.00}`
  })
}

test "the note says when only the size keeps a recipe from being close" with scenarios {
  with_catalog(metal_oxides, () => {
    ann = sign_up("ann")
    blue = [("silica", 500), ("kaolin", 250), ("whiting", 245), ("cobalt", 5)]
    plain = rework_for(ann, blue, flint_shelf() + ["cobalt"])

    tile = resized(ann, plain, 100)
    expect advice(tile) == "exact after buying silica"
    expect tile.text_at("note")
      .ends_with("At the posted 1000 g, your shelf makes a close substitute.")

    larger = resized(ann, plain, 200)
    expect advice(larger) == "close" and not larger.contains("At the posted")

    _ = ann.delete("/shelf/cobalt")
    expect not resized(ann, plain, 100).contains("At the posted")
  })
}

test "any other size is refused" with scenarios {
  with_catalog(flint_and_gum, () => {
    ann = sign_up("ann")
    for path in ["/feed", "/recipes/{post(ann, "Clear", clear_glaze()).text_at("id")}/rework"] {
      expect ann.get("{path}?grams=1").status() == 200
      for grams in ["0", "-5", "2.5", "1000001", "lots", "", "null", "99999999999999999999"] {
        refused = ann.get("{path}?grams={grams}")
        expect refused.status() == 400 and refused.text_at("field") == "grams"
      }
    }
  })
}
