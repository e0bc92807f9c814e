// Comparing oxides as fired, and not dry.
import server/scenarios
import ./catalogs { chrome_lead_and_gum, with_catalog }
import ./replies { advice, column, headlines, substitute_grams }
import ./steps {
  choose_basis, clear_glaze, green_glaze, post, rework_for, sign_up, sign_up_on, wollastonite_shelf,
}

test "wollastonite stands in for whiting as fired, but not dry" with scenarios {
  with_catalog(chrome_lead_and_gum, () => {
    dry = rework_for(sign_up("ann"), clear_glaze(), wollastonite_shelf())
    expect dry.text_at("basis") == "dry" and advice(dry) == "exact after buying whiting"

    fired = rework_for(sign_up_on(:fired, "bo"), clear_glaze(), wollastonite_shelf())
    expect fired.text_at("basis") == "fired" and advice(fired) == "close"
    expect substitute_grams(fired) == 1_000
    expect fired.text_at("note").contains("is within your tolerance of 0.50 points as fired.")
    expect column(fired, "oxide") == [`"SiO2"`, `"Al2O3"`, `"CaO"`]
    expect column(fired, "original") == ["72.14", "11.44", "16.42"]
    for shown in [dry, fired] { expect shown.json_at("substitute.loss.original") == "14.75" }
  })
}

test "fired shares are compared exactly" with scenarios {
  with_catalog(chrome_lead_and_gum, () => {
    (ann, shelf) = (sign_up_on(:fired, "ann"), ["wollastonite"])
    same = rework_for(ann, [("silica", 91), ("whiting", 150)], shelf, tolerance: 0)
    expect advice(same) == "close"
    expect same.json_at("substitute.ingredients") == `[{"material":"wollastonite","grams":241}]`
    expect same.json_at("substitute.loss") == `{"original":27.39,"substitute":0.00}`

    lines = [("silica", 53), ("whiting", 84)]
    near = rework_for(ann, lines, shelf, tolerance: 0.98)
    expect advice(near) == "close" and column(near, "gap") == ["0.98", "0.98"]
    expect advice(rework_for(ann, lines, shelf, tolerance: 0.97)) == "close after buying silica"
  })
}

test "the basis decides the purchase and the feed's order" with scenarios {
  with_catalog(chrome_lead_and_gum, () => {
    ann = sign_up("ann")
    _ = post(ann, "Clear", clear_glaze())
    expect advice(rework_for(ann, green_glaze(), wollastonite_shelf())) == "out_of_reach"
    _ = post(ann, "Lime", [("whiting", 100)])
    expect headlines(ann.get("/feed"))
      == ["Lime: one_purchase", "Clear: one_purchase", "Glaze: out_of_reach"]

    choose_basis(ann, :fired)
    expect headlines(ann.get("/feed"))
      == ["Clear: close", "Lime: one_purchase", "Glaze: one_purchase"]
    expect advice(rework_for(ann, green_glaze(), wollastonite_shelf()))
      == "close after buying chrome"
    expect advice(rework_for(ann, green_glaze(), wollastonite_shelf() + ["chrome"])) == "close"
  })
}
