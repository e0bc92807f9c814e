// Lead and the other hazardous oxides: when they may be offered, their margin, and the warning.
import server/scenarios
import ./catalogs { chrome_lead_and_gum, enter, lead_and_frits, metal_oxides, with_catalog }
import ./replies { advice, column, mix, mixes }
import ./steps { log_in, rework_for, sign_up, sign_up_on }

fn liner_glaze() -> List<(Str, Int)> {
  [("silica", 500), ("kaolin", 250), ("whiting", 220), ("boron-frit", 30)]
}

// Gives it these oxides in place of its PbO.
fn correct_old_frit(oxides: Str) {
  makeup = `{"SiO2":45,"B2O3":20,"Na2O":15,` + oxides + "}"
  expect enter(log_in("supplier"), "old-frit", makeup).status() == 200
}

test "a lead-free glaze gets no lead frit" with scenarios {
  with_catalog(lead_and_frits, () => {
    shown = rework_for(sign_up("ann"), liner_glaze(), ["silica", "kaolin", "whiting", "old-frit"])
    expect advice(shown) == "exact after buying boron-frit"
    expect shown.json_at("substitute.close") == "false" and not mixes(shown, "old-frit")
  })
}

test "a lead frit doesn't suit a lead-free glaze at any tolerance" with scenarios {
  with_catalog(lead_and_frits, () => {
    shown = rework_for(sign_up("ann"), liner_glaze(), ["old-frit"], tolerance: 100)
    expect shown.json_at("substitute") == "null"
    expect advice(shown) == "close after buying boron-frit"
  })
}

test "nobody is told to buy a lead frit for a lead-free glaze" with scenarios {
  with_catalog(lead_and_frits, () => {
    lines = [
      ("silica", 500),
      ("kaolin", 250),
      ("whiting", 208),
      ("boron-frit", 30),
      ("soda-ash", 12),
    ]
    shown = rework_for(sign_up("ann"), lines, ["silica", "kaolin", "whiting"])
    expect advice(shown) == "out_of_reach"
  })
}

test "a frit is kept out by any hazardous oxide, however little, and by nothing else"
    with scenarios {
  formula = each("PbO", "BaO", "CdO", "BeO", "As2O3", "Sb2O3", "U3O8", "ZnO")
  percent = each("0", "0.01", "20")
  with_catalog(lead_and_frits, () => {
    correct_old_frit("\"{formula}\":{percent}")
    shown = rework_for(sign_up("ann"), liner_glaze(), ["silica", "kaolin", "whiting", "old-frit"])
    is_harmless = formula == "ZnO" or percent == "0"
    expect mixes(shown, "old-frit") == is_harmless
    expect advice(shown) == if is_harmless { "close" } else { "exact after buying boron-frit" }
  })
}

test "half a percent of lead in the original, unrounded, lets in another source" with scenarios {
  with_catalog(lead_and_frits, () => {
    (ann, shelf) = (sign_up("ann"), ["silica", "lead-glass"])
    enough = rework_for(ann, [("silica", 995), ("litharge", 5)], shelf, tolerance: 0.1)
    expect advice(enough) == "close" and mixes(enough, "lead-glass")

    short = rework_for(ann, [("silica", 99_501), ("litharge", 499)], shelf, tolerance: 0.1)
    expect advice(short) == "exact after buying litharge"
    expect short.json_at("substitute.ingredients") == `[{"material":"silica","grams":100000}]`
  })
}

test "lead is let in by its share of the dry batch, even as fired" with scenarios {
  with_catalog(chrome_lead_and_gum, () => {
    lines = [("silica", 491), ("whiting", 500), ("lead-glass", 9)]
    shown = rework_for(sign_up_on(:fired, "ann"), lines, ["silica", "whiting", "litharge"])
    expect column(shown, "original").last() == "0.58"
    expect advice(shown) == "exact after buying lead-glass" and not mixes(shown, "litharge")
  })
}

test "a recipe's own source of lead is used and suggested, however little it has" with scenarios {
  with_catalog(lead_and_frits, () => {
    (ann, lines) = (sign_up("ann"), [("silica", 982), ("lead-glass", 8), ("kaolin", 10)])
    shown = rework_for(ann, lines, ["silica", "lead-glass"])
    expect advice(shown) == "close"
    expect shown.json_at("substitute.ingredients")
      == `[{"material":"lead-glass","grams":9},{"material":"silica","grams":991}]`

    less_clay = [("silica", 987), ("lead-glass", 8), ("kaolin", 5)]
    expect advice(rework_for(ann, less_clay, ["silica"], tolerance: 0.39))
      == "close after buying lead-glass"
    expect advice(rework_for(ann, lines, ["silica", "lead-glass", "kaolin"])) == "exact"
  })
}

test "a lead glaze may get a lead frit, but not one that also has barium" with scenarios {
  with_catalog(lead_and_frits, () => {
    (ann, shelf) = (sign_up("ann"), ["silica", "kaolin", "whiting", "litharge", "old-frit"])
    lines = [
      ("silica", 400),
      ("kaolin", 250),
      ("whiting", 220),
      ("boron-frit", 30),
      ("litharge", 100),
    ]
    before = rework_for(ann, lines, shelf)
    expect advice(before) == "close" and mixes(before, "old-frit")

    correct_old_frit(`"PbO":19,"BaO":1`)
    after = rework_for(ann, lines, shelf)
    expect advice(after) == "exact after buying boron-frit" and not mixes(after, "old-frit")
  })
}

test "a close substitute may have less lead, but not more than the margin allows" with scenarios {
  with_catalog(chrome_lead_and_gum, () => {
    (ann, lines) = (sign_up("ann"), [("silica", 982), ("lead-glass", 8), ("kaolin", 10)])
    strict = rework_for(ann, lines, ["silica", "lead-glass"], tolerance: 0.39)
    expect advice(strict) == "exact after buying kaolin"

    unleaded = rework_for(ann, lines, ["silica", "kaolin"])
    expect advice(unleaded) == "close" and not mixes(unleaded, "lead-glass")

    all_glass = rework_for(ann, lines, ["lead-glass"], tolerance: 100)
    expect all_glass.json_at("substitute.close") == "false"
    expect all_glass.text_at("note").contains("PbO is high by more than its margin.")
  })
}

test "the note warns of raw lead in a substitute for a fritted glaze" with scenarios {
  with_catalog(metal_oxides, () => {
    lines = [("lead-glass", 600), ("kaolin", 250), ("whiting", 150)]
    shown = rework_for(sign_up("ann"), lines, ["silica", "kaolin", "whiting", "litharge"])
    expect mix(shown) == "close: kaolin 250, litharge 300, silica 300, whiting 150"
    expect shown.text_at("note")
      .ends_with("are the same. Take care: litharge carries PbO, and the author didn't use it.")
  })
}

test "the note warns of lead in a purchase, but not in the author's own material" with scenarios {
  with_catalog(metal_oxides, () => {
    (ann, lines) = (sign_up("ann"), [("litharge", 400), ("silica", 400), ("whiting", 200)])
    shown = rework_for(ann, lines, ["whiting"])
    expect advice(shown) == "close after buying lead-glass"
    expect shown.text_at("note")
      .ends_with("Take care: lead-glass carries PbO, and the author didn't use it.")

    own = rework_for(ann, lines, ["litharge", "flint", "whiting"])
    expect advice(own) == "close" and not own.text_at("note").contains("Take care")
  })
}
