// What a reworked recipe shows: its substitute, its purchase and its note.
import server/scenarios
import /src/samples
import ./catalogs { enter, metal_oxides, real_minerals, silicas_and_whiting, with_catalog }
import ./replies { advice, mix }
import ./steps { log_in, post, post_leach, rework_for, sign_up, sign_up_following, stock }

test "a substitute is labeled as untested, and shown beside the original" with scenarios {
  with_catalog(real_minerals, () => {
    (ann, bo) = (sign_up("ann"), sign_up("bo"))
    posted = post_leach(ann)
    stock(bo, ["g200", "kaolin", "silica", "whiting"])

    shown = bo.get("/recipes/{posted.text_at("id")}/rework")
    expect shown.text_at("standing") == "close" and shown.json_at("original") == posted.body
    expect shown.json_at("substitute.untested") == "true"
    expect shown.int_at("substitute.batch_grams") == 1_000
    expect shown.json_at("substitute.ingredients.0") == `{"material":"g200","grams":372}`
    expect shown.json_at("substitute.oxides.0")
      == `{"oxide":"SiO2","original":61.97,"substitute":62.44,"gap":0.48,"within":true}`
    expect shown.text_at("note")
      == "This substitute is untested, and is within your tolerance of 0.50 points. "
        + "The furthest oxide is SiO2, 0.48 points high."
  })
}

test "a rework follows the shelf and the catalog as they change" with scenarios {
  with_catalog(real_minerals, () => {
    ann = sign_up("ann")
    path = "/recipes/{post_leach(ann).text_at("id")}/rework"
    expect ann.get(path).text_at("note") == "Nothing on your shelf suits this recipe."

    stock(ann, ["g200", "kaolin", "silica"])
    short = ann.get(path)
    expect short.text_at("standing") == "one_purchase"
    expect short.json_at("substitute.close") == "false"
    expect not short.json_at("substitute.ingredients").contains("whiting")
    expect short.text_at("note").contains("is outside your tolerance")
    expect short.text_at("note")
      .ends_with("If you buy Bag of whiting, you can mix a close substitute.")

    _ = ann.put("/shelf/{short.text_at("purchase.material")}", "")
    expect ann.get(path).text_at("standing") == "close"

    _ = enter(log_in("supplier"), "g200", `{"SiO2":66.3,"Al2O3":18.5,"Na2O":14}`)
    expect ann.get(path).json_at("purchase")
      == `{"material":"custer","name":"Bag of custer","would_be":"exact"}`
    _ = ann.put("/shelf/custer", "")
    expect ann.get(path).text_at("standing") == "exact"
    expect ann.get(path).json_at("substitute") == "null"
  })
}

test "a close substitute's note names the oxides that it loses and gains" with scenarios {
  with_catalog(real_minerals, () => {
    ann = sign_up("ann")
    _ = enter(log_in("supplier"), "old-sand", `{"SiO2":99.5,"ZnO":0.1}`)
    stock(ann, ["old-sand"])
    id = post(ann, "Lime", [("silica", 995), ("whiting", 5)]).text_at("id")
    expect ann.get("/recipes/{id}/rework")
      .text_at("note")
      .ends_with("is CaO, 0.29 points low. It lacks the original's CaO. It adds ZnO.")
  })
}

test "flint doesn't stand in for any of the silica that the author used and the reader owns"
    with scenarios {
  var catalog = copy metal_oxides
  catalog.analyses.append([
    ("epk", `{"SiO2":45.7,"Al2O3":37.4,"K2O":0.33,"CaO":0.18,"Fe2O3":0.79,"TiO2":0.37}`),
    (
      "grolleg",
      `{"SiO2":48,"Al2O3":37,"K2O":1.85,"Fe2O3":0.7,"MgO":0.3,"Na2O":0.1,"CaO":0.06,"TiO2":0.02}`,
    ),
    ("minspar", `{"SiO2":68.8,"Al2O3":18.2,"K2O":4.1,"Na2O":6.5,"CaO":1.5,"Fe2O3":0.07}`),
    ("neph-sy", `{"SiO2":60.7,"Al2O3":23.3,"Na2O":9.8,"K2O":4.6,"CaO":0.7,"MgO":0.1,"Fe2O3":0.1}`),
  ])

  with_catalog(catalog, () => {
    lines = [("silica", 180), ("epk", 310), ("grolleg", 510)]
    shown = rework_for(sign_up("ann"), lines, ["silica", "flint", "epk", "minspar", "neph-sy"])
    expect mix(shown) == "close: epk 766, minspar 66, neph-sy 5, silica 163"
  })
}

test "of purchases with the same makeup, the author's come first, in order of code" with scenarios {
  with_catalog(silicas_and_whiting, () => {
    (ann, bo) = (sign_up("ann"), sign_up_following("ann", "bo"))
    id = post(ann, "Sand", [("silica", 900), ("quartz", 100)]).text_at("id")

    shown = bo.get("/recipes/{id}/rework")
    expect advice(shown) == "close after buying quartz" and shown.json_at("substitute") == "null"
    expect shown.text_at("note")
      == "Nothing on your shelf suits this recipe. "
        + "If you buy quartz, you can mix a close substitute."
  })
}

test "a reader who is told to buy what they don't need is warned that the search was cut short"
    with scenarios {
  with_catalog(real_minerals, () => {
    (supplier, ann) = (log_in("supplier"), sign_up("ann"))
    for (code, oxides) in samples.more_analyses { _ = enter(supplier, code, oxides) }
    id = post(ann, "Hard", samples.hard_recipe.map(((code, grams)) => (code[..], Int(grams))))
      .text_at("id")
    _ = ann.put("/following/ann", "")
    stock(ann, samples.hard_shelf.map(code => code[..]))

    warned = ann.get("/recipes/{id}/rework")
    expect warned.text_at("standing") == "one_purchase"
    expect warned.json_at("search_cut_short") == "true"
    expect warned.text_at("note")
      .ends_with("as posted. The search was cut short, so it may have missed something closer.")
    expect ann.get("/feed").json_at("entries") == "[{warned.body}]"

    // She had a close blend all along, which the search finds on a smaller shelf.
    _ = ann.delete("/shelf/ball-clay")
    found = ann.get("/recipes/{id}/rework")
    expect found.text_at("standing") == "close" and found.json_at("search_cut_short") == "false"
  })
}
