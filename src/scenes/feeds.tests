// Following potters, and the order and the pages of a feed.
import server/scenarios { wait }
import /src/main { with_server }
import ./catalogs { flint_and_gum, real_minerals, silicas_and_whiting, with_catalog }
import ./replies { headlines }
import ./steps { clear_glaze, post, post_leach, sign_up, sign_up_following, stock }

test "a potter follows others, until they stop or the other leaves" with scenarios {
  with_server(() => {
    (ann, _, cy) = (sign_up("ann"), sign_up("bo"), sign_up("cy"))
    for name in ["cy", "bo", "BO"] { expect ann.put("/following/{name}", "").status() == 204 }
    expect ann.put("/following/nobody", "").status() == 404
    expect ann.get("/following").json_at("following") == `["bo","cy"]`

    expect ann.delete("/following/bo").status() == 204
    expect cy.delete("/me").status() == 204
    wait(1m)
    expect ann.get("/following").json_at("following") == "[]"
  })
}

test "a feed has exact recipes, then close ones, then those that are one purchase away"
    with scenarios {
  with_catalog(real_minerals, () => {
    (ann, bo, cy, reader) = (sign_up("ann"), sign_up("bo"), sign_up("cy"), sign_up("reader"))
    stock(reader, ["g200", "kaolin", "silica", "whiting"])
    _ = post(ann, "Wash", [("kaolin", 500), ("silica", 500)])
    expect reader.get("/feed").body == `{"entries":[],"next":null}`

    for name in ["ann", "bo"] { _ = reader.put("/following/{name}", "") }
    _ = post_leach(ann)
    _ = post(ann, "Blue", [("g200", 950), ("cobalt", 50)])
    _ = post(cy, "Unfollowed", [("g200", 100)])
    wait(1m)
    since = post(bo, "Shino", [("g200", 800), ("kaolin", 200)]).text_at("posted_at")
    _ = post(bo, "Matte", [("frit-3134", 500), ("dolomite", 500)])

    all = headlines(reader.get("/feed"))
    expect all == [
      "Shino: exact",
      "Wash: exact",
      "Leach: close",
      "Blue: one_purchase",
      "Matte: out_of_reach",
    ]

    first = reader.get("/feed?limit=3")
    second = reader.get("/feed?limit=2&from={first.text_at("next")}")
    expect headlines(first) + headlines(second) == all and second.json_at("next") == "null"
    expect headlines(reader.get("/feed?since={since}")) == ["Shino: exact", "Matte: out_of_reach"]
    expect reader.get("/feed?from=nonsense").status() == 400

    // Each follower's feed goes by their own shelf.
    stock(cy, ["dolomite", "frit-3134"])
    _ = cy.put("/following/bo", "")
    expect headlines(cy.get("/feed")) == ["Matte: exact", "Shino: out_of_reach"]
  })
}

test "a page of the board or a feed has 20 recipes, or from 1 to 100 if that's asked for"
    with scenarios {
  with_catalog(silicas_and_whiting, () => {
    (ann, bo) = (sign_up("ann"), sign_up_following("ann", "bo"))
    for _ in 0..21 { _ = post(ann, "Sand", [("silica", 100)]) }

    for (path, count) in [("/recipes", "recipes.size"), ("/feed", "entries.size")] {
      first = bo.get(path)
      second = bo.get("{path}?from={first.text_at("next")}")
      expect first.int_at(count) == 20
      expect second.int_at(count) == 1 and second.json_at("next") == "null"
      expect bo.get("{path}?limit=100").int_at(count) == 21
      for limit in [0, 101] { expect bo.get("{path}?limit={limit}").status() == 400 }
    }

    expect bo.get("/feed?since=").body == bo.get("/feed").body
  })
}

test "a feed goes on past a recipe that's taken down between its pages" with scenarios {
  with_catalog(silicas_and_whiting, () => {
    (ann, bo) = (sign_up("ann"), sign_up_following("ann", "bo"))
    stock(bo, ["silica"])
    ids = ["One", "Two", "Three"].map(name => post(ann, name, [("silica", 100)]).text_at("id"))
    first = bo.get("/feed?limit=1")
    expect headlines(first) == ["Three: exact"]

    expect ann.delete("/recipes/{ids[1]}").status() == 204
    second = bo.get("/feed?limit=1&from={first.text_at("next")}")
    expect headlines(second) == ["One: exact"] and second.json_at("next") == "null"
    expect bo.get("/recipes/{ids[1]}/rework").status() == 404
  })
}

test "each page of a feed goes by the size that's sent with it" with scenarios {
  with_catalog(flint_and_gum, () => {
    (ann, bo) = (sign_up("ann"), sign_up("bo"))
    _ = post(bo, "Flint", [("flint", 300), ("kaolin", 100)])
    _ = post(bo, "Silica", [("silica", 300), ("kaolin", 100)])
    _ = post(bo, "Clear", clear_glaze())
    _ = ann.patch("/shelf", `{"materials":["flint","kaolin"],"tolerance":0}`)
    _ = ann.put("/following/bo", "")

    first = ann.get("/feed?grams=5000&limit=1")
    expect headlines(first) == ["Flint: exact"] and first.json_at("entries.0.substitute") == "null"

    second = ann.get("/feed?grams=5000&limit=1&from={first.text_at("next")}")
    expect headlines(second) == ["Silica: close"]
    expect second.json_at("entries.0.substitute.ingredients")
      == `[{"material":"flint","grams":3750},{"material":"kaolin","grams":1250}]`

    third = ann.get("/feed?grams=5000&limit=1&from={second.text_at("next")}")
    expect headlines(third) == ["Clear: one_purchase"] and third.json_at("next") == "null"
    expect third.json_at("entries.0.purchase")
      == `{"material":"whiting","name":"Bag of whiting","would_be":"close"}`
    expect third.int_at("entries.0.substitute.batch_grams") == 5_000

    // A quarter of 10 g isn't whole, so the standings change.
    expect headlines(ann.get("/feed?grams=10"))
      == ["Flint: exact", "Silica: one_purchase", "Clear: out_of_reach"]
  })
}
