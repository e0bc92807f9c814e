// A potter sets their materials, tolerance and basis.
import tasks
import server/scenarios { kill, start }
import /src/main { with_server }
import ./catalogs { chrome_lead_and_gum, real_minerals, with_catalog }
import ./steps { clear_glaze, rework_for, sign_up, sign_up_on, stock, wollastonite_shelf }

test "a potter lists what's on their shelf" with scenarios {
  with_catalog(real_minerals, () => {
    ann = sign_up("ann")
    expect ann.get("/shelf").body == `{"materials":[],"tolerance":0.50,"basis":"dry"}`
    expect ann.patch("/shelf", `{"materials":["whiting","silica","silica"]}`).status() == 200
    expect ann.patch("/shelf", `{"tolerance":2}`).status() == 200
    expect ann.put("/shelf/kaolin", "").status() == 200
    expect ann.delete("/shelf/whiting").status() == 200

    expect ann.delete("/shelf/whiting").status() == 404
    expect ann.put("/shelf/moon-dust", "").status() == 404
    expect ann.patch("/shelf", `{"tolerance":-1}`).status() == 400
    unknown = ann.patch("/shelf", `{"materials":["silica","moon-dust"],"tolerance":9}`)
    expect unknown.status() == 400 and unknown.text_at("field") == "materials[1]"

    expect ann.get("/shelf").body
      == `{"materials":["kaolin","silica"],"tolerance":2.00,"basis":"dry"}`
  })
}

test "the basis outlasts other changes and a crash, and is nobody else's" with scenarios {
  with_catalog(chrome_lead_and_gum, () => {
    bo = sign_up("bo")
    before = rework_for(bo, clear_glaze(), wollastonite_shelf())
    ann = sign_up_on(:fired, "ann")
    stock(ann, ["silica", "gum"])
    _ = ann.patch("/shelf", `{"tolerance":1}`)
    _ = ann.put("/shelf/kaolin", "")
    _ = ann.delete("/shelf/gum")

    kill()
    start([])
    expect ann.get("/shelf").body
      == `{"materials":["kaolin","silica"],"tolerance":1.00,"basis":"fired"}`
    expect bo.get("/recipes/{before.text_at("original.id")}/rework").body == before.body
  })
}

test "any other basis is refused, and changes nothing" with scenarios {
  with_server(() => {
    ann = sign_up_on(:fired, "ann")
    for basis in [
      `"wet"`,
      "null",
      `"Dry"`,
      `""`,
      "0",
      "false",
      `["dry"]`,
      `{"dry":null}`,
      `{"dry":[]}`,
    ] {
      expect ann.patch("/shelf", "\{\"tolerance\":2,\"basis\":{basis}}").status() == 400
    }

    expect ann.get("/shelf").body == `{"materials":[],"tolerance":0.50,"basis":"fired"}`
  })
}

test "a basis, a tolerance and materials that are set at the same time are all kept"
    with scenarios {
  with_catalog(real_minerals, () => {
    ann = sign_up("ann")
    changes = [`{"basis":"fired"}`, `{"tolerance":2}`, `{"materials":["silica"]}`]
    _ = simulate(only: [], () => tasks.map_index(3, at => ann.patch("/shelf", changes[at])))
    expect ann.get("/shelf").body == `{"materials":["silica"],"tolerance":2.00,"basis":"fired"}`
  })
}

test "materials that are added at the same time are all kept" with scenarios {
  with_catalog(real_minerals, () => {
    (ann, codes) = (sign_up("ann"), ["kaolin", "silica", "whiting"])
    _ = simulate(only: [], () => tasks.map_index(3, at => ann.put("/shelf/{codes[at]}", "")))
    expect ann.get("/shelf").json_at("materials") == `["kaolin","silica","whiting"]`
  })
}
