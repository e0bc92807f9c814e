// Staff enter the materials in the catalog.
import server/scenarios { kill, start }
import /src/main { with_server }
import ./catalogs { enter }
import ./steps { log_in, sign_up }

test "staff enter and correct a material, which survives a crash" with scenarios {
  with_server(() => {
    (supplier, ann) = (log_in("supplier"), sign_up("ann"))
    expect enter(supplier, "whiting", `{"CaO":65.1}`).status() == 201
    expect enter(supplier, "whiting", `{"CaO":56.1}`).status() == 200
    expect enter(ann, "whiting", `{"PbO":99}`).status() == 403

    kill()
    start([])
    expect ann.get("/materials").json_at("materials")
      == `[{"code":"whiting","name":"Bag of whiting","oxides":{"CaO":56.10}}]`
  })
}

test "an impossible makeup is refused" with scenarios {
  with_server(() => {
    supplier = log_in("supplier")
    for oxides in [`{"Si02":100}`, `{"CaO":-1}`, `{"CaO":0.001}`, `{"CaO":50,"SiO2":50.01}`] {
      expect enter(supplier, "odd", oxides).status() == 400
    }

    expect enter(supplier, "Silica", `{"SiO2":100}`).status() == 404
    expect supplier.get("/materials").int_at("materials.size") == 0
  })
}
