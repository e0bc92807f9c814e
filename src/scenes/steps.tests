// What potters do in the scenes, and the recipes and shelves that several files use.
import json
import server/scenarios { Reply, TestClient, anonymous, as_user }
import /src/chemistry { Basis, Percent }
import ./replies { substitute_grams }

pub fn clear_glaze() -> List<(Str, Int)> { [("silica", 500), ("kaolin", 250), ("whiting", 250)] }

pub fn green_glaze() -> List<(Str, Int)> {
  [("silica", 500), ("kaolin", 250), ("whiting", 246), ("chrome", 4)]
}

// The clear glaze's materials, with flint in place of silica.
pub fn flint_shelf() -> List<Str> { ["flint", "kaolin", "whiting"] }

// The clear glaze's materials, with wollastonite in place of whiting.
pub fn wollastonite_shelf() -> List<Str> { ["silica", "kaolin", "wollastonite"] }

pub fn sign_up(name: Str) -> TestClient {
  as_user(name).with_login(anonymous().post("/join", "name={name}&password={name}+password", :form))
}

pub fn log_in(name: Str) -> TestClient {
  as_user(name)
    .with_login(anonymous().post("/login", "name={name}&password={name}+password", :form))
}

pub fn choose_basis(potter: TestClient, basis: Basis) {
  expect potter.patch("/shelf", "\{\"basis\":\"{basis.name}\"}").text_at("basis") == basis.name
}

pub fn sign_up_on(basis: Basis, name: Str) -> TestClient {
  potter = sign_up(name)
  choose_basis(potter, basis)
  potter
}

pub fn sign_up_following(author: Str, name: Str) -> TestClient {
  potter = sign_up(name)
  expect potter.put("/following/{author}", "").status() == 204
  potter
}

pub fn stock(potter: TestClient, codes: [Str]) {
  expect potter.patch("/shelf", json.object().put("materials", codes).finish()).status() == 200
}

pub fn post(author: TestClient, name: Str, lines: [(Str, Int)]) -> Reply {
  ingredients =
    lines.map(((code, grams)) => "\{\"material\":\"{code}\",\"grams\":{grams}}").join(",")
  author.post("/recipes", "\{\"name\":\"{name}\",\"ingredients\":[{ingredients}]}")
}

pub fn post_leach(author: TestClient, name: Str = "Leach") -> Reply {
  post(author, name, [("custer", 400), ("silica", 300), ("whiting", 200), ("kaolin", 100)])
}

// Posts a recipe and returns its rework for this shelf, which the feed has to show too.
pub fn rework_for(
  potter: TestClient,
  lines: [(Str, Int)],
  shelf: [Str],
  tolerance: Percent = 0.5,
) -> Reply {
  stock(potter, shelf)
  expect potter.patch("/shelf", "\{\"tolerance\":{tolerance}}").status() == 200
  posted = post(potter, "Glaze", lines)
  _ = potter.put("/following/{posted.text_at("author")}", "")

  shown = potter.get("/recipes/{posted.text_at("id")}/rework")
  expect potter.get("/feed").json_at("entries").contains(shown.body)
  shown
}

// Asks for the same recipe at this size, which the feed has to show too.
pub fn resized(potter: TestClient, before: Reply, grams: Int) -> Reply {
  shown = potter.get("/recipes/{before.text_at("original.id")}/rework?grams={grams}")
  expect potter.get("/feed?grams={grams}").json_at("entries").contains(shown.body)
  expect shown.json_at("original") == before.json_at("original")
  if shown.json_at("substitute") != "null" {
    expect shown.int_at("substitute.batch_grams") == grams and substitute_grams(shown) == grams
  }

  shown
}
