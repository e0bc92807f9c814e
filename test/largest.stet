// Runs the built server on the most that its limits allow: a full catalog of materials that each
// have every oxide, and a recipe of 50 of them that weighs a tonne.
import exec
import json
import random
import settings
import web

const material_count = 1_000
const batch_grams = 1_000_000

// Starts the server, and waits until it says that it's ready.
fn start() -> exec.Child {
  program = settings.program("PROGRAM") else panic("PROGRAM isn't set")
  options = exec.Start {
    output: :pipe,
    env: [
      exec.Variable { name: "ADMIN_NAME", value: "supplier" },
      exec.Variable { name: "ADMIN_PASSWORD", value: "a long password" },
    ],
    overrides: exec.any_environment(),
  }

  :started(server) = exec.start(program, options) else panic("the server didn't start")
  if Exec.stream(server, :output)?.next() is none { panic("the server didn't start") }
  server
}

fn fill_catalog(api: web.Client) {
  formulas = api.get_json<json.Tree>("/materials").at("known_oxides").decode<List<Text>>()
  var rng = random.new(1)
  for number in 0..material_count {
    var oxides = json.object()
    for formula in formulas { oxides = oxides.put(formula, rng.below(3)) }
    body = json.object().put("name", "Powder").object("oxides", oxides).finish()
    _ = api.request("/materials/{number}", web.Request { method: "PUT", body: :json(body) })
  }
}

// It uses the last 50 materials, which no shelf here has.
fn post_recipe(api: web.Client) {
  lines = List.filled_by(50, at => Line {
    material: "{material_count - 1 - at}",
    grams: batch_grams / 50,
  })

  body = json.object()
    .put("name", "Everything")
    .put("notes", "a".repeat(4_000))
    .put("ingredients", lines)
    .finish()
  _ = api.post("/recipes", :json(body))
}

data Line is json.Json { material: Text, grams: Int }

// Puts the first `owned` materials on the shelf, and checks the recipe's one entry in the feed.
fn check_feed(
  api: web.Client,
  owned: Size,
  tolerance: Int,
  standing: Str,
  is_cut_short: Bool = false,
  size: Int? = none,
) {
  codes = List.filled_by(owned, number => "{number}")
  shelf = json.object().put("materials", codes).put("tolerance", tolerance).finish()
  _ = api.request("/shelf", web.Request { method: "PATCH", body: :json(shelf) })

  var cursor = "", seen = 0
  loop {
    page = match size {
      some(grams) => api.get_json<json.Tree>("/feed?from={cursor}&grams={grams}")
      none => api.get_json<json.Tree>("/feed?from={cursor}")
    }

    for entry in page.at("entries").items() {
      seen += 1
      lines = entry.at("substitute").at("ingredients").decode<List<Line>>()
      if entry.at("standing").text() != standing { panic("the standing is wrong") }
      if entry.at("search_cut_short").bool() != is_cut_short { panic("the warning is wrong") }
      if lines.sum(line => line.grams) != (size else batch_grams) {
        panic("the batch doesn't add up")
      }

      if not lines.all(line => codes.has(line.material)) { panic("a material isn't on the shelf") }
    }

    cursor = page.at("next").opt_text() else break
  }

  if seen != 1 { panic("the recipe isn't in the feed just once") }
}

fn log_in() -> web.Client {
  url = settings.url("URL") else panic("URL isn't set")
  var api = web.Client { site: web.site(url) }
  login = api.post_json<json.Tree>("/login", `{"name":"supplier","password":"a long password"}`)
  api.auth = web.bearer_from_secret(login.at("token").text(), url)
  api
}

fn main() {
  var server = start(), api = log_in()
  fill_catalog(api)
  post_recipe(api)
  _ = api.request("/following/supplier", web.Request { method: "PUT" })

  // Everything that the feed needs is really on the disk.
  _ = exec.stop(server, :kill, 0s)
  server = start()
  api = log_in()  // A start signs the admin out.

  for basis in ["dry", "fired"] {
    choice = json.object().put("basis", basis).finish()
    _ = api.request("/shelf", web.Request { method: "PATCH", body: :json(choice) })
    for owned in [20, 100, 950] {
      check_feed(api, owned, tolerance: 1, standing: "close")
      for size in [1_000, batch_grams - 1] {
        check_feed(api, owned, tolerance: 1, standing: "close", size: size)
      }

      // Only the smallest shelf can be searched in full. With a size, the posted one is tried too.
      for size in [none, some(batch_grams - 1)] {
        check_feed(
          api,
          owned,
          tolerance: 0,
          standing: "out_of_reach",
          is_cut_short: owned > 20,
          size: size,
        )
      }
    }
  }

  if exec.stop(server, :term, 10s) is not :exited(0) { panic("the server didn't stop cleanly") }
}
