// Posting recipes, reading them as posted, and taking them down.
import tasks
import server/scenarios { Reply, TestClient, anonymous }
import /src/main { with_server }
import ./catalogs { enter, real_minerals, with_catalog }
import ./steps { log_in, post, post_leach, sign_up }

test "every member reads the board, newest first" with scenarios {
  with_catalog(real_minerals, () => {
    (ann, bo) = (sign_up("ann"), sign_up("bo"))
    id = post_leach(ann, "Old").text_at("id")
    _ = post_leach(ann, "New")

    shown = bo.get("/recipes/{id}")
    expect shown.text_at("author") == "ann" and shown.int_at("batch_grams") == 1_000
    first = bo.get("/recipes?limit=1")
    expect first.text_at("recipes.0.name") == "New"
    expect bo.get("/recipes?from={first.text_at("next")}").json_at("recipes") == "[{shown.body}]"
    expect anonymous().get("/recipes").status() == 401
  })
}

test "a recipe that can't be mixed is refused" with scenarios {
  with_catalog(real_minerals, () => {
    ann = sign_up("ann")
    expect post(ann, "Empty", []).status() == 400
    expect post(ann, "Weightless", [("silica", 0)]).status() == 400
    expect post(ann, "Negative", [("silica", 9), ("kaolin", -1)]).status() == 400
    expect post(ann, "Twice", [("silica", 1), ("silica", 1)]).status() == 400
    expect post(ann, "Heavy", [("silica", 1_000_000), ("kaolin", 1)]).status() == 400
    expect post(ann, "Unknown", [("moon-dust", 1)]).text_at("field") == "ingredients[0].material"
    expect ann.get("/recipes").int_at("recipes.size") == 0
  })
}

test "its author or staff can take a recipe down" with scenarios {
  with_catalog(real_minerals, () => {
    (ann, bo) = (sign_up("ann"), sign_up("bo"))
    for remover in [ann, log_in("supplier")] {
      id = post_leach(ann).text_at("id")
      expect bo.delete("/recipes/{id}").status() == 403
      expect remover.delete("/recipes/{id}").status() == 204
      expect bo.get("/recipes/{id}").status() == 404
    }
  })
}

fn post_with_key(author: TestClient, key: Int) -> Reply {
  post(author.with_header("idempotency-key", "key-{key}"), "Sand", [("silica", 100)])
}

test "whatever fails, an acknowledged recipe is kept and a retry doesn't post it twice"
    with scenarios {
  with_server(() => {
    _ = enter(log_in("supplier"), "silica", `{"SiO2":100}`)
    ann = sign_up("ann")
    replies = simulate(() => tasks.map_index(3, key => post_with_key(ann, key)))

    board = ann.get("/recipes")
    for reply in replies {
      if reply.end is :status(201) { expect board.contains(reply.text_at("id")) }
    }

    for key in 0..3 { expect post_with_key(ann, key).status() == 201 }
    expect ann.get("/recipes").int_at("recipes.size") == 3
  })
}
