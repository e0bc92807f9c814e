// Posting recipes, reading them as posted, and taking them down.
import json
import tasks
import server/scenarios { Reply, TestClient, anonymous }
import /src/main { with_server }
import /src/state { Line }
import ./catalogs { enter, real_minerals, silicas_and_whiting, with_catalog }
import ./steps { log_in, post, post_leach, sign_up, sign_up_following }

test "every member reads the board, newest first" with scenarios {
  with_catalog(real_minerals, () => {
    (ann, bo) = (sign_up("ann"), sign_up("bo"))
    id = post_leach(ann, "Old").text_at("id")
    _ = post_leach(ann, "New")

    shown = bo.get("/recipes/{id}")
    expect shown.text_at("author") == "ann" and shown.int_at("batch_grams") == 1_000
    first = bo.get("/recipes?limit=1")
    expect first.text_at("recipes.0.name") == "New"
    expect bo.get("/recipes?from={first.text_at("next")}").json_at("recipes") == "[{shown.body}]"
    expect anonymous().get("/recipes").status() == 401
  })
}

test "a recipe that can't be mixed is refused" with scenarios {
  with_catalog(real_minerals, () => {
    ann = sign_up("ann")
    expect post(ann, "Empty", []).status() == 400
    expect post(ann, "Weightless", [("silica", 0)]).status() == 400
    expect post(ann, "Negative", [("silica", 9), ("kaolin", -1)]).status() == 400
    expect post(ann, "Twice", [("silica", 1), ("silica", 1)]).status() == 400
    expect post(ann, "Heavy", [("silica", 1_000_000), ("kaolin", 1)]).status() == 400
    expect post(ann, "Unknown", [("moon-dust", 1)]).text_at("field") == "ingredients[0].material"
    expect ann.get("/recipes").int_at("recipes.size") == 0
  })
}

fn post_with_notes(author: TestClient, name: Str, notes: Str) -> Reply {
  lines = [Line { material: "silica", grams: 100 }]
  body = json.object().put("name", name).put("notes", notes).put("ingredients", lines)
  author.post("/recipes", body.finish())
}

test "a recipe's name has up to 200 bytes and isn't blank, and its notes have up to 4,000"
    with scenarios {
  with_catalog(silicas_and_whiting, () => {
    (ann, bo) = (sign_up("ann"), sign_up_following("ann", "bo"))
    (name, notes) = ("é".repeat(100), "é".repeat(2_000))
    posted = post_with_notes(ann, name, notes)
    expect posted.status() == 201

    shown = bo.get("/recipes/{posted.text_at("id")}/rework")
    expect shown.text_at("original.name") == name and shown.text_at("original.notes") == notes

    expect post_with_notes(ann, name + "a", notes).status() == 400
    expect post_with_notes(ann, name, notes + "a").status() == 400
    expect post_with_notes(ann, "   ", notes).status() == 400
  })
}

test "a recipe has up to 50 materials" with scenarios {
  with_catalog(silicas_and_whiting, () => {
    (ann, bo) = (sign_up("ann"), sign_up_following("ann", "bo"))
    (supplier, codes) = (log_in("supplier"), List.filled_by(51, at => "m{at + 1}"))
    for code in codes { expect enter(supplier, code, `{"SiO2":100}`).status() == 201 }
    lines = codes.map(code => (code[..], 100))

    posted = post(ann, "Fifty", lines[..50])
    expect posted.status() == 201 and posted.int_at("batch_grams") == 5_000
    expect post(ann, "Fifty-one", lines).status() == 400
    expect bo.get("/recipes").json_at("recipes") == "[{posted.body}]"
  })
}

test "its author or staff can take a recipe down" with scenarios {
  with_catalog(real_minerals, () => {
    (ann, bo) = (sign_up("ann"), sign_up("bo"))
    for remover in [ann, log_in("supplier")] {
      id = post_leach(ann).text_at("id")
      expect bo.delete("/recipes/{id}").status() == 403
      expect remover.delete("/recipes/{id}").status() == 204
      expect bo.get("/recipes/{id}").status() == 404
    }
  })
}

fn post_with_key(author: TestClient, key: Int) -> Reply {
  post(author.with_header("idempotency-key", "key-{key}"), "Sand", [("silica", 100)])
}

test "whatever fails, an acknowledged recipe is kept and a retry doesn't post it twice"
    with scenarios {
  with_server(() => {
    _ = enter(log_in("supplier"), "silica", `{"SiO2":100}`)
    ann = sign_up("ann")
    replies = simulate(() => tasks.map_index(3, key => post_with_key(ann, key)))

    board = ann.get("/recipes")
    for reply in replies {
      if reply.end is :status(201) { expect board.contains(reply.text_at("id")) }
    }

    for key in 0..3 { expect post_with_key(ann, key).status() == 201 }
    expect ann.get("/recipes").int_at("recipes.size") == 3
  })
}
