// These tests run the real server on a simulated network, disk and clock.
import json
import tasks
import unicode
import server/access_test { Customer }
import server/request_search
import server/scenarios {
  Reply, TestClient, anonymous, as_user, checkpoint, day, fill_in_path, served_routes, start, wait,
}
import server/two_worlds
import ./scenes/catalogs { enter, real_minerals, with_catalog }
import ./scenes/steps { log_in, post, post_leach, sign_up, stock }

pub fn with_server(scenario: fn()) {
  scenarios.run(
    main,
    settings: ["ADMIN_NAME=supplier", "ADMIN_PASSWORD=supplier password"],
    scenario,
  )
}

test "only the admin appoints and dismisses staff" with scenarios {
  with_server(() => {
    (supplier, ann, bo) = (log_in("supplier"), sign_up("ann"), sign_up("bo"))
    expect bo.put("/staff/bo", "").status() == 403
    expect supplier.put("/staff/ann", "").status() == 204
    expect enter(ann, "silica", `{"SiO2":100}`).status() == 201
    expect ann.put("/staff/bo", "").status() == 403
    expect supplier.delete("/staff/supplier").status() == 403

    expect supplier.delete("/staff/ann").status() == 204
    expect enter(ann, "silica", `{"SiO2":1}`).status() == 403
  })
}

test "a potter who leaves as they post and are followed leaves nothing behind" with scenarios {
  with_catalog(real_minerals, () => {
    (ann, bo) = (sign_up("ann"), sign_up("bo"))
    replies = simulate(only: [], () => tasks.map_index(3, turn => match turn {
      0 => ann.delete("/me")
      1 => post_leach(ann)
      else => bo.put("/following/ann", "")
    }))

    expect replies[0].status() == 204 and replies.all(reply => reply.status() < 500)

    wait(1m)
    expect bo.get("/recipes").int_at("recipes.size") == 0
    expect bo.get("/following").int_at("following.size") == 0
  })
}

test "a session that has logged out can't see its shelf" with scenarios {
  with_server(() => {
    ann = sign_up("ann")
    _ = ann.post("/logout", "")
    expect ann.get("/shelf").status() == 401
  })
}

test "an old session needs the password to delete the account" with scenarios {
  with_server(() => {
    ann = sign_up("ann")
    wait(day)
    expect ann.delete("/me").status() == 403
    expect ann.call("DELETE", "/me", `{"password":"ann password"}`).status() == 204
  })
}

test "the admin can't leave, but staff whom they appointed can" with scenarios {
  body = each("", `{"password":"supplier password"}`, `{"password":"wrong password"}`)
  session_age = each(0s, day)
  with_catalog(real_minerals, () => {
    (supplier, ann) = (log_in("supplier"), sign_up("ann"))
    _ = post_leach(supplier)
    wait(session_age)

    refused = supplier.call("DELETE", "/me", body)
    expect refused.status() == 403
    expect refused.text_at("message")
      == "an admin can't delete their own account, because only an admin can appoint staff"

    wait(1m)
    expect ann.get("/recipes").int_at("recipes.size") == 1
    expect anonymous().post("/join", "name=supplier&password=other+password", :form).status() == 409
    expect supplier.put("/staff/ann", "").status() == 204
    expect ann.call("DELETE", "/me", `{"password":"ann password"}`).status() == 204
  })
}

test "neither of two admins can leave, or be lowered to a role that can" with scenarios {
  with_server(() => {
    start(["ADMIN_NAME=deputy", "ADMIN_PASSWORD=deputy password"])
    for admin in [log_in("supplier"), log_in("deputy")] {
      for path in ["/staff/supplier", "/staff/deputy"] {
        expect admin.put(path, "").status() == 403 and admin.delete(path).status() == 403
      }

      expect admin.delete("/me").status() == 403
    }
  })
}

// An empty setting counts as left out.
fn start_as(name: Str, password: Str) { start(["ADMIN_NAME={name}", "ADMIN_PASSWORD={password}"]) }

fn send_password(path: Str, name: Str, password: Str) -> Reply {
  anonymous().post(path, json.object().put("name", name).put("password", password).finish())
}

test "a start with a new password withdraws the admin's old one, and its tokens" with scenarios {
  with_catalog(real_minerals, () => {
    (leaked, ann) = (log_in("supplier"), sign_up("ann"))
    stock(leaked, ["silica"])
    _ = post_leach(leaked)
    (shelf, board) = (leaked.get("/shelf"), leaked.get("/recipes"))

    start_as("supplier", "another long password")
    expect send_password("/login", "supplier", "supplier password").status() == 401
    expect enter(leaked, "silica", `{"PbO":100}`).status() == 401

    admin =
      as_user("supplier").with_login(send_password("/login", "supplier", "another long password"))
    expect enter(admin, "silica", `{"SiO2":99}`).status() == 200
    expect admin.put("/staff/ann", "").status() == 204
    expect admin.get("/shelf").body == shelf.body and ann.get("/recipes").body == board.body

    start_as("ann", "a third long password")
    expect send_password("/login", "ann", "a third long password").status() == 401
    for client in [ann, log_in("ann")] { expect client.put("/staff/ann", "").status() == 403 }

    since = checkpoint()
    start_as("supplier", "x")
    expect since.exit_codes().last() == 2 and since.was_logged("ADMIN_PASSWORD")

    start_as("", "")
    expect send_password("/login", "supplier", "another long password").status() == 200
    expect enter(leaked, "silica", `{"PbO":100}`).status() == 401
  })
}

test "a server that can't save the new password doesn't start with the old one" with scenarios {
  with_server(() => {
    (ann, since) = (sign_up("ann"), checkpoint())
    scenarios.set_disk_fault(:full)
    start_as("supplier", "another long password")
    expect since.exit_codes() == [0, 1] and not scenarios.program_is_running()

    start_as("", "")
    expect ann.get("/shelf").status() == 200
  })
}

table GivenName     | text: Str {
  nobody            | ""
  admin             | "supplier"
  admin_in_capitals | "SUPPLIER"
  second_admin      | "Kiln Émile"
  staff             | "ann"
}

table GivenPassword  | text: Str {
  first              | "supplier password"
  second             | "another long password"
  padded             | " another long password "
  admins_name        | "Supplier"
  second_admins_name | "kiln émile "
  common             | "password"
  short              | "x"
  unset              | ""
}

// A member's password, and each token that they've had, with the password that it came from.
data Account { password: Text, tokens: List<(Text, TestClient)> = [] }

// Checks that no other password lets anyone in, and keeps the token that this one gives.
fn Account.check(edit self, name: Str) {
  for (password, client) in @tokens {
    if password != @password { expect client.get("/shelf").status() == 401 }
  }

  if @tokens.last() is some((previous, _)) and previous != @password {
    expect send_password("/login", name, previous).status() == 401
  }

  login = send_password("/login", name, @password)
  expect login.status() == 200
  @tokens.push((@password, as_user(name).with_login(login)))
}

test "after any starts, each admin has just the last password that /join would have taken" (
  starts: [(GivenName, GivenPassword); 4],
) with scenarios {
  with_server(() => {
    ann = sign_up("ann")
    _ = log_in("supplier").put("/staff/ann", "")
    start_as("Kiln Émile", "kiln émile password")

    var accounts = Map<Text, Account>()
    for name in ["supplier", "kiln émile", "ann"] {
      accounts[name] = Account { password: "{name} password" }
      accounts[name].check(name)
    }

    for (name, password) in starts {
      // A name that's taken gets 409, unless its password is refused first.
      is_refused = send_password("/join", name.text, password.text).status() == 400
      since = checkpoint()
      start_as(name.text, password.text)

      names_admin = name is not :nobody | :staff
      expect scenarios.program_is_running() == not (names_admin and is_refused)
      expect since.exit_codes().has(2) == (names_admin and is_refused)
      if names_admin and not is_refused {
        accounts[unicode.lower(name.text)].password = password.text
      }

      scenarios.power_loss()
      start_as("", "")
      for member in accounts.keys() { accounts[member].check(member) }
      expect enter(ann, "gum", `{}`).status() < 300 and ann.put("/staff/ann", "").status() == 403
    }
  })
}

// Creates one potter for the tests below, which find each route by themselves. If one of them
// can't make a request work, send that route one here.
fn set_up_customer(name: Str) -> Customer {
  (potter, spare, supplier) = (sign_up(name), log_in(name), log_in("supplier"))
  _ = enter(supplier, "silica", `{"SiO2":99.5,"Al2O3":0.2}`)
  _ = enter(supplier, "whiting", `{"CaO":56.1}`)
  _ = potter.patch("/shelf", `{"materials":["silica","whiting"],"tolerance":1}`)
  _ = potter.delete("/shelf/whiting")
  _ = potter.put("/shelf/silica", "")
  _ = post(potter, "{name}'s clear", [("silica", 70), ("whiting", 30)])
  _ = potter.delete("/following/{name}")
  _ = potter.put("/following/{name}", "")
  _ = potter.get("/feed?from=exact.0")
  Customer {
    people: [potter],
    leavers: [(spare, spare.new_request("POST", "/logout", ""))],
    staff: [supplier],
    staff_only: ["PUT /materials/:code", "/staff/*"],
  }
}

test "each route keeps customers apart" with scenarios {
  set_time_limit(5m)
  access_test.run(with_server, set_up_customer, [
    :shared("GET /materials"),
    :shared("GET /recipes/*"),
    :shared_input("/following/:name", "name"),  // Anyone may follow anyone.
  ])
}

// This fails if a generated request breaks a rule in state.stet, causes a panic or gets a 500.
test "no sequence of requests breaks a rule" (seed: request_search.Seed) with scenarios {
  request_search.run(with_server, seed, set_up_customer)
}

// Ann changes her shelf in only one of two worlds, and nobody else may be sent anything different.
// Bo follows her, so her recipe is in his feed.
test "nobody else can tell what's on Ann's shelf, or her tolerance" with scenarios {
  set_time_limit(5m)
  (method, path, body) = each(
    ("PUT", "/shelf/whiting", ""),
    ("DELETE", "/shelf/silica", ""),
    ("PATCH", "/shelf", `{"tolerance":50}`),
    ("PATCH", "/shelf", `{"basis":"fired"}`),
  )

  two_worlds.run(with_server, worlds => {
    (ann, bo) = (set_up_customer("ann").people[0], set_up_customer("bo").people[0])
    _ = bo.put("/following/ann", "")
    _ = worlds.secretly(
      owner: ann,
      outsiders: [bo, log_in("supplier"), anonymous()],
      () => ann.call(method, path, body),
    )
  })
}

test "nobody else can tell whether a new member has a shelf yet" with scenarios {
  two_worlds.run(with_server, worlds => {
    (ann, bo) = (sign_up("ann"), set_up_customer("bo").people[0])
    _ = post(ann, "Sand", [("silica", 100)])
    _ = bo.put("/following/ann", "")
    _ = worlds.secretly(
      owner: ann,
      outsiders: [bo, log_in("supplier"), anonymous()],
      () => ann.patch("/shelf", `{"materials":["silica"]}`),
    )
  })
}

test "the log doesn't say what a potter puts on their shelf" with scenarios {
  with_catalog(real_minerals, () => {
    (ann, since) = (sign_up("ann"), checkpoint())
    expect ann.put("/shelf/whiting", "").status() == 200
    wait(1m)
    expect since.places_reached("whiting") == []
  })
}

// This finds each route by itself, and sends it requests that work and ones that are refused.
test "no route that reads or edits a shelf lets its materials or tolerance reach the log"
    with scenarios {
  with_catalog(real_minerals, () => {
    ann = sign_up("ann")
    id = post_leach(ann).text_at("id")
    _ = ann.put("/following/ann", "")

    since = checkpoint()
    for (method, pattern) in served_routes() {
      if method != "GET" and not pattern.starts_with("/shelf") { continue }
      for path in fill_in_path(pattern, [id, "g200", "moon-dust"]) {
        _ = ann.patch("/shelf", `{"materials":["g200"],"tolerance":73.09,"basis":"fired"}`)
        _ = ann.call(method, path, if method == "GET" { "" } else { `{"materials":["moon-dust"]}` })
      }
    }

    wait(1m)
    for secret in ["g200", "moon-dust", "73.09", "fired"] {
      expect since.places_reached(secret) == []
    }

    // What staff do to the catalog is no secret.
    _ = enter(log_in("supplier"), "g200", `{"SiO2":66}`)
    expect since.places_reached("g200") == [:log]
  })
}

fn touch_shelf(potter: TestClient, key: Int) -> Reply {
  potter.with_header("idempotency-key", "key-{key}").patch("/shelf", "\{}")
}

// Each key keeps its reply for a day, and a full shelf's is 43 KB. It takes 3,000 writes to fill
// the catalog, a shelf, and the quotas on recipes and follows.
test "a member has enough idempotency keys to fill every quota, but no more" with scenarios {
  set_time_limit(5m)
  with_server(() => {
    (ann, bo) = (sign_up("ann"), sign_up("bo"))
    for key in 0..3_000 { expect touch_shelf(ann, key).status() == 200 }
    expect touch_shelf(ann, 3_000).status() == 429

    expect touch_shelf(ann, 0).status() == 200 and ann.patch("/shelf", "\{}").status() == 200
    expect touch_shelf(bo, 3_000).status() == 200
    wait(26h)
    expect touch_shelf(ann, 3_000).status() == 200
  })
}
