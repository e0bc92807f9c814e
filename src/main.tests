// A scene runs the real server on a simulated network, disk and clock. Those here check what holds
// across the routes, and scenes/ has a file for each other topic.
import server/access_test { Customer }
import server/request_search
import server/scenarios {
  Reply, TestClient, anonymous, checkpoint, fill_in_path, served_routes, wait,
}
import server/two_worlds
import ./scenes/catalogs { enter, real_minerals, with_catalog }
import ./scenes/steps { log_in, post, post_leach, sign_up }

pub fn with_server(scenario: fn()) {
  scenarios.run(
    main,
    settings: ["ADMIN_NAME=supplier", "ADMIN_PASSWORD=supplier password"],
    scenario,
  )
}

// Creates one potter for the tests below, which find each route by themselves. If one of them
// can't make a request work, send that route one here.
fn set_up_customer(name: Str) -> Customer {
  (potter, spare, supplier) = (sign_up(name), log_in(name), log_in("supplier"))
  _ = enter(supplier, "silica", `{"SiO2":99.5,"Al2O3":0.2}`)
  _ = enter(supplier, "whiting", `{"CaO":56.1}`)
  _ = potter.patch("/shelf", `{"materials":["silica","whiting"],"tolerance":1}`)
  _ = potter.delete("/shelf/whiting")
  _ = potter.put("/shelf/silica", "")
  _ = post(potter, "{name}'s clear", [("silica", 70), ("whiting", 30)])
  _ = potter.delete("/following/{name}")
  _ = potter.put("/following/{name}", "")
  _ = potter.get("/feed?from=exact.0")
  Customer {
    people: [potter],
    leavers: [(spare, spare.new_request("POST", "/logout", ""))],
    staff: [supplier],
    staff_only: ["PUT /materials/:code", "/staff/*"],
  }
}

test "each route keeps customers apart" with scenarios {
  set_time_limit(5m)
  access_test.run(with_server, set_up_customer, [
    :shared("GET /materials"),
    :shared("GET /recipes/*"),
    :shared_input("/following/:name", "name"),  // Anyone may follow anyone.
  ])
}

// This fails if a generated request breaks a rule in state.stet, causes a panic or gets a 500.
test "no sequence of requests breaks a rule" (seed: request_search.Seed) with scenarios {
  request_search.run(with_server, seed, set_up_customer)
}

// Ann changes her shelf in only one of two worlds, and nobody else may be sent anything different.
// Bo follows her, so her recipe is in his feed.
test "nobody else can tell what's on Ann's shelf, or her tolerance" with scenarios {
  set_time_limit(5m)
  (method, path, body) = each(
    ("PUT", "/shelf/whiting", ""),
    ("DELETE", "/shelf/silica", ""),
    ("PATCH", "/shelf", `{"tolerance":50}`),
    ("PATCH", "/shelf", `{"basis":"fired"}`),
  )

  two_worlds.run(with_server, worlds => {
    (ann, bo) = (set_up_customer("ann").people[0], set_up_customer("bo").people[0])
    _ = bo.put("/following/ann", "")
    _ = worlds.secretly(
      owner: ann,
      outsiders: [bo, log_in("supplier"), anonymous()],
      () => ann.call(method, path, body),
    )
  })
}

test "nobody else can tell whether a new member has a shelf yet" with scenarios {
  two_worlds.run(with_server, worlds => {
    (ann, bo) = (sign_up("ann"), set_up_customer("bo").people[0])
    _ = post(ann, "Sand", [("silica", 100)])
    _ = bo.put("/following/ann", "")
    _ = worlds.secretly(
      owner: ann,
      outsiders: [bo, log_in("supplier"), anonymous()],
      () => ann.patch("/shelf", `{"materials":["silica"]}`),
    )
  })
}

test "the log doesn't say what a potter puts on their shelf" with scenarios {
  with_catalog(real_minerals, () => {
    (ann, since) = (sign_up("ann"), checkpoint())
    expect ann.put("/shelf/whiting", "").status() == 200
    wait(1m)
    expect since.places_reached("whiting") == []
  })
}

// This finds each route by itself, and sends it requests that work and ones that are refused.
test "no route that reads or edits a shelf lets its materials or tolerance reach the log"
    with scenarios {
  with_catalog(real_minerals, () => {
    ann = sign_up("ann")
    id = post_leach(ann).text_at("id")
    _ = ann.put("/following/ann", "")

    since = checkpoint()
    for (method, pattern) in served_routes() {
      if method != "GET" and not pattern.starts_with("/shelf") { continue }
      for path in fill_in_path(pattern, [id, "g200", "moon-dust"]) {
        _ = ann.patch("/shelf", `{"materials":["g200"],"tolerance":73.09,"basis":"fired"}`)
        _ = ann.call(method, path, if method == "GET" { "" } else { `{"materials":["moon-dust"]}` })
      }
    }

    wait(1m)
    for secret in ["g200", "moon-dust", "73.09", "fired"] {
      expect since.places_reached(secret) == []
    }

    // What staff do to the catalog is no secret.
    _ = enter(log_in("supplier"), "g200", `{"SiO2":66}`)
    expect since.places_reached("g200") == [:log]
  })
}

fn touch_shelf(potter: TestClient, key: Int) -> Reply {
  potter.with_header("idempotency-key", "key-{key}").patch("/shelf", "\{}")
}

// Each key keeps its reply for a day, and a full shelf's is 43 KB. It takes 3,000 writes to fill
// the catalog, a shelf, and the quotas on recipes and follows.
test "a member has enough idempotency keys to fill every quota, but no more" with scenarios {
  set_time_limit(5m)
  with_server(() => {
    (ann, bo) = (sign_up("ann"), sign_up("bo"))
    for key in 0..3_000 { expect touch_shelf(ann, key).status() == 200 }
    expect touch_shelf(ann, 3_000).status() == 429

    expect touch_shelf(ann, 0).status() == 200 and ann.patch("/shelf", "\{}").status() == 200
    expect touch_shelf(bo, 3_000).status() == 200
    wait(26h)
    expect touch_shelf(ann, 3_000).status() == 200
  })
}
