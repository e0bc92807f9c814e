// Appointing staff, logging out and leaving.
import tasks
import server/scenarios { anonymous, day, start, wait }
import /src/main { with_server }
import ./catalogs { enter, real_minerals, silicas_and_whiting, with_catalog }
import ./steps { log_in, post, post_leach, sign_up, sign_up_following }

test "only the admin appoints and dismisses staff" with scenarios {
  with_server(() => {
    (supplier, ann, bo) = (log_in("supplier"), sign_up("ann"), sign_up("bo"))
    expect bo.put("/staff/bo", "").status() == 403
    expect supplier.put("/staff/ann", "").status() == 204
    expect enter(ann, "silica", `{"SiO2":100}`).status() == 201
    expect ann.put("/staff/bo", "").status() == 403
    expect supplier.delete("/staff/supplier").status() == 403

    expect supplier.delete("/staff/ann").status() == 204
    expect enter(ann, "silica", `{"SiO2":1}`).status() == 403
  })
}

test "a session that has logged out can't see its shelf" with scenarios {
  with_server(() => {
    ann = sign_up("ann")
    _ = ann.post("/logout", "")
    expect ann.get("/shelf").status() == 401
  })
}

test "an old session needs the password to delete the account" with scenarios {
  with_server(() => {
    ann = sign_up("ann")
    wait(day)
    expect ann.delete("/me").status() == 403
    expect ann.call("DELETE", "/me", `{"password":"ann password"}`).status() == 204
  })
}

test "a potter who leaves as they post and are followed leaves nothing behind" with scenarios {
  with_catalog(real_minerals, () => {
    (ann, bo) = (sign_up("ann"), sign_up("bo"))
    replies = simulate(only: [], () => tasks.map_index(3, turn => match turn {
      0 => ann.delete("/me")
      1 => post_leach(ann)
      else => bo.put("/following/ann", "")
    }))

    expect replies[0].status() == 204 and replies.all(reply => reply.status() < 500)

    wait(1m)
    expect bo.get("/recipes").int_at("recipes.size") == 0
    expect bo.get("/following").int_at("following.size") == 0
  })
}

test "someone who joins under a name that has left gets nothing of the old member's"
    with scenarios {
  with_catalog(silicas_and_whiting, () => {
    (ann, bo) = (sign_up("ann"), sign_up_following("ann", "bo"))
    shelf = `{"materials":["silica"],"tolerance":2,"basis":"fired"}`
    expect ann.patch("/shelf", shelf).status() == 200
    expect post(ann, "Old", [("silica", 100)]).status() == 201
    expect ann.delete("/me").status() == 204

    wait(1m)
    newcomer = sign_up("ann")
    posted = post(newcomer, "New", [("silica", 100)])
    expect newcomer.get("/shelf").body == `{"materials":[],"tolerance":0.50,"basis":"dry"}`
    expect ann.get("/shelf").status() == 401
    expect bo.get("/following").json_at("following") == "[]"
    expect bo.get("/feed").body == `{"entries":[],"next":null}`
    expect bo.get("/recipes").json_at("recipes") == "[{posted.body}]"
  })
}

test "the admin can't leave, but staff whom they appointed can" with scenarios {
  body = each("", `{"password":"supplier password"}`, `{"password":"wrong password"}`)
  session_age = each(0s, day)
  with_catalog(real_minerals, () => {
    (supplier, ann) = (log_in("supplier"), sign_up("ann"))
    _ = post_leach(supplier)
    wait(session_age)

    refused = supplier.call("DELETE", "/me", body)
    expect refused.status() == 403
    expect refused.text_at("message")
      == "an admin can't delete their own account, because only an admin can appoint staff"

    wait(1m)
    expect ann.get("/recipes").int_at("recipes.size") == 1
    expect anonymous().post("/join", "name=supplier&password=other+password", :form).status() == 409
    expect supplier.put("/staff/ann", "").status() == 204
    expect ann.call("DELETE", "/me", `{"password":"ann password"}`).status() == 204
  })
}

test "neither of two admins can leave, or be lowered to a role that can" with scenarios {
  with_server(() => {
    start(["ADMIN_NAME=deputy", "ADMIN_PASSWORD=deputy password"])
    for admin in [log_in("supplier"), log_in("deputy")] {
      for path in ["/staff/supplier", "/staff/deputy"] {
        expect admin.put(path, "").status() == 403 and admin.delete(path).status() == 403
      }

      expect admin.delete("/me").status() == 403
    }
  })
}
