// A start that names an admin sets their password.
import json
import unicode
import server/scenarios { Reply, TestClient, anonymous, as_user, checkpoint, start }
import /src/main { with_server }
import ./catalogs { enter, real_minerals, with_catalog }
import ./steps { log_in, post_leach, sign_up, stock }

// An empty setting counts as left out.
fn start_as(name: Str, password: Str) { start(["ADMIN_NAME={name}", "ADMIN_PASSWORD={password}"]) }

fn send_password(path: Str, name: Str, password: Str) -> Reply {
  anonymous().post(path, json.object().put("name", name).put("password", password).finish())
}

test "a start with a new password withdraws the admin's old one, and its tokens" with scenarios {
  with_catalog(real_minerals, () => {
    (leaked, ann) = (log_in("supplier"), sign_up("ann"))
    stock(leaked, ["silica"])
    _ = post_leach(leaked)
    (shelf, board) = (leaked.get("/shelf"), leaked.get("/recipes"))

    start_as("supplier", "another long password")
    expect send_password("/login", "supplier", "supplier password").status() == 401
    expect enter(leaked, "silica", `{"PbO":100}`).status() == 401

    admin =
      as_user("supplier").with_login(send_password("/login", "supplier", "another long password"))
    expect enter(admin, "silica", `{"SiO2":99}`).status() == 200
    expect admin.put("/staff/ann", "").status() == 204
    expect admin.get("/shelf").body == shelf.body and ann.get("/recipes").body == board.body

    start_as("ann", "a third long password")
    expect send_password("/login", "ann", "a third long password").status() == 401
    for client in [ann, log_in("ann")] { expect client.put("/staff/ann", "").status() == 403 }

    since = checkpoint()
    start_as("supplier", "x")
    expect since.exit_codes().last() == 2 and since.was_logged("ADMIN_PASSWORD")

    start_as("", "")
    expect send_password("/login", "supplier", "another long password").status() == 200
    expect enter(leaked, "silica", `{"PbO":100}`).status() == 401
  })
}

test "a server that can't save the new password doesn't start with the old one" with scenarios {
  with_server(() => {
    (ann, since) = (sign_up("ann"), checkpoint())
    scenarios.set_disk_fault(:full)
    start_as("supplier", "another long password")
    expect since.exit_codes() == [0, 1] and not scenarios.program_is_running()

    start_as("", "")
    expect ann.get("/shelf").status() == 200
  })
}

table GivenName     | text: Str {
  nobody            | ""
  admin             | "supplier"
  admin_in_capitals | "SUPPLIER"
  second_admin      | "Kiln Émile"
  staff             | "ann"
}

table GivenPassword  | text: Str {
  first              | "supplier password"
  second             | "another long password"
  padded             | " another long password "
  admins_name        | "Supplier"
  second_admins_name | "kiln émile "
  common             | "password"
  short              | "x"
  unset              | ""
}

// A member's password, and each token that they've had, with the password that it came from.
data Account { password: Text, tokens: List<(Text, TestClient)> = [] }

// Checks that no other password lets anyone in, and keeps the token that this one gives.
fn Account.check(edit self, name: Str) {
  for (password, client) in @tokens {
    if password != @password { expect client.get("/shelf").status() == 401 }
  }

  if @tokens.last() is some((previous, _)) and previous != @password {
    expect send_password("/login", name, previous).status() == 401
  }

  login = send_password("/login", name, @password)
  expect login.status() == 200
  @tokens.push((@password, as_user(name).with_login(login)))
}

test "after any starts, each admin has just the last password that /join would have taken" (
  starts: [(GivenName, GivenPassword); 4],
) with scenarios {
  with_server(() => {
    ann = sign_up("ann")
    _ = log_in("supplier").put("/staff/ann", "")
    start_as("Kiln Émile", "kiln émile password")

    var accounts = Map<Text, Account>()
    for name in ["supplier", "kiln émile", "ann"] {
      accounts[name] = Account { password: "{name} password" }
      accounts[name].check(name)
    }

    for (name, password) in starts {
      // A name that's taken gets 409, unless its password is refused first.
      is_refused = send_password("/join", name.text, password.text).status() == 400
      since = checkpoint()
      start_as(name.text, password.text)

      names_admin = name is not :nobody | :staff
      expect scenarios.program_is_running() == not (names_admin and is_refused)
      expect since.exit_codes().has(2) == (names_admin and is_refused)
      if names_admin and not is_refused {
        accounts[unicode.lower(name.text)].password = password.text
      }

      scenarios.power_loss()
      start_as("", "")
      for member in accounts.keys() { accounts[member].check(member) }
      expect enter(ann, "gum", `{}`).status() < 300 and ann.put("/staff/ann", "").status() == 403
    }
  })
}
