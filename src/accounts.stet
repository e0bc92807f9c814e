// Signing up, logging in, leaving, appointing staff, and setting an admin's password.
import error
import settings
import unicode
import server/account
import server/http { Anyone, NoLimit, Request, Response, SignedIn, Staff }
import server/members
import server/rules
import server/verbs { Verbs }
import ./access
import ./state { admin_role, database, staff_role, State }

pub fn add_routes(edit router: http.Router<Text>) {
  router.write("POST /logout", log_out)
  router.write("PUT /staff/:name", appoint)
  router.write("DELETE /staff/:name", dismiss)

  // These hash a password, so they get a longer time limit.
  router.with(members.slow, group => {
    group.write("POST /join", join)
    group.write("POST /login", log_in)
    group.write("DELETE /me", leave)
  })

  members.on_removed(edit router, database, State.remove_member)
}

// server/members limits these two itself. Give any other route that lets anyone write a rate limit
// (`stet doc http.Limit`).
fn join(_: Anyone<NoLimit>, request: Request) -> Response {
  members.sign_up_by_name(request, database)
}

fn log_in(_: Anyone<NoLimit>, request: Request) -> Response {
  members.log_in_by_name(request, database)
}

fn log_out(caller: SignedIn<Text>, request: Request) -> Response {
  members.log_out(request, caller, database)
}

// Ten minutes after logging in, a member has to send their password to do this.
fn leave(caller: SignedIn<Text>, request: Request) -> Response {
  access.permit_leaving(caller)
  password = account.password_if_sent(request)
  members.delete_account(request, caller, password, database, password_grace: 600s)
}

fn appoint(caller: Staff<Text>, request: Request, name: Str) -> Response {
  set_role(caller, request, name, staff_role)
}

fn dismiss(caller: Staff<Text>, request: Request, name: Str) -> Response {
  set_role(caller, request, name, 0)
}

fn set_role(caller: Staff<Text>, request: Request, name: Str, role: Int) -> Response {
  database.write(request, caller, (_, tx) => {
    access.permit_appointment(tx)
    member = error.found(tx.members.any_by_name(name))
    members.set_role(edit tx, member.id, role, members.as_staff(caller), database)
    http.empty(204)
  })
}

// Adds the admin whom ADMIN_NAME names, or resets their password if they exist. A member who isn't
// an admin is left as they are.
pub fn set_up_admin() {
  name = settings.text("ADMIN_NAME") else ""
  if database.members().by_name(name) is some(member) and member.role >= admin_role {
    reset_password(member)
  } else {
    members.add_admin_from_env("ADMIN_NAME", "ADMIN_PASSWORD", database, role: admin_role)
  }
}

// Makes ADMIN_PASSWORD their only password, and ends all of their sessions.
fn reset_password(admin: members.Member) {
  password = settings.secret("ADMIN_PASSWORD")
    else fail settings.invalid("ADMIN_PASSWORD", "it's needed when ADMIN_NAME names an admin")

  // `hash_password` applies all of /join's rules but this one.
  if unicode.name_key(password.expose()) == unicode.name_key(admin.name) {
    fail settings.invalid("ADMIN_PASSWORD", "the password can't be the admin's name")
  }

  hash = members.hash_password(
    password.expose(),
    database,
  ) catch error.Error { status: 400, reason, .. } {
    fail settings.invalid("ADMIN_PASSWORD", reason)
  }

  database.change(rules.no_caller(), (_, tx) => {
    tx.allow_when_full()  // so that a server that's short of room can still start
    members.set_password(edit tx, admin.id, hash, members.allowed_by_app(), database)
  })
}
