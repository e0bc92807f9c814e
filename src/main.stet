// Glazes From Your Shelf: a board of glaze recipes, each reworked for the materials that its reader
// owns.
//
// What must never happen, and what stops it:
//
// In a reworked recipe. `Studio.report` is proved to keep promises.stet, which rules out all of
// these, and nothing else makes a report.
// - A substitute needs a material that its reader lacks, or misses the batch size.
// - It's wrongly called close, as with a colorant or a hazardous oxide past its margin.
// - It's shown without its label or its original.
// - It uses gum as filler, or gum rounds up until it's the whole substitute.
// - It has a material that the author didn't use, though the reader owns a twin that they did.
// - A substitute or a purchase brings in a hazardous oxide that the original lacks.
// - An iron stain is offered for a recipe that has none, and only a trace of iron.
// - The note doesn't name a hazardous material that's offered, though the author didn't use it.
//
// In the rest of a rework or a feed.
// - A suggested purchase doesn't help. `studio.purchase_works` claims that it does.
// - A feed is out of order, or misses or repeats a recipe. `feeds.feed` claims that it doesn't.
// - A note doesn't name an oxide that's past its margin, or say that the posted size would be
//   close. report.tests works out each drawn note.
// - Asking for a size saves something. Both routes are `router.read`, which can't save.
//
// In the saved data. Every route is proved to keep `State.rules`, which forbids these.
// - A customer changes a material.
// - A makeup adds up to more than 100%.
// - Someone changes another member's shelf, recipes or follows.
//
// To a shelf's privacy.
// - Someone reads another member's shelf. The claims below and in access.stet rule that out, and
//   privacy.stet proves that no feed or rework gives one away.
// - The log says what's on a shelf. main.tests tries each route that reads or edits one.
//
// To an account.
// - An admin deletes their own account. The claims below rule that out.
// - A start sets the password of someone who isn't an admin. They rule that out too.
// - An admin's earlier password, or a token from it, still works. Each start that names them resets
//   both before it serves, and scenes/admin_password.tests draws sequences of starts.

import cores
import settings
import system
import server/auth
import server/config
import server/http
import server/members
import server/private_rows
import server/saved_state
import ./access
import ./accounts
import ./feeds
import ./follows
import ./materials
import ./privacy
import ./recipes
import ./report
import ./shelves
import ./state { admin_role, database, staff_role }
import ./studio

// A saved shelf can only be read for its owner, once they've signed in or in a change that's made
// for them.
claim never uses private_rows.read_as except [access.viewer_for, access.writer_for]

claim never uses report.Report.new except [studio.Studio.report]

// No admin deletes their own account, and no other route removes one.
claim before members.delete_account(_, caller, _, _, _) { caller.role < admin_role }
claim never uses members.remove_account except [accounts.leave]

// Only an admin's password is ever reset.
claim before accounts.reset_password(member) { member.role >= admin_role }
claim never uses members.set_password except [accounts.reset_password]

fn add_routes(edit router: http.Router<Text>) {
  accounts.add_routes(edit router)
  feeds.add_routes(edit router)
  follows.add_routes(edit router)
  materials.add_routes(edit router)
  recipes.add_routes(edit router)
  shelves.add_routes(edit router)
  router.health("/healthz", () => true)
}

fn sign_in(request: http.SignInRequest) -> auth.SignIn<Text> {
  members.identify_caller(request, database.members())
}

// HOSTS lists the names that the server answers to, and DATA is the folder for its data. ADMIN_NAME
// and ADMIN_PASSWORD make the admin, who can appoint other staff, or give them a new password.
fn main() {
  system.private_file_modes()  // so that this machine's other users can't read what it saves
  host = settings.host("HOST") else "127.0.0.1"
  port = settings.port("PORT") else 8080

  http_config = http.Config {
    max_body: 65_536,
    staff_role,
    calls_per_tenant: 8,    // A feed takes real work, so one member mustn't ask for many at once.
    logged_params: ["id"],  // A `code` may say what's on a shelf.
  }

  // Each key keeps its reply in memory for a day. This many are enough to fill every quota.
  store_options = saved_state.Options { max_idempotency_keys_per_caller: 3_000 }

  // Check the settings first, since opening the data may upgrade it, and that can't be undone.
  http_config.validate(host)
  with saved_state.Store = database.open(store_options) {
    accounts.set_up_admin()
    cores.each(config.core_count(port), _ => {
      http.serve(
        host,
        port,
        http_config,
        sign_in,
        http.coded_errors,
        add_routes,
        store: database.upkeep(),
      )
    })
  }
}
