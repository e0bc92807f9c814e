// The routes for choosing whose recipes are in one's feed.
import error
import json { Json }
import server/http { Request, Response, SignedIn }
import server/verbs { Verbs }
import ./state { database, Follow }

pub fn add_routes(edit router: http.Router<Text>) {
  router.read("GET /following", list)
  router.write("PUT /following/:name", follow)
  router.write("DELETE /following/:name", unfollow)
}

data FollowingView is Json { following: List<Text> }

fn list(caller: SignedIn<Text>, request: Request) -> FollowingView {
  database.read(request, state => {
    names = state.follows.all().under(caller.id).map(row => row.value().author_name)
    FollowingView { following: names.sorted() }
  })
}

fn follow(caller: SignedIn<Text>, request: Request, name: Str) -> Response {
  database.write(request, caller, (state, tx) => {
    author = error.found(tx.members.any_by_name(name))
    state.follows.put((tx.user_id, author.id), Follow { author_name: author.name })
    http.empty(204)
  })
}

fn unfollow(caller: SignedIn<Text>, request: Request, name: Str) -> Response {
  database.write(request, caller, (state, tx) => {
    author = error.found(tx.members.any_by_name(name))
    state.follows.remove((tx.user_id, author.id))
    http.empty(204)
  })
}
