// Compares each feed with a plain model, after a drawn sequence of actions.
import json
import server/scenarios { TestClient, day, kill, start }
import /src/recipes { PageSize }
import ./catalogs { enter, real_minerals, with_catalog }
import ./steps { log_in, post, sign_up }

// No two of these share an oxide, so the only substitute is flint for silica.
type Mineral = silica | whiting | alumina | cobalt
type Potter = ann | bo | cy

type Action =
  | post(Potter, Mineral, Mineral)
  | take_down_oldest
  | toggle_follow(Potter, Potter)
  | toggle_mineral(Potter, Mineral)
  | toggle_flint(Potter)
  | crash

data Posted { id: Text, author: Potter, at: Moment, codes: List<Text> }

// What the server should hold. The board is oldest first.
data Model {
  board: List<Posted> = [],
  follows: Set<(Potter, Potter)> = Set(),
  owned: Set<(Potter, Text)> = Set(),
}

fn Model.standing(self, reader: Potter, recipe: Posted) -> Text {
  missing = recipe.codes.filter(code => not @owned.has((reader, code)))
  if missing.is_empty() { return "exact" }
  match missing.count(code => code != "silica" or not @owned.has((reader, "flint"))) {
    0 => "close"
    1 => "one_purchase"
    else => "out_of_reach"
  }
}

fn Model.feed(self, reader: Potter, since: Moment) -> List<Text> {
  var lines = List<Text>()
  for standing in ["exact", "close", "one_purchase", "out_of_reach"] {
    for recipe in @board.reversed() {
      is_wanted = @follows.has((reader, recipe.author)) and recipe.at >= since
      if is_wanted and @standing(reader, recipe) == standing {
        lines.push("{recipe.id}: {standing}")
      }
    }
  }

  lines
}

// Adds or removes the item, both in the set and at the path.
fn toggle<T: Key + Copy>(edit set: Set<T>, take item: T, client: TestClient, path: Str) {
  reply = if set.has(item) { client.delete(path) } else { client.put(path, "") }
  expect reply.status() < 300
  if set.has(item) { set.swap_remove(item) } else { set.add(item) }
}

fn Model.act(edit self, action: Action, clients: [TestClient]) {
  match action {
    :post(author, first, second) => {
      codes = Set.of([first.name, second.name].map(name => "{name}")).keys()
      reply = post(clients[Int(author)], "Glaze", codes.map(code => (code[..], 100)))
      at = json.decode<Moment>(reply.json_at("posted_at"))
      @board.push(Posted { id: reply.text_at("id"), author, at, codes })
    }
    :take_down_oldest => if @board.first() is some(oldest) {
      expect clients[Int(oldest.author)].delete("/recipes/{oldest.id}").status() == 204
      _ = @board.remove(0)
    }
    :toggle_follow(reader, author) =>
      toggle(edit @follows, (reader, author), clients[Int(reader)], "/following/{author.name}")
    :toggle_mineral(reader, mineral) =>
      toggle(edit @owned, (reader, "{mineral.name}"), clients[Int(reader)], "/shelf/{mineral.name}")
    :toggle_flint(reader) =>
      toggle(edit @owned, (reader, "flint"), clients[Int(reader)], "/shelf/flint")
    :crash => {
      kill()
      start([])
    }
  }
}

// Reads every page. Each entry has to be just what the recipe's own route shows.
fn whole_feed(reader: TestClient, query: Str) -> List<Text> {
  var lines = List<Text>(), cursor: Text = ""
  loop {
    page = reader.get("/feed?from={cursor}&{query}")
    for at in 0..page.int_at("entries.size") {
      id = page.text_at("entries.{at}.original.id")
      expect page.json_at("entries.{at}") == reader.get("/recipes/{id}/rework").body
      lines.push("{id}: {page.text_at("entries.{at}.standing")}")
    }

    if page.json_at("next") == "null" { return lines }
    cursor = page.text_at("next")
  }
}

// Each run begins with these, so that feeds have several standings, and authors who take turns.
const opening: List<Action> = [
  :post(:ann, :silica, :silica),
  :post(:bo, :silica, :whiting),
  :post(:cy, :alumina, :cobalt),
  :post(:cy, :whiting, :whiting),
  :post(:bo, :whiting, :whiting),
  :post(:cy, :whiting, :whiting),
  :toggle_follow(:ann, :bo),
  :toggle_follow(:ann, :cy),
  :toggle_follow(:bo, :ann),
  :toggle_flint(:ann),
  :toggle_mineral(:ann, :whiting),
]

test "each feed agrees with a plain list of recipes, follows and shelves" (
  actions: [Action; 12],
  limit: PageSize,
  pick: u8,
) with scenarios {
  with_catalog(real_minerals, () => {
    _ = enter(log_in("supplier"), "flint", `{"SiO2":100}`)
    clients = Potter.all.map(potter => sign_up(potter.name))
    var model = Model {}
    for action in opening + actions { model.act(action, clients) }

    // A recipe that was posted just at `since` is kept.
    times = model.board.flat_map(recipe => [recipe.at, recipe.at + 1ms]) + [Clock.now() + day]
    since = times[pick % times.size]
    for reader in Potter.all {
      client = clients[Int(reader)]
      expect whole_feed(client, "limit={limit}") == model.feed(reader, Moment.epoch())
      expect whole_feed(client, "limit=2&since={since}") == model.feed(reader, since)
    }
  })
}
