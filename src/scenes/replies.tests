// Reads reworks and feeds from the server's replies, in forms that a scene can compare.
import json
import server/scenarios { Reply }
import /src/state { Line }

// The standing, or what a purchase would make it, as in "close after buying silica".
pub fn advice(shown: Reply) -> Text {
  if shown.text_at("standing") != "one_purchase" { return shown.text_at("standing") }
  "{shown.text_at("purchase.would_be")} after buying {shown.text_at("purchase.material")}"
}

// The advice and the substitute's weights, as in "close: flint 257, gum 3".
pub fn mix(shown: Reply) -> Text {
  lines = json.decode<List<Line>>(shown.json_at("substitute.ingredients"))
  "{advice(shown)}: {lines.map(line => "{line.material} {line.grams}").join(", ")}"
}

pub fn mixes(shown: Reply, code: Str) -> Bool {
  shown.json_at("substitute.ingredients").contains(json.quote(code))
}

pub fn substitute_grams(shown: Reply) -> Int {
  json.decode<List<Line>>(shown.json_at("substitute.ingredients")).sum(line => Int(line.grams))
}

// One field of each row of the oxide table, as JSON.
pub fn column(shown: Reply, field: Str) -> List<Text> {
  rows = shown.int_at("substitute.oxides.size")
  List.filled_by(rows, at => shown.json_at("substitute.oxides.{at}.{field}"))
}

// Each entry's name and standing, as in "Shino: exact".
pub fn headlines(feed: Reply) -> List<Text> {
  List.filled_by(feed.int_at("entries.size"), at => {
    "{feed.text_at("entries.{at}.original.name")}: {feed.text_at("entries.{at}.standing")}"
  })
}
