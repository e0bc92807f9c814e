import tasks
import ./chemistry { Basis, BatchGrams, Makeup }
import ./samples
import ./state { Analysis, Line, Stock }

type Sample = Int where 0 <= it < 12
type Part = Int where 1 <= it <= 500
type Limit = Int where 1 <= it <= 4

fn code(sample: Sample) -> Text { samples.analyses[sample].0 }

fn board(drafts: [[(Sample, Part); 3]]) -> State {
  var state = State {}
  for (name, oxides) in samples.analyses {
    state.materials.put(name, Analysis { name, oxides: json.decode<Makeup>(oxides) })
  }

  for number, draft in drafts {
    lines = Map.of_pairs(draft).map((sample, grams) => Line { material: code(sample), grams })
    state.recipes.put(number.zero_pad(4), samples.recipe(lines))
  }

  state
}

test "however a feed is cut into pages, it's every recipe reworked and then sorted" (
  drafts: [[(Sample, Part); 3]; 8],
  owned: [Sample; 7],
  limit: Limit,
  basis: Basis,
  size: BatchGrams?,
) {
  max_steps = each(0, 30_000, 1_000_000_000)
  state = board(drafts)
  stock = Stock { materials: Set.of(owned.map(sample => code(sample))), tolerance: 2, basis }
  mine = Studio(state, stock, size)
  ids = state.recipes.all().reversed().keys()

  expected = state.recipes.all().reversed().map(row => {
    reworked = rework.with_shopping(mine.ingredients(row.value()), mine.shelf, mine.for_sale)
    mine.report(row.key(), row.value(), reworked)
  })

  var entries = List<Report>(), cursor: Cursor? = none
  loop {
    next = page(state, mine, ids, cursor, limit, max_steps)
    expect next.entries.size <= limit
    entries.extend(next.entries)
    cursor = Cursor.read("{next.next else break}")
  }

  expect json.encode(entries) == json.encode(expected.sorted_by(entry => Int(entry.standing)))
}

test "a purchase does what was promised once it's on the saved shelf" (
  drafts: [[(Sample, Part); 3]; 8],
  owned: [Sample; 5],
  basis: Basis,
  size: BatchGrams?,
) {
  state = board(drafts)
  codes = owned.map(sample => code(sample))
  mine = Studio(state, Stock { materials: Set.of(codes), basis }, size)
  for recipe in state.recipes.all().values() {
    original = mine.ingredients(recipe)
    purchase = rework.with_shopping(original, mine.shelf, mine.for_sale).purchase else continue
    richer =
      Studio(state, Stock { materials: Set.of(codes + [purchase.material.code]), basis }, size)
    expect rework.from_shelf(original, richer.shelf).standing == purchase.would_be
  }
}

fn numbered(number: Int) -> Text { "powder-{number.zero_pad(4)}" }

// A full catalog, whose last 50 materials share no oxide with the rest, and 300 recipes that each
// use the last `used` of them.
fn crowded_board(used: Size) -> State {
  var state = State {}
  for number in 0..1_000 {
    formulas = if number < 950 { chemistry.formulas[..40] } else { chemistry.formulas[40..] }
    var oxides = Makeup()
    for formula in formulas { oxides[formula] = 2 }
    state.materials.put(numbered(number), Analysis { name: "Powder", oxides })
  }

  lines = List.filled_by(used, at => Line { material: numbered(999 - at), grams: 20 })
  for number in 0..300 { state.recipes.put(number.zero_pad(4), samples.recipe(lines)) }
  state
}

// Reads a page that's allowed a hundredth of the usual work, and fails if it takes much more. A
// test's CPU time is a count of calls and loop passes, so it's the same on every machine.
fn timed_page(used: Size, owned: Size, standing: Standing, basis: Basis) -> Page {
  state = crowded_board(used)
  mine =
    Studio(state, Stock { materials: Set.of(List.filled_by(owned, at => numbered(at))), basis })
  ids = state.recipes.all().reversed().keys()
  tasks.isolated(limits: tasks.Limits { cpu: :total(200ms) }, () => {
    page(state, mine, ids, Cursor { standing, id: ids[0] }, limit: 20, max_steps: 3_000_000)
  })
}

test "a page ends on time though nothing on a large shelf suits the recipes" {
  expect timed_page(used: 50, owned: 950, standing: :close, basis: each(Basis.all)).next is not none
}

test "a page ends on time in every pass, whatever the sizes of the recipes and the shelf" {
  set_time_limit(120s)
  timed = timed_page(each(1, 50), each(0, 30, 950, 999, 1_000), each(Standing.all), each(Basis.all))
  expect timed.entries.size <= 20
}
