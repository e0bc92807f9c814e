// These tests read a report as a potter does, from its JSON, and work out everything that it says
// from its weights and the makeups that staff entered. They use none of chemistry.stet's sums.
import random
import ./chemistry { BatchGrams, formulas, Makeup }
import ./samples
import ./state { Analysis, State, Stock }
import ./studio { Studio }

data Sent is Json {
  standing: Text,
  basis: Text,
  note: Text,
  original: RecipeView,
  substitute: Substitute?,
  purchase: PurchaseView?,
  search_cut_short: Bool,
}

// Each material's makeup, by its code.
type Makeups = Map<Text, Makeup>

// All that a report is made from: the catalog, the reader's shelf, the recipe and the size.
data Case { makeups: Makeups, stock: Stock, lines: List<Line>, size: BatchGrams? = none }

fn Case.posted_grams(self) -> Int { @lines.sum(line => Int(line.grams)) }

fn Case.batch_grams(self) -> Int { @size else @posted_grams() }

fn Case.owns_everything(self) -> Bool { @lines.all(line => @stock.materials.has(line.material)) }

fn Case.send(self) -> Sent {
  var state = State {}
  for code, oxides in @makeups {
    state.materials.put(code, Analysis { name: "Bag of {code}", oxides })
  }

  recipe = samples.recipe(@lines)
  mine = Studio(state, @stock, @size)
  reworked = rework.with_shopping(mine.ingredients(recipe), mine.shelf, mine.for_sale)
  json.decode<Sent>(json.encode(mine.report("1", recipe, reworked)))
}

// An oxide's share of each blend. Divided by `scale`, they're in hundredths of a percent.
data Amounts { formula: Text, before: i128, after: i128, scale: i128 }

fn Amounts.distance(self) -> i128 { (@after - @before).abs() }

fn Amounts.direction(self) -> Str {
  if @after > @before { "high" } else { "low" }
}

fn Amounts.is_past_margin(self) -> Bool {
  applies =
    samples.colorants.has(@formula) or (samples.hazardous.has(@formula) and @after > @before)
  applies and @distance() > max(@before / 10, 6 * @scale)
}

fn amount(makeups: Makeups, lines: [Line], formula: Str) -> Int {
  lines.sum(line => line.grams * (makeups[line.material].get(formula)?.units else 0))
}

// What the shares are shares of, in the units of `amount`.
fn whole(makeups: Makeups, lines: [Line], basis: Basis) -> i128 {
  match basis {
    :dry => 10_000 * lines.sum(line => Int(line.grams))
    :fired => formulas.sum(formula => amount(makeups, lines, formula))
  }
}

fn expect_table(shown: [Comparison], amounts: [Amounts], tolerance: Percent) {
  expect shown.map(row => row.oxide) == amounts.map(each => each.formula)
  for at, row in shown {
    // A percentage is the nearest hundredth, and a gap is rounded up.
    Amounts { before, after, scale, .. } = amounts[at]
    expect -scale < 2 * (row.original.units * scale - before) <= scale
    expect -scale < 2 * (row.substitute.units * scale - after) <= scale
    expect 0 <= row.gap.units * scale - amounts[at].distance() < scale
    expect row.within == (row.gap <= tolerance and not amounts[at].is_past_margin())
  }
}

fn expect_loss(shown: Hundredths, makeups: Makeups, lines: [Line]) {
  (dry, fired) = (whole(makeups, lines, :dry), whole(makeups, lines, :fired))
  expect -dry < 2 * (shown.units * dry - 10_000 * (dry - fired)) <= dry
}

fn closeness_in_words(rows: [Comparison], stock: Stock) -> Text {
  is_close = rows.all(row => row.within)
  side = if is_close { "within" } else { "outside" }
  var words = "is {side} your tolerance of {stock.tolerance} points"
  if not is_close and rows.all(row => row.gap <= stock.tolerance) { words = "isn't close" }
  if stock.basis is :fired { words.add(" as fired") }
  words
}

// Returns the sentences that are due about the oxides. Of those that tie for furthest, the note may
// name any.
fn chemistry_in_words(amounts: [Amounts], note: Str) -> Text {
  most = amounts.map(each => each.distance()).max() else return ""
  if most == 0 { return " Its oxide totals are the same." }

  points = Hundredths.units(Int((most - 1) / amounts[0].scale) + 1)
  choices = amounts.filter(each => each.distance() == most).map(each => {
    " The furthest oxide is {each.formula}, {points} points {each.direction()}."
  })

  var words = choices.first_where(choice => note.contains(choice)) else choices[0]
  for each in amounts {
    if each.is_past_margin() {
      words.add(" {each.formula} is {each.direction()} by more than its margin.")
    }
  }

  lost = amounts.filter(each => each.after == 0).map(each => each.formula)
  if not lost.is_empty() { words.add(" It lacks the original's {lost.join(", ")}.") }
  gained = amounts.filter(each => each.before == 0).map(each => each.formula)
  if not gained.is_empty() { words.add(" It adds {gained.join(", ")}.") }
  words
}

// Returns the sentence that's due if the material is offered for these lines, which may be none.
fn warning_in_words(makeups: Makeups, lines: [Line], code: Str) -> Text {
  carried =
    samples.hazardous.filter(formula => makeups[code].get(formula) is some(share) and share > 0)
  if carried.is_empty() or lines.any(line => line.material == code) { return "" }
  " Take care: Bag of {code} carries {carried.join(", ")}, and the author didn't use it."
}

fn is_iron_stain(makeup: Makeup) -> Bool {
  var iron_share = 0, rest = 0
  for formula, share in makeup {
    if formula is "Fe2O3" | "FeO" { iron_share += share.units } else { rest += share.units }
  }

  iron_share > rest
}

fn calls_for_iron(makeups: Makeups, lines: [Line]) -> Bool {
  present = amount(makeups, lines, "Fe2O3") + amount(makeups, lines, "FeO")
  200 * present >= whole(makeups, lines, :dry)
    or lines.any(line => is_iron_stain(makeups[line.material]))
}

// Whether the material may go into a substitute for these lines, or be suggested for them.
fn suits(makeups: Makeups, lines: [Line], code: Str) -> Bool {
  if lines.any(line => line.material == code) { return true }
  if is_iron_stain(makeups[code]) and not calls_for_iron(makeups, lines) { return false }

  var wanted = 0, unwanted = 0
  for formula, share in makeups[code] {
    present = amount(makeups, lines, formula)
    is_trace = present < 50 * lines.sum(line => Int(line.grams))
    if samples.hazardous.has(formula) and share > 0 and is_trace { return false }
    if present > 0 { wanted += share.units } else { unwanted += share.units }
  }

  wanted > unwanted
}

fn is_gum(makeup: Makeup) -> Bool { makeup.all((_, share) => share == 0) }

// The grams of each gum that a substitute has to have.
fn Case.gum_due(self) -> Map<Text, Int> {
  (posted, batch) = (@posted_grams(), @batch_grams())
  var due = Map<Text, Int>()
  for line in @lines {
    if not is_gum(@makeups[line.material]) or not @stock.materials.has(line.material) { continue }
    var grams = line.grams * batch / posted
    if 2 * (line.grams * batch % posted) >= posted { grams += 1 }
    if grams > 0 { due[line.material] = grams }
  }

  due
}

fn Case.gum_leaves_room(self) -> Bool { @gum_due().values().sum() < @batch_grams() }

fn Case.owns_suitable_mineral(self) -> Bool {
  @stock.materials.any(code => suits(@makeups, @lines, code) and not is_gum(@makeups[code]))
}

// The oxides that the recipe or the substitute has any of.
fn Case.amounts(self, substitute: [Line]) -> List<Amounts> {
  was = whole(@makeups, @lines, @stock.basis)
  now = whole(@makeups, substitute, @stock.basis)
  formulas
    .map(formula => Amounts {
      formula,
      before: 10_000 * now * amount(@makeups, @lines, formula),
      after: 10_000 * was * amount(@makeups, substitute, formula),
      scale: was * now,
    })
    .filter(each => each.before + each.after > 0)
}

// Makes the report, checks every part of it, and returns it.
fn Case.checked_report(self) -> Sent {
  sent = @send()
  expect sent.original.ingredients == @lines and sent.original.batch_grams == @posted_grams()
  expect sent.basis == @stock.basis.name
  if @size is none { expect Case { ..self, size: @posted_grams() }.send() == sent }

  @expect_standing(sent)
  if sent.substitute is some(shown) {
    @expect_weights(shown)
    @expect_chemistry(shown)
  }

  if sent.purchase is some(purchase) { @expect_purchase(purchase) }
  expect sent.note == @note_due(sent)
  sent
}

// The standing agrees with the shelf, and with whether there's a substitute or a purchase.
fn Case.expect_standing(self, sent: Sent) {
  expect (sent.standing == "one_purchase") == (sent.purchase is not none)
  if @owns_everything() {
    expect sent.standing == "exact" and sent.substitute is none
  } else if sent.substitute is some(shown) {
    expect shown.untested and (sent.standing == "close") == shown.close
  } else if @owns_suitable_mineral() {
    expect not @gum_leaves_room()
  }
}

fn Case.expect_weights(self, shown: Substitute) {
  mixed = shown.ingredients
  expect mixed.all(line => @stock.materials.has(line.material) and line.grams > 0)
  expect mixed.all(line => suits(@makeups, @lines, line.material))
  expect Set.of(mixed.map(line => line.material)).size == mixed.size
  expect mixed.sum(line => Int(line.grams)) == @batch_grams()
  expect shown.batch_grams == @batch_grams() and @gum_leaves_room()

  (gum, due) = (mixed.filter(line => is_gum(@makeups[line.material])), @gum_due())
  expect gum.size == due.size and gum.all(line => due.get(line.material) == line.grams)
}

fn Case.expect_chemistry(self, shown: Substitute) {
  expect_table(shown.oxides, @amounts(shown.ingredients), @stock.tolerance)
  expect shown.close == shown.oxides.all(row => row.within)
  expect_loss(shown.loss.original, @makeups, @lines)
  expect_loss(shown.loss.substitute, @makeups, shown.ingredients)
}

fn Case.expect_purchase(self, purchase: PurchaseView) {
  expect purchase.name == "Bag of {purchase.material}"
  expect suits(@makeups, @lines, purchase.material)

  var richer = copy self
  richer.stock.materials.add(purchase.material)
  expect richer.send().standing == purchase.would_be.name
}

// The note that goes with the rest of this report.
fn Case.note_due(self, sent: Sent) -> Text {
  var note: Text = "Nothing on your shelf suits this recipe."
  if @owns_everything() {
    note = "You have every material, so you can mix it as posted."
  } else if sent.substitute is some(shown) {
    note = "This substitute is untested, and {closeness_in_words(shown.oxides, @stock)}."
    note.add(chemistry_in_words(@amounts(shown.ingredients), sent.note))
    for line in shown.ingredients { note.add(warning_in_words(@makeups, @lines, line.material)) }
  } else if @owns_suitable_mineral() {
    note = "At this batch size, the gum would leave no room for anything else."
  }

  if sent.purchase is some(purchase) {
    gain = if purchase.would_be is :exact { "it as posted" } else { "a close substitute" }
    note.add(" If you buy {purchase.name}, you can mix {gain}.")
    note.add(warning_in_words(@makeups, @lines, purchase.material))
  }

  if sent.standing is "one_purchase" | "out_of_reach"
      and Case { ..self, size: none }.send().standing == "close" {
    note.add(" At the posted {@posted_grams()} g, your shelf makes a close substitute.")
  }

  if sent.search_cut_short {
    note.add(" The search was cut short, so it may have missed something closer.")
  }

  note
}

// Some of the oxides in shares from a trace to a quarter. It may have none.
fn draw_makeup(edit rng: random.Rng, oxides: [Text]) -> Makeup {
  var makeup = Makeup()
  for formula in oxides {
    most = [0, 3, 2_500][rng.below(3)]
    if most > 0 { makeup[formula] = Hundredths.units(rng.below(most + 1)) }
  }

  makeup
}

// Its materials are made of four of the oxides in `pool`.
fn draw_case(edit rng: random.Rng, basis: Basis, is_sized: Bool, pool: [Text] = formulas) -> Case {
  var oxides = copy pool, makeups = Makeups()
  rng.shuffle(edit oxides)
  for number in 0..7 { makeups["m{number}"] = draw_makeup(edit rng, oxides[..4]) }
  makeups["twin"] = makeups["m0"]
  makeups["gum"] = Makeup()

  var codes = makeups.keys()
  rng.shuffle(edit codes)
  most_grams = [3, 400, 300_000][rng.below(3)]
  lines =
    codes[..1 + rng.below(3)].map(material => Line { material, grams: 1 + rng.below(most_grams) })

  rng.shuffle(edit codes)
  tolerance = Hundredths.units([0, 1, 50, 500, 10_000][rng.below(5)])
  stock = Stock { materials: Set.of(codes[..rng.below(9)]), tolerance, basis }
  size: BatchGrams? = if is_sized { 1 + rng.below([2, 200, 1_000_000][rng.below(3)]) } else { none }
  Case { makeups, stock, lines, size }
}

test "a report's table and note follow from its weights" (seed: u64) {
  var rng = random.new(seed)
  _ = draw_case(edit rng, each(Basis.all), is_sized: each(false, true)).checked_report()
}

test "the drawn reports have every kind of sentence" {
  (basis, is_sized) = (each(Basis.all), each(false, true))
  var rng = random.new(1)
  notes = List.filled_by(500, _ => draw_case(edit rng, basis, is_sized).checked_report().note)
  expect notes.any(note => note.contains("no room")) == is_sized
  expect notes.any(note => note.contains("At the posted")) == is_sized
  for words in [
    "every material",
    "Nothing on your shelf",
    "is within",
    "is outside",
    "isn't close",
    "high by more",
    "low by more",
    "are the same",
    "high.",
    "low.",
    "It lacks",
    "It adds",
    "mix it as posted",
    "mix a close substitute",
  ] {
    expect notes.count(note => note.contains(words)) >= 5
  }
}

test "a note warns of just the hazardous materials that are offered and the author didn't use" {
  (basis, is_sized) = (each(Basis.all), each(false, true))
  pool = samples.hazardous + ["SiO2", "Al2O3", "CaO"]
  var rng = random.new(2)
  notes =
    List.filled_by(1_000, _ => draw_case(edit rng, basis, is_sized, pool).checked_report().note)

  // The cases have each oxide, two in one material, two materials in one note, and a purchase.
  for formula in samples.hazardous { expect notes.any(note => note.contains("carries {formula}")) }
  expect notes.any(note => note.contains("carries PbO, BaO,"))
  expect notes.any(note => note.count("Take care") > 1)
  expect notes.any(note => note.contains("a close substitute. Take care"))
}

test "an iron stain is offered only for a recipe that calls for iron" {
  (basis, is_sized) = (each(Basis.all), each(false, true))
  var rng = random.new(3)
  for _ in 0..500 {
    _ = draw_case(edit rng, basis, is_sized, ["SiO2", "CaO", "Fe2O3", "FeO"]).checked_report()
  }
}

// The clay's iron is 0.4% dry, and over 0.5% as fired.
test "a material is an iron stain just when its two iron oxides are over half of its oxides" {
  (silica, is_stain) = each(("39.99", true), ("40", false))
  var makeups = json.decode<Makeups>(`{"clay":{"SiO2":60,"Fe2O3":0.2,"FeO":0.2}}`)
  makeups["ochre"] = json.decode<Makeup>(`{"Fe2O3":20,"FeO":20,"SiO2":` + silica + "}")
  stock = Stock { materials: Set.of(["ochre"]), tolerance: 100, basis: each(Basis.all) }
  sent = Case { makeups, stock, lines: [Line { material: "clay", grams: 100 }] }.send()
  expect (sent.substitute is none) == is_stain
}

// Flint and chalk match the author's silica and whiting, so every such shelf is close as posted.
test "at every size that isn't close, the note says that the posted one is" {
  makeups = json.decode<Makeups>(
    `{"silica":{"SiO2":100},"flint":{"SiO2":100},"whiting":{"CaO":56},"chalk":{"CaO":56},"gum":{}}`
  )
  lines = [
    Line { material: "silica", grams: 5 },
    Line { material: "whiting", grams: 3 },
    Line { material: "gum", grams: 12 },
  ]
  stock = Stock {
    materials: Set.of(["flint", each("whiting", "chalk"), "gum"]),
    tolerance: 0,
    basis: each(Basis.all),
  }

  for size in 1..=40 {
    note = Case { makeups, stock, lines, size }.checked_report().note
    expect note.contains("At the posted 20 g") != note.contains("is within your tolerance")
  }
}

// Silica is 0.004 points high and lime is 0.008 low, and the table shows both gaps as 0.01.
test "the furthest oxide is named though another's gap rounds to the same" {
  makeups = json.decode<Makeups>(
    `{"old":{"SiO2":50,"CaO":40},"new":{"SiO2":50.01,"CaO":39.98},"alumina":{"Al2O3":100}}`
  )
  lines: List<Line> = [
    Line { material: "old", grams: 400 },
    Line { material: "alumina", grams: 600 },
  ]
  stock = Stock { materials: Set.of(["new", "alumina"]) }
  note = Case { makeups, stock, lines }.checked_report().note
  expect note.ends_with("The furthest oxide is CaO, 0.01 points low.")
}
