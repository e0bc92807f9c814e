// What a reader is shown of a reworked recipe: the original, the substitute beside it, and a note
// of how close the chemistry comes.
import json { Json }
import ./chemistry { Hundredths, Ingredient, Percent }
import ./recipes { RecipeView }
import ./rework { Rework, Standing }
import ./state { Line }

// A substitute is only sent inside one of these, which can't be made without the original.
pub type Report {
  pub readonly standing: Standing,
  note: Text,
  pub readonly original: RecipeView,
  pub readonly substitute: Substitute?,
  pub readonly purchase: PurchaseView?,
  search_cut_short: Bool,
}
  claim if @substitute is some(shown) { shown.untested and shown.close == (@standing is :close) }

pub Report is Json { writes_null = true }

pub data Substitute {
  untested: Bool,
  close: Bool,
  ingredients: List<Line>,
  oxides: List<Comparison>,
}

// One oxide's percentage of each batch.
pub data Comparison { oxide: Text, original: Hundredths, substitute: Hundredths, gap: Hundredths }

pub data PurchaseView { material: Text, name: Text, would_be: Standing }

pub fn Report.new(
  take posted: RecipeView,
  original: [Ingredient],
  reworked: Rework,
  tolerance: Percent,
) -> Report {
  claim result.shows(reworked) and result.original == old posted

  Report {
    standing: reworked.standing,
    note: note(original, reworked, tolerance),
    original: posted,
    substitute: reworked.substitute.map(blend => Substitute {
      untested: true,
      close: reworked.standing is :close,
      ingredients: blend.map(each => Line { material: each.material.code, grams: each.grams }),
      oxides: compare(original, blend),
    }),
    purchase: reworked.purchase.map(purchase => PurchaseView {
      material: purchase.material.code,
      name: purchase.material.name,
      would_be: purchase.would_be,
    }),
    search_cut_short: reworked.was_cut_short,
  }
}

// The report has just the standing, the weights, the purchase and the warning that were worked out.
pub spec fn Report.shows(self, reworked: Rework) -> Bool {
  same_weights = match (@substitute, reworked.substitute) {
    (some(shown), some(blend)) => shown.ingredients.size == blend.size
      and every at, line in shown.ingredients {
        line.material == blend[at].material.code and line.grams == blend[at].grams
      }
    (shown, blend) => shown is none and blend is none
  }

  @standing == reworked.standing
    and @search_cut_short == reworked.was_cut_short
    and same_weights
    and @purchase?.material == reworked.purchase?.material.code
    and @purchase?.would_be == reworked.purchase?.would_be
}

fn compare(original: [Ingredient], substitute: [Ingredient]) -> List<Comparison> {
  chemistry.oxides_in(original + substitute).map(oxide => Comparison {
    oxide: chemistry.formulas[oxide],
    original: chemistry.percent(original, oxide),
    substitute: chemistry.percent(substitute, oxide),
    gap: chemistry.gap(original, substitute, oxide),
  })
}

fn note(original: [Ingredient], reworked: Rework, tolerance: Percent) -> Text {
  if reworked.standing is :exact {
    return "You have every material, so you can mix it as posted."
  }

  var sentences = List<Text>()
  if reworked.substitute is some(blend) {
    verdict = if reworked.standing is :close { "within" } else { "outside" }
    sentences.push(
      "This substitute is untested, and is {verdict} your tolerance of {tolerance} points."
    )
    sentences.append(differences(original, blend))
  } else {
    sentences.push("Nothing on your shelf suits this recipe.")
  }

  if reworked.purchase is some(purchase) {
    gain = if purchase.would_be is :exact { "it as posted" } else { "a close substitute" }
    sentences.push("If you buy {purchase.material.name}, you can mix {gain}.")
  }

  if reworked.was_cut_short {
    sentences.push("The search was cut short, so it may have missed something closer.")
  }

  sentences.join(" ")
}

// Even a trace of an oxide can color a glaze or make it unsafe, so any that's lost or gained is
// named, however small its gap.
fn differences(original: [Ingredient], substitute: [Ingredient]) -> List<Text> {
  (before, after) = (chemistry.oxides_in(original), chemistry.oxides_in(substitute))

  // This doesn't go by the gaps, since unequal ones can round alike.
  furthest =
    (before + after).max_by(oxide => excess(original, substitute, oxide).abs()) else return []
  gap = chemistry.gap(original, substitute, furthest)
  if gap == 0 { return ["Its oxide totals are the same."] }

  direction = if excess(original, substitute, furthest) > 0 { "high" } else { "low" }
  var sentences: List<Text> = [
    "The furthest oxide is {names([furthest])}, {gap} points {direction}.",
  ]

  lost = before.filter(oxide => not after.has(oxide))
  if not lost.is_empty() { sentences.push("It lacks the original's {names(lost)}.") }
  gained = after.filter(oxide => not before.has(oxide))
  if not gained.is_empty() { sentences.push("It adds {names(gained)}.") }
  sentences
}

fn excess(original: [Ingredient], substitute: [Ingredient], oxide: Int) -> Int {
  chemistry.total(substitute, oxide) - chemistry.total(original, oxide)
}

fn names(oxides: [Int]) -> Text { oxides.map(oxide => chemistry.formulas[oxide]).join(", ") }
