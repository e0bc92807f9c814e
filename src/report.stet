// What a reader is shown of a reworked recipe: the original, the substitute beside it, and a note
// of how close the chemistry comes.
import json { Json }
import ./chemistry { Basis, Hundredths, Ingredient, Material, Percent }
import ./closeness { Shares }
import ./hazards
import ./recipes { RecipeView }
import ./rework { Rework, Shelf, Standing }
import ./state { Line }

// A substitute is only sent inside one of these, which can't be made without the original.
pub type Report {
  pub readonly standing: Standing,
  pub readonly basis: Basis,
  pub readonly note: Text,
  pub readonly original: RecipeView,
  pub readonly substitute: Substitute?,
  pub readonly purchase: PurchaseView?,
  search_cut_short: Bool,
}
  claim if @substitute is some(shown) { shown.untested and shown.close == (@standing is :close) }

pub Report is Json { writes_null = true }

pub data Substitute {
  untested: Bool,
  close: Bool,
  batch_grams: Int,
  ingredients: List<Line>,
  oxides: List<Comparison>,
  loss: Loss,
}

// The percentage of each dry batch that burns off.
pub data Loss { original: Hundredths, substitute: Hundredths }

// One oxide's percentage of each blend, on the reader's basis.
pub data Comparison {
  oxide: Text,
  original: Hundredths,
  substitute: Hundredths,
  gap: Hundredths,
  within: Bool,
}

pub data PurchaseView { material: Text, name: Text, would_be: Standing }

pub fn Report.new(
  take posted: RecipeView,
  original: [Ingredient],
  reworked: Rework,
  shelf: Shelf,
) -> Report {
  claim result.shows(reworked) and result.original == old posted
  claim if result.substitute is some(shown) and reworked.substitute is some(blend) {
    are_judged_rightly(shown.oxides, original, blend, shelf)
  }

  claim reworked.standing is :exact or names_new_hazards(result.note, original, reworked)

  Report {
    standing: reworked.standing,
    basis: shelf.basis,
    note: note(original, reworked, shelf),
    original: posted,
    substitute: reworked.substitute.map(blend => Substitute {
      untested: true,
      close: reworked.standing is :close,
      batch_grams: chemistry.weight(blend),
      ingredients: blend.map(each => Line { material: each.material.code, grams: each.grams }),
      oxides: oxide_table(original, blend, shelf),
      loss: Loss { original: chemistry.loss(original), substitute: chemistry.loss(blend) },
    }),
    purchase: reworked.purchase.map(purchase => PurchaseView {
      material: purchase.material.code,
      name: purchase.material.name,
      would_be: purchase.would_be,
    }),
    search_cut_short: reworked.was_cut_short,
  }
}

// The report has just the standing, the weights, the purchase and the warning that were worked out.
pub spec fn Report.shows(self, reworked: Rework) -> Bool {
  same_weights = match (@substitute, reworked.substitute) {
    (some(shown), some(blend)) => shown.ingredients.size == blend.size
      and shown.batch_grams == blend.sum(each => Int(each.grams))
      and every at, line in shown.ingredients {
        line.material == blend[at].material.code and line.grams == blend[at].grams
      }
    (shown, blend) => shown is none and blend is none
  }

  @standing == reworked.standing
    and @search_cut_short == reworked.was_cut_short
    and same_weights
    and @purchase?.material == reworked.purchase?.material.code
    and @purchase?.would_be == reworked.purchase?.would_be
}

pub spec fn are_judged_rightly(
  rows: [Comparison],
  original: [Ingredient],
  substitute: [Ingredient],
  shelf: Shelf,
) -> Bool {
  every row in rows {
    any oxide in 0..chemistry.oxide_count {
      row.oxide == chemistry.formulas[oxide]
        and row.within
          == closeness.oxide_is_within(oxide, original, substitute, shelf.tolerance, shelf.basis)
    }
  }
}

fn oxide_table(original: [Ingredient], substitute: [Ingredient], shelf: Shelf) -> List<Comparison> {
  claim are_judged_rightly(result, original, substitute, shelf)

  oxides = closeness.compare(original, substitute, shelf.basis)
  oxides.filter(each => each.original > 0 or each.substitute > 0).map(each => Comparison {
    oxide: chemistry.formulas[each.oxide],
    original: each.points(each.original, :half_up),
    substitute: each.points(each.substitute, :half_up),
    gap: each.gap(),
    within: each.is_within(shelf.tolerance),
  })
}

pub spec fn names_new_hazards(note: [u8], original: [Ingredient], reworked: Rework) -> Bool {
  (if reworked.purchase is some(purchase) { is_no_surprise(purchase.material, note, original) })
    and if reworked.substitute is some(blend) {
      every each in blend { is_no_surprise(each.material, note, original) }
    }
}

pub spec fn is_no_surprise(material: Material, note: [u8], original: [Ingredient]) -> Bool {
  (any each in original { each.material.code == material.code })
    or hazards.carries_none(material)
    or warns_of(note, material.name)
}

pub spec fn warns_of(note: [u8], name: Str) -> Bool {
  note.contains("Take care: " + name + " carries ")
}

fn note(original: [Ingredient], reworked: Rework, shelf: Shelf) -> Text {
  claim reworked.standing is :exact or names_new_hazards(result, original, reworked)

  if reworked.standing is :exact {
    return "You have every material, so you can mix it as posted."
  }

  var sentences = List<Text>()
  if reworked.substitute is some(blend) {
    oxides = closeness.compare(original, blend, shelf.basis)
    as_fired = if shelf.basis is :fired { " as fired" } else { "" }
    sentences.push(
      "This substitute is untested, and {how_close(oxides, shelf.tolerance)}{as_fired}."
    )
    sentences.append(differences(oxides))
    sentences.append(blend.filter_map(each => warning(each.material, original)))
  } else if reworked.has_no_room {
    sentences.push("At this batch size, the gum would leave no room for anything else.")
  } else {
    sentences.push("Nothing on your shelf suits this recipe.")
  }

  if reworked.purchase is some(purchase) {
    gain = if purchase.would_be is :exact { "it as posted" } else { "a close substitute" }
    sentences.push("If you buy {purchase.material.name}, you can mix {gain}.")
    if warning(purchase.material, original) is some(sentence) { sentences.push(sentence) }
  }

  if reworked.is_size_to_blame {
    posted = chemistry.weight(original)
    sentences.push("At the posted {posted} g, your shelf makes a close substitute.")
  }

  if reworked.was_cut_short {
    sentences.push("The search was cut short, so it may have missed something closer.")
  }

  sentences.join(" ")
}

// The same oxide can be far more dangerous to handle in one powder than in another.
fn warning(material: Material, original: [Ingredient]) -> Text? {
  claim is_no_surprise(material, result else "", original)

  carried = hazards.carried_by(material).map(oxide => chemistry.formulas[oxide])
  if carried.is_empty() or material.is_in(original) { return none }
  "Take care: {material.name} carries {carried.join(", ")}, and the author didn't use it."
}

fn how_close(oxides: [Shares], tolerance: Percent) -> Text {
  if not oxides.all(each => each.meets(tolerance)) {
    "is outside your tolerance of {tolerance} points"
  } else if oxides.any(each => each.is_past_margin()) {
    "isn't close"
  } else {
    "is within your tolerance of {tolerance} points"
  }
}

// Even a trace of an oxide can color a glaze or make it unsafe, so any that's lost or gained is
// named, however small its gap.
fn differences(oxides: [Shares]) -> List<Text> {
  posted = oxides.filter(each => each.original > 0)
  lost = posted.filter(each => each.substitute == 0)
  gained = oxides.filter(each => each.original == 0 and each.substitute > 0)

  // This doesn't go by the gaps, since unequal ones can round alike.
  furthest = (posted + gained).max_by(each => each.distance()) else return []
  if furthest.distance() == 0 { return ["Its oxide totals are the same."] }

  var sentences: List<Text> = [
    "The furthest oxide is {names([furthest])}, {furthest.gap()} points {furthest.direction().name}.",
  ]

  for each in oxides.filter(shares => shares.is_past_margin()) {
    sentences.push("{names([each])} is {each.direction().name} by more than its margin.")
  }

  if not lost.is_empty() { sentences.push("It lacks the original's {names(lost)}.") }
  if not gained.is_empty() { sentences.push("It adds {names(gained)}.") }
  sentences
}

fn names(oxides: [Shares]) -> Text {
  oxides.map(each => chemistry.formulas[each.oxide]).join(", ")
}
