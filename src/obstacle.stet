// Why no blend of some materials is close, in a form that also rules out most purchases.
part of model

// A way to score materials, by which a close blend would score above 0 though none of those tried
// does. Adding another material that doesn't is no help, which rules out most of a catalog cheaply.
pub type Obstacle { basis: Basis, base_score: F64, oxide_scores: List<(Int, F64)> }

// `weights` comes from the program's `impossible`, and has one for each constraint.
pub fn Model.obstacle(self, weights: [F64]) -> Obstacle {
  Obstacle {
    basis: @basis,
    base_score: @sum_bounds.net(weights),
    oxide_scores: @balances.map(balance => (balance.oxide, balance.bounds.net(weights)))
      + @ceilings.map(((oxide, ceiling)) => (oxide, -weights[ceiling])),
  }
}

fn Bounds.net(self, weights: [F64]) -> F64 { weights[@low] - weights[@high] }

pub fn Obstacle.rules_out(self, material: Material) -> Bool {
  counted = whole(material, @basis)
  if counted == 0 { return true }  // As fired, gum changes no share.

  total = @base_score
    + @oxide_scores.sum(((oxide, score)) => score * (F64(material.shares[oxide]) / counted))
  total < -1e-7  // A score that may be a rounding error gets the benefit of the doubt.
}
