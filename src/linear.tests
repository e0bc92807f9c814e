fn Program.outcome(edit self) -> Outcome {
  var steps = 0
  @solve(edit steps)
}

fn is_near(a: F64, b: F64) -> Bool { (a - b).abs() < 1e-6 }

test "finds the cheapest values, and goes on after another constraint" {
  var program = Program([2.0, 3.0])
  _ = program.at_least([(0, 1.0), (1, 1.0)], 4.0)
  _ = program.at_least([(0, 1.0), (1, 3.0)], 6.0)
  expect program.outcome() is :solved
  expect is_near(program.value(0), 3.0) and is_near(program.value(1), 1.0)

  _ = program.at_most([(0, 1.0)], 1.5)
  expect program.outcome() is :solved
  expect is_near(program.value(0), 1.5) and is_near(program.value(1), 2.5)
}

type Small = Int where -4 <= it <= 4
type Cost = Int where 0 <= it <= 3
data Constraint { multipliers: [Small; 3], bound: Small }

fn Constraint.is_met(self, point: [F64]) -> Bool {
  [0, 1, 2].sum(at => F64(@multipliers[at]) * point[at]) >= F64(@bound) - 1e-6
}

test "a solution is the cheapest, and an impossibility comes with its reason" (
  costs: [Cost; 3],
  constraints: [Constraint; 4],
) {
  var program = Program(costs.map(cost => F64(cost)))
  for constraint in constraints {
    _ = program.outcome()
    terms = List.filled_by(3, at => (Int(at), F64(constraint.multipliers[at])))
    _ = program.at_least(terms, F64(constraint.bound))
  }

  match program.outcome() {
    :solved => {
      found = List.filled_by(3, at => program.value(at))
      expect found.all(value => value > -1e-6) and constraints.all(each => each.is_met(found))
      for n in 0..512 {
        point = [F64(n % 8) / 2, F64(n / 8 % 8) / 2, F64(n / 64) / 2]
        if constraints.all(each => each.is_met(point)) {
          expect [0, 1, 2].sum(at => F64(costs[at]) * (point[at] - found[at])) > -1e-6
        }
      }
    }
    :impossible(weights) => {
      expect weights.all(weight => weight > -1e-6)
      expect [0, 1, 2, 3].sum(n => weights[n] * F64(constraints[n].bound)) > 1e-6
      for at in 0..3 {
        expect [0, 1, 2, 3].sum(n => weights[n] * F64(constraints[n].multipliers[at])) < 1e-6
      }
    }
    :stalled => panic("a small program stalled")
  }
}
