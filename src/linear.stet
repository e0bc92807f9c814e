// Linear programs, solved by the dual simplex method: find the cheapest nonnegative values that
// meet some constraints. A solved program can take another constraint and go on from where it was.
//
// This works in floating point, so its answers are proposals for exact code to judge.

// A shortfall, a slope or a cost below these is taken for rounding error.
const least_shortfall = 1e-6
const least_slope = 1e-8
const least_cost = 1e-10

// A variable's number, and what it's multiplied by.
pub type Term = (Int, F64)

// A variable is either held at 0 in a column, or has a row that says how it moves with the columns.
type Place = column(Int) | row(Int)
type Row { variable: Int, value: F64, slopes: List<F64> }

// The caller's variables are numbered first, and then come the constraints' surpluses.
pub type Program { costs: List<F64>, columns: List<Int>, rows: List<Row>, places: List<Place> }

// `impossible` has a weight for each constraint, in the order they were added. Their weighted sum
// can't be met, since it asks for a positive total and has no positive multiplier.
pub type Outcome = solved | impossible(List<F64>) | stalled

// Makes a program with one variable for each cost.
pub fn Program.new(costs: [F64]) -> Program {
  require costs.all(cost => cost >= 0)

  Program {
    costs: copy costs,
    columns: List.filled_by(costs.size, variable => variable),
    rows: [],
    places: List.filled_by(costs.size, variable => Place.column(variable)),
  }
}

// Asks that the terms add up to at least `bound`, and returns the constraint's number.
pub fn Program.at_least(edit self, terms: [Term], bound: F64) -> Int {
  var row = Row { variable: @places.size, value: -bound, slopes: List.filled(@columns.size, 0.0) }
  for (variable, multiplier) in terms {
    match @places[variable] {
      :column(at) => row.slopes[at] += multiplier
      :row(at) => {
        row.value += multiplier * @rows[at].value
        add_multiple(edit row.slopes, multiplier, @rows[at].slopes)
      }
    }
  }

  @places.push(:row(@rows.size))
  @rows.push(row)
  @rows.size - 1
}

// This is `at_least` with both sides negated, which is how an `impossible` weighs it.
pub fn Program.at_most(edit self, terms: [Term], bound: F64) -> Int {
  @at_least(terms.map(((variable, multiplier)) => (variable, -multiplier)), -bound)
}

pub fn Program.value(self, variable: Int) -> F64 {
  match @places[variable] {
    :column(_) => 0.0
    :row(at) => @rows[at].value
  }
}

// Adds about one to `steps` for each multiplication.
pub fn Program.solve(edit self, edit steps: Int) -> Outcome {
  // The method can cycle on ties. This is many times the pivots that it otherwise takes.
  for _ in 0..=20 * @rows.size {
    steps += @rows.size * @columns.size
    worst = @rows.find_min_by(row => row.value) else return :solved
    if @rows[worst].value > -least_shortfall { return :solved }
    column = @cheapest_to_raise(@rows[worst]) else return :impossible(@weights(worst))
    @pivot(worst, column)
  }

  :stalled
}

// Of the columns that raise the row at about the least cost, returns the steepest, since dividing
// by a small slope magnifies rounding errors (Harris's ratio test).
fn Program.cheapest_to_raise(self, row: Row) -> Int? {
  var price = F64.infinity()
  for column, slope in row.slopes {
    if slope > least_slope {
      price = min(price, (max(@costs[column], 0.0) + least_cost) / slope)
    }
  }

  var chosen: Int? = none, steepest = least_slope
  for column, slope in row.slopes {
    if slope > steepest and @costs[column] / slope <= price {
      chosen = column
      steepest = slope
    }
  }

  chosen
}

// Swaps a row's variable with a column's, and rewrites everything in terms of the new columns.
fn Program.pivot(edit self, at: Int, column: Int) {
  (leaving, entering) = (@rows[at].variable, @columns[column])
  scale = 1.0 / @rows[at].slopes[column]
  var solved = Row {
    variable: entering,
    value: -@rows[at].value * scale,
    slopes: @rows[at].slopes.map(slope => -slope * scale),
  }

  solved.slopes[column] = scale

  for edit row in @rows {
    slope = replace(edit row.slopes[column], 0.0)
    row.value += slope * solved.value
    add_multiple(edit row.slopes, slope, solved.slopes)
  }

  cost = replace(edit @costs[column], 0.0)
  add_multiple(edit @costs, cost, solved.slopes)

  @rows[at] = solved
  @columns[column] = leaving
  @places[entering] = :row(at)
  @places[leaving] = :column(column)
}

fn Program.weights(self, stuck_row: Int) -> List<F64> {
  @places[@columns.size..].map(place => match place {
    :column(at) => -@rows[stuck_row].slopes[at]
    :row(at) => if at == stuck_row { 1.0 } else { 0.0 }
  })
}

fn add_multiple(edit sums: [F64], multiplier: F64, values: [F64]) {
  require sums.size == values.size

  if multiplier == 0 { return }
  for at in 0..sums.size { sums[at] += multiplier * values[at] }
}
