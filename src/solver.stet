// Looks for whole numbers in a box that satisfy some linear constraints.
//
// The two classic dependence tests, Banerjee's bounds and the GCD test, can rule a box out but
// never confirm it. So a box that survives them is halved until a solution turns up or every part
// is ruled out. That's exact, but can be slow, so the search has a budget.

import ./linear { Linear, Point, Span, dot, is_inside, value_at }

internal data Constraint { sum: Linear, allowed: Span }

internal fn Constraint.equation(take sum: Linear) -> Constraint {
  Constraint { sum, allowed: Span { low: 0, high: 0 } }
}

internal fn Constraint.is_equation(self) -> Bool { @allowed.low == 0 and @allowed.high == 0 }

internal spec fn satisfies(point: [Int], constraint: Constraint) -> Bool {
  constraint.allowed.low <= value_at(constraint.sum, point) <= constraint.allowed.high
}

internal spec fn solves(point: [Int], constraints: [Constraint]) -> Bool {
  every constraint in constraints { satisfies(point, constraint) }
}

internal spec fn has_no_solution(constraints: [Constraint], box: [Span]) -> Bool {
  every point: Point {
    not (is_inside(point.at, box) and solves(point.at, constraints))
  }
}

internal type Answer = found(List<Int>) | impossible | undecided

// The most times that one search halves a box. Running out only costs precision. Pinning every
// variable of the largest nest to a single value takes about 120 halvings.
const max_splits = 1000

internal fn solve(constraints: [Constraint], box: [Span]) -> Answer {
  claim terminates
  claim if result is :impossible { has_no_solution(constraints, box) }

  if is_ruled_out(constraints, box) { return :impossible }

  var part = copy box, splits_left = max_splits
  search(constraints, edit part, edit splits_left)
}

// Returns true only if nothing in the box can be a solution.
internal fn is_ruled_out(constraints: [Constraint], box: [Span]) -> Bool {
  claim if result { has_no_solution(constraints, box) }

  box.any(span => span.low > span.high) or constraints.any(each => each.rules_out(box))
}

// The value is from least to most, and is least plus a multiple of spacing.
spec fn is_among(value: Int, least: Int, most: Int, spacing: Int) -> Bool {
  least <= value <= most
    and if spacing == 0 { value == least } else { (value - least) % spacing == 0 }
}

fn Constraint.rules_out(self, box: [Span]) -> Bool {
  claim if result {
    every point: Point { not (is_inside(point.at, box) and satisfies(point.at, self)) }
  }

  var least = @sum.start, most = @sum.start, spacing = 0
  for i, step in @sum.steps {
    invariant every point: Point {
      if is_inside(point.at, box) {
        is_among(@sum.start + dot(@sum.steps, point.at, i), least, most, spacing)
      }
    }

    span = box[i]
    least += step * if step < 0 { span.high } else { span.low }
    most += step * if step < 0 { span.low } else { span.high }
    if span.low < span.high { spacing = spacing.gcd(step) }
  }

  if most < @allowed.low or least > @allowed.high { return true }

  spacing > 0 and (@allowed.high - least) % spacing > @allowed.high - @allowed.low
}

fn Constraint.holds(self, point: [Int]) -> Bool { @allowed.low <= @sum.at(point) <= @allowed.high }

// Searches a box that hasn't been ruled out, and leaves it as it was. Small numbers are tried
// first, since they make the clearest examples.
fn search(constraints: [Constraint], edit box: [Span], edit splits_left: Int) -> Answer {
  require 0 <= splits_left <= max_splits
  claim box == old box and 0 <= splits_left <= old splits_left
  claim if result is :impossible { has_no_solution(constraints, box) }
  decreases splits_left

  point = box.map(span => span.nearest_zero())
  broken = most_urgent(constraints, point, box) else return :found(point)
  if splits_left == 0 { return :undecided }
  splits_left -= 1

  variable = constraints[broken].strongest_variable(box)
  whole = box[variable]
  halves = whole.halves()
  for i, half in halves {
    invariant 0 <= splits_left < old splits_left
    invariant every other: Point {
      if is_inside(other.at, box) and solves(other.at, constraints) {
        every j in 0..i { not halves[j].low <= other.at[variable] <= halves[j].high }
      }
    }

    box[variable] = half
    answer: Answer = if is_ruled_out(constraints, box) {
      :impossible
    } else {
      search(constraints, edit box, edit splits_left)
    }

    box[variable] = whole
    if answer is not :impossible { return answer }
  }

  :impossible
}

// Picks one of the constraints that the point breaks. The tightest, with the fewest variables left,
// is the likeliest to rule a box out, and settling it first saves doing so again in every part.
fn most_urgent(constraints: [Constraint], point: [Int], box: [Span]) -> Size? {
  var best: Size? = none, best_rank = (0, 0)
  for i, constraint in constraints {
    if constraint.holds(point) { continue }

    rank = (constraint.allowed.width(), constraint.free_variables(box))
    if best is none or rank < best_rank { (best, best_rank) = (i, rank) }
  }

  best
}

fn Constraint.free_variables(self, box: [Span]) -> Int {
  var count = 0
  for i, step in @sum.steps { count += Int(step != 0 and box[i].low < box[i].high) }
  count
}

// Returns the variable that can move the sum furthest.
fn Constraint.strongest_variable(self, box: [Span]) -> Size {
  var best: Size? = none, furthest = 0
  for i, step in @sum.steps {
    travel = step.abs() * (box[i].high - box[i].low)
    if travel > furthest { (best, furthest) = (i, travel) }
  }

  best else panic("a broken constraint whose sum can't move would have ruled the box out")
}
