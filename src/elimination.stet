// Combines constraints, so that the solver's tests, which look at one at a time, can see how they
// conflict. Neither x - y = 1 nor y - x = 1 rules out a large box, but their sum does.

import ./linear { Linear, Point, Span, combination }
import ./solver { Constraint, satisfies, solves }

// The solver adds and subtracts a few numbers of this size, which leaves them within an Int.
const max_magnitude = 1 << 60

spec fn follows(consequences: [Constraint], constraints: [Constraint]) -> Bool {
  every point: Point {
    if solves(point.at, constraints) { solves(point.at, consequences) }
  }
}

// Returns the constraints along with others that follow from them, by Gauss-Jordan elimination.
internal fn with_consequences(constraints: [Constraint], box: [Span]) -> List<Constraint> {
  claim follows(result, constraints)

  var reduced = copy constraints
  for i in 0..reduced.size {
    invariant follows(reduced, constraints)

    equation = copy reduced[i]
    if not equation.is_equation() { continue }
    pivot = equation.sum.steps.find_where(step => step != 0) else continue

    for j in 0..reduced.size {
      if j != i and eliminate(pivot, reduced[j], equation, box) is some(simpler) {
        reduced[j] = simpler
      }
    }
  }

  constraints + reduced.filter(each => not constraints.has(each))
}

// Adds a multiple of the equation to a multiple of the constraint, so that a variable cancels.
// Returns none if the constraint doesn't have the variable, or the numbers would be too large.
fn eliminate(
  variable: Size,
  constraint: Constraint,
  equation: Constraint,
  box: [Span],
) -> Constraint? {
  require equation.is_equation()
  claim if result is some(simpler) {
    every point: Point {
      if satisfies(point.at, constraint) and satisfies(point.at, equation) {
        satisfies(point.at, simpler)
      }
    }
  }

  (unwanted, pivot) = (constraint.sum.steps[variable], equation.sum.steps[variable])
  if unwanted == 0 { return none }

  (scale, multiple) = (pivot.abs(), -pivot.sign() * unwanted)
  size = scale * magnitude(constraint, box) + multiple.abs() * magnitude(equation, box)
  if size > max_magnitude { return none }

  Constraint {
    sum: combination(scale, constraint.sum, multiple, equation.sum),
    allowed: Span { low: scale * constraint.allowed.low, high: scale * constraint.allowed.high },
  }
}

// Returns a bound on every number in the constraint, and on its sum anywhere in the box.
fn magnitude(constraint: Constraint, box: [Span]) -> i128 {
  var total = i128(constraint.sum.start).abs() + extreme(constraint.allowed)
  for i, step in constraint.sum.steps { total += i128(step).abs() * max(extreme(box[i]), 1) }
  total
}

fn extreme(span: Span) -> Int { max(span.low.abs(), span.high.abs()) }
