import random

fn equation(start: Int, take steps: List<Int>) -> Constraint {
  Constraint.equation(Linear { start, steps })
}

const huge = Span { low: -1_000_000_000, high: 1_000_000_000 }

test "the bounds and GCD tests rule a box out at once" {
  expect is_ruled_out([equation(-21, [1, 1])], [Span { low: 0, high: 10 }; 2])
  expect is_ruled_out([equation(1, [2, 4])], [huge, huge])
  expect not is_ruled_out([equation(2, [2, 4])], [huge, huge])
}

test "halving finds a solution that's far from zero" {
  expect solve([equation(-123_456_789, [1, 0]), equation(77, [0, 1])], [huge, huge])
    == :found([123_456_789, -77])
}

test "halving rules out equations that can each hold, but not together" {
  expect solve([equation(-1, [0, 1]), equation(-2, [0, 1])], [huge, huge]) == :impossible
}

test "a search that runs out of budget doesn't call the box impossible" {
  expect solve([equation(-1, [1, -1]), equation(-1, [-1, 1])], [huge, huge]) == :undecided
}

fn is_solution(constraints: [Constraint], box: [Span], point: [Int]) -> Bool {
  3.all_below(i => box[i].low <= point[i] <= box[i].high) and constraints.all(each => {
    steps = each.sum.steps
    total = each.sum.start + steps[0] * point[0] + steps[1] * point[1] + steps[2] * point[2]
    each.allowed.low <= total <= each.allowed.high
  })
}

test "on a small box, the answer is that of trying every point" {
  var rng = random.new(1)
  for _ in 0..2000 {
    box = List.filled_by(3, _ => Span { low: rng.between(-3, 1), high: rng.between(0, 3) })
    constraints = List.filled_by(rng.between(0, 3), _ => Constraint {
      sum: Linear { start: rng.between(-6, 6), steps: List.filled_by(3, _ => rng.between(-4, 4)) },
      allowed: Span { low: 0, high: rng.below(3) },
    })

    match solve(constraints, box) {
      :found(point) => expect is_solution(constraints, box, point)
      :undecided => panic("343 points are within the budget")
      :impossible => expect 343.all_below(n => {
        not is_solution(constraints, box, [n / 49 - 3, n / 7 % 7 - 3, n % 7 - 3])
      })
    }
  }
}
