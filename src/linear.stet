// Subscripts and addresses inside the pass, where every loop counts its trips from 0.

// The number `start + steps[0] * n0 + steps[1] * n1 + …`, where n0 is the first loop's count.
internal data Linear { start: Int, steps: List<Int> }

// The whole numbers from low to high, including both.
internal data Span { low: Int, high: Int }

internal fn Span.width(self) -> Int { @high - @low + 1 }

internal fn Span.including(self, number: Int) -> Span {
  Span { low: min(@low, number), high: max(@high, number) }
}

internal fn Span.nearest_zero(self) -> Int { min(max(@low, 0), @high) }

// The half that's nearer to zero comes first.
internal fn Span.halves(self) -> [Span; 2] {
  middle = @low + (@high - @low) / 2
  (lower, upper) = (Span { low: @low, high: middle }, Span { low: middle + 1, high: @high })
  if middle < 0 { [upper, lower] } else { [lower, upper] }
}

internal fn nearest_quotient(a: Int, b: Int) -> Int {
  a.sign() * b.sign() * ((a.abs() + b.abs() / 2) / b.abs())
}

internal fn Linear.at(self, counts: [Int]) -> Int {
  claim result == value_at(self, counts)

  var total = @start
  for i, step in @steps {
    invariant i <= counts.size and total == @start + dot(@steps, counts, i)

    total += step * counts[i]
  }

  total
}

// Returns the least and greatest values in a box.
internal fn Linear.over(self, box: [Span]) -> Span {
  proved require box.size == @steps.size and every span in box { span.low <= span.high }
  claim result.low == value_at(self, lowest(@steps, box))
  claim every point: Point {
    if is_inside(point.at, box) { result.has(value_at(self, point.at)) }
  }

  // It moves no further than that in a box of the same shape anywhere else.
  claim every one: Point {
    every other: Point {
      if fit_together(one.at, other.at, box) {
        value_at(self, one.at) - value_at(self, other.at) <= result.high - result.low
      }
    }
  }

  var low = @start, high = @start
  for i, step in @steps {
    invariant every point: Point {
      if is_inside(point.at, box) { low <= @start + dot(@steps, point.at, i) <= high }
    }

    invariant every one: Point {
      every other: Point {
        if fit_together(one.at, other.at, box) {
          dot(@steps, one.at, i) - dot(@steps, other.at, i) <= high - low
        }
      }
    }

    low += min(step * box[i].low, step * box[i].high)
    high += max(step * box[i].low, step * box[i].high)
  }

  Span { low, high }
}

// Returns the least and greatest values over loops that make the given numbers of trips, or none if
// either would overflow.
internal fn Linear.reach(self, trips: [Size]) -> Span? {
  require trips.size == @steps.size, not trips.has(0)
  claim if result is some(span) {
    every point: Point {
      if is_iteration(point.at, trips) { span.has(value_at(self, point.at)) }
    }
  }

  // It has an answer whenever the values fit, and the answer is no wider than they are.
  claim every size: Size {
    if stays_below(self, trips, size) {
      result is some(span) and span.low >= 0 and span.high < size
    }
  }

  var low = @start, high = @start
  for i, step in @steps {
    invariant low == value_at(self, extreme(@steps, trips, -1, i).at)
      and high == value_at(self, extreme(@steps, trips, 1, i).at)
    invariant every point: Point {
      if is_iteration(point.at, trips) { low <= @start + dot(@steps, point.at, i) <= high }
    }

    proof extremes_move(self, trips, i + 1)
    travel = try step.checked_mul(trips[i] - 1)
    low = try low.checked_add(min(travel, 0))
    high = try high.checked_add(max(travel, 0))
  }

  Span { low, high }
}

internal spec fn stays_below(sum: Linear, trips: [Size], size: Int) -> Bool {
  every point: Point {
    if is_iteration(point.at, trips) { 0 <= value_at(sum, point.at) < size }
  }
}

// Returns a * first + b * second.
internal fn combination(a: Int, first: Linear, b: Int, second: Linear) -> Linear {
  require first.steps.size == second.steps.size
  claim every point: Point {
    value_at(result, point.at) == a * value_at(first, point.at) + b * value_at(second, point.at)
  }

  steps = List.filled_by(first.steps.size, i => a * first.steps[i] + b * second.steps[i])
  prove every point: Point {
    dot(steps, point.at, steps.size)
      == a * dot(first.steps, point.at, steps.size) + b * dot(second.steps, point.at, steps.size)
  } by {
    dot_of_combination(steps, a, first.steps, b, second.steps, point.at, steps.size)
  }

  Linear { start: a * first.start + b * second.start, steps }
}

// Sets the step to 0 for each loop that makes only one trip.
internal fn Linear.drop_idle_steps(edit self, trips: [Size]) {
  require trips.size == @steps.size
  claim @steps.size == trips.size and every i, count in trips { count != 1 or @steps[i] == 0 }
  claim every point: Point {
    if is_iteration(point.at, trips) { value_at(self, point.at) == value_at(old self, point.at) }
  }

  for i, count in trips {
    if count == 1 { @steps[i] = 0 }
  }
}

// Any list of whole numbers, for claims about every iteration or every solution.
internal spec data Point { at: List<Int> }

internal spec fn Span.has(self, number: Int) -> Bool { @low <= number <= @high }

internal spec fn is_inside(point: [Int], box: [Span]) -> Bool {
  point.size == box.size and every i in 0..box.size { box[i].low <= point[i] <= box[i].high }
}

internal spec fn is_iteration(counts: [Int], trips: [Size]) -> Bool {
  counts.size == trips.size and every i in 0..trips.size { 0 <= counts[i] < trips[i] }
}

// A list has room for this many items, so no bank has more cells.
internal const most_cells = 1 << 48

// Neither a step, nor a part of the sum in any iteration, is larger than a bank can be.
internal spec fn is_modest(steps: [Int], trips: [Size]) -> Bool {
  steps.size == trips.size
    and (every step in steps { step.abs() <= most_cells })
    and every point: Point {
      if is_iteration(point.at, trips) {
        every n in 0..=steps.size { dot(steps, point.at, n).abs() <= most_cells }
      }
    }
}

// The corner of a box at which a sum with these steps is least.
internal spec fn lowest(steps: [Int], box: [Span]) -> [Int] {
  claim if every span in box { span.low <= span.high } { is_inside(result, box) }

  range_list(0, box.size).map(i => if (steps.get(i) else 0) < 0 { box[i].high } else { box[i].low })
}

// A box of this shape could hold both points.
internal spec fn fit_together(one: [Int], other: [Int], box: [Span]) -> Bool {
  one.size == box.size
    and other.size == box.size
    and every i, span in box { (one[i] - other[i]).abs() <= span.high - span.low }
}

// The sum of the first n products.
internal spec fn dot(steps: [Int], point: [Int], n: Int) -> Int {
  if n <= 0 or n > steps.size or n > point.size { return 0 }
  dot(steps, point, n - 1) + steps[n - 1] * point[n - 1]
}

internal spec fn value_at(sum: Linear, point: [Int]) -> Int {
  sum.start + dot(sum.steps, point, sum.steps.size)
}

internal proof fn dot_of_combination(
  steps: [Int],
  a: Int,
  first: [Int],
  b: Int,
  second: [Int],
  point: [Int],
  n: Int,
) {
  require first.size == steps.size, second.size == steps.size
  require every i in 0..steps.size { steps[i] == a * first[i] + b * second[i] }
  claim dot(steps, point, n) == a * dot(first, point, n) + b * dot(second, point, n)

  if n > 0 { dot_of_combination(steps, a, first, b, second, point, n - 1) }
}

// Moving along one loop moves a sum by that loop's step.
internal proof fn dot_with_item(steps: [Int], point: [Int], i: Int, count: Int, n: Int) {
  about dot(steps, point.with_item_at(i, count), n)

  require 0 <= i < point.size, steps.size == point.size, n <= point.size

  claim dot(steps, point.with_item_at(i, count), n)
    == dot(steps, point, n) + if i < n { steps[i] * (count - point[i]) } else { 0 }

  if n > 0 { dot_with_item(steps, point, i, count, n - 1) }
}

// Each part of a sum is the whole of it in some iteration, so none is larger than the sum's range.
internal proof fn inside_is_modest(sum: Linear, trips: [Size], size: Int) {
  require sum.steps.size == trips.size, size <= most_cells
  require every i, count in trips { count > 1 or (count == 1 and sum.steps[i] == 0) }
  require every point: Point {
    if is_iteration(point.at, trips) { 0 <= value_at(sum, point.at) < size }
  }

  claim is_modest(sum.steps, trips) and 0 <= sum.start < size

  first = Point { at: cut_off(trips.map(_ => 0), 0) }
  prove is_iteration(first.at, trips) and value_at(sum, first.at) == sum.start
  prove every i in 0..trips.size { sum.steps[i].abs() <= most_cells } by {
    prove is_iteration(Point { at: first.at.with_item_at(i, 1) }.at, trips)
  }

  prove every point: Point {
    every n in 0..=trips.size {
      if is_iteration(point.at, trips) { dot(sum.steps, point.at, n).abs() <= most_cells }
    }
  } by {
    prove is_iteration(Point { at: cut_off(point.at, n) }.at, trips)
    dot_of_cut_off(sum.steps, point.at, n, trips.size)
  }
}

// The point's first few counts, followed by zeros.
spec fn cut_off(point: [Int], kept: Int) -> [Int] {
  range_list(0, point.size).map(i => if i < kept { point[i] } else { 0 })
}

proof fn dot_of_cut_off(steps: [Int], point: [Int], kept: Int, n: Int) {
  require steps.size == point.size, 0 <= kept, 0 <= n <= point.size
  claim dot(steps, cut_off(point, kept), n) == dot(steps, point, min(kept, n))

  if n > 0 { dot_of_cut_off(steps, point, kept, n - 1) }
}

// The iteration that takes a sum furthest in one direction, using only the first n loops.
spec fn extreme(steps: [Int], trips: [Size], sign: Int, n: Int) -> Point {
  Point {
    at: range_list(0, trips.size)
      .map(i => if i < n and sign * (steps.get(i) else 0) > 0 { trips[i] - 1 } else { 0 }),
  }
}

proof fn extremes_move(sum: Linear, trips: [Size], n: Int) {
  spec low = extreme(sum.steps, trips, -1, n).at
  spec high = extreme(sum.steps, trips, 1, n).at
  spec travel = sum.steps[n - 1] * (trips[n - 1] - 1)

  require sum.steps.size == trips.size, 0 <= n <= trips.size, every count in trips { count > 0 }

  claim is_iteration(low, trips) and is_iteration(high, trips)
  claim if n == 0 {
    value_at(sum, low) == sum.start and value_at(sum, high) == sum.start
  } else {
    value_at(sum, low) == value_at(sum, extreme(sum.steps, trips, -1, n - 1).at) + min(travel, 0)
      and value_at(sum, high)
        == value_at(sum, extreme(sum.steps, trips, 1, n - 1).at) + max(travel, 0)
  }

  if n == 0 {
    dot_of_zeros(sum.steps, low, trips.size)
  } else {
    prove low == extreme(sum.steps, trips, -1, n - 1).at.with_item_at(n - 1, low[n - 1])
    prove high == extreme(sum.steps, trips, 1, n - 1).at.with_item_at(n - 1, high[n - 1])
  }
}

internal proof fn dot_of_zeros(steps: [Int], point: [Int], n: Int) {
  require every i in 0..min(steps.size, point.size) { steps[i] == 0 or point[i] == 0 }
  claim dot(steps, point, n) == 0

  if n > 0 { dot_of_zeros(steps, point, n - 1) }
}
