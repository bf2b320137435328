// An iteration's ordinal is how many others come before it in the loops as written. So one number
// names an iteration, and says which of two is the first, whatever order they run in.

import ./grid { cells_from }
import ./linear { Linear, Point, dot, is_iteration, value_at }
import ./pair { Pair, is_in_order }

// How many iterations there are in one trip of each loop.
spec fn weights(trips: [Size]) -> [Int] {
  range_list(0, trips.size).map(i => cells_from(trips, i + 1))
}

internal spec fn ordinal_of(counts: [Int], trips: [Size]) -> Int {
  dot(weights(trips), counts, trips.size)
}

// The sum gives each iteration's ordinal, and every part of it fits in a Size.
internal spec fn is_numbering(sum: Linear, trips: [Size]) -> Bool {
  sum.start == 0
    and sum.steps.size == trips.size
    and (every step in sum.steps { 0 <= step <= Size.largest() })
    and every point: Point {
      if is_iteration(point.at, trips) {
        value_at(sum, point.at) == ordinal_of(point.at, trips)
          and every n in 0..=trips.size { 0 <= dot(sum.steps, point.at, n) < Size.largest() }
      }
    }
}

// Returns the sum that gives an iteration's ordinal from its counts.
internal fn numbering_of(trips: [Size]) -> Linear {
  claim result.steps == weights(trips) and is_numbering(result, trips)

  var steps = List.filled(trips.size, 0), iterations: Size = 1
  for i in reverse 0..trips.size {
    invariant iterations == cells_from(trips, i) and steps.size == trips.size
    invariant every done in i..trips.size {
      steps[done] == cells_from(trips, done + 1) and 0 <= steps[done] <= Size.largest()
    }

    steps[i] = iterations
    iterations *= trips[i]
  }

  prove steps == weights(trips)
  prove every point: Point {
    every n in 0..=trips.size {
      if is_iteration(point.at, trips) { 0 <= dot(steps, point.at, n) < Size.largest() }
    }
  } by {
    outer_loops_leave_room(point.at, trips, n)
    inner_loops_add_less(point.at, trips, n)
  }

  Linear { start: 0, steps }
}

// Returns the counts of the iteration that has this ordinal.
internal fn counts_at(ordinal: Int, trips: [Size]) -> List<Int> {
  claim result.size == trips.size
  claim every point: Point {
    if is_iteration(point.at, trips) and ordinal_of(point.at, trips) == ordinal {
      result == point.at
    }
  }

  var counts = List<Int>(), rest = ordinal
  for i, step in numbering_of(trips).steps {
    invariant counts.size == i and every point: Point {
      if is_iteration(point.at, trips) and ordinal_of(point.at, trips) == ordinal {
        counts == point.at[..i] and rest == ordinal - dot(weights(trips), point.at, i)
      }
    }

    prove every point: Point {
      if is_iteration(point.at, trips) and ordinal_of(point.at, trips) == ordinal {
        0 <= rest - step * point.at[i] < step and rest / step == point.at[i]
      }
    } by {
      inner_loops_add_less(point.at, trips, i + 1)
    }

    counts.push(rest / step)
    rest %= step
  }

  counts
}

// Of two iterations, the one that the loops as written reach first has the lower ordinal.
internal proof fn ordinals_are_in_written_order(pair: Pair, trips: [Size]) {
  require is_in_order(pair, trips)
  claim ordinal_of(pair.earlier, trips) < ordinal_of(pair.later, trips)

  first_difference_decides(pair, trips, 0)
}

proof fn first_difference_decides(pair: Pair, trips: [Size], n: Int) {
  require is_in_order(pair, trips), 0 <= n < trips.size
  require every outer in 0..n { pair.earlier[outer] == pair.later[outer] }
  require dot(weights(trips), pair.earlier, n) == dot(weights(trips), pair.later, n)
  claim ordinal_of(pair.earlier, trips) < ordinal_of(pair.later, trips)
  decreases trips.size - n

  if pair.earlier[n] == pair.later[n] {
    first_difference_decides(pair, trips, n + 1)
  } else {
    inner_loops_add_less(pair.earlier, trips, n + 1)
    inner_loops_add_less(pair.later, trips, n + 1)
  }
}

// The loops from the nth in add less to an ordinal than one trip of the loop around them does.
proof fn inner_loops_add_less(counts: [Int], trips: [Size], n: Int) {
  require is_iteration(counts, trips), 0 <= n <= trips.size
  claim 0 <= ordinal_of(counts, trips) - dot(weights(trips), counts, n) < cells_from(trips, n)
  decreases trips.size - n

  if n < trips.size { inner_loops_add_less(counts, trips, n + 1) }
}

proof fn outer_loops_leave_room(counts: [Int], trips: [Size], n: Int) {
  require is_iteration(counts, trips), 0 <= n <= trips.size
  claim 0 <= dot(weights(trips), counts, n) <= cells_from(trips, 0) - cells_from(trips, n)

  inner_loops_add_less(counts, trips, n)
  if n > 0 { outer_loops_leave_room(counts, trips, n - 1) }
}
