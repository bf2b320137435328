// Why two iterations that touch one cell are a solution of the equation that the machine tries.

part of clash

// Both iterations exist, and the distance in each loop is within its span.
spec fn is_apart(pair: Pair, apart: [Span], trips: [Size]) -> Bool {
  is_iteration(pair.earlier, trips)
    and is_iteration(pair.later, trips)
    and every counter, span in apart { span.has(pair.distance(counter)) }
}

spec fn never_collide(earlier: Use, later: Use, apart: [Span], trips: [Size]) -> Bool {
  every pair: Pair {
    not (is_apart(pair, apart, trips) and collide(earlier, later, pair))
  }
}

spec fn unknowns_of(pair: Pair) -> Point {
  Point { at: range_list(0, pair.earlier.size).map(i => pair.distance(i)) + pair.earlier }
}

proof fn difference_of_addresses(steps: [Int], first: [Int], second: [Int], pair: Pair, n: Int) {
  spec loops = first.size
  spec point = unknowns_of(pair).at

  require second.size == loops, pair.earlier.size == loops, pair.later.size == loops
  require steps.size == 2 * loops, 0 <= n <= loops
  require every i in 0..loops {
    steps[i] == -second[i] and steps[loops + i] == first[i] - second[i]
  }

  claim dot(steps, point, n) + dot(steps, point, loops + n) - dot(steps, point, loops)
    == dot(first, pair.earlier, n) - dot(second, pair.later, n)

  if n > 0 { difference_of_addresses(steps, first, second, pair, n - 1) }
}

internal proof fn clash_is_mutual(clashes: Clashes, pair: Pair, fixed: [Size]) {
  claim clashes.has(pair.flipped()) == clashes.has(pair)
  claim pair.flipped().shares(fixed) == pair.shares(fixed)
}
