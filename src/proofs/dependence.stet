// Why every pair of iterations that meet in a cell is a solution of the constraints.

part of dependence

// The earlier iteration's counts, followed by the distances to the later one's.
spec fn unknowns_of(pair: Pair) -> [Int] {
  if pair.earlier.size != pair.later.size { return [] }
  pair.earlier + range_list(0, pair.earlier.size).map(i => pair.later[i] - pair.earlier[i])
}

spec fn is_solution(pair: Pair, constraints: [Constraint], trips: [Size]) -> Bool {
  is_in_order(pair, trips) and solves(Point { at: unknowns_of(pair) }.at, constraints)
}

spec fn has_description(all: [List<Direction>], pair: Pair, loops: Int) -> Bool {
  any directions in all { directions.size == loops and describe(directions, pair) }
}

spec fn covers_all(dependences: [Dependence], source: Access, sink: Access, trips: [Size]) -> Bool {
  every pair: Pair {
    if is_in_order(pair, trips)
        and (source.is_write or sink.is_write)
        and meet(source, sink, pair) {
      covers(dependences, pair)
    }
  }
}

// The first n counts' terms, and the first n distances' terms.
spec fn both_halves(steps: [Int], point: [Int], loops: Int, n: Int) -> Int {
  dot(steps, point, n) + dot(steps, point, loops + n) - dot(steps, point, loops)
}

proof fn difference_of_sums(steps: [Int], source: [Int], sink: [Int], pair: Pair, n: Int) {
  spec loops = source.size

  require sink.size == loops, pair.earlier.size == loops, pair.later.size == loops
  require steps.size == 2 * loops, 0 <= n <= loops
  require every i in 0..loops {
    steps[i] == source[i] - sink[i] and steps[loops + i] == -sink[i]
  }

  claim both_halves(steps, unknowns_of(pair), loops, n)
    == dot(source, pair.earlier, n) - dot(sink, pair.later, n)

  if n > 0 { difference_of_sums(steps, source, sink, pair, n - 1) }
}

proof fn picks_later_count(picked: [Int], counter: Int, pair: Pair, n: Int) {
  spec loops = picked.size

  require pair.earlier.size == loops,
    pair.later.size == loops,
    0 <= counter < loops,
    0 <= n <= loops
  require every i in 0..loops {
    picked[i] == if i == counter { 1 } else { 0 }
  }

  claim both_halves(picked + picked, unknowns_of(pair), loops, n)
    == if counter < n { pair.later[counter] } else { 0 }

  if n > 0 { picks_later_count(picked, counter, pair, n - 1) }
}
