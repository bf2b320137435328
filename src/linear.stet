// Subscripts and addresses inside the pass, where every loop counts its trips from 0.

// The number `start + steps[0] * n0 + steps[1] * n1 + …`, where n0 is the first loop's count.
internal data Linear { start: Int, steps: List<Int> }

// The whole numbers from low to high, including both.
internal data Span { low: Int, high: Int }

internal fn Span.width(self) -> Int { @high - @low + 1 }

internal fn Span.including(self, number: Int) -> Span {
  Span { low: min(@low, number), high: max(@high, number) }
}

internal fn Span.nearest_zero(self) -> Int { min(max(@low, 0), @high) }

// The half that's nearer to zero comes first.
internal fn Span.halves(self) -> [Span; 2] {
  middle = @low + (@high - @low) / 2
  (lower, upper) = (Span { low: @low, high: middle }, Span { low: middle + 1, high: @high })
  if middle < 0 { [upper, lower] } else { [lower, upper] }
}

internal fn Linear.at(self, counts: [Int]) -> Int {
  var total = @start
  for i, step in @steps { total += step * counts[i] }
  total
}

// Returns the least and greatest values over loops that make the given numbers of trips, or none if
// either would overflow.
internal fn Linear.reach(self, trips: [Size]) -> Span? {
  require trips.size == @steps.size, not trips.has(0)

  var low = @start, high = @start
  for i, step in @steps {
    travel = try step.checked_mul(trips[i] - 1)
    low = try low.checked_add(min(travel, 0))
    high = try high.checked_add(max(travel, 0))
  }

  Span { low, high }
}
