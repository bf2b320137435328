// A peak keeps the highest or lowest of some values in one cell. That comes out the same however
// the values are ordered and grouped, so each lane and each core gathers its own.

must only panic explicitly

internal table Extreme | start: F64 {
  highest              | -F64.infinity()
  lowest               | F64.infinity()
}

// A grid's number, and a position among its cells.
internal data Peak { extreme: Extreme, grid: Size, cell: Size, place: Place? = none }

// The number of the grid that's told where a peak was beaten, and each counter's value in the first
// trip of its loop.
internal data Place { grid: Size, firsts: List<Int> }

// If there are any iterations, it's a cell of its grid. `sizes` has each grid's number of cells.
internal spec fn Peak.is_inside(self, trips: [Size], sizes: [Size]) -> Bool {
  @grid < sizes.size
    and (trips.has(0) or @cell < sizes[@grid])
    and if @place is some(place) { place.fits(trips.size, sizes) }
}

// It has a cell and a first value for each of so many loops.
internal spec fn Place.fits(self, loops: Int, sizes: [Size]) -> Bool {
  @grid < sizes.size and sizes[@grid] == loops and @firsts.size == loops
}

internal fn Extreme.opposite(self) -> Extreme {
  if self is :highest { :lowest } else { :highest }
}

// +0 is higher than -0, and a NaN on either side gives a NaN.
internal inline fn Extreme.pick(self, a: F64, b: F64) -> F64 {
  claim result.is_nan() == (a.is_nan() or b.is_nan())
  claim identical(result, a) or identical(result, b)
  claim not @is_beyond(a, result) and not @is_beyond(b, result)

  match self {
    :highest => max(a, b)
    :lowest => min(a, b)
  }
}

spec fn Extreme.is_beyond(self, a: F64, b: F64) -> Bool {
  (high, low) = if self is :highest { (a, b) } else { (b, a) }
  high > low or (identical(high, 0.0) and identical(low, -0.0))
}

// Values can be gathered in any order and in any groups, each of which begins at the start.
internal proof fn any_order_will_do(extreme: Extreme, a: F64, b: F64, c: F64) {
  claim identical(extreme.pick(a, b), extreme.pick(b, a))
  claim identical(extreme.pick(extreme.pick(a, b), c), extreme.pick(a, extreme.pick(b, c)))
  claim identical(extreme.pick(extreme.start, a), a)
}

// The extremes of the values that some iterations have given their peaks.
internal type Gathered { extremes: Map<Peak, F64> = Map() }

internal fn Gathered.new() -> Gathered { Gathered {} }

internal fn Gathered.of(self, peak: Peak) -> F64 { @extremes.get(peak) else peak.extreme.start }

internal fn Gathered.add(edit self, peak: Peak, value: F64) {
  claim identical(@of(peak), peak.extreme.pick((old self).of(peak), value))
  claim every other: Peak { other == peak or identical(@of(other), (old self).of(other)) }

  @extremes[peak] = peak.extreme.pick(@of(peak), value)
}

internal fn Gathered.add_all(edit self, other: Gathered) {
  claim every peak: Peak {
    identical(@of(peak), peak.extreme.pick((old self).of(peak), other.of(peak)))
  }

  for peak, value in other.extremes { @add(peak, value) }
}

// Returns what a peak's cell becomes. Which NaN the processor picks depends on the order of its
// operands, so they're all replaced by one.
internal fn Gathered.settled(self, peak: Peak, held: F64) -> F64 {
  claim identical(result, peak.extreme.pick(held, @of(peak)))

  extreme = peak.extreme.pick(held, @of(peak))
  if extreme.is_nan() { F64.nan() } else { extreme }
}
