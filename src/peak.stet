// A peak keeps the highest or lowest of some values in one cell. That comes out the same however
// the values are ordered and grouped, so each lane and each core gathers its own.

must only panic explicitly

import ./instruction { with_standard_nan }

internal table Extreme | start: F64 {
  highest              | -F64.infinity()
  lowest               | F64.infinity()
}

// A grid's number, and a position among its cells.
internal data Peak { extreme: Extreme, grid: Size, cell: Size, place: Place? = none }

// The number of the grid that's told where a peak was beaten, and each counter's value in the first
// trip of its loop.
internal data Place { grid: Size, firsts: List<Int> }

// If there are any iterations, it's a cell of its grid. `sizes` has each grid's number of cells.
internal spec fn Peak.is_inside(self, trips: [Size], sizes: [Size]) -> Bool {
  @grid < sizes.size
    and (trips.has(0) or @cell < sizes[@grid])
    and if @place is some(place) { place.fits(trips.size, sizes) }
}

internal spec fn Peak.uses_grid(self, grid: Int) -> Bool {
  @grid == grid or (@place is some(place) and place.grid == grid)
}

// It has a cell and a first value for each of so many loops.
internal spec fn Place.fits(self, loops: Int, sizes: [Size]) -> Bool {
  @grid < sizes.size and sizes[@grid] == loops and @firsts.size == loops
}

// Writes the counters' values in an iteration. Each is added up exactly, and only then rounded.
internal fn Place.fill(self, counts: [Int], edit cells: [F64]) {
  proved require counts.size == @firsts.size and cells.size == @firsts.size
  claim every i, first in @firsts { identical(cells[i], F64(i128(first) + counts[i])) }

  for i, first in @firsts { cells[i] = F64(i128(first) + counts[i]) }
}

// +0 is higher than -0, and a NaN on either side gives a NaN.
internal inline fn Extreme.pick(self, a: F64, b: F64) -> F64 {
  claim result.is_nan() == (a.is_nan() or b.is_nan())
  claim identical(result, a) or identical(result, b)
  claim not @is_beyond(a, result) and not @is_beyond(b, result)

  match self {
    :highest => max(a, b)
    :lowest => min(a, b)
  }
}

spec fn Extreme.is_beyond(self, a: F64, b: F64) -> Bool {
  (high, low) = if self is :highest { (a, b) } else { (b, a) }
  high > low or (identical(high, 0.0) and identical(low, -0.0))
}

// Values can be gathered in any order and in any groups, each of which begins at the start.
internal proof fn any_order_will_do(extreme: Extreme, a: F64, b: F64, c: F64) {
  claim identical(extreme.pick(a, b), extreme.pick(b, a))
  claim identical(extreme.pick(extreme.pick(a, b), c), extreme.pick(a, extreme.pick(b, c)))
  claim identical(extreme.pick(extreme.start, a), a)
}

// A NaN beats every number, and nothing beats a NaN.
internal inline fn Extreme.beats(self, a: F64, b: F64) -> Bool {
  claim result == (not b.is_nan() and (a.is_nan() or @is_beyond(a, b)))
  claim result == not identical(@pick(b, a), b)

  @rank(a) > @rank(b)
}

inline fn Extreme.rank(self, value: F64) -> u64 {
  match self {
    :highest => value.ordered_bits()
    :lowest => (-value).ordered_bits()
  }
}

// This comes after every iteration's ordinal.
internal const nowhere = Size.largest()

// A value, and the ordinal of the iteration that gave it. Only a peak with a place needs that.
internal data Find { value: F64, ordinal: Size = nowhere }

// Of two finds with equal values, the better is the one that the loops as written reach first.
internal inline fn Extreme.better(self, a: Find, b: Find) -> Find {
  claim if identical(a.value, b.value) { result.ordinal == min(a.ordinal, b.ordinal) }

  // A value never gets another's ordinal, and the ordinals never change which value is kept.
  claim identical(result, a) or identical(result, b)
  claim identical(result.value, @pick(a.value, b.value))

  if @beats(b.value, a.value) or (not @beats(a.value, b.value) and b.ordinal < a.ordinal) {
    b
  } else {
    a
  }
}

// Finds too can be gathered in any order and in any groups.
internal proof fn any_order_finds_the_same(extreme: Extreme, a: Find, b: Find, c: Find) {
  claim identical(extreme.better(a, b), extreme.better(b, a))
  claim identical(extreme.better(extreme.better(a, b), c), extreme.better(a, extreme.better(b, c)))
  claim identical(extreme.better(Find { value: extreme.start }, a), a)
}

// The best of what some iterations have given their peaks.
internal type Gathered { finds: Map<Peak, Find> = Map() }

internal fn Gathered.new() -> Gathered { Gathered {} }

internal fn Gathered.of(self, peak: Peak) -> Find {
  @finds.get(peak) else Find { value: peak.extreme.start }
}

internal fn Gathered.add(edit self, peak: Peak, find: Find) {
  claim identical(@of(peak), peak.extreme.better((old self).of(peak), find))
  claim every other: Peak { other == peak or identical(@of(other), (old self).of(other)) }

  @finds[peak] = peak.extreme.better(@of(peak), find)
}

internal fn Gathered.add_all(edit self, other: Gathered) {
  claim every peak: Peak {
    identical(@of(peak), peak.extreme.better((old self).of(peak), other.of(peak)))
  }

  for peak, find in other.finds { @add(peak, find) }
}

// Returns the ordinal of the iteration that beat what a peak's cell held, if any did.
internal fn Gathered.winner(self, peak: Peak, held: F64) -> Size? {
  // A place changes just when its peak does, and gets the ordinal that came with the new value.
  claim (result is none) == identical(@settled(peak, held), held)
  claim if result is some(ordinal) {
    identical(@of(peak), Find { value: @settled(peak, held), ordinal })
  }

  best = @of(peak)
  if peak.extreme.beats(best.value, held) { best.ordinal } else { none }
}

// Returns what a peak's cell becomes.
internal fn Gathered.settled(self, peak: Peak, held: F64) -> F64 {
  claim identical(result, peak.extreme.pick(held, @of(peak).value))

  with_standard_nan(peak.extreme.pick(held, @of(peak).value))
}
