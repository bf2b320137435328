// A peak keeps the highest or lowest of some values in one cell. That comes out the same however
// the values are ordered and grouped, so each lane and each core gathers its own.

must only panic explicitly

internal table Extreme | start: F64 {
  highest              | -F64.infinity()
  lowest               | F64.infinity()
}

// A grid's number, and a position among its cells.
internal data Peak { extreme: Extreme, grid: Size, cell: Size }

// If there are any iterations, it's a cell of its grid. `sizes` has each grid's number of cells.
internal spec fn Peak.is_inside(self, trips: [Size], sizes: [Size]) -> Bool {
  @grid < sizes.size and (trips.has(0) or @cell < sizes[@grid])
}

internal fn Extreme.opposite(self) -> Extreme {
  if self is :highest { :lowest } else { :highest }
}

// +0 is higher than -0, and a NaN on either side gives a NaN.
internal inline fn Extreme.pick(self, a: F64, b: F64) -> F64 {
  match self {
    :highest => max(a, b)
    :lowest => min(a, b)
  }
}

// The extremes of the values that some iterations have given their peaks.
internal type Gathered { extremes: Map<Peak, F64> = Map() }

internal fn Gathered.new() -> Gathered { Gathered {} }

internal fn Gathered.of(self, peak: Peak) -> F64 { @extremes.get(peak) else peak.extreme.start }

internal fn Gathered.add(edit self, peak: Peak, value: F64) {
  @extremes[peak] = peak.extreme.pick(@of(peak), value)
}

internal fn Gathered.add_all(edit self, other: Gathered) {
  for peak, value in other.extremes { @add(peak, value) }
}

// Returns what a peak's cell becomes. Which NaN the processor picks depends on the order of its
// operands, so they're all replaced by one.
internal fn Gathered.settled(self, peak: Peak, held: F64) -> F64 {
  extreme = peak.extreme.pick(held, @of(peak))
  if extreme.is_nan() { F64.nan() } else { extreme }
}
