// Cuts a loop into bands that run on separate cores. Cores may all read a grid that nothing writes,
// but in any other, each needs a window of cells to itself.

import parallel
import ./clash { Clashes, Use }
import ./linear { Point, Span, is_inside }

// A core's windows are passed to it one by one. A program that writes more grids gets one core.
const max_windows = 4

// Bands of `size` trips of a loop. Those that are `gap` or more apart have no window in common.
internal data Bands { counter: Size, size: Int, gap: Int } where size >= 1, gap >= 1

// Bands that run side by side, at intervals of `gap` from the first. In a wavefront, the first
// takes only the given turns, and each of the others is `behind` the last by that many.
internal data Round { first: Int, count: Size, turns: Span? = none, behind: Int = 0 }

internal fn Round.turns_of(self, task: Int) -> Span? {
  claim (result is none) == (@turns is none)
  claim if result is some(own) and @turns is some(span) {
    own.low == span.low - task * @behind and own.high == span.high - task * @behind
  }

  @turns.map(span => Span { low: span.low - task * @behind, high: span.high - task * @behind })
}

// One turn of one band, for claims about all of them.
internal spec data Shift { band: Int, turn: Int }

// Which task of the round would have the band, if the round has it.
internal spec fn Round.task_of(self, band: Int, gap: Int) -> Int {
  (band - @first).floor_div(max(gap, 1))
}

internal spec fn Round.has(self, shift: Shift, gap: Int) -> Bool {
  task = @task_of(shift.band, gap)
  0 <= task < @count
    and shift.band == @first + task * gap
    and if @turns is some(span) { span.has(shift.turn + task * @behind) }
}

// The round has some bands, and they're all among so many.
internal spec fn Round.is_among(self, bands: Int, gap: Int) -> Bool {
  @first >= 0 and @count >= 1 and @first + (@count - 1) * gap < bands
}

// The kth of the bands that run together has `size` cells of the grid, from `start + k * size`.
internal data Window { grid: Size, start: Size, size: Size }

// Returns none if the bands can't be given windows, while the fixed counters stay as they are.
internal fn Bands.of(clashes: Clashes, fixed: [Size], counter: Size, size: Int) -> Bands? {
  claim if result is some(bands) { bands.counter == counter and bands.size == size }

  grids = clashes.written_grids()
  if grids.size > max_windows { return none }

  var band = clashes.trips.map(count => Span { low: 0, high: count - 1 }), gap = 1
  for each in fixed { band[each].high = 0 }
  band[counter].high = min(size, clashes.trips[counter]) - 1
  for grid in grids {
    uses = clashes.uses_of(grid)
    steps = uses[0].cell.steps
    if steps[counter] <= 0 or uses.any(use => use.cell.steps != steps) { return none }
    gap = max(gap, cells_used(uses, band).width().ceil_div(steps[counter] * size))
  }

  Bands { counter, size, gap }
}

// Returns the span from the first to the last cell that any of the uses reach.
fn cells_used(uses: [Use], box: [Span]) -> Span {
  var all = uses[0].cell.over(box)
  for use in uses[1..] {
    reach = use.cell.over(box)
    all = all.including(reach.low).including(reach.high)
  }

  all
}

internal fn Bands.count(self, box: [Span]) -> Int {
  claim (result - 1) * @size <= box[@counter].high - box[@counter].low < result * @size

  box[@counter].width().ceil_div(@size)
}

internal spec fn Bands.band_of(self, point: [Int], box: [Span]) -> Int {
  count = point.get(@counter) else return 0
  span = box.get(@counter) else return 0
  (count - span.low).floor_div(@size)
}

// Returns one of the `gap` rounds in which so many bands of a free loop each run whole.
internal fn Bands.round(self, bands: Int, time: Int) -> Round {
  proved require 0 <= time < min(@gap, bands)
  claim result.turns is none and result.is_among(bands, @gap)
  claim every shift: Shift {
    if 0 <= shift.band < bands { result.has(shift, @gap) == (shift.band % @gap == time) }
  }

  Round { first: time, count: (bands - time).ceil_div(@gap) }
}

// Returns the part of the box that's in a band.
internal fn Bands.part(self, box: [Span], band: Int) -> List<Span> {
  spec span = box[@counter]

  proved require @counter < box.size and 0 <= band * @size <= span.high - span.low
  claim result == box.with_item_at(@counter, result[@counter])
  claim result[@counter].low == span.low + band * @size
  claim result[@counter].high == min(span.low + band * @size + @size - 1, span.high)
  claim every point: Point {
    is_inside(point.at, result) == (is_inside(point.at, box) and @band_of(point.at, box) == band)
  }

  var part = copy box
  low = box[@counter].low + band * @size
  part[@counter] = Span { low, high: min(low + @size - 1, box[@counter].high) }
  part
}

// Returns the windows for a band, and for those that follow it at intervals of `gap`.
internal fn Bands.windows(self, clashes: Clashes, box: [Span], band: Int) -> List<Window> {
  proved require @counter < box.size and 0 <= band * @size <= box[@counter].high - box[@counter].low

  part = @part(box, band)
  clashes.written_grids().map(grid => {
    uses = clashes.uses_of(grid)
    size = uses[0].cell.steps[@counter] * @size * @gap
    Window { grid, start: cells_used(uses, part).low, size }
  })
}

// Runs a task for each result, side by side. Each gets its number, the grids to read, and its
// windows.
internal inline fn each_task<R: Owned + Copy>(
  windows: [Window],
  edit grids: [List<F64>],
  edit results: [R],
  task: pure fn(Int, [List<F64>], edit [F64], edit [F64], edit [F64], edit [F64]) -> R,
) {
  count = results.size

  // Where there are fewer windows than four, the rest are empty ones into a stand-in.
  all = windows + List.filled(max_windows - windows.size, Window { grid: 0, start: 0, size: 0 })
  var lent = List.filled_by(max_windows, i => {
    if i < windows.size { grids[all[i].grid].take() } else { List.filled(count, 0.0) }
  })

  var a = lent[0].take(), b = lent[1].take(), c = lent[2].take(), d = lent[3].take()
  edit first = a[all[0].start..]
  edit second = b[all[1].start..]
  edit third = c[all[2].start..]
  edit fourth = d[all[3].start..]
  (size_0, size_1, size_2, size_3) = (all[0].size, all[1].size, all[2].size, all[3].size)
  parallel.each_index(count, k => {
    edit window_0 = first.chunk_up_to(k, size_0)
    edit window_1 = second.chunk_up_to(k, size_1)
    edit window_2 = third.chunk_up_to(k, size_2)
    edit window_3 = fourth.chunk_up_to(k, size_3)
    results[k] = task(k, grids, edit window_0, edit window_1, edit window_2, edit window_3)
  })

  lent = [take a, take b, take c, take d]
  for i, window in windows { grids[window.grid] = lent[i].take() }
}
