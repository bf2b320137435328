// Cuts a loop into bands that run on separate cores. Cores may all read a grid that nothing writes,
// but in any other, each needs a window of cells to itself.

import ./clash { Clashes, Use }
import ./linear { Point, Span, fit_together, is_inside, is_iteration, lowest, value_at }
import ./pair { Pair }
import ./schedule { whole_box }

// A record or a list can't hold slices that are edited, so a core's windows are passed one by one,
// as `window_0` to `window_3`. A program that writes more grids gets one core.
internal const max_windows = 4

// Bands of `size` trips of a loop. Those that are `gap` or more apart have no window in common, in
// any of the grids that are written.
internal data Bands { counter: Size, size: Int, gap: Int, grids: List<Size> }
  where size >= 1, gap >= 1, grids.size <= max_windows

// While the fixed counters stay as they are, each band has room in its windows.
internal spec fn Bands.fit(self, clashes: Clashes, fixed: [Size]) -> Bool {
  @counter < clashes.trips.size
    and clashes.writes_just(@grids)
    and every grid in @grids { has_room(clashes, grid, fixed, @counter, @size, @gap) }
}

// The uses of the grid move forward together, and in one band they span less than `gap` bands'
// move.
spec fn has_room(
  clashes: Clashes,
  grid: Int,
  fixed: [Size],
  counter: Int,
  size: Int,
  gap: Int,
) -> Bool {
  every one in clashes.uses {
    every other in clashes.uses {
      if one.grid == grid and other.grid == grid {
        one.cell.steps == other.cell.steps
          and one.cell.steps.get(counter) is some(step)
          and step > 0
          and every pair: Pair {
            if is_in_one_band(pair, clashes.trips, fixed, counter, size) {
              value_at(one.cell, pair.later) - value_at(other.cell, pair.earlier)
                < step * size * gap
            }
          }
      }
    }
  }
}

spec fn is_in_one_band(pair: Pair, trips: [Size], fixed: [Size], counter: Int, size: Int) -> Bool {
  is_iteration(pair.earlier, trips)
    and is_iteration(pair.later, trips)
    and pair.shares(fixed)
    and pair.distance(counter).abs() < size
}

// Bands that run side by side, at intervals of `gap` from the first. In a wavefront, the first
// takes only the given turns, and each of the others is `behind` the last by that many.
internal data Round { first: Int, count: Size, turns: Span? = none, behind: Int = 0 }

internal fn Round.turns_of(self, task: Int) -> Span? {
  claim (result is none) == (@turns is none)
  claim if result is some(own) and @turns is some(span) {
    own.low == span.low - task * @behind and own.high == span.high - task * @behind
  }

  @turns.map(span => Span { low: span.low - task * @behind, high: span.high - task * @behind })
}

// One turn of one band, for claims about all of them.
internal spec data Shift { band: Int, turn: Int }

// Which task of the round would have the band, if the round has it.
internal spec fn Round.task_of(self, band: Int, gap: Int) -> Int {
  (band - @first).floor_div(max(gap, 1))
}

internal spec fn Round.has(self, shift: Shift, gap: Int) -> Bool {
  task = @task_of(shift.band, gap)
  0 <= task < @count
    and shift.band == @first + task * gap
    and if @turns is some(span) { span.has(shift.turn + task * @behind) }
}

// Each task's turns can be worked out without overflow.
internal spec fn Round.is_modest(self) -> Bool {
  if @turns is some(span) {
    @behind >= 0 and (@count - 1) * @behind <= span.high and span.high - span.low <= Int.max_value()
  }
}

// The round has some bands, and they're all among so many.
internal spec fn Round.is_among(self, bands: Int, gap: Int) -> Bool {
  @first >= 0 and @count >= 1 and @first + (@count - 1) * gap < bands
}

// The kth of the bands that run together has `size` cells of the grid, from `start + k * size`.
internal data Window { grid: Size, start: Size, size: Size }

// Returns none if the bands can't be given windows, while the fixed counters stay as they are.
internal fn Bands.of(clashes: Clashes, fixed: [Size], counter: Size, size: Int) -> Bands? {
  proved require not clashes.trips.has(0)
  require size >= 1
  claim if result is some(bands) {
    bands.counter == counter and bands.size == size and bands.fit(clashes, fixed)
  }

  grids = clashes.written_grids()
  if grids.size > max_windows { return none }

  band = first_band(clashes.trips, fixed, counter, size)
  var gap = 1
  for i, grid in grids {
    invariant gap >= 1
      and every done in grids[..i] { has_room(clashes, done, fixed, counter, size, gap) }

    gap = max(gap, try least_gap(clashes, grid, band, fixed, counter, size))
  }

  Bands { counter, size, gap, grids }
}

// No band is larger than this one.
fn first_band(trips: [Size], fixed: [Size], counter: Size, size: Int) -> List<Span> {
  require counter < trips.size
  proved require not trips.has(0) and size >= 1
  claim is_widest_band(result, trips, fixed, counter, size)

  List.filled_by(trips.size, i => {
    count: Int = if i == counter {
      min(size, trips[i])
    } else if fixed.has(i) {
      1
    } else {
      trips[i]
    }

    Span { low: 0, high: count - 1 }
  })
}

spec fn is_widest_band(
  band: [Span],
  trips: [Size],
  fixed: [Size],
  counter: Int,
  size: Int,
) -> Bool {
  band.size == trips.size and (every span in band { span.low <= span.high }) and every pair: Pair {
    if is_in_one_band(pair, trips, fixed, counter, size) {
      fit_together(pair.later, pair.earlier, band)
    }
  }
}

// Returns how far apart bands have to be to have no cell of a grid in common.
fn least_gap(
  clashes: Clashes,
  grid: Size,
  band: [Span],
  fixed: [Size],
  counter: Size,
  size: Int,
) -> Int? {
  proved require is_widest_band(band, clashes.trips, fixed, counter, size)
  claim if result is some(gap) { has_room(clashes, grid, fixed, counter, size, gap) }

  uses = clashes.uses_of(grid)
  steps = uses[0].cell.steps
  if steps[counter] <= 0 or uses.any(use => use.cell.steps != steps) { return none }
  cells_used(uses, band).width().ceil_div(steps[counter] * size)
}

// Returns the span from the first to the last cell that any of the uses reach.
fn cells_used(uses: [Use], box: [Span]) -> Span {
  proved require (every use in uses { use.cell.steps.size == box.size })
    and every span in box { span.low <= span.high }
  claim any use in uses {
    result.low == value_at(use.cell, lowest(use.cell.steps, box))
  }

  claim every use in uses { is_spanned(use, result, box) }

  var all = uses[0].cell.over(box)
  for i in 1..uses.size {
    invariant any use in uses { all.low == value_at(use.cell, lowest(use.cell.steps, box)) }

    reach = uses[i].cell.over(box)
    all = Span { low: min(all.low, reach.low), high: max(all.high, reach.high) }
  }

  all
}

// The span has the use's cells in the box, and room for it to move as far in any box of that shape.
spec fn is_spanned(use: Use, cells: Span, box: [Span]) -> Bool {
  least = value_at(use.cell, lowest(use.cell.steps, box))
  cells.low <= least
    and (every point: Point {
      if is_inside(point.at, box) { cells.has(value_at(use.cell, point.at)) }
    })
    and every pair: Pair {
      if fit_together(pair.later, pair.earlier, box) {
        value_at(use.cell, pair.later) - value_at(use.cell, pair.earlier) <= cells.high - least
      }
    }
}

internal fn Bands.count(self, box: [Span]) -> Int {
  claim (result - 1) * @size <= box[@counter].high - box[@counter].low < result * @size

  box[@counter].width().ceil_div(@size)
}

internal spec fn Bands.band_of(self, point: [Int], box: [Span]) -> Int {
  count = point.get(@counter) else return 0
  span = box.get(@counter) else return 0
  (count - span.low).floor_div(@size)
}

// Returns one of the `gap` rounds in which so many bands of a free loop each run whole.
internal fn Bands.round(self, bands: Int, time: Int) -> Round {
  proved require 0 <= time < min(@gap, bands)
  claim result.turns is none and result.is_among(bands, @gap)
  claim every shift: Shift {
    if 0 <= shift.band < bands { result.has(shift, @gap) == (shift.band % @gap == time) }
  }

  Round { first: time, count: (bands - time).ceil_div(@gap) }
}

// Returns the part of the box that's in a band.
internal fn Bands.part(self, box: [Span], band: Int) -> List<Span> {
  spec span = box[@counter]

  proved require @counter < box.size and 0 <= band * @size <= span.high - span.low
  claim result == box.with_item_at(@counter, result[@counter])
  claim result[@counter].low == span.low + band * @size
  claim result[@counter].high == min(span.low + band * @size + @size - 1, span.high)
  claim every point: Point {
    is_inside(point.at, result) == (is_inside(point.at, box) and @band_of(point.at, box) == band)
  }

  var part = copy box
  low = box[@counter].low + band * @size
  part[@counter] = Span { low, high: low + min(@size - 1, box[@counter].high - low) }
  part
}

// Returns the windows for a band, and for those that follow it at intervals of `gap`.
internal fn Bands.windows(
  self,
  clashes: Clashes,
  fixed: [Size],
  box: [Span],
  band: Int,
) -> List<Window> {
  proved require @can_cut(clashes, fixed, box, band)
  claim result.size == @grids.size and every i, window in result {
    window.grid == @grids[i] and window.size >= 1 and @stay_in(window, clashes, box, band)
  }

  List.filled_by(@grids.size, i => @window(@grids[i], clashes, fixed, box, band))
}

// The box is in one trip of the fixed loops, and has the band.
internal spec fn Bands.can_cut(
  self,
  clashes: Clashes,
  fixed: [Size],
  box: [Span],
  band: Int,
) -> Bool {
  @fit(clashes, fixed)
    and box.size == clashes.trips.size
    and (every counter, span in box {
      0 <= span.low <= span.high < clashes.trips[counter]
        and (span.low == span.high or not fixed.has(counter))
    })
    and 0 <= band * @size <= box[@counter].high - box[@counter].low
}

// Every cell of the grid that the band's iterations use is in the window, and likewise for the
// bands and windows that follow them.
internal spec fn Bands.stay_in(
  self,
  window: Window,
  clashes: Clashes,
  box: [Span],
  band: Int,
) -> Bool {
  every use in clashes.uses {
    every point: Point {
      task = (@band_of(point.at, box) - band).floor_div(@gap)
      if use.grid == window.grid
          and is_inside(point.at, box)
          and task >= 0
          and @band_of(point.at, box) == band + task * @gap {
        0 <= value_at(use.cell, point.at) - window.start - task * window.size < window.size
      }
    }
  }
}

fn Bands.window(
  self,
  grid: Size,
  clashes: Clashes,
  fixed: [Size],
  box: [Span],
  band: Int,
) -> Window {
  proved require @can_cut(clashes, fixed, box, band) and @grids.has(grid)
  claim result.grid == grid and result.size >= 1 and @stay_in(result, clashes, box, band)

  part = @part(box, band)
  uses = clashes.uses_of(grid)
  step = uses[0].cell.steps[@counter]
  start = cells_used(uses, part).low
  size = step * @size * @gap

  prove has_room(clashes, grid, fixed, @counter, @size, @gap)
  spec corner = lowest(uses[0].cell.steps, part)
  prove every use in uses { use.cell.steps == uses[0].cell.steps }
  prove every use in uses {
    every point: Point {
      if is_inside(point.at, part) { 0 <= value_at(use.cell, point.at) - start < size }
    }
  } by {
    prove is_in_one_band(
      Pair { earlier: corner, later: point.at },
      clashes.trips,
      fixed,
      @counter,
      @size,
    )
  }

  // A later task's band is this one, moved along the loop.
  prove every use in uses {
    every point: Point {
      task = (@band_of(point.at, box) - band).floor_div(@gap)
      if is_inside(point.at, box) and task >= 0 and @band_of(point.at, box) == band + task * @gap {
        0 <= value_at(use.cell, point.at) - start - task * size < size
      }
    }
  } by {
    moves = (@band_of(point.at, box) - band).floor_div(@gap)
    back = Point { at: point.at.with_item_at(@counter, point.at[@counter] - moves * @gap * @size) }
    prove value_at(use.cell, back.at) == value_at(use.cell, point.at) - moves * size
  }

  Window { grid, start, size }
}
