// Finds places in grids that are large enough for the machine to share among real cores, in free
// bands and in a wavefront.

import loopnest { Cache, Grid, Machine, Nest, Plan, Value, as_written }

const rows = 2160
const columns = 4320

const h = Grid("h", [rows, columns])
const m = Grid("m", [rows, columns])
const n = Grid("n", [rows, columns])
const peak = Grid("peak", [])
const place = Grid("place", [2])

// h[y][x] -= the cell's outflow, and the highest result is kept.
fn heights(found_at: Grid?) -> Nest {
  var nest = Nest()
  x = nest.add_loop("x", 1, columns - 1)
  y = nest.add_loop("y", 1, rows - 1)
  across = m.at([y, x.shift(1)]).minus(m.at([y, x]))
  outflow = nest.add_temporary("q", across.plus(n.at([y.shift(1), x])).minus(n.at([y, x])))
  nest.assign(h, [y, x], h.at([y, x]).minus(outflow))
  nest.keep_highest(peak, [], h.at([y, x]), found_at)
  nest
}

fn finds_last_wave(code: [u8]) -> Bool {
  var machine = Machine([h, m, n, peak, place])
  machine.cells(m)[2158 * columns + 4319] = -3.0
  machine.run(code)
  machine.cells(peak) == [3.0] and machine.cells(place) == [4318.0, 2158.0]
}

// Each row has a wave of 3. The first as written is in a row that the plan reaches late.
fn finds_first_of_equal_waves(code: [u8]) -> Bool {
  var machine = Machine([h, m, n, peak, place])
  for row in 0..rows {
    machine.cells(m)[row * columns + max(3000 - row, 1001)] = -3.0
  }

  machine.run(code)
  machine.cells(peak) == [3.0] and machine.cells(place) == [1000.0, 1999.0]
}

// Each cell is blended with its new neighbors, so two NaNs spread to most of the grid.
fn wavefront_shows_where_it_blew_up() -> Bool {
  var nest = Nest(), machine = Machine([h, peak, place])
  x = nest.add_loop("x", 1, columns)
  y = nest.add_loop("y", 1, rows)
  sum = h.at([y, x]).plus(h.at([y, x.shift(-1)])).plus(h.at([y.shift(-1), x]))
  nest.assign(h, [y, x], sum.times(Value.constant(0.3)))
  nest.keep_lowest(peak, [], h.at([y, x]), place)

  for cell in [5 * columns + 900, 1500 * columns + 700] { machine.cells(h)[cell] = F64.nan() }
  machine.run(Plan(nest, Cache()).bytecode())
  machine.cells(peak)[0].is_nan() and machine.cells(place) == [700.0, 1500.0]
}

// The two sweeps take turns, and each keeps its best time, so that other work slows them alike.
// Without its vectors, the machine would take over ten times as long.
fn keeps_fast_ways() -> Bool {
  codes = [heights(none), heights(place)].map(nest => Plan(nest, Cache()).bytecode())
  var machine = Machine([h, m, n, peak, place]), best = [1h; 2]
  for grid in [h, m, n] { machine.cells(grid).fill(1.0) }
  for _ in 0..50 {
    for i, code in codes {
      start = Clock.monotonic()
      machine.run(code)
      best[i] = min(best[i], Clock.monotonic() - start)
    }
  }

  Console.print("{best[0]} with a peak, and {best[1]} with its place too")
  best[1] <= best[0] * 3
}

fn main() -> u8 {
  (written, planned) = (as_written(heights(place)), Plan(heights(place), Cache()).bytecode())
  checks = [
    ("the last wave, as written", finds_last_wave(written)),
    ("the last wave, as planned", finds_last_wave(planned)),
    ("the equal waves, as written", finds_first_of_equal_waves(written)),
    ("the equal waves, as planned", finds_first_of_equal_waves(planned)),
    ("the wavefront", wavefront_shows_where_it_blew_up()),
    ("the time", keeps_fast_ways()),
  ]

  for (title, is_right) in checks {
    if not is_right { Console.print("Wrong: {title}") }
  }

  if checks.all(((_, is_right)) => is_right) { 0 } else { 1 }
}
