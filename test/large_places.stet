// Finds places in grids that are large enough for the machine to share among real cores, in free
// bands and in a wavefront.

import loopnest { Cache, Grid, Machine, Nest, Plan, Value, as_written }
import ./support/checks { best_times, report }
import ./support/heights { columns, h, height_sweep, in_temporary, m, n, rows }

const peak = Grid("peak", [])
const place = Grid("place", [2])

fn finds_last_wave(code: [u8]) -> Bool {
  var machine = Machine([h, m, n, peak, place])
  machine.cells(m)[2158 * columns + 4319] = -3.0
  machine.run(code)
  machine.cells(peak) == [3.0] and machine.cells(place) == [4318.0, 2158.0]
}

// Each row has a wave of 3. The first as written is in a row that the plan reaches late.
fn finds_first_of_equal_waves(code: [u8]) -> Bool {
  var machine = Machine([h, m, n, peak, place])
  for row in 0..rows {
    machine.cells(m)[row * columns + max(3000 - row, 1001)] = -3.0
  }

  machine.run(code)
  machine.cells(peak) == [3.0] and machine.cells(place) == [1000.0, 1999.0]
}

// Each cell is blended with its new neighbors, so two NaNs spread to most of the grid.
fn wavefront_shows_where_it_blew_up() -> Bool {
  var nest = Nest(), machine = Machine([h, peak, place])
  x = nest.add_loop("x", 1, columns)
  y = nest.add_loop("y", 1, rows)
  sum = h.at([y, x]).plus(h.at([y, x.shift(-1)])).plus(h.at([y.shift(-1), x]))
  nest.assign(h, [y, x], sum.times(Value.constant(0.3)))
  nest.keep_lowest(peak, [], h.at([y, x]), place)

  for cell in [5 * columns + 900, 1500 * columns + 700] { machine.cells(h)[cell] = F64.nan() }
  machine.run(Plan(nest, Cache()).bytecode())
  machine.cells(peak)[0].is_nan() and machine.cells(place) == [700.0, 1500.0]
}

// Without its vectors, the machine would take over ten times as long.
fn keeps_fast_ways() -> Bool {
  nests = [height_sweep(in_temporary, peak), height_sweep(in_temporary, peak, place)]
  codes = nests.map(nest => Plan(nest, Cache()).bytecode())
  var machine = Machine([h, m, n, peak, place])
  for grid in [h, m, n] { machine.cells(grid).fill(1.0) }
  best = best_times(edit machine, codes, 50)
  Console.print("{best[0]} with a peak, and {best[1]} with its place too")
  best[1] <= best[0] * 3
}

fn main() -> u8 {
  nest = height_sweep(in_temporary, peak, place)
  (written, planned) = (as_written(nest), Plan(nest, Cache()).bytecode())
  report([
    ("the last wave, as written", finds_last_wave(written)),
    ("the last wave, as planned", finds_last_wave(planned)),
    ("the equal waves, as written", finds_first_of_equal_waves(written)),
    ("the equal waves, as planned", finds_first_of_equal_waves(planned)),
    ("the wavefront", wavefront_shows_where_it_blew_up()),
    ("the time", keeps_fast_ways()),
  ])
}
