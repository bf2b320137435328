// Runs temporaries and peaks on grids that are large enough for the machine to share among real
// cores, in free bands and in a wavefront, and compares them with the same loops written by hand.

import loopnest { Cache, Grid, Machine, Nest, Plan, Sum, as_written }
import ./support/checks { best_times, report }
import ./support/heights { columns, h, height_sweep, in_formula, in_temporary, m, n, rows }

const peak = Grid("peak", [])

fn finds_last_wave(is_planned: Bool) -> Bool {
  nest = height_sweep(in_temporary, peak)
  var machine = Machine([h, m, n, peak])
  machine.cells(m)[2158 * columns + 4319] = -3.0
  machine.run(if is_planned { Plan(nest, Cache()).bytecode() } else { as_written(nest) })
  machine.cells(peak) == [3.0]
    and machine.cells(h)[2158 * columns + 4318] == 3.0
    and machine.cells(h).count(cell => cell != 0.0) == 1
}

fn is_at_most_twice_as_slow() -> Bool {
  nests = [height_sweep(in_formula), height_sweep(in_temporary, peak)]
  codes = nests.map(nest => Plan(nest, Cache()).bytecode())
  var machine = Machine([h, m, n, peak])
  for grid in [h, m, n] { machine.cells(grid).fill(1.0) }
  best = best_times(edit machine, codes, 50)
  Console.print("{best[0]} inline, and {best[1]} with a temporary and a peak")
  best[1] <= best[0] * 2
}

// Blends each cell with its new neighbors, and keeps the highest and lowest change.
fn wavefront_matches_hand() -> Bool {
  (sea, changes) = (Grid("sea", [rows, columns]), Grid("changes", [2]))
  var nest = Nest()
  x = nest.add_loop("x", 1, columns)
  y = nest.add_loop("y", 1, rows)
  before = nest.add_temporary("before", sea.at([y, x]))
  sum = before.plus(sea.at([y, x.shift(-1)])).plus(sea.at([y.shift(-1), x]))
  nest.assign(sea, [y, x], sum.sqrt())
  change = nest.add_temporary("change", sea.at([y, x]).minus(before))
  nest.keep_highest(changes, [Sum.fixed(0)], change)
  nest.keep_lowest(changes, [Sum.fixed(1)], change)

  var machine = Machine([sea, changes])
  for i, edit cell in machine.cells(sea) { cell = F64(i * i % 1_000_003) }
  var plain = copy machine.cells(sea), highest = 0.0, lowest = 0.0
  machine.run(Plan(nest, Cache()).bytecode())
  for column in 1..columns {
    for row in 1..rows {
      at = row * columns + column
      was = plain[at]
      plain[at] = (was + plain[at - 1] + plain[at - columns]).sqrt()
      (highest, lowest) = (max(highest, plain[at] - was), min(lowest, plain[at] - was))
    }
  }

  machine.cells(sea) == plain and machine.cells(changes) == [highest, lowest]
}

fn main() -> u8 {
  report([
    ("the last wave, as written", finds_last_wave(false)),
    ("the last wave, as planned", finds_last_wave(true)),
    ("the time", is_at_most_twice_as_slow()),
    ("the wavefront", wavefront_matches_hand()),
  ])
}
