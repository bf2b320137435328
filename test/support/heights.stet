// The height sweep, which tests, scripts and a benchmark share.

import loopnest { Grid, Nest, Problem, Value }

pub const rows = 2160
pub const columns = 4320

pub const h = Grid("h", [rows, columns])
pub const m = Grid("m", [rows, columns])
pub const n = Grid("n", [rows, columns])

// The grids that a cell's outflow is worked out from, and the side that its neighbors are on.
pub data Flows { across: Grid = m, down: Grid = n, side: Int = 1 }

// h[y][x] -= m[y][x + 1] - m[y][x] + n[y + 1][x] - n[y][x], and any peak keeps the highest result.
// `hold` is given each cell's outflow, and returns the value that stands for it.
pub fn height_sweep(
  hold: fn(edit Nest, Value) -> Value fails Problem,
  peak: Grid? = none,
  place: Grid? = none,
  flows: Flows = Flows {},
) -> Nest {
  Flows { across, down, side } = flows
  var nest = Nest()
  x = nest.add_loop("x", 1, columns - 1)
  y = nest.add_loop("y", 1, rows - 1)
  sideways = across.at([y, x.shift(side)]).minus(across.at([y, x]))
  outflow = hold(edit nest, sideways.plus(down.at([y.shift(side), x])).minus(down.at([y, x])))
  nest.assign(h, [y, x], h.at([y, x]).minus(outflow))
  if peak is some(cell) { nest.keep_highest(cell, [], h.at([y, x]), place) }
  nest
}

pub fn in_formula(edit _nest: Nest, outflow: Value) -> Value { outflow }

pub fn in_temporary(edit nest: Nest, outflow: Value) -> Value { nest.add_temporary("q", outflow) }
