// Times some sweeps with a value written inline, then with it in a temporary and its result in a
// peak, and then with a place for that peak too.

import loopnest { Cache, Grid, Machine, Nest, Plan }

const rows = 2160
const columns = 4320

// h[y][x] -= m[y][x + side] - m[y][x] + n[y + side][x] - n[y][x]
fn sweep(h: Grid, m: Grid, n: Grid, side: Int, peak: Grid?, place: Grid? = none) -> Nest {
  var nest = Nest()
  x = nest.add_loop("x", 1, columns - 1)
  y = nest.add_loop("y", 1, rows - 1)
  across = m.at([y, x.shift(side)]).minus(m.at([y, x]))
  var change = across.plus(n.at([y.shift(side), x])).minus(n.at([y, x]))
  if peak is not none { change = nest.add_temporary("q", change) }
  nest.assign(h, [y, x], h.at([y, x]).minus(change))
  if peak is some(cell) { nest.keep_highest(cell, [], h.at([y, x]), place) }
  nest
}

fn best_time(edit machine: Machine, nest: Nest) -> F64 {
  code = Plan(nest, Cache()).bytecode()
  var best = F64.infinity()
  for _ in 0..30 {
    start = Clock.monotonic()
    machine.run(code)
    best = min(best, (Clock.monotonic() - start).float_seconds() * 1000.0)
  }

  best
}

fn main() {
  extents = [rows, columns]
  (h, m, n) = (Grid("h", extents), Grid("m", extents), Grid("n", extents))
  (peak, place) = (Grid("peak", []), Grid("place", [2]))
  var machine = Machine([h, m, n, peak, place])
  for grid in [h, m, n] {
    for i, edit cell in machine.cells(grid) { cell = 1.0 + F64(i % 1009) / 1009.0 }
  }

  for (title, across, down, side) in [("heights", m, n, 1), ("wavefront", h, h, -1)] {
    plain = best_time(edit machine, sweep(h, across, down, side, none))
    named = best_time(edit machine, sweep(h, across, down, side, peak))
    placed = best_time(edit machine, sweep(h, across, down, side, peak, place))
    Console.print(
      "{title}: {plain.to_fixed(1)} ms inline, {named.to_fixed(1)} ms with both,"
        + " {placed.to_fixed(1)} ms with a place"
    )
  }
}
