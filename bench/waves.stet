// Times a wave model: 10 steps of shallow water, and then 3 runs each of a stencil, a coarsening
// and a transpose. Each nest has its loops in the order of its equations, and is planned for the
// default cache. Checksums go to standard output and times to the log, so two builds can be
// compared.

import loopnest { Cache, Grid, Machine, Nest, Plan, Value }

const rows = 2160
const columns = 4320

data Sea { depth: Grid, surface: Grid, flow_x: Grid, flow_y: Grid, highest: Grid }

fn sea_grid(name: Str) -> Grid { Grid(name, [rows, columns]) }

fn flow_sweep(sea: Sea) -> Nest {
  var nest = Nest()
  x = nest.add_loop("x", 1, columns)
  y = nest.add_loop("y", 1, rows)
  pull = sea.depth.at([y, x]).times(Value.constant(0.01))
  slope_x = sea.surface.at([y, x]).minus(sea.surface.at([y, x.shift(-1)]))
  slope_y = sea.surface.at([y, x]).minus(sea.surface.at([y.shift(-1), x]))
  nest.assign(sea.flow_x, [y, x], sea.flow_x.at([y, x]).minus(pull.times(slope_x)))
  nest.assign(sea.flow_y, [y, x], sea.flow_y.at([y, x]).minus(pull.times(slope_y)))
  nest
}

fn surface_sweep(sea: Sea) -> Nest {
  var nest = Nest()
  x = nest.add_loop("x", 0, columns - 1)
  y = nest.add_loop("y", 0, rows - 1)
  out_x = sea.flow_x.at([y, x.shift(1)]).minus(sea.flow_x.at([y, x]))
  out_y = sea.flow_y.at([y.shift(1), x]).minus(sea.flow_y.at([y, x]))
  fall = out_x.plus(out_y).times(Value.constant(0.1))
  nest.assign(sea.surface, [y, x], sea.surface.at([y, x]).minus(fall))
  nest.assign(sea.highest, [y, x], sea.highest.at([y, x]).max(sea.surface.at([y, x])))
  nest
}

fn smoothing_sweep(surface: Grid) -> Nest {
  var nest = Nest()
  x = nest.add_loop("x", 1, columns - 1)
  y = nest.add_loop("y", 1, rows - 1)
  var sum = surface.at([y, x.shift(-1)]).plus(surface.at([y, x.shift(1)]))
  sum = sum.plus(surface.at([y.shift(-1), x])).plus(surface.at([y.shift(1), x]))
  nest.assign(surface, [y, x], sum.times(Value.constant(0.25)))
  nest
}

fn seven_points(from: Grid, to: Grid) -> Nest {
  var nest = Nest()
  x = nest.add_loop("x", 1, from.extents[2] - 1)
  y = nest.add_loop("y", 1, from.extents[1] - 1)
  z = nest.add_loop("z", 1, from.extents[0] - 1)
  var sum = from.at([z, y, x.shift(-1)]).plus(from.at([z, y, x.shift(1)]))
  sum = sum.plus(from.at([z, y.shift(-1), x])).plus(from.at([z, y.shift(1), x]))
  sum = sum.plus(from.at([z.shift(-1), y, x])).plus(from.at([z.shift(1), y, x]))
  center = from.at([z, y, x]).times(Value.constant(0.4))
  nest.assign(to, [z, y, x], sum.times(Value.constant(0.1)).plus(center))
  nest
}

fn block_sums(fine: Grid, coarse: Grid) -> Nest {
  var nest = Nest()
  x = nest.add_loop("x", 0, coarse.extents[1])
  y = nest.add_loop("y", 0, coarse.extents[0])
  across = nest.add_loop("across", 0, 3)
  down = nest.add_loop("down", 0, 3)
  cell = fine.at([y.times(3).plus(down), x.times(3).plus(across)])
  nest.assign(coarse, [y, x], coarse.at([y, x]).plus(cell))
  nest
}

fn transpose(from: Grid, to: Grid) -> Nest {
  var nest = Nest()
  x = nest.add_loop("x", 0, to.extents[1])
  y = nest.add_loop("y", 0, to.extents[0])
  nest.assign(to, [y, x], from.at([x, y]))
  nest
}

fn fill(edit cells: [F64]) {
  for i, edit cell in cells { cell = 1.0 + F64(i & 1023) / 128.0 }
}

// Samples the cells, since reading them all would take as long as the work that's being timed.
fn checksum(cells: [F64]) -> u64 {
  var sum: u64 = 0
  for i in 0..cells.size by 1009 { sum = sum *% 31 +% cells[i].bits() }
  sum
}

// Plans the sweeps, and runs them in turn `steps` times.
fn run(edit machine: Machine, sweeps: [(Str, Nest)], steps: Int) {
  codes = sweeps.map(((_, nest)) => Plan(nest, Cache()).bytecode())
  var times = List.filled(sweeps.size, 0s)
  for _ in 0..steps {
    for i, code in codes {
      start = Clock.monotonic()
      machine.run(code)
      times[i] += Clock.monotonic() - start
    }
  }

  for i, (title, _) in sweeps { Log.line("{title}: {times[i].ms()} ms") }
}

fn shallow_water() {
  sea = Sea {
    depth: sea_grid("depth"),
    surface: sea_grid("surface"),
    flow_x: sea_grid("flow_x"),
    flow_y: sea_grid("flow_y"),
    highest: sea_grid("highest"),
  }

  var machine = Machine([sea.depth, sea.surface, sea.flow_x, sea.flow_y, sea.highest])
  fill(edit machine.cells(sea.depth))
  fill(edit machine.cells(sea.surface))
  sweeps: List<(Str, Nest)> = [
    ("flows", flow_sweep(sea)),
    ("surface", surface_sweep(sea)),
    ("smoothing", smoothing_sweep(sea.surface)),
  ]

  run(edit machine, sweeps, 10)
  for grid in [sea.surface, sea.flow_x, sea.flow_y, sea.highest] {
    Console.print("{grid.name} {checksum(machine.cells(grid))}")
  }
}

fn three_runs(title: Str, from: Grid, to: Grid, nest: Nest) {
  var machine = Machine([from, to])
  fill(edit machine.cells(from))
  run(edit machine, [(title, nest)], 3)
  Console.print("{to.name} {checksum(machine.cells(to))}")
}

fn main() {
  start = Clock.monotonic()
  shallow_water()

  (water, mixed) = (Grid("water", [60, 700, 900]), Grid("mixed", [60, 700, 900]))
  three_runs("stencil", water, mixed, seven_points(water, mixed))

  (fine, coarse) = (Grid("fine", [3000, 6000]), Grid("coarse", [1000, 2000]))
  three_runs("block sums", fine, coarse, block_sums(fine, coarse))

  (square, turned) = (Grid("square", [5000, 5000]), Grid("turned", [5000, 5000]))
  three_runs("transpose", square, turned, transpose(square, turned))
  Log.line("in all, with filling the grids: {(Clock.monotonic() - start).ms()} ms")
}
