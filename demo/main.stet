// A small tsunami: a hump of water spreads over a sea that gets shallower toward the east.
//
// Each sweep has its loops in the order of the equations, x and then y, although the grids are
// stored a row of x at a time. The demo plans the sweeps, runs them and draws the sea.

import loopnest { Cache, Grid, Machine, Nest, Plan, Value, listing }

const columns = 288
const rows = 192
const steps = 170

// This sea is small, so it takes a small cache to show any tiles.
const cache_bytes = 8 * 1024

// `flow_x[y][x]` and `flow_y[y][x]` cross a cell's west and north sides.
data Sea { depth: Grid, height: Grid, flow_x: Grid, flow_y: Grid }

fn sea_grid(name: Str) -> Grid { Grid(name, [rows, columns]) }

// Water flows downhill, and faster where the sea is deep.
fn flow_sweep(sea: Sea) -> Nest {
  var nest = Nest()
  x = nest.add_loop("x", 1, columns - 1)
  y = nest.add_loop("y", 1, rows - 1)
  (depth, height) = (sea.depth.at([y, x]), sea.height.at([y, x]))
  slope_x = height.minus(sea.height.at([y, x.shift(-1)]))
  slope_y = height.minus(sea.height.at([y.shift(-1), x]))
  nest.assign(sea.flow_x, [y, x], sea.flow_x.at([y, x]).minus(slope_x.times(depth)))
  nest.assign(sea.flow_y, [y, x], sea.flow_y.at([y, x]).minus(slope_y.times(depth)))
  nest
}

// A cell's surface falls by what flows out of it.
fn height_sweep(sea: Sea) -> Nest {
  var nest = Nest()
  x = nest.add_loop("x", 0, columns - 1)
  y = nest.add_loop("y", 0, rows - 1)
  out_x = sea.flow_x.at([y, x.shift(1)]).minus(sea.flow_x.at([y, x]))
  outflow = out_x.plus(sea.flow_y.at([y.shift(1), x])).minus(sea.flow_y.at([y, x]))
  nest.assign(sea.height, [y, x], sea.height.at([y, x]).minus(outflow))
  nest
}

// Blurs the surface in place, along a diagonal. Each cell needs a new value from the column before
// and the row after, so these loops can't be swapped.
fn smoothing_sweep(sea: Sea) -> Nest {
  var nest = Nest()
  x = nest.add_loop("x", 1, columns)
  y = nest.add_loop("y", 0, rows - 1)
  sum = sea.height.at([y, x]).plus(sea.height.at([y.shift(1), x.shift(-1)]))
  nest.assign(sea.height, [y, x], sum.times(Value.constant(0.5)))
  nest
}

fn raise_hump(edit machine: Machine, sea: Sea) {
  for y in 0..rows {
    for x in 0..columns {
      distance = F64(x - 130).hypot(F64(y - rows / 2))
      machine.cells(sea.height)[y * columns + x] = (-(distance / 9.0).powi(2)).exp()
      machine.cells(sea.depth)[y * columns + x] = 0.4 - 0.38 * F64(x) / F64(columns)
    }
  }
}

fn draw(heights: [F64]) {
  shades = " .:+*#"
  for y in 0..rows by 8 {
    var line = ""
    for x in 0..columns by 4 {
      shade = (heights[y * columns + x] * 50.0).to_int_clamped(0, shades.size - 1)
      line.add(shades[shade..shade + 1])
    }

    Console.print("|{line}|")
  }
}

fn planned(title: Str, nest: Nest) -> List<u8> {
  plan = Plan(nest, Cache(cache_bytes))
  Console.print("== {title}\n{plan.explanation()}\n")
  plan.bytecode()
}

fn main() {
  sea = Sea {
    depth: sea_grid("depth"),
    height: sea_grid("height"),
    flow_x: sea_grid("flow_x"),
    flow_y: sea_grid("flow_y"),
  }

  flow = planned("Flow", flow_sweep(sea))
  height = planned("Height", height_sweep(sea))
  smoothing = planned("Smoothing", smoothing_sweep(sea))
  Console.print("== The bytecode for Height\n{listing(height)}\n")

  var machine = Machine([sea.depth, sea.height, sea.flow_x, sea.flow_y])
  raise_hump(edit machine, sea)
  for _ in 0..steps {
    machine.run(flow)
    machine.run(height)
  }

  machine.run(smoothing)
  Console.print("== The wave after {steps} steps")
  draw(machine.cells(sea.height))
}
