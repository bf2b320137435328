// Lets check.c run nests on floats whose bits it chooses, and see the bits that they end with.

import loopnest { Cache, Grid, Machine, Nest, Plan, Sum, as_written }

// Keeps the highest of the values from `from` on in cells[0], and the lowest in cells[1].
export fn peaks(values: [F64], from: Int, edit cells: [F64]) {
  keep(values, from, edit cells) catch problem { panic("{problem}") }
}

fn keep(values: [F64], from: Int, edit cells: [F64]) {
  (a, s) = (Grid("a", [values.size]), Grid("s", [2]))
  var nest = Nest(), machine = Machine([a, s])
  x = nest.add_loop("x", from, values.size)
  nest.keep_highest(s, [Sum.fixed(0)], a.at([x]))
  nest.keep_lowest(s, [Sum.fixed(1)], a.at([x]))
  machine.cells(a).copy_from(values)
  machine.cells(s).copy_from(cells)
  machine.run(Plan(nest, Cache()).bytecode())
  cells.copy_from(machine.cells(s))
}

// For x and then y, a[y][x] = max(a[y][x], a[y - 1][x - 1]).
export fn sweep(is_planned: Bool, rows: Int, edit cells: [F64]) {
  run_sweep(is_planned, rows, edit cells) catch problem { panic("{problem}") }
}

fn run_sweep(is_planned: Bool, rows: Int, edit cells: [F64]) {
  a = Grid("a", [rows, cells.size / rows])
  var nest = Nest(), machine = Machine([a])
  x = nest.add_loop("x", 1, cells.size / rows)
  y = nest.add_loop("y", 1, rows)
  nest.assign(a, [y, x], a.at([y, x]).max(a.at([y.shift(-1), x.shift(-1)])))
  machine.cells(a).copy_from(cells)
  machine.run(if is_planned { Plan(nest, Cache()).bytecode() } else { as_written(nest) })
  cells.copy_from(machine.cells(a))
}
