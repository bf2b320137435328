// Lets check.c run two peaks on floats whose bits it chooses, and see the bits that they end with.

import loopnest { Cache, Grid, Machine, Nest, Plan, Sum }

// Keeps the highest of the values from `from` on in cells[0], and the lowest in cells[1].
export fn run(values: [F64], from: Int, edit cells: [F64]) {
  keep(values, from, edit cells) catch problem { panic("{problem}") }
}

fn keep(values: [F64], from: Int, edit cells: [F64]) {
  (a, s) = (Grid("a", [values.size]), Grid("s", [2]))
  var nest = Nest(), machine = Machine([a, s])
  x = nest.add_loop("x", from, values.size)
  nest.keep_highest(s, [Sum.fixed(0)], a.at([x]))
  nest.keep_lowest(s, [Sum.fixed(1)], a.at([x]))
  machine.cells(a).copy_from(values)
  machine.cells(s).copy_from(cells)
  machine.run(Plan(nest, Cache()).bytecode())
  cells.copy_from(machine.cells(s))
}
