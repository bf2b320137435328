// Smooths a large velocity on real cores, with a plan that ends in a short loop over its
// components, and compares it with the same loops written by hand.

import loopnest { Cache, Grid, Machine, Nest, Plan, Value }

const rows = 2160
const columns = 4320

fn smooth_by_hand(edit v: [F64], components: Int) {
  for c in 0..components {
    for y in 1..rows {
      for x in 1..columns {
        at = (y * columns + x) * components + c
        v[at] = (v[at - components] + v[at - columns * components]) * 0.5
      }
    }
  }
}

fn is_right(components: Int) -> Bool {
  v = Grid("v", [rows, columns, components])
  var nest = Nest(), machine = Machine([v])
  c = nest.add_loop("c", 0, components)
  y = nest.add_loop("y", 1, rows)
  x = nest.add_loop("x", 1, columns)
  sum = v.at([y, x.shift(-1), c]).plus(v.at([y.shift(-1), x, c]))
  nest.assign(v, [y, x, c], sum.times(Value.constant(0.5)))
  for i, edit cell in machine.cells(v) { cell = F64(i * i % 1009) }

  var plain = copy machine.cells(v)
  machine.run(Plan(nest, Cache()).bytecode())
  smooth_by_hand(edit plain, components)
  machine.cells(v) == plain
}

fn main() -> u8 {
  if [2, 3, 8].all(components => is_right(components)) { 0 } else { 1 }
}
