// Runs a planned nest on grids of 25 million cells, whose sides are prime so that every edge is
// ragged, and compares it with the same loops written by hand.

import loopnest { Cache, Grid, Machine, Nest, Plan }

const size = 5003

fn main() -> u8 {
  (sea, floor) = (Grid("sea", [size, size]), Grid("floor", [size, size]))
  var nest = Nest()
  x = nest.add_loop("x", 1, size)
  y = nest.add_loop("y", 1, size)
  step = sea.at([y.shift(-1), x]).minus(sea.at([y, x.shift(-1)])).abs()
  nest.assign(sea, [y, x], step.plus(floor.at([x, y])).sqrt())
  plan = Plan(nest, Cache())
  Console.print(plan.explanation())

  var machine = Machine([sea, floor])
  for i, edit cell in machine.cells(floor) { cell = F64(i % 1009) }
  machine.run(plan.bytecode())

  is_right = machine.cells(sea) == by_hand(machine.cells(floor))
  if is_right and plan.order == ["y", "x"] and plan.tile is not none { 0 } else { 1 }
}

fn by_hand(floor: [F64]) -> List<F64> {
  var sea = List.filled(size * size, 0.0)
  for x in 1..size {
    for y in 1..size {
      step = (sea[(y - 1) * size + x] - sea[y * size + x - 1]).abs()
      sea[y * size + x] = (step + floor[x * size + y]).sqrt()
    }
  }

  sea
}
