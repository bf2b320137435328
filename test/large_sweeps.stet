// Runs sweeps that are large enough for the machine to share among real cores, which `stet test`
// doesn't use, and compares them with the same loops written by hand. Every edge is ragged.

import loopnest { Cache, Grid, Machine, Nest, Plan, Value }

const rows = 2161
const columns = 4327

// sea[y][x] = (the sum of its four neighbors) / 4, and highest[y][x] keeps the greatest.
fn smoothing(sea: Grid, highest: Grid) -> Nest {
  var nest = Nest()
  x = nest.add_loop("x", 1, columns - 1)
  y = nest.add_loop("y", 1, rows - 1)
  var sum = sea.at([y, x.shift(-1)]).plus(sea.at([y, x.shift(1)]))
  sum = sum.plus(sea.at([y.shift(-1), x])).plus(sea.at([y.shift(1), x]))
  nest.assign(sea, [y, x], sum.times(Value.constant(0.25)))
  nest.assign(highest, [y, x], highest.at([y, x]).max(sea.at([y, x])))
  nest
}

// sea[y][x] += highest[y][x + 1] - highest[y + 1][x]
fn tilting(sea: Grid, highest: Grid) -> Nest {
  var nest = Nest()
  x = nest.add_loop("x", 0, columns - 1)
  y = nest.add_loop("y", 0, rows - 1)
  slope = highest.at([y, x.shift(1)]).minus(highest.at([y.shift(1), x]))
  nest.assign(sea, [y, x], sea.at([y, x]).plus(slope))
  nest
}

fn step_by_hand(edit sea: [F64], edit highest: [F64]) {
  for x in 1..columns - 1 {
    for y in 1..rows - 1 {
      at = y * columns + x
      sea[at] = (sea[at - 1] + sea[at + 1] + sea[at - columns] + sea[at + columns]) * 0.25
      highest[at] = max(highest[at], sea[at])
    }
  }

  for x in 0..columns - 1 {
    for y in 0..rows - 1 {
      at = y * columns + x
      sea[at] += highest[at + 1] - highest[at + columns]
    }
  }
}

fn main() -> u8 {
  (sea, highest) = (Grid("sea", [rows, columns]), Grid("highest", [rows, columns]))
  var machine = Machine([sea, highest])
  for i, edit cell in machine.cells(sea) { cell = F64(i * i % 1009) }

  var plain_sea = copy machine.cells(sea), plain_highest = copy machine.cells(highest)
  for _ in 0..2 {
    machine.run(Plan(smoothing(sea, highest), Cache()).bytecode())
    machine.run(Plan(tilting(sea, highest), Cache()).bytecode())
    step_by_hand(edit plain_sea, edit plain_highest)
  }

  if machine.cells(sea) == plain_sea and machine.cells(highest) == plain_highest { 0 } else { 1 }
}
