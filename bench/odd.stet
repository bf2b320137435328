// Times nests that are tiny, or whose shapes suit the machine badly.

import loopnest { Cache, Grid, Machine, Nest, Plan, Problem, Sum, Value }

// Runs a nest over x and then y, which begin at 1, until about 20 million iterations have been
// made.
fn time(
  title: Str,
  grids: [Grid],
  rows: Int,
  columns: Int,
  assign: fn(edit Nest, Sum, Sum) fails Problem,
) {
  var nest = Nest(), machine = Machine(grids)
  x = nest.add_loop("x", 1, columns + 1)
  y = nest.add_loop("y", 1, rows + 1)
  assign(edit nest, y, x)
  code = Plan(nest, Cache()).bytecode()
  for grid in grids {
    for i, edit cell in machine.cells(grid) { cell = 1.0 + F64(i % 1009) / 1009.0 }
  }

  runs = 20_000_000.ceil_div(rows * columns + 200)
  start = Clock.monotonic()
  for _ in 0..runs { machine.run(code) }
  micros = (Clock.monotonic() - start).float_seconds() * 1e6 / F64(runs)

  var sum: u64 = 0
  for cell in machine.cells(grids[0]) { sum = sum *% 31 +% cell.bits() }
  Console.print("{title}, {rows} x {columns}: {micros.to_fixed(2)} us (checksum {sum % 10_000})")
}

fn blend(grid: Grid, y: Sum, x: Sum) -> Value {
  sum = grid.at([y, x.shift(-1)]).plus(grid.at([y, x.shift(1)]))
  sum.plus(grid.at([y.shift(-1), x])).plus(grid.at([y.shift(1), x])).times(Value.constant(0.25))
}

fn main() {
  for (rows, columns) in [
    (2, 2),
    (12, 12),
    (16, 16),
    (24, 24),
    (40, 40),
    (300, 300),
    (500_000, 3),
    (3, 500_000),
    (2046, 2046),
  ] {
    (sea, next) = (Grid("sea", [rows + 2, columns + 2]), Grid("next", [rows + 2, columns + 2]))
    time(
      "stencil",
      [next, sea],
      rows,
      columns,
      (edit nest, y, x) => nest.assign(next, [y, x], blend(sea, y, x)),
    )
    time(
      "in place",
      [sea],
      rows,
      columns,
      (edit nest, y, x) => nest.assign(sea, [y, x], blend(sea, y, x)),
    )
  }

  for side in [4000, 4095] {
    (sea, turned) = (Grid("sea", [side + 1, side + 1]), Grid("turned", [side + 1, side + 1]))
    (totals, total) = (Grid("totals", [side + 1]), Grid("total", []))
    time(
      "transpose",
      [turned, sea],
      side,
      side,
      (edit nest, y, x) => nest.assign(turned, [y, x], sea.at([x, y])),
    )
    time(
      "mirror in place",
      [sea],
      side,
      side,
      (edit nest, y, x) => nest.assign(sea, [y, x], sea.at([x, y])),
    )
    time("running sums", [sea], side, side, (edit nest, y, x) => {
      nest.assign(sea, [y, x], sea.at([y, x.shift(-1)]).plus(sea.at([y, x])))
    })

    time("sums of rows", [totals, sea], side, side, (edit nest, y, x) => {
      nest.assign(totals, [y], totals.at([y]).plus(sea.at([y, x])))
    })

    time("one sum", [total, sea], side, side, (edit nest, y, x) => {
      nest.assign(total, [], total.at([]).plus(sea.at([y, x])))
    })
  }
}
