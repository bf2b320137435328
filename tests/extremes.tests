// The largest numbers that a nest accepts mustn't overflow anywhere in the pass.

import loopnest { Cache, Grid, Machine, Nest, Plan, Sum, Value, listing }
import ./model { random_sketch }
import ./samples { sweep }

fn planned_order(nest: Nest, cache: Cache) -> List<Text> {
  plan = Plan(nest, cache)
  _ = plan.explanation()
  _ = listing(plan.bytecode())
  plan.order
}

fn any_cache() -> Cache {
  each(Cache(8, 8), Cache(), Cache(1 << 56, 8), Cache(1 << 56, 1 << 56))
}

test "2^56 iterations over 2^56 cells can be planned" {
  side = 1 << 28
  (sea, turned) = (Grid("sea", [side, side]), Grid("turned", [side, side]))
  var nest = Nest()
  x = nest.add_loop("x", 0, side)
  y = nest.add_loop("y", 0, side)
  nest.assign(turned, [y, x], sea.at([x, y]).plus(sea.at([y, x])))
  expect planned_order(nest, any_cache()) == ["y", "x"]
}

test "two iterations that tiles reverse are found among 2^56" {
  rejected = Plan(sweep(1 << 28, 1, -1), each(Cache(), Cache(1 << 30))).rejected_tile
  expect rejected?.reversed is not none
}

test "factors near the size of the largest grid still give a dependence" {
  sea = Grid("sea", [1 << 56])
  var nest = Nest()
  x = nest.add_loop("x", 0, 4)
  y = nest.add_loop("y", 0, 1 << 53)
  mirrored = Sum.fixed((1 << 56) - 1).minus(x.times((1 << 53) + 1)).minus(y.times(3))
  nest.assign(sea, [x.times(1 << 52).plus(y.times(5))], sea.at([mirrored]))
  expect planned_order(nest, any_cache()) == ["x", "y"]
  expect not Plan(nest, Cache()).dependences.is_empty()
}

test "a step's cost may be more than an Int holds" {
  (sea, total) = (Grid("sea", [2, 1 << 53]), Grid("total", [2]))
  var nest = Nest(), sum = Value.constant(0.0)
  x = nest.add_loop("x", 0, 2)
  for i in 0..1100 { sum = sum.plus(sea.at([x, Sum.fixed(i)])) }
  nest.assign(total, [x], sum)
  expect Plan(nest, Cache(1 << 56, 1 << 56)).score == 1100 * (i128(1) << 53) + 1
}

// Adds up neighbors along the rows of a grid of 2^56 cells, in nearly 2^56 iterations.
fn largest_stencil(width: Int, reads: Int, rows_first: Bool) -> Nest {
  (rows, columns) = ((1 << 56) / width, width - 3000)
  var nest = Nest(), sum = Value.constant(0.0)
  outer = nest.add_loop("outer", 0, if rows_first { rows } else { columns })
  inner = nest.add_loop("inner", 0, if rows_first { columns } else { rows })
  (y, x) = if rows_first { (outer, inner) } else { (inner, outer) }
  for i in 0..reads {
    sum = sum.plus(Grid("sea", [rows, width]).at([y, x.shift(i)]))
  }

  nest.assign(Grid("total", []), [], sum)
  nest
}

test "the largest grids, caches and formulas can be planned together, and each read is scored" {
  (width, rows_first, cache) = (1 << each(12, 28, 55), each(true, false), any_cache())
  one = Plan(largest_stencil(width, 1, rows_first), cache)
  many = Plan(largest_stencil(width, 1500, rows_first), cache)
  expect many.score == 1500 * one.score and many.order == one.order
  expect many.rejected.map(each => each.score) == one.rejected.map(each => 1500 * each.score)
  _ = many.explanation()
  _ = listing(many.bytecode())
}

test "counters may be at either end of an Int" {
  sea = Grid("sea", [4, 4])
  var nest = Nest()
  x = nest.add_loop("x", Int.max_value() - 3, Int.max_value())
  y = nest.add_loop("y", Int.min_value() + 2, Int.min_value() + 5)
  (row, column) = (y.shift(Int.max_value() - 1), x.shift(4 - Int.max_value()))
  nest.assign(sea, [row, column], sea.at([row.shift(1), column.shift(-1)]))
  expect planned_order(nest, any_cache()) == ["x", "y"]
}

test "a nest with an empty loop is planned, and does nothing" {
  sea = Grid("sea", [2])
  var nest = Nest(), machine = Machine([sea])
  x = nest.add_loop("x", 0, 1 << 56)
  _ = nest.add_loop("y", 5, 5)
  nest.assign(sea, [x], Value.constant(1.0))
  machine.run(Plan(nest, any_cache()).bytecode())
  expect machine.cells(sea) == [0.0, 0.0]
}

test "a formula may have thousands of terms" {
  (sea, total) = (Grid("sea", [2000]), Grid("total", []))
  var sum = Value.constant(0.0), nest = Nest(), machine = Machine([sea, total])
  for i in 0..2000 {
    sum = sum.plus(sea.at([Sum.fixed(i)]).times(Value.constant(F64(i))))
  }

  nest.assign(total, [], sum)
  machine.cells(sea).fill(1.0)
  machine.run(Plan(nest, Cache()).bytecode())
  expect machine.cells(total) == [1_999_000.0]
}

test "a large nest's bytecode has its plain loops in the plan's order" (seed: u64) {
  plan = Plan(random_sketch(seed, 5, 1500).build(), Cache(4096))
  lines = listing(plan.bytecode())
  loops = lines.lines().filter_map(line => line.trim().strip_prefix("loop "))
  expect loops.filter(name => not name.contains("tiles")).join(" ") == plan.order.join(" ")
}
