// Times nests on large grids, as written and as planned, and checks that the cells come out the
// same.

import loopnest { Cache, Grid, Machine, Nest, Plan, Sum, Value, as_written }

data Case { title: Text, nest: Nest, inputs: List<Grid>, output: Grid }

fn stencil(rows: Int, columns: Int) -> Case {
  (sea, next) = (Grid("sea", [rows, columns]), Grid("next", [rows, columns]))
  var nest = Nest()
  x = nest.add_loop("x", 1, columns - 1)
  y = nest.add_loop("y", 1, rows - 1)
  var sum = sea.at([y, x.shift(-1)]).plus(sea.at([y, x.shift(1)]))
  sum = sum.plus(sea.at([y.shift(-1), x])).plus(sea.at([y.shift(1), x]))
  nest.assign(next, [y, x], sum.times(Value.constant(0.25)))
  Case { title: "stencil {rows} x {columns}", nest, inputs: [sea], output: next }
}

fn smoothing(size: Int) -> Case {
  sea = Grid("sea", [size, size])
  var nest = Nest()
  x = nest.add_loop("x", 1, size - 1)
  y = nest.add_loop("y", 1, size - 1)
  var sum = sea.at([y, x.shift(-1)]).plus(sea.at([y, x.shift(1)]))
  sum = sum.plus(sea.at([y.shift(-1), x])).plus(sea.at([y.shift(1), x]))
  nest.assign(sea, [y, x], sum.times(Value.constant(0.25)))
  Case { title: "stencil in place {size} x {size}", nest, inputs: [], output: sea }
}

fn transpose(size: Int) -> Case {
  (sea, turned) = (Grid("sea", [size, size]), Grid("turned", [size, size]))
  var nest = Nest()
  x = nest.add_loop("x", 0, size)
  y = nest.add_loop("y", 0, size)
  nest.assign(turned, [y, x], sea.at([x, y]))
  Case { title: "transpose {size} x {size}", nest, inputs: [sea], output: turned }
}

fn layers(size: Int) -> Case {
  (sea, next) = (Grid("sea", [size, size, size]), Grid("next", [size, size, size]))
  var nest = Nest()
  x = nest.add_loop("x", 1, size)
  y = nest.add_loop("y", 1, size)
  z = nest.add_loop("z", 1, size)
  sum = sea.at([z, y, x.shift(-1)]).plus(sea.at([z, y.shift(-1), x]))
  nest.assign(next, [z, y, x], sum.plus(sea.at([z.shift(-1), y, x])))
  Case { title: "stencil {size} x {size} x {size}", nest, inputs: [sea], output: next }
}

fn product(size: Int) -> Case {
  (a, b, c) = (Grid("a", [size, size]), Grid("b", [size, size]), Grid("c", [size, size]))
  var nest = Nest()
  i = nest.add_loop("i", 0, size)
  j = nest.add_loop("j", 0, size)
  k = nest.add_loop("k", 0, size)
  nest.assign(c, [i, j], a.at([i, k]).times(b.at([k, j])).plus(c.at([i, j])))
  Case { title: "matrix product {size} x {size}", nest, inputs: [a, b], output: c }
}

// Returns how long the code took, and the cells that it wrote.
fn timed_run(case: Case, code: [u8]) -> (Duration, List<F64>) {
  var machine = Machine(case.inputs + [case.output])
  for grid in case.inputs + [case.output] {
    for i, edit cell in machine.cells(grid) { cell = F64(i % 1009) / 7.0 }
  }

  start = Clock.monotonic()
  machine.run(code)
  (Clock.monotonic() - start, copy machine.cells(case.output))
}

// The hardest kind of nest to plan: every direction is a dependence, and every swap is rejected.
fn deep_sum(loops: Int) -> Nest {
  var nest = Nest(), subscripts = List<Sum>()
  for i in 0..loops { subscripts.insert(0, nest.add_loop("c{i}", 0, 50)) }
  total = Grid("total", [])
  nest.assign(total, [], total.at([]).plus(Grid("field", List.filled(loops, 50)).at(subscripts)))
  nest
}

fn main() -> u8 {
  for case in [
    stencil(8000, 8000),
    stencil(8192, 8192),
    stencil(1000, 1000),
    smoothing(8000),
    layers(400),
    transpose(8000),
    product(1000),
  ] {
    start = Clock.monotonic()
    plan = Plan(case.nest, Cache())
    planning = Clock.monotonic() - start
    (before, expected) = timed_run(case, as_written(case.nest))
    (after, cells) = timed_run(case, plan.bytecode())
    Console.print(
      "{case.title}: {before.ms()} ms as written, {after.ms()} ms as planned, {planning.micros()} us to plan"
    )
    if cells != expected {
      Log.line("the planned nest gave different cells")
      return 1
    }
  }

  start = Clock.monotonic()
  deep = Plan(deep_sum(8), Cache())
  Console.print(
    "8 loops: {deep.rejected.size} orders rejected in {(Clock.monotonic() - start).ms()} ms"
  )
  0
}
