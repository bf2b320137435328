// Times the smoothing of a velocity, whose plan ends in a short loop over its components.

import loopnest { Cache, Grid, Machine, Nest, Plan, Value, as_written }
import /test/support/checks { best_times }

fn smoothing(v: Grid) -> Nest {
  var nest = Nest()
  c = nest.add_loop("c", 0, v.extents[2])
  y = nest.add_loop("y", 1, v.extents[0])
  x = nest.add_loop("x", 1, v.extents[1])
  sum = v.at([y, x.shift(-1), c]).plus(v.at([y.shift(-1), x, c]))
  nest.assign(v, [y, x, c], sum.times(Value.constant(0.5)))
  nest
}

fn main() {
  for components in [2, 3, 8] {
    v = Grid("v", [2160, 4320, components])
    var machine = Machine([v])
    for i, edit cell in machine.cells(v) { cell = 1.0 + F64(i % 1009) / 1009.0 }

    codes = [as_written(smoothing(v)), Plan(smoothing(v), Cache()).bytecode()]
    best = best_times(edit machine, codes, 5)
    Console.print(
      "{components} components: {best[0].ms()} ms as written, {best[1].ms()} ms as planned"
    )
  }
}
