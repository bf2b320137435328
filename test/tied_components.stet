// Two components of a velocity tie for a peak, and the plan reaches the first as written last.

import loopnest { Cache, Grid, Machine, Nest, Plan, Value, as_written }

const v = Grid("v", [300, 400, 2])
const peak = Grid("peak", [])
const place = Grid("place", [3])

fn position(y: Int, x: Int, c: Int) -> Int { (y * 400 + x) * 2 + c }

fn is_right(code: [u8]) -> Bool {
  var machine = Machine([v, peak, place])
  for high in [position(250, 300, 0), position(5, 7, 1)] { machine.cells(v)[high] = 8.0 }
  machine.run(code)
  machine.cells(peak) == [8.0]
    and machine.cells(place) == [0.0, 250.0, 300.0]
    and machine.cells(v)[position(6, 8, 1)] == 1.0
}

fn main() -> u8 {
  var nest = Nest()
  c = nest.add_loop("c", 0, 2)
  y = nest.add_loop("y", 1, 300)
  x = nest.add_loop("x", 1, 400)
  near = v.at([y, x.shift(-1), c]).plus(v.at([y.shift(-1), x, c]))
  nest.assign(v, [y, x, c], v.at([y, x, c]).plus(near.times(Value.constant(0.25))))
  nest.keep_highest(peak, [], v.at([y, x, c]), place)

  plan = Plan(nest, Cache())
  is_swapped = plan.order == ["y", "x", "c"]
  if is_swapped and is_right(as_written(nest)) and is_right(plan.bytecode()) { 0 } else { 1 }
}
