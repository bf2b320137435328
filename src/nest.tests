const one = Value.constant(1.0)

test "an address counts cells from the loops' first trip" {
  depth = Grid("depth", [10, 20])
  var nest = Nest()
  x = nest.add_loop("x", 1, 19)
  y = nest.add_loop("y", -2, 3)
  nest.assign(depth, [y.times(2).shift(4), x.shift(1)], one)
  expect nest.address(nest.accesses[0]).cell == Linear { start: 2, steps: [1, 40] }
}

test "a subscript may reach either edge of its grid, and no further" {
  depth = Grid("depth", [10])
  var nest = Nest()
  x = nest.add_loop("x", 0, 10)
  nest.assign(depth, [x], depth.at([Sum.fixed(9).minus(x)]))
  expect nest.assign(depth, [x.shift(1)], one) fails :outside_grid("depth[x + 1]", 10)
  expect nest.assign(depth, [x], depth.at([x.shift(-1)])) fails :outside_grid("depth[x - 1]", -1)
  expect nest.assign(depth, [x.times(1 << 62)], one) fails :subscript_overflow
}

test "a subscript can't spill into the next row" {
  var nest = Nest()
  x = nest.add_loop("x", 0, 5)
  expect nest.assign(Grid("depth", [9, 4]), [Sum.fixed(0), x], one) fails :outside_grid(
    "depth[0][x]",
    4,
  )
}

test "a refused statement leaves the nest as it was" {
  var nest = Nest()
  x = nest.add_loop("x", 0, 5)
  nest.assign(Grid("depth", [5]), [x], one)
  before = nest
  speed = Grid("speed", [5]).at([x])
  expect nest.assign(Grid("depth", [6]), [x], speed) fails :grid_mismatch("depth")
  expect nest.assign(Grid("depth", [5]), [x, x], speed) fails :wrong_rank("depth[x][x]")
  expect nest.assign(Grid("depth", [5]), [Sum.of_counter("y")], speed) fails :unknown_counter("y")
  expect nest == before
}

test "loops have distinct counters, and come before statements" {
  var nest = Nest()
  _ = nest.add_loop("x", 0, 1 << 30)
  expect nest.add_loop("x", 0, 5) fails :duplicate_counter("x")
  expect nest.add_loop("y", 0, 1 << 30) fails :too_many_iterations
  expect nest.add_loop("y", Int.min_value(), Int.max_value()) fails :too_many_iterations
  nest.assign(Grid("total", []), [], one)
  expect nest.add_loop("y", 0, 5) fails :loop_after_statement("y")
}

test "a subscript that never runs can't leave its grid" {
  var nest = Nest()
  x = nest.add_loop("x", 1, 0)
  expect nest.assign(Grid("depth", [0, 9]), [x.times(1 << 62), x], one) succeeds
}

test "the factor of a loop with one trip can be any size" {
  var nest = Nest()
  x = nest.add_loop("x", 0, 1)
  expect nest.assign(Grid("depth", [9, 9]), [x.times(1 << 62), x], one) succeeds
}
