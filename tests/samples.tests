// Helpers and nests that several tests use. Each nest has its loops in the order of its equation.

import loopnest { Cache, Grid, Nest, Plan, Problem, Value, as_written, each_touch }

// A test that calls this runs twice: with the nest as written, and as planned.
pub fn either_bytecode(nest: Nest) -> List<u8> {
  if each(true, false) { as_written(nest) } else { Plan(nest, Cache()).bytecode() }
}

pub fn refusal_of(call: fn() fails Problem) -> Text {
  call() catch problem { return "{problem}" }
  "accepted"
}

pub fn touches_of(code: [u8]) -> List<Text> {
  var seen = List<Text>()
  each_touch(code, touch => {
    seen.push("{if touch.is_write { "write" } else { "read" }} {touch.grid} {touch.cell}")
  })

  seen
}

// sea[y][x] = sea[y + dy][x + dx] / 2
pub fn sweep(size: Int, dy: Int, dx: Int) -> Nest {
  sea = Grid("sea", [size, size])
  var nest = Nest()
  x = nest.add_loop("x", 1, size - 1)
  y = nest.add_loop("y", 1, size - 1)
  nest.assign(sea, [y, x], sea.at([y.shift(dy), x.shift(dx)]).divided_by(Value.constant(2.0)))
  nest
}

// c[i][j] += a[i][k] * b[k][j]
pub fn matrix_product(size: Int) -> Nest {
  (a, b, c) = (Grid("a", [size, size]), Grid("b", [size, size]), Grid("c", [size, size]))
  var nest = Nest()
  i = nest.add_loop("i", 0, size)
  j = nest.add_loop("j", 0, size)
  k = nest.add_loop("k", 0, size)
  nest.assign(c, [i, j], a.at([i, k]).times(b.at([k, j])).plus(c.at([i, j])))
  nest
}

// turned[y][x] = sea[x][y]
pub fn transpose(size: Int) -> Nest {
  (sea, turned) = (Grid("sea", [size, size]), Grid("turned", [size, size]))
  var nest = Nest()
  x = nest.add_loop("x", 0, size)
  y = nest.add_loop("y", 0, size)
  nest.assign(turned, [y, x], sea.at([x, y]))
  nest
}
