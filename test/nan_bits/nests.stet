// Lets check.c run nests on floats whose bits it chooses, and see the bits that they end with.

import loopnest { Cache, Grid, Machine, Nest, Plan, Sum, Value, as_written }

// Keeps the highest of the values from `from` on in cells[0], and the lowest in cells[1].
export fn peaks(values: [F64], from: Int, edit cells: [F64]) {
  keep(values, from, edit cells) catch problem { panic("{problem}") }
}

fn keep(values: [F64], from: Int, edit cells: [F64]) {
  (a, s) = (Grid("a", [values.size]), Grid("s", [2]))
  var nest = Nest(), machine = Machine([a, s])
  x = nest.add_loop("x", from, values.size)
  nest.keep_highest(s, [Sum.fixed(0)], a.at([x]))
  nest.keep_lowest(s, [Sum.fixed(1)], a.at([x]))
  machine.cells(a).copy_from(values)
  machine.cells(s).copy_from(cells)
  machine.run(Plan(nest, Cache()).bytecode())
  cells.copy_from(machine.cells(s))
}

pub type Formula =
  | plus
  | minus
  | times
  | divided_by
  | min
  | max
  | negated
  | abs
  | sqrt
  | sum_in_temporary
  | plain_copy
  | copy_in_temporary

pub type Way = written | planned | tiled

// For x and then y, a[y][x] gets a formula of a[y - first_up][x] and a[y - second_up][x - 1]. If it
// `is_turned`, the second is b[x][y] instead, where b starts with the same list of cells as a.
pub data Sweep { rows: Int, columns: Int, first_up: Int, second_up: Int, is_turned: Bool }

export fn sweep(shape: Sweep, formula: Formula, way: Way, edit cells: [F64]) {
  run_sweep(shape, formula, way, edit cells) catch problem { panic("{problem}") }
}

fn run_sweep(shape: Sweep, formula: Formula, way: Way, edit cells: [F64]) {
  (a, b) = (Grid("a", [shape.rows, shape.columns]), Grid("b", [shape.columns, shape.rows]))
  var nest = Nest(), machine = Machine([a, b])
  x = nest.add_loop("x", 1, shape.columns)
  y = nest.add_loop("y", 1, shape.rows)
  second = if shape.is_turned {
    b.at([x, y])
  } else {
    a.at([y.shift(-shape.second_up), x.shift(-1)])
  }

  value = value_of(formula, a.at([y.shift(-shape.first_up), x]), second, edit nest)
  nest.assign(a, [y, x], value)
  for grid in [a, b] { machine.cells(grid).copy_from(cells) }
  machine.run(match way {
    :written => as_written(nest)
    :planned => Plan(nest, Cache()).bytecode()
    :tiled => Plan(nest, Cache(4096)).bytecode()
  })

  cells.copy_from(machine.cells(a))
}

fn value_of(formula: Formula, first: Value, second: Value, edit nest: Nest) -> Value {
  match formula {
    :plus => first.plus(second)
    :minus => first.minus(second)
    :times => first.times(second)
    :divided_by => first.divided_by(second)
    :min => first.min(second)
    :max => first.max(second)
    :negated => second.negated()
    :abs => second.abs()
    :sqrt => second.sqrt()
    :sum_in_temporary => nest.add_temporary("sum", first.plus(second))
    :plain_copy => second
    :copy_in_temporary => {
      kept = nest.add_temporary("kept", second)
      _ = nest.add_temporary("unused", first.plus(kept))
      kept
    }
  }
}
