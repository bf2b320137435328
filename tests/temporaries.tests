import loopnest { Cache, Grid, Machine, Nest, Plan, Problem, Value, as_written, listing }
import ./samples { either_bytecode, touches_of }

const one = Value.constant(1.0)

// old = a[x]; a[x] = b[x]; b[x] = old + old
fn exchange(a: Grid, b: Grid) -> Nest {
  var nest = Nest()
  x = nest.add_loop("x", 0, 3)
  before = nest.add_temporary("old", a.at([x]))
  nest.assign(a, [x], b.at([x]))
  nest.assign(b, [x], before.plus(before))
  nest
}

test "a temporary keeps its value when its cell is overwritten" {
  (a, b) = (Grid("a", [3]), Grid("b", [3]))
  var machine = Machine([a, b])
  machine.cells(a).copy_from([1.0, 2.0, 3.0])
  machine.cells(b).copy_from([10.0, 20.0, 30.0])
  machine.run(either_bytecode(exchange(a, b)))
  expect machine.cells(a) == [10.0, 20.0, 30.0] and machine.cells(b) == [2.0, 4.0, 6.0]
}

test "a temporary is in the listing, and not in the trace" {
  code = either_bytecode(exchange(Grid("a", [3]), Grid("b", [3])))
  expect listing(code) == """
    grid a[3]
    grid b[3]
    counter x in 0..3
    loop x
      load a[x]
      store temporary old
      load b[x]
      store a[x]
      load temporary old
      add temporary old
      store b[x]
    end
    """
  expect touches_of(code).size == 12
  expect touches_of(code)[..4] == ["read a 0", "read b 0", "write a 0", "write b 0"]
}

// sea[y][x] = sea[y + 1][x - 1] + 1, with the read inline or in a temporary.
fn diagonal_sweep(has_temporary: Bool) -> Plan {
  sea = Grid("sea", [2000, 2000])
  var nest = Nest()
  x = nest.add_loop("x", 1, 2000)
  y = nest.add_loop("y", 0, 1999)
  var value = sea.at([y.shift(1), x.shift(-1)])
  if has_temporary { value = nest.add_temporary("t", value) }
  nest.assign(sea, [y, x], value.plus(one))
  Plan(nest, Cache())
}

test "a temporary's read has the dependence that it would have inline" {
  (plan, plain) = (diagonal_sweep(true), diagonal_sweep(false))
  expect plan.rejected is [only] and only.order == ["y", "x"] and only.score == 8_047_944
  expect plan.rejected == plain.rejected and plan.dependences == plain.dependences
  expect plan.explanation() == plain.explanation()
}

test "a temporary's read counts even if the temporary is never used" {
  sea = Grid("sea", [100, 100])
  var nest = Nest()
  x = nest.add_loop("x", 1, 100)
  y = nest.add_loop("y", 0, 99)
  nest.assign(sea, [y, x], one)
  expect nest.add_temporary("t", sea.at([y, x.shift(1)])) fails :outside_grid("sea[y][x + 1]", 100)

  before = Plan(nest, Cache())
  _ = nest.add_temporary("t", sea.at([y.shift(1), x.shift(-1)]))
  after = Plan(nest, Cache())
  expect before.order == ["y", "x"] and after.order == ["x", "y"]
  expect after.written_score == 2 * before.written_score
}

test "a name is given once, and before it's used" {
  (a, b) = (Grid("a", [2]), Grid("b", [2]))
  var nest = Nest(), other = Nest()
  x = nest.add_loop("x", 0, 2)
  _ = nest.add_temporary("q", one)
  r = other.add_temporary("r", one)
  before = as_written(nest)
  expect nest.add_temporary("q", a.at([x])) fails :duplicate_temporary("q")
  expect nest.assign(a, [x], b.at([x]).plus(r)) fails :unknown_temporary("r")
  expect nest.add_temporary("r", b.at([x]).plus(r)) fails :unknown_temporary("r")
  expect nest.add_loop("y", 0, 2) fails :loop_after_statement("y")
  expect as_written(nest) == before

  expect "{Problem.duplicate_temporary("q")}" == "the nest already has a temporary named q"
  expect "{Problem.unknown_temporary("r")}"
    == "no earlier statement of this nest gives the temporary r"
}

test "temporaries are known by name, apart from grids, counters and registers" {
  (a, name) = (Grid("a", [2]), each("a", "x", "r0", ""))
  var nest = Nest(), other = Nest(), machine = Machine([a])
  x = nest.add_loop("x", 0, 2)
  _ = nest.add_temporary(name, a.at([x]).plus(one))
  borrowed = other.add_temporary(name, Value.constant(9.0))
  nest.assign(a, [x], a.at([x]).plus(a.at([x])).negated().times(borrowed))
  machine.cells(a).copy_from([1.0, 2.0])
  machine.run(either_bytecode(nest))
  expect machine.cells(a) == [-4.0, -12.0]
}
