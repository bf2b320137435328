import loopnest { Cache, Direction, Grid, Nest, Plan, Problem, Sum }
import ./model { random_sketch }

// Lists the dependences of `sea[target] = sea[source]`, in loops over x and then y.
fn dependences_of(
  target: fn(Sum, Sum) -> List<Sum> fails Problem,
  source: fn(Sum, Sum) -> List<Sum> fails Problem,
) -> List<Text> {
  sea = Grid("sea", [100_000_000, 100_000_000])
  var nest = Nest()
  x = nest.add_loop("x", 10, 10_000)
  y = nest.add_loop("y", 10, 10_000)
  nest.assign(sea, target(x, y), sea.at(source(x, y)))
  Plan(nest, Cache()).dependences.map(each => {
    doubt = if each.example is none { "?" } else { "" }
    "{each.hazard.name} {each.directions.map(direction => direction.symbol).join("")}{doubt}"
  })
}

test "a shifted read has one dependence" {
  expect dependences_of((x, y) => [y, x], (x, y) => [y.shift(1), x.shift(-1)])
    == ["read_after_write <>"]
  expect dependences_of((x, y) => [y, x], (x, y) => [y.shift(3), x]) == ["write_after_read =<"]
}

test "accesses in one iteration, to odd and even cells, or too far apart have none" {
  expect dependences_of((x, y) => [y, x], (x, y) => [y, x]).is_empty()
  expect dependences_of((x, y) => [y, x.times(2)], (x, y) => [y, x.times(4).shift(1)]).is_empty()
  expect dependences_of((x, y) => [y, x], (x, y) => [y, x.shift(9_990)]).is_empty()
  expect dependences_of((x, y) => [y, x], (x, y) => [y, x.shift(9_989)]) == ["write_after_read <="]
}

test "a grid that's flattened by hand is understood" {
  row = Sum.fixed(0)
  expect dependences_of(
    (x, y) => [row, y.times(10_000).plus(x)],
    (x, y) => [row, y.times(10_000).plus(x).shift(-10_000)],
  ) == ["read_after_write =<"]
}

test "writes along a diagonal collide" {
  expect dependences_of((x, y) => [Sum.fixed(0), x.plus(y)], (x, y) => [y, x])
    == ["write_after_write <>"]
}

fn directions_between(earlier: [Int], later: [Int]) -> List<Direction> {
  List.filled_by(earlier.size, i => {
    if earlier[i] < later[i] {
      Direction.up
    } else if earlier[i] == later[i] {
      :same
    } else {
      :down
    }
  })
}

test "in small nests, the directions are exactly those of the real conflicts" {
  has_extras = each(false, true)
  for seed in 0..400 {
    sketch = random_sketch(u64(seed), 3, 4, has_extras)
    conflicts = sketch.conflicts()
    found = Plan(sketch.build(), Cache()).dependences
    expect Set.of(found.map(each => each.directions))
      == Set.of(conflicts.map(((earlier, later)) => directions_between(earlier, later)))

    for dependence in found {
      example = dependence.example else panic("a small nest is within the budget")
      expect conflicts.has((example.earlier, example.later))
      expect directions_between(example.earlier, example.later) == dependence.directions
    }
  }
}

test "a transposed read conflicts only across the diagonal" {
  expect dependences_of((x, y) => [y, x], (x, y) => [x, y])
    == ["write_after_read <>", "read_after_write <>"]
}

test "in large nests, almost every dependence comes with an example" {
  var total = 0, doubtful = 0
  for seed in 0..300 {
    found = Plan(random_sketch(u64(seed), 3, 10_000).build(), Cache()).dependences
    total += found.size
    doubtful += found.count(each => each.example is none)
  }

  // The rest have several coupled subscripts, and use up the solver's budget.
  expect total > 1000 and doubtful * 20 < total
}
