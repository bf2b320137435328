import loopnest { Cache, Grid, Nest, Plan, Sum, Value }
import ./model { Cell, Sketch, random_sketch }
import ./samples { matrix_product, sweep }

test "loops are swapped into memory order where that's safe" {
  plan = Plan(sweep(1000, -1, each(-1, 0)), Cache())
  expect plan.order == ["y", "x"] and plan.rejected.is_empty()
  expect plan.score < plan.written_score
  expect Plan(matrix_product(500), Cache()).order == ["i", "k", "j"]
}

test "a swap that would read a cell too early is rejected" {
  plan = Plan(sweep(1000, 1, -1), Cache())
  expect plan.order == ["x", "y"] and plan.score == plan.written_score
  expect plan.rejected.map(each => each.order) == [["y", "x"]]
  expect plan.rejected[0].dependence.sink == "sea[y + 1][x - 1]"
}

test "of two orders that tie, the one whose outer loop was written first is chosen" {
  (a, b) = (Grid("a", [100, 100, 100]), Grid("b", [100, 100, 100]))
  var nest = Nest()
  x = nest.add_loop("x", 0, 100)
  z = nest.add_loop("z", 0, 100)
  y = nest.add_loop("y", 0, 100)
  nest.assign(b, [y, z, x], a.at([z, y, x]))
  plan = Plan(nest, Cache())
  expect plan.rejected.is_empty()
  expect plan.explanation().lines()[0]
    == "Chose the order z, y, x (stride score 2,269,971) over x, z, y (stride score 28,997,298)."
}

test "a sum of floats keeps its order" {
  (total, sea) = (Grid("total", []), Grid("sea", [100, 100]))
  var nest = Nest()
  x = nest.add_loop("x", 0, 100)
  y = nest.add_loop("y", 0, 100)
  nest.assign(total, [], total.at([]).plus(sea.at([y, x])))
  expect Plan(nest, Cache()).order == ["x", "y"]
}

test "a read counts once in the score, however its subscripts are spelled" {
  (a, b) = (Grid("a", [100, 200]), Grid("b", [100, 1000]))
  var nest = Nest()
  x = nest.add_loop("x", 0, 100)
  y = nest.add_loop("y", 0, 100)
  nest.assign(b, [x, y], a.at([y, x.plus(y)]).times(a.at([y, each(x.plus(y), y.plus(x))])))
  plan = Plan(nest, Cache())
  expect plan.order == ["x", "y"] and plan.score == 130_185
}

// Fills a grid whose subscripts are in the opposite order to its loops.
fn backward_fill(loops: Size) -> Nest {
  var nest = Nest(), subscripts = List<Sum>()
  for i in 0..loops { subscripts.insert(0, nest.add_loop("c{i}", 0, 2)) }
  nest.assign(Grid("field", List.filled(loops, 2)), subscripts, Value.constant(1.0))
  nest
}

test "even the outer loops of a deep nest are put in memory order" {
  expect Plan(backward_fill(8), Cache()).order.join(" ") == "c7 c6 c5 c4 c3 c2 c1 c0"
}

test "the limit on depth is the caller's to change" {
  expect Plan(backward_fill(9), Cache()) fails :too_many_loops(8)
  expect Plan(backward_fill(3), Cache(), max_loops: 2) fails :too_many_loops(2)
}

test "a cache's lines needn't be a power of two, or fill it exactly" {
  cache = Cache(1000, 24)
  expect cache.lines == 41 and cache.cells_per_line == 3

  var nest = Nest()
  x = nest.add_loop("x", 0, 100)
  y = nest.add_loop("y", 0, 10)
  nest.assign(Grid("a", [10, 100]), [y, x], Value.constant(1.0))
  plan = Plan(nest, cache)
  expect plan.order == ["y", "x"] and plan.score == 1062 and plan.written_score == 7299
}

test "a cache has to hold a line of whole cells" {
  (bytes, line_bytes) = each((32, 64), (64, 0), (64, 12), (-64, -8))
  expect Cache(bytes, line_bytes) fails :bad_cache(_, _)
}

// Two reads, or two writes, are the same if they touch the same cell in every iteration.
fn different_accesses(sketch: Sketch) -> List<Cell> {
  iterations = sketch.iterations()
  var by_cells = Map<(Int, List<Int>, Bool), Cell>()
  for statement in sketch.statements {
    for (cell, is_write) in statement.accesses() {
      positions = iterations.map(counters => sketch.position(cell, counters))
      by_cells[(cell.grid, positions, is_write)] = cell
    }
  }

  by_cells.values()
}

// The score as docs/reference.md defines it, found by taking each step in turn.
fn plain_score(sketch: Sketch, order: [Int], line: Int) -> Int {
  accesses = different_accesses(sketch)
  run = sketch.iterations().sorted_by(counters => order.map(i => counters[i]))
  var total = 0
  for n in 1..run.size {
    stepped = order.first_where(i => run[n][i] != run[n - 1][i]) else panic("iterations differ")
    var moved = copy run[n - 1]
    moved[stepped] += 1
    for cell in accesses {
      var jump = (sketch.position(cell, moved) - sketch.position(cell, run[n - 1])).abs()
      while jump >= 2 * line { (jump, total) = (jump / 2, total + 1) }
      total += min(jump, line)
    }
  }

  total
}

fn all_orders(loops: Int) -> List<List<Int>> {
  List
    .filled_by(loops.pow(loops), n => List.filled_by(loops, i => n / loops.pow(i) % loops))
    .filter(order => Set.of(order).size == loops)
}

test "the best of the safe orders is chosen, and exactly the better ones are rejected" {
  has_extras = each(false, true)
  var swaps = 0, rejections = 0
  for seed in 0..300 {
    sketch = random_sketch(u64(seed), 4, 3, has_extras)
    plan = Plan(sketch.build(), Cache(1 << 20, 16))
    conflicts = sketch.conflicts()
    var better = Set<List<Text>>(), is_known = false
    for order in all_orders(sketch.loops.size) {
      names = order.map(i => "c{i}")
      score = plain_score(sketch, order, 2)
      is_safe = conflicts.all(((a, b)) => order.map(i => a[i]) < order.map(i => b[i]))
      if names == plan.order {
        expect is_safe and score == plan.score
        is_known = true
      } else if score < plan.score {
        expect not is_safe
        better.add(names)
      }
    }

    expect is_known and Set.of(plan.rejected.map(each => each.order)) == better
    expect plan.rejected.size == better.size and plan.rejected.map(each => each.score).is_sorted()
    for rejected in plan.rejected {
      example = rejected.dependence.example else panic("a small nest is within the budget")
      order = rejected.order.map(name => name[1] - '0')
      expect order.map(i => example.later[i]) < order.map(i => example.earlier[i])
    }

    expect plan.score < plan.written_score or plan.order.is_sorted()
    swaps += Int(not plan.order.is_sorted())
    rejections += Int(not better.is_empty())
  }

  expect swaps > 50 and rejections > 50
}
