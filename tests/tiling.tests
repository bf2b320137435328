import loopnest { Cache, Grid, Machine, Nest, Plan, Sum, as_written, each_touch }
import lru { Lru }
import random
import ./model { Sketch, random_sketch }
import ./samples { matrix_product, sweep, transpose }

// Caches that are small enough to cut up the small nests that the model can run.
fn tiny_cache(seed: Int) -> Cache {
  line_bytes = 8 << (seed % 2)
  Cache(line_bytes * (8 + seed % 37), line_bytes)
}

// Returns the counters' values in each iteration of the bytecode, in the order that they run.
fn iterations_run(sketch: Sketch, code: [u8]) -> List<List<Int>> {
  var writes = List<List<Int>>()
  assigned = sketch.statements.filter_map(statement => {
    if statement.target is :cell(place) { "g{place.grid}" } else { none }
  })

  each_touch(code, touch => if touch.is_write and assigned.has(touch.grid) {
    writes.push(List.filled_by(touch.counts.size, i => sketch.loops[i].from + touch.counts[i]))
  })

  writes.chunks(assigned.size).map(iteration => copy iteration[0])
}

test "a planned nest runs each iteration once, keeps conflicts in order, and gives the same bits" {
  set_time_limit(120s)
  has_extras = each(false, true)
  var ragged = 0
  for seed in 0..6000 {
    sketch = random_sketch(u64(seed), 3, 11, has_extras)
    plan = Plan(sketch.build(), tiny_cache(seed))

    // Few random nests can be tiled, so all of those are run, and a sample of the rest.
    if plan.tile is none and seed % 30 != 0 { continue }

    run = iterations_run(sketch, plan.bytecode())
    expect run.sorted() == sketch.iterations()

    times = Map.of_pairs(List.filled_by(run.size, i => (copy run[i], i)))
    expect sketch.conflicts().all(((earlier, later)) => times[earlier] < times[later])
    expect sketch.run_on_machine(plan.bytecode()) == sketch.run_plainly()
    if plan.tile is some(tile) { ragged += Int(tile.any(side => run.size % side != 0)) }
  }

  expect ragged >= 30
}

test "every cell is reached, whatever is left over at the edges" {
  size = each(20..53)
  (sea, turned) = (Grid("sea", [size, size]), Grid("turned", [size, size]))
  var machine = Machine([sea, turned])
  for i, edit cell in machine.cells(sea) { cell = F64(i + 1) }

  plan = Plan(transpose(size), Cache(1024, 64))
  machine.run(plan.bytecode())
  expect plan.tile is not none
  expect machine.cells(turned)
    == List.filled_by(size * size, i => F64(i % size * size + i / size + 1))
}

test "no tile touches more lines than the cache has" {
  var tiled = 0
  for seed in 0..5000 {
    cache = tiny_cache(seed)
    plan = Plan(random_sketch(u64(seed), 3, 12).build(), cache)
    tile = plan.tile else continue
    tiled += 1

    var lines_by_tile = Map<List<Int>, Set<(Text, Int)>>()
    each_touch(plan.bytecode(), touch => {
      corner = List.filled_by(tile.size, i => touch.counts[plan.order[i][1] - '0'] / tile[i])
      lines_by_tile.get_or_insert(corner, Set())
        .add((touch.grid, touch.cell / cache.cells_per_line))
    })

    expect lines_by_tile.all((_, lines) => lines.size <= cache.lines)
  }

  expect tiled >= 100
}

fn misses(code: [u8], cache: Cache) -> Int {
  var held = Lru<(Text, Int), Bool>.new(cache.lines, cache.lines), count = 0
  each_touch(code, touch => {
    line = (Text(touch.grid), touch.cell / cache.cells_per_line)
    if held.get(line) is none {
      count += 1
      _ = held.put(line, true, 1)
    }
  })

  count
}

test "plans miss a simulated cache far less often" {
  cache = Cache(4096, 64)
  nest = each(sweep(120, -1, 0), transpose(120), matrix_product(64))
  expect misses(Plan(nest, cache).bytecode(), cache) * 3 < misses(as_written(nest), cache)
}

test "a nest that gains nothing from tiles isn't cut" {
  expect Plan(sweep(1000, 0, -1), Cache()).tile is none
  expect Plan(transpose(20), Cache()).tile is none
  expect Plan(transpose(1000), Cache(64, 64)).tile is none
}

test "a window whose rows stay in the cache as it slides isn't cut" {
  a = Grid("a", [216, 2000])
  var nest = Nest()
  y = nest.add_loop("y", 0, 200)
  row = y.plus(nest.add_loop("j", 0, 16))
  x = nest.add_loop("x", 0, 2000)
  nest.assign(a, [row, x], a.at([row, x]).plus(a.at([row.shift(1), x])))
  plan = Plan(nest, Cache())
  expect plan.order == ["y", "j", "x"] and plan.tile is none and plan.rejected_tile is none
}

// Makes up a window of rows that slides up or down a grid. It has from 60% to 200% of so many
// cells.
fn random_window(seed: u64, cells: Int) -> Nest {
  var rng = random.new(seed), nest = Nest()
  height = rng.between(3, 12)
  width = cells * rng.between(60, 200) / 100 / (height + 1)
  extents = [100, width + 16 * rng.below(2)]
  (a, b) = (Grid("a", extents), Grid("b", extents))
  y = nest.add_loop("y", 0, 24)
  j = nest.add_loop("j", 0, height)
  x = nest.add_loop("x", 0, width)
  row = [
    y.plus(j),
    y.times(2).plus(j),
    y.minus(j).shift(12),
    Sum.fixed(40).minus(y).minus(j),
  ][rng.below(4)]
  (target, at) = [(a, row), (a, y), (b, row), (b, y), (b, j)][rng.below(5)]
  nest.assign(target, [at, x], target.at([at, x]).plus(a.at([row.shift(rng.below(3)), x])))
  nest
}

test "tiles never add to a sliding window's misses, and are kept where they save some" {
  set_time_limit(120s)
  cache = Cache(16 * 1024)
  var saved = 0
  for seed in 0..400 {
    nest = random_window(u64(seed), cache.lines * cache.cells_per_line)
    plan = Plan(nest, cache)
    if plan.order != ["y", "j", "x"] or plan.tile is none { continue }

    (cut, uncut) = (misses(plan.bytecode(), cache), misses(as_written(nest), cache))
    expect cut <= uncut
    saved += Int(10 * cut <= 9 * uncut)
  }

  expect saved >= 89
}

test "tiles that would break a dependence are rejected" {
  plan = Plan(sweep(5000, 1, -1), Cache())
  expect plan.tile is none
  expect plan.rejected_tile?.dependence.sink == "sea[y + 1][x - 1]"
}

// Whether the tiles, which start at the first iteration, run the later one before the earlier.
fn reverses(sketch: Sketch, plan: Plan, tile: [Size], earlier: [Int], later: [Int]) -> Bool {
  order = plan.order.map(name => Int(name[1] - '0'))
  time_of(later, sketch, order, tile) < time_of(earlier, sketch, order, tile)
}

// An iteration's tile, and then its place in the tile.
fn time_of(counters: [Int], sketch: Sketch, order: [Int], tile: [Size]) -> List<Int> {
  counts = order.map(i => counters[i] - sketch.loops[i].from)
  List.filled_by(order.size, i => counts[i] / tile[i]) + counts
}

test "tiles are only said to reverse two iterations if they really do" {
  set_time_limit(120s)
  var blamed = 0, harmless = 0
  for seed in 0..3000 {
    sketch = random_sketch(u64(seed), 3, 12)
    plan = Plan(sketch.build(), tiny_cache(seed))
    rejected = plan.rejected_tile else continue
    conflicts = sketch.conflicts()
    is_real =
      conflicts.any(((earlier, later)) => reverses(sketch, plan, rejected.tile, earlier, later))
    is_blamed = plan.explanation().contains("could reverse them")
    expect is_real or not is_blamed
    expect is_blamed == (rejected.reversed is not none)
    if rejected.reversed is some(pair) {
      expect conflicts.has((pair.earlier, pair.later))
      expect reverses(sketch, plan, rejected.tile, pair.earlier, pair.later)
    }

    blamed += Int(is_blamed)
    harmless += Int(not is_real)
  }

  expect blamed >= 100 and harmless >= 10
}

test "a time loop stays outside the tiles of its sweep" {
  (sea, turned) = (Grid("sea", [2000, 2000]), Grid("turned", [2000, 2000]))
  var nest = Nest()
  _ = nest.add_loop("t", 0, 10)
  x = nest.add_loop("x", 1, 1999)
  y = nest.add_loop("y", 1, 1999)
  nest.assign(sea, [y, x], sea.at([y.shift(1), x])
    .plus(sea.at([y, x.shift(1)]))
    .plus(turned.at([x, y])))
  plan = Plan(nest, Cache(32 * 1024))
  expect plan.order == ["t", "y", "x"]
  expect plan.tile is some([1, rows, columns]) and 1 < rows < 1998 and 1 < columns < 1998
  expect plan.rejected_tile is some(rejected) and rejected.tile[0] > 1
}
