import loopnest {
  Cache, Grid, Machine, Nest, Plan, Problem, Sum, Value, as_written, each_touch, listing,
}
import ./model { Sketch, random_sketch }
import ./samples { either_bytecode, touches_of }
import /test/support/heights { height_sweep, in_formula, in_temporary }

const one = Value.constant(1.0)

fn at(subscript: Int) -> List<Sum> { [Sum.fixed(subscript)] }

fn pair(name: Str) -> Grid { Grid(name, [2]) }

// Keeps the highest h[y][x] in s[0] with the place hi, and the lowest in s[1] with the place lo.
fn both_extremes(h: Grid, from: Int = 0) -> Nest {
  var nest = Nest()
  x = nest.add_loop("x", from, h.extents[1])
  y = nest.add_loop("y", 0, h.extents[0])
  nest.keep_highest(pair("s"), at(0), h.at([y, x]), place: pair("hi"))
  nest.keep_lowest(pair("s"), at(1), h.at([y, x]), place: pair("lo"))
  nest
}

fn machine_for(h: Grid) -> Machine { Machine([pair("lo"), h, pair("hi"), pair("s")]) }

fn findings(machine: Machine) -> Text {
  ["s", "hi", "lo"].map(name => "{name} {machine.cells(pair(name))}").join(", ")
}

fn small_findings(s: [F64], hi: [F64], from: Int = 0) -> Text {
  h = Grid("h", [2, 3])
  var machine = machine_for(h)
  machine.cells(h).copy_from([1.0, -7.0, 3.0, 4.0, -2.0, 5.0])
  machine.cells(pair("s")).copy_from(s)
  machine.cells(pair("hi")).copy_from(hi)
  machine.run(either_bytecode(both_extremes(h, from)))
  findings(machine)
}

test "a place gets the counters of its peak, in the order that the loops were added" {
  expect small_findings([0.0, 0.0], [0.0, 0.0]) == "s [5, -7], hi [2, 1], lo [1, 0]"
}

test "a place is left alone if its peak is only equalled, or there are no iterations" {
  expect small_findings([5.0, -1.0], [8.0, 8.0]) == "s [5, -7], hi [8, 8], lo [1, 0]"
  expect small_findings([5.0, -1.0], [8.0, 8.0], from: 3) == "s [5, -1], hi [8, 8], lo [0, 0]"
}

test "a tie goes to the first iteration as written, and stays until a later run beats it" {
  width = each(3, 200)
  h = Grid("h", [3, width])
  expect Plan(both_extremes(h), Cache()).order == ["y", "x"]

  code = either_bytecode(both_extremes(h))
  var machine = machine_for(h)
  for cell in [2, 2 * width + 1] { machine.cells(h)[cell] = 4.0 }
  for cell in [1, width] { machine.cells(h)[cell] = -4.0 }
  machine.run(code)
  expect findings(machine) == "s [4, -4], hi [1, 2], lo [0, 1]"

  machine.cells(h)[0] = 4.0
  machine.cells(h)[2 * width + 2] = -5.0
  machine.run(code)
  expect findings(machine) == "s [4, -5], hi [1, 2], lo [2, 2]"
}

test "a place has a counter's own value, and its peak may be of a temporary" {
  (a, peak, place) = (Grid("a", [5]), Grid("peak", []), Grid("at", [1]))
  var nest = Nest(), machine = Machine([a, peak, place])
  x = nest.add_loop("x", -2, 3)
  t = nest.add_temporary("t", a.at([x.shift(2)]).abs())
  nest.keep_highest(peak, [], t, place)
  machine.cells(a).copy_from([2.0, -9.0, 4.0, 8.0, 1.0])
  machine.run(either_bytecode(nest))
  expect machine.cells(peak) == [9.0] and machine.cells(place) == [-1.0]
}

// Returns the bits of the highest of some values, and its place, which starts as 8. It's also
// worked out as the lowest of their negations.
fn highest_of(values: [F64], held: F64, from: Int = 0) -> (u64, F64) {
  (a, peak, place) = (Grid("a", [values.size]), Grid("peak", []), Grid("at", [1]))
  var nest = Nest(), machine = Machine([a, peak, place])
  x = nest.add_loop("x", from, from + values.size)
  (sign, value) = (each(1.0, -1.0), a.at([x.shift(-from)]))
  if sign > 0.0 {
    nest.keep_highest(peak, [], value, place)
  } else {
    nest.keep_lowest(peak, [], value, place)
  }

  machine.cells(a).copy_from(values.map(number => sign * number))
  machine.cells(peak)[0] = sign * held
  machine.cells(place)[0] = 8.0
  machine.run(either_bytecode(nest))
  ((sign * machine.cells(peak)[0]).bits(), machine.cells(place)[0])
}

// A short list is run one value at a time, and a long one in vectors.
fn once_or_repeated(values: [F64]) -> List<F64> {
  List.filled_by(each(1, 100) * values.size, i => values[i % values.size])
}

test "+0 beats -0" {
  expect highest_of(once_or_repeated([-0.0, 0.0, -1.0]), each(-5.0, -0.0)) == (0, 1.0)
}

test "a NaN beats every number" {
  values = once_or_repeated([1.0, F64.nan(), each(7.0, F64.infinity())])
  expect highest_of(values, each(0.0, F64.infinity())) == (0x7ff8_0000_0000_0000, 1.0)
}

test "nothing beats a NaN" {
  values = once_or_repeated([1.0, F64.nan(), 7.0])
  expect highest_of(values, F64.nan()) == (0x7ff8_0000_0000_0000, 8.0)
}

test "no value beats itself" {
  value = each(-F64.infinity(), -0.0, 0.0, F64.infinity())
  expect highest_of(once_or_repeated([value]), value) == (value.bits(), 8.0)
}

test "a counter that no float holds is given as the nearest one" {
  (from, nearest) = each(
    ((1 << 53) + 1, 9_007_199_254_740_994.0),
    ((1 << 60) + 128, F64((1 << 60) + 256)),
    (Int.max_value() - 2, 2.0.powi(63)),
    (Int.min_value() + 1, -(2.0.powi(63))),
  )

  expect highest_of([1.0, 2.0], 0.0, from).1 == nearest
}

test "a place leaves a sweep with the plan that it had without it" {
  nest = height_sweep(in_temporary, Grid("peak", []), pair("at"))
  plan = Plan(nest, Cache())
  expect plan.order == ["y", "x"] and plan.score == 56_116_530
  expect plan.dependences.is_empty() and plan.rejected.is_empty() and plan.rejected_tile is none

  cache = each(Cache(), Cache(4096))
  expect Plan(nest, cache).explanation() == Plan(height_sweep(in_formula), cache).explanation()
}

test "a place is in the listing, with its counters' own values" {
  text = listing(either_bytecode(both_extremes(Grid("h", [2, 3]), from: 1)))
  expect text.lines().filter_map(line => line.trim().strip_prefix("store "))
    == ["highest s[0], place hi = [x + 1, y]", "lowest s[1], place lo = [x + 1, y]"]
}

test "the trace ends with one read and one write of each cell of each place" {
  code = either_bytecode(both_extremes(Grid("h", [2, 3])))
  cells = ["s 0", "s 1", "hi 0", "hi 1", "lo 0", "lo 1"]
  expect touches_of(code)[12..] == cells.flat_map(cell => ["read {cell}", "write {cell}"])
  each_touch(code, touch => if touch.grid != "h" { expect touch.counts == [3, 2] })
  expect touches_of(as_written(both_extremes(Grid("h", [2, 3]), from: 3))).is_empty()
}

test "a place that clashes with an earlier statement is refused, and so is the reverse" {
  (s, a, u) = (Grid("s", [3]), pair("a"), pair("u"))
  (b, p, r) = (Grid("b", [1]), Grid("p", [1]), Grid("r", [1]))
  var nest = Nest()
  x = nest.add_loop("x", 0, each(2, 0))
  value = a.at([x])
  nest.assign(a, [x], b.at(at(0)))
  nest.keep_highest(s, at(0), value, p)
  nest.keep_highest(s, at(1), value)
  (before, code) = (nest, as_written(nest))
  expect nest.keep_highest(s, at(2), value, u) fails :wrong_place_shape("u", 1)
  expect nest.keep_highest(s, at(2), value, b) fails :place_grid_used("b")
  expect nest.keep_highest(s, at(2), value, p) fails :place_grid_used("p")
  expect nest.keep_highest(r, at(0), value, r) fails :place_grid_used("r")
  expect nest.keep_highest(s, at(0), value) fails :peak_cell_shared("s[0]")
  expect nest.keep_highest(s, at(1), value, r) fails :peak_cell_shared("s[1]")
  expect nest.keep_highest(p, at(0), value) fails :place_grid_used("p")
  expect nest.assign(p, at(0), one) fails :place_grid_used("p")
  expect nest.assign(a, [x], p.at(at(0))) fails :place_grid_used("p")

  expect nest.keep_highest(s, at(0), value, r) fails :peak_cell_shared("s[0]")
  expect nest.keep_lowest(s, at(0), value) fails :opposite_peaks("s[0]")
  expect nest.add_temporary("t", p.at(at(0))) fails :place_grid_used("p")
  expect nest.keep_highest(u, at(0), r.at(at(0)), r) fails :place_grid_used("r")
  expect nest.keep_highest(u, at(0), s.at(at(2)), r) fails :peak_grid_used("s")
  expect nest == before and as_written(nest) == code

  expect nest.keep_lowest(s, at(2), value, r) succeeds
}

test "a grid that holds an earlier peak can't be a place" {
  var nest = Nest()
  _ = nest.add_loop("x", 0, 2)
  nest.keep_highest(Grid("r", [1]), at(0), one)
  expect nest.keep_highest(pair("s"), at(0), one, Grid("r", [1])) fails :place_grid_used("r")
}

test "a place needs one extent, even if it has the right number of cells" {
  var nest = Nest()
  _ = nest.add_loop("x", 0, 2)
  place = each(Grid("p", []), Grid("p", [1, 1]), Grid("p", [0]))
  expect nest.keep_lowest(pair("s"), at(0), one, place) fails :wrong_place_shape("p", 1)
}

test "a nest with no loops has a place with no cells" {
  (peak, place) = (Grid("peak", []), Grid("at", [0]))
  var nest = Nest(), machine = Machine([peak, place])
  expect nest.keep_highest(peak, [], one, Grid("at", [])) fails :wrong_place_shape("at", 0)
  nest.keep_highest(peak, [], one, place)
  machine.run(either_bytecode(nest))
  expect machine.cells(peak) == [1.0]
}

test "a machine that lacks a place's grid changes no cell" {
  h = Grid("h", [2, 3])
  var machine = Machine([h, pair("s"), pair("hi")])
  machine.cells(h).fill(1.0)
  expect machine.run(as_written(both_extremes(h))) fails :unknown_grid("lo")
  expect machine.cells(pair("s")) == [0.0, 0.0]
}

test "a place's refusal names its grid" {
  expect "{Problem.peak_cell_shared("s[0]")}" == "s[0] can't hold two peaks if either has a place"
  expect "{Problem.wrong_place_shape("u", 1)}"
    == "to be a place, the grid u needs one extent of 1, with a cell for each loop"
  expect "{Problem.place_grid_used("p")}"
    == "a nest can't use the grid p both as a place and in another way"
}

const small_cache = Cache(256, 32)

fn Sketch.run_as_planned(self) -> List<List<u64>> {
  @run_on_machine(Plan(@build(), small_cache).bytecode())
}

test "places get the plain model's bits in any order and tiles, and change no other cell" {
  set_time_limit(120s)
  var swapped = 0, tiled = 0
  for seed in 0..3000 {
    (max_loops, max_trips) = [(4, 4), (3, 11), (2, 100)][seed % 3]
    sketch = random_sketch(u64(seed), max_loops, max_trips, true).with_places(u64(seed))
    if max_trips == 100 and sketch.shapes.any(shape => shape.size > 2) { continue }

    // Few random nests can be tiled, so all of those are run, and a sample of the rest.
    plan = Plan(sketch.build(), small_cache)
    if plan.tile is none and seed % 5 != 0 { continue }

    cells = sketch.run_as_planned()
    expect cells == sketch.run_plainly()

    var bare = copy sketch
    for edit statement in bare.statements { statement.place = none }
    for grid, without in bare.run_as_planned() {
      expect cells[grid] == without or sketch.statements.any(each => each.place == grid)
    }

    expect plan.explanation() == Plan(bare.build(), small_cache).explanation()
    swapped += Int(not plan.order.is_sorted())
    tiled += Int(plan.tile is not none)
  }

  expect swapped >= 30 and tiled >= 10
}
