import loopnest {
  Cache, Grid, Machine, Nest, Plan, Problem, Sum, Value, as_written, each_touch, listing,
}
import ./samples { either_bytecode, touches_of }
import /test/support/heights { height_sweep, in_formula, in_temporary }

const one = Value.constant(1.0)

fn at(subscript: Int) -> List<Sum> { [Sum.fixed(subscript)] }

test "a temporary and a peak leave a sweep with the plan that it had without them" {
  named = height_sweep(in_temporary, Grid("peak", []))
  plan = Plan(named, Cache())
  expect plan.order == ["y", "x"] and plan.score == 56_116_530 and plan.written_score == 950_046_354
  expect plan.dependences.is_empty() and plan.rejected.is_empty() and plan.rejected_tile is none
  expect plan.explanation() == Plan(height_sweep(in_formula), Cache()).explanation()
}

// Keeps the highest h[y][x] in s[0] and the lowest in s[1], and perhaps the highest abs in s[0].
fn both_extremes(h: Grid, s: Grid, has_abs: Bool) -> Nest {
  var nest = Nest()
  x = nest.add_loop("x", 0, 3)
  y = nest.add_loop("y", 0, 2)
  nest.keep_highest(s, at(0), h.at([y, x]))
  nest.keep_lowest(s, at(1), h.at([y, x]))
  if has_abs { nest.keep_highest(s, at(0), h.at([y, x]).abs()) }
  nest
}

fn extremes_from(start: [F64], has_abs: Bool) -> List<F64> {
  (h, s) = (Grid("h", [2, 3]), Grid("s", [2]))
  var machine = Machine([s, h])
  machine.cells(h).copy_from([1.0, -7.0, 3.0, 4.0, 5.0, -2.0])
  machine.cells(s).copy_from(start)
  machine.run(either_bytecode(both_extremes(h, s, has_abs)))
  copy machine.cells(s)
}

test "a peak carries on from what its cell held, and peaks of one kind may share a cell" {
  expect extremes_from([0.0, 0.0], false) == [5.0, -7.0]
  expect extremes_from([9.0, -1.0], false) == [9.0, -7.0]
  expect extremes_from([0.0, 0.0], true) == [7.0, -7.0]
}

test "the trace ends with one read and one write of each peak's cell" {
  code = either_bytecode(both_extremes(Grid("h", [2, 3]), Grid("s", [2]), true))
  touches = touches_of(code)
  expect touches[..18].all(touch => touch.starts_with("read h "))
  expect touches[18..] == ["read s 0", "write s 0", "read s 1", "write s 1"]
  each_touch(code, touch => if touch.grid == "s" { expect touch.counts == [3, 2] })
}

test "a peak is in the listing, with its cell's position" {
  var nest = Nest()
  nest.keep_lowest(Grid("s", [3, 4]), [Sum.fixed(2), Sum.fixed(1)], one)
  expect listing(either_bytecode(nest)) == "grid s[3][4]\nload 1\nstore lowest s[9]\nend"
}

// Returns the bits of the highest and the lowest of some values, in cells that held these.
fn extreme_bits(values: [F64], held: [F64; 2], from: Int = 0) -> List<u64> {
  (a, s) = (Grid("a", [values.size]), Grid("s", [2]))
  var nest = Nest(), machine = Machine([a, s])
  x = nest.add_loop("x", from, values.size)
  nest.keep_highest(s, at(0), a.at([x]))
  nest.keep_lowest(s, at(1), a.at([x]))
  machine.cells(a).copy_from(values)
  machine.cells(s).copy_from(held)
  machine.run(either_bytecode(nest))
  machine.cells(s).map(cell => cell.bits())
}

// A short list is run one value at a time, and a long one in vectors.
fn with_one_other(most: F64, other: F64) -> List<F64> {
  var values = List.filled(each(2, 150), most)
  values[each(0, values.size / 2, values.size - 1)] = other
  values
}

test "+0 is higher than -0, wherever either is" {
  (most, other) = each((0.0, -0.0), (-0.0, 0.0))
  expect extreme_bits(with_one_other(most, other), [-1.0, 1.0]) == [0, 1 << 63]
  expect extreme_bits([most, most], [other, other]) == [0, 1 << 63]
}

test "a NaN among the values, or in the cell, makes the peak a NaN" {
  (nan, bits) = (F64.nan(), [u64(0x7ff8_0000_0000_0000); 2])
  expect extreme_bits(with_one_other(each(1.0, -nan), nan), [-1.0, 1.0]) == bits
  expect extreme_bits([1.0, 2.0], [nan, -nan]) == bits
}

test "a peak may be infinite" {
  endless = each(F64.infinity(), -F64.infinity())
  expect extreme_bits([endless, endless], [endless, endless]) == [endless.bits(); 2]
}

test "a nest with no iterations leaves a peak's cell alone" {
  held = each(-0.0, 0.0, 5.0, F64.nan())
  expect extreme_bits([1.0, 2.0, 3.0], [held, held], from: 3) == [held.bits(); 2]
}

test "a nest with no iterations still tells cells apart, but doesn't check them against the grid" {
  s = Grid("s", [each(0, 2), 1 << 50])
  var nest = Nest(), far = Sum.fixed(Int.max_value())
  x = nest.add_loop("x", 3, 3)
  nest.keep_highest(s, [far, far], one)
  nest.keep_lowest(s, [far, Sum.fixed(-1)], one)
  expect nest.keep_lowest(s, [far, far], one) fails :opposite_peaks(_)
  expect nest.keep_lowest(s, [far, x], one) fails :counter_in_peak(_)
  expect touches_of(either_bytecode(nest)).is_empty()
}

test "a peak that clashes with an earlier statement is refused, and so is the reverse" {
  (a, b, s, u) = (Grid("a", [2]), Grid("b", [2]), Grid("s", [2]), Grid("u", [2]))
  var nest = Nest(), other = Nest()
  x = nest.add_loop("x", 0, 2)
  q = nest.add_temporary("q", one)
  r = other.add_temporary("r", one)
  nest.assign(a, [x], b.at([x]))
  nest.keep_highest(s, at(0), q)
  (before, code) = (nest, as_written(nest))
  expect nest.add_temporary("q", one) fails :duplicate_temporary("q")
  expect nest.keep_highest(u, at(0), Grid("v", []).at([]).plus(r)) fails :unknown_temporary("r")
  expect nest.keep_lowest(s, at(0), q) fails :opposite_peaks("s[0]")
  expect nest.keep_highest(u, [x], q) fails :counter_in_peak("u[x]")
  expect nest.keep_highest(u, at(2), q) fails :outside_grid("u[2]", 2)
  expect nest.keep_highest(u, [], q) fails :wrong_rank("u")
  expect nest.keep_highest(Grid("s", [3]), at(2), u.at([x])) fails :grid_mismatch("s")
  expect nest.keep_highest(a, at(0), q) fails :peak_grid_used("a")
  expect nest.keep_highest(b, at(0), q) fails :peak_grid_used("b")
  expect nest.keep_highest(u, at(0), u.at(at(1))) fails :peak_grid_used("u")
  expect nest.keep_highest(u, at(0), s.at(at(1))) fails :peak_grid_used("s")
  expect nest.assign(s, at(1), one) fails :peak_grid_used("s")
  expect nest.assign(a, [x], s.at(at(1))) fails :peak_grid_used("s")
  expect nest.add_temporary("t", s.at(at(1))) fails :peak_grid_used("s")
  expect nest.add_loop("y", 0, 2) fails :loop_after_statement("y")
  expect nest == before and as_written(nest) == code

  expect nest.keep_lowest(s, at(1), q) succeeds
  expect nest.add_temporary("a", one) succeeds
  expect nest.add_temporary("x", one) succeeds
  expect nest.assign(u, [x], q) succeeds
}

test "a counter can't be in a peak's subscript even for one trip, unless it cancels out" {
  s = Grid("s", [2])
  var nest = Nest()
  x = nest.add_loop("x", 0, 1)
  expect nest.keep_highest(s, [x], one) fails :counter_in_peak("s[x]")
  expect nest.keep_highest(s, [x.minus(x)], one) succeeds
}

test "a peak's refusal names its grid" {
  expect "{Problem.counter_in_peak("u[x]")}"
    == "u[x] can't hold a peak, since it has a counter in a subscript"
  expect "{Problem.opposite_peaks("s[0]")}" == "s[0] can't hold both a highest and a lowest value"
  expect "{Problem.peak_grid_used("s")}"
    == "a nest can't both keep a peak in the grid s and read or assign its cells"
}
