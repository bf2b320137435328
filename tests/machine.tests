import loopnest { Cache, Grid, Machine, Nest, Plan, Sum, Value, as_written, each_touch, listing }
import ./model { random_sketch }
import ./samples { refusal_of }

// sums[x] = sums[x - 1] + rain[x]
fn running_sum(sums: Grid, rain: Grid) -> List<u8> {
  var nest = Nest()
  x = nest.add_loop("x", 1, 4)
  nest.assign(sums, [x], sums.at([x.shift(-1)]).plus(rain.at([x])))
  as_written(nest)
}

test "a machine keeps its cells from one run to the next" {
  (sums, rain) = (Grid("sums", [4]), Grid("rain", [4]))
  var machine = Machine([sums, rain])
  machine.cells(rain).copy_from([9.0, 1.0, 2.0, 4.0])
  machine.run(running_sum(sums, rain))
  expect machine.cells(sums) == [0.0, 1.0, 3.0, 7.0]
  machine.run(running_sum(rain, sums))
  expect machine.cells(rain) == [9.0, 10.0, 13.0, 20.0]
}

test "bytecode for other grids is refused before it changes anything" {
  (sums, rain) = (Grid("sums", [4]), Grid("rain", [4]))
  var machine = Machine([sums, rain, sums])
  machine.cells(sums)[0] = 1.0
  expect machine.run(running_sum(sums, Grid("snow", [4]))) fails :unknown_grid("snow")
  expect machine.run(running_sum(sums, Grid("rain", [5]))) fails :grid_mismatch("rain")
  expect machine.cells(sums) == [1.0, 0.0, 0.0, 0.0]
  expect Machine([rain, Grid("rain", [2, 2])]) fails :grid_mismatch("rain")
}

// a[3 - x] += a[4 - x]
fn sums_from_end(a: Grid) -> List<u8> {
  var nest = Nest()
  back = Sum.fixed(3).minus(nest.add_loop("x", 0, 4))
  nest.assign(a, [back], a.at([back]).plus(a.at([back.shift(1)])))
  Plan(nest, Cache()).bytecode()
}

test "a subscript may count down" {
  a = Grid("a", [5])
  var machine = Machine([a])
  machine.cells(a).copy_from([1.0, 2.0, 3.0, 4.0, 5.0])
  machine.run(sums_from_end(a))
  expect machine.cells(a) == [15.0, 14.0, 12.0, 9.0, 5.0]
  expect listing(sums_from_end(a)).lines()[3..]
    == ["  load a[-x + 3]", "  add a[-x + 4]", "  store a[-x + 3]", "end"]
}

test "bytecode that lacks its last byte is refused before it changes anything" {
  a = Grid("a", [5])
  code = sums_from_end(a)
  var machine = Machine([a])
  machine.cells(a).copy_from([1.0, 2.0, 3.0, 4.0, 5.0])
  expect code.size == 33
  expect refusal_of(() => machine.run(code[..32]))
    == "the bytecode is refused at byte 32: it ends too soon"
  expect machine.cells(a) == [1.0, 2.0, 3.0, 4.0, 5.0]
}

fn result_of(value: Value) -> F64 {
  answer = Grid("answer", [])
  var nest = Nest(), machine = Machine([answer])
  nest.assign(answer, [], value)
  machine.run(as_written(nest))
  machine.cells(answer)[0]
}

test "the smaller or larger of a NaN and a number is a NaN" {
  (nan, one) = (Value.constant(F64.nan()), Value.constant(1.0))
  expect [nan.min(one), one.min(nan), nan.max(one), one.max(nan)].all(v => result_of(v).is_nan())
}

test "the machine gives the plain model's bits" (seed: u64) {
  sketch = random_sketch(seed, 4, 4, has_extras: each(false, true))
  expect sketch.run_on_machine(as_written(sketch.build())) == sketch.run_plainly()
}

test "nests that are long enough for vectors give the plain model's bits" {
  set_time_limit(120s)
  has_extras = each(false, true)
  var compared = 0
  for seed in 0..300 {
    sketch = random_sketch(u64(seed), 2, 100, has_extras)
    if sketch.shapes.any(shape => shape.size > 2) { continue }

    expect sketch.run_on_machine(Plan(sketch.build(), Cache(4096)).bytecode())
      == sketch.run_plainly()
    compared += 1
  }

  expect compared >= 50
}

test "bytecode's reads and writes can be followed without running it" {
  var seen = List<Text>()
  each_touch(running_sum(Grid("sums", [4]), Grid("rain", [4])), touch => {
    seen.push(
      "{touch.counts}: {if touch.is_write { "write" } else { "read" }} {touch.grid} {touch.cell}"
    )
  })

  expect seen.size == 9
  expect seen[6..] == ["[2]: read sums 2", "[2]: read rain 3", "[2]: write sums 3"]
}
