// Compares the machine with a plain interpreter, on bytecode that no plan need have made.

import random { Rng }
import ./generators {
  chained_sweeps, far_reaching_sweep, random_program, random_sweep, shifted_copy, with_components,
  with_counters_reversed, with_peaks, with_places,
}
import ./instruction { Address, Instruction, Register }
import ./interpreter { run_plainly }
import ./peak { Peak }
import ./route { Route }
import ./schedule { Level }

// With these, even the smallest nest takes any route that's safe.
const eager = Thresholds { iterations: 0, lanes: 2, run: 70, band: 1, stretch: 20 }

// Stet gives every NaN the same `bits`, so test/nan_bits.sh checks the real ones from C.
fn bits_of(cells: [F64]) -> List<u64> { cells.map(cell => cell.bits()) }

fn gives_plain_bits(program: Program, thresholds: Thresholds = eager) -> Bool {
  gives_plain_bits_from(program, thresholds, (edit rng) => 0.5 + rng.float())
}

fn gives_plain_bits_from(
  program: Program,
  thresholds: Thresholds,
  draw: fn(edit Rng) -> F64,
) -> Bool {
  var machine = Machine(program.grids), plain = Map<Text, List<F64>>(), rng = random.new(1)
  for grid in program.grids {
    plain[grid.name] = List.filled_by(grid.size, _ => draw(edit rng))
    machine.cells(grid).copy_from(plain[grid.name])
  }

  _ = machine.run_program(bytecode.decode(bytecode.encode(program)), thresholds)
  run_plainly(program, edit plain)
  program.grids.all(grid => bits_of(machine.cells(grid)) == bits_of(plain[grid.name]))
}

fn route_of(take program: Program) -> Route? {
  Machine(program.grids).adopt(edit program)
  reorder_and_route(edit program, eager)
}

test "any bytecode gives the plain interpreter's bits" (seed: u64) {
  expect gives_plain_bits(random_program(seed))
}

test "many programs take each kind of route, and give the plain bits" {
  set_time_limit(120s)
  var kinds = Map<Text, Int>()
  for seed in 0..1000 {
    program = random_program(u64(seed))
    route = route_of(program) else continue
    expect gives_plain_bits(program)
    for kind in kinds_of(route) { kinds.increment(kind) }
  }

  for kind in [
    "one core", "lanes moved in", "bands", "rounds", "bands in a loop",
    "four windows",
  ] {
    expect (kinds.get(kind) else 0) >= 3
  }
}

fn kinds_of(route: Route) -> List<Text> {
  var kinds = List<Text>()
  if route.inner.any(level => level.counter == route.lanes and level.step == eager.run) {
    kinds.push("lanes moved in")
  }

  bands = route.bands else return kinds + ["one core"]
  kinds.push(if bands.gap > 1 { "rounds" } else { "bands" })
  if not route.outer.is_empty() { kinds.push("bands in a loop") }
  if route.clashes.written_grids().size == 4 { kinds.push("four windows") }
  kinds
}

test "any sweep in place gives the plain interpreter's bits" (seed: u64) {
  set_time_limit(120s)
  expect gives_plain_bits(random_sweep(seed))
}

test "many sweeps in place run as wavefronts, and give the plain bits" {
  set_time_limit(120s)
  var lags = Set<Int>(), on_cores = 0
  for seed in 0..150 {
    program = random_sweep(u64(seed))
    route = route_of(program) else continue
    expect gives_plain_bits(program)
    lags.add(route.wavefront?.lag else 0)
    on_cores += Int(route.stretch is not none)
  }

  expect lags.has(1) and lags.has(2) and lags.has(3) and on_cores >= 3
}

test "a short loop is only moved out if that gives the plain bits, places included" {
  set_time_limit(120s)
  thresholds = Thresholds { ..eager, lanes: 4 }
  var moved = 0, kept = 0
  for seed in u64(0)..60 {
    program = with_places(with_peaks(with_components(random_sweep(seed), seed), seed), seed)
    expect gives_plain_bits(program, thresholds)

    var routed = copy program
    _ = reorder_and_route(edit routed, thresholds)
    if routed.levels == program.levels { kept += 1 } else { moved += 1 }
  }

  expect moved >= 20 and kept >= 3
}

test "a sweep may reach further than a panel's halo, or than a band" {
  set_time_limit(120s)
  (up, right) = (each(-9, 1, 3, 8, 9, 63, 64, 70), each(-12, 0, 7))
  expect gives_plain_bits(far_reaching_sweep([135, 170], up, right))
}

test "a wavefront keeps tiles that change its results" {
  var program = far_reaching_sweep([135, 400], 1, 1)
  program.levels.insert(0, Level { counter: 1, step: 100 })
  expect route_of(program)?.wavefront is not none
  expect gives_plain_bits(program)
}

test "a tile at the edge may be narrower than a wavefront's lag" {
  var program = far_reaching_sweep([70, 100 + each(1..5)], 1, 3)
  program.levels.insert(0, Level { counter: 1, step: 100 })
  expect route_of(program)?.wavefront?.lag == 4
  expect gives_plain_bits(program)
}

test "a wavefront on several cores stages each of its windows, and a fifth grid gets one core" {
  set_time_limit(120s)
  written = each(4, 5)
  route = route_of(chained_sweeps(written)) else panic("it's a wavefront")
  expect route.wavefront is not none and (route.stretch is not none) == (written == 4)
  expect gives_plain_bits(chained_sweeps(written))
}

test "the sizes at which a route pays never change the bits" (seed: u64, sizes: [u8; 4]) {
  set_time_limit(120s)
  thresholds = Thresholds {
    iterations: 0,
    lanes: 1 + sizes[0] % 9,
    run: 1 + Int(sizes[1]),
    band: Int(sizes[2]),
    stretch: 1 + Int(sizes[3]),
  }

  expect gives_plain_bits(random_program(seed), thresholds)
  expect gives_plain_bits(random_sweep(seed), thresholds)
}

test "trips share a vector unless one needs what another of them writes" {
  (from, to) = (each(0, 1), each(0, 1, 2, 63, 64, 65))
  expect gives_plain_bits(shifted_copy(from, to))
  expect (route_of(shifted_copy(from, to)) is none) == (0 < to - from < 64)
}

test "every lane treats zeros, infinities and NaNs as one iteration would" {
  odd = [0.0, -0.0, 1.0, -2.0, 5e-324, F64.max_value(), F64.infinity(), -F64.infinity(), F64.nan()]
  var program = shifted_copy(0, 200)
  program.counters[0].trips = odd.size * odd.size
  program.body[1] = Instruction { ..shifted_copy(100, 0).body[0], operation: each(Operation.all) }

  var cells = List.filled(300, 0.0)
  for i in 0..odd.size * odd.size {
    (cells[i], cells[100 + i]) = (odd[i / odd.size], odd[i % odd.size])
  }

  var machine = Machine(program.grids), plain = Map<Text, List<F64>>()
  plain["line"] = cells
  machine.cells(program.grids[0]).copy_from(cells)
  _ = machine.run_program(program, eager)
  run_plainly(program, edit plain)
  expect route_of(program) is not none
  expect bits_of(machine.cells(program.grids[0])) == bits_of(plain["line"])
}

test "a register that's read before it's written keeps its value from one iteration to the next" {
  var program = shifted_copy(0, 0)
  register = each(Register.numbered(0), Register.named("q"))
  program.body.insert(2, Instruction { operation: :add, operand: :register(register) })
  program.body.push(Instruction { operation: :store, operand: :register(register) })
  expect gives_plain_bits(program)
}

test "peaks get the plain bits on any route, and never change the route" (seed: u64) {
  set_time_limit(120s)
  for program in [random_program(seed), random_sweep(seed)] {
    expect gives_plain_bits(with_peaks(program, seed))
    expect shape_of(route_of(with_peaks(program, seed))) == shape_of(route_of(program))
  }
}

// All of a route but its uses, whose places in the body move.
fn shape_of(route: Route?) -> Text {
  way = route else return "singly"
  "{way.outer} {way.bands?.size else 0} {way.bands?.gap else 0} {way.inner} {way.lanes}"
    + " {way.wavefront?.lag else 0} {way.stretch else 0}"
}

// Returns one of a few values, so that many iterations tie for a peak, but seldom the first.
fn tying_value(edit rng: Rng, rare: [F64]) -> F64 {
  if rng.chance(0.02) { rare[rng.below(rare.size)] } else { 0.0 }
}

test "places get the plain bits on any route, even in a tie, and never change the route" (
  seed: u64,
) {
  set_time_limit(120s)
  for bare in [random_program(seed), random_sweep(seed)] {
    program = with_places(with_peaks(bare, seed), seed)
    expect shape_of(route_of(program)) == shape_of(route_of(bare))
    expect gives_plain_bits(program)
    for rare in [[1.0, -1.0], [-0.0, F64.nan()]] {
      expect gives_plain_bits_from(program, eager, (edit rng) => tying_value(edit rng, rare))
    }
  }
}

// A test that calls this runs in rows, singly, and in a wavefront on several cores and on one.
fn each_way_to_run() -> Program {
  each(shifted_copy(0, 0), shifted_copy(0, 1), chained_sweeps(1), chained_sweeps(5))
}

// Returns an iteration's counts, each of which is likely to be at an end of its loop.
fn random_counts(program: Program, edit rng: Rng) -> List<Int> {
  program.trips().map(trips => [0, trips - 1, rng.below(trips)][rng.below(3)])
}

const top = Grid("top", [])
const top_place = Grid("at", [2])

// Has the program keep the highest cell of a new grid in `top`, and runs it with cells of -1 for
// some iterations and -2 for the rest. Those are below 0, which is what an idle lane starts with.
fn run_with_high_cells(take program: Program, highs: [List<Int>], has_place: Bool) -> Machine {
  :cell(first) = program.body[0].operand else panic("the body begins with a read")
  floor = Grid("floor", program.grids[first.grid].extents)
  address = Address { ..first, grid: program.grids.size }
  var peak = Peak { extreme: :highest, grid: address.grid + 1, cell: 0 }
  program.grids.append([floor, top])
  if has_place {
    peak.place = Place { grid: program.grids.size, firsts: [0, 0] }
    program.grids.push(top_place)
  }

  program.body.push(Instruction { operation: :load, operand: :cell(address) })
  program.body.push(Instruction { operation: :store, operand: :peak(peak) })

  var machine = Machine(program.grids)
  machine.cells(floor).fill(-2.0)
  for counts in highs { machine.cells(floor)[address.cell.at(counts)] = -1.0 }
  machine.cells(top)[0] = -3.0
  _ = machine.run_program(program, eager)
  machine
}

test "a peak finds one high cell wherever it is, and takes nothing from an idle lane" {
  set_time_limit(120s)
  program = each_way_to_run()
  var rng = random.new(1)
  for _ in 0..12 {
    machine = run_with_high_cells(program, [random_counts(program, edit rng)], has_place: false)
    expect machine.cells(top) == [-1.0]
  }
}

test "a place names the first high cell as written, whichever lane or core finds it" {
  set_time_limit(120s)
  var program = each_way_to_run(), rng = random.new(1)
  if each(false, true) { program = with_counters_reversed(program) }
  for round in 0..12 {
    highs = List.filled_by(1 + round % 4, _ => random_counts(program, edit rng))
    machine = run_with_high_cells(program, highs, has_place: true)
    expect machine.cells(top) == [-1.0]
    expect machine.cells(top_place) == highs.sorted()[0].map(count => F64(count))
  }
}

test "bytecode may start a place's counter at the end of an Int" {
  var program = shifted_copy(0, 0)
  program.grids.append([top, top_place])
  place = Place { grid: 2, firsts: [Int.max_value(), Int.min_value()] }
  peak = Peak { extreme: :highest, grid: 1, cell: 0, place }
  program.body.push(Instruction { operation: :store, operand: :peak(peak) })

  var machine = Machine(program.grids)
  machine.cells(program.grids[0])[199] = 1.0
  machine.run(bytecode.encode(program))
  expect machine.cells(top_place) == [2.0.powi(63), -(2.0.powi(63))]
}
