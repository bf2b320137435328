// Compares the machine with a plain interpreter, on bytecode that no plan need have made.

import random { Rng }
import ./instruction { Address, Instruction, Operand, Register }
import ./linear { Linear, Span }
import ./peak { Extreme, Peak }
import ./program { Counter }
import ./route { Route }
import ./schedule { Level, untiled, whole_box }

// Cuts a box as README.md says that bytecode does, without the machine's own walk.
fn each_piece(levels: [Level], edit box: [Span], visit: fn([Span])) {
  [level, ..] = levels else return visit(box)
  whole = box[level.counter]
  for low in whole.low..=whole.high by level.step {
    box[level.counter] = Span { low, high: min(low + level.step - 1, whole.high) }
    each_piece(levels[1..], edit box, visit)
  }

  box[level.counter] = whole
}

// Runs one iteration at a time, and knows grids by name.
fn run_plainly(program: Program, edit grids: Map<Text, List<F64>>) {
  var box = whole_box(program.trips()), registers = Map<Register, F64>()
  var given = Map<Peak, List<(List<Int>, F64)>>()
  each_piece(program.levels, edit box, point => {
    counts = point.map(span => span.low)
    var total = 0.0
    for instruction in program.body {
      var value = match instruction.operand {
        :cell(address) => grids[program.grids[address.grid].name][address.cell.at(counts)]
        :constant(number) => number
        :register(register) => registers.get(register) else 0.0
        :peak(_) => 0.0
      }

      total = match instruction.operation {
        :load => value
        :store => total
        :add => total + value
        :subtract => total - value
        :multiply => total * value
        :divide => total / value
        :min => min(total, value)
        :max => max(total, value)
        :load_negated => -value
        :load_abs => value.abs()
        :load_sqrt => value.sqrt()
      }

      if instruction.operation is not :store { continue }
      match instruction.operand {
        :cell(address) => grids[program.grids[address.grid].name][address.cell.at(counts)] = total
        :constant(_) => panic("bytecode can't store to a constant")
        :register(register) => registers[register] = total
        :peak(peak) => given.get_or_insert(peak, []).push((counts, total))
      }
    }
  })

  var found = List<(Place, List<Int>)>()
  for peak, values in given {
    edit cell = grids[program.grids[peak.grid].name][peak.cell]
    held = cell.bits()
    all = values.map(((_, value)) => value) + [cell]
    cell = if all.any(value => value.is_nan()) {
      F64.nan()
    } else {
      ranks = all.map(value => value.ordered_bits()).sorted()
      F64.from_ordered_bits(if peak.extreme is :highest { ranks[ranks.size - 1] } else { ranks[0] })
    }

    if peak.place is some(place) and cell.bits() != held {
      givers = values.filter(((_, value)) => value.bits() == cell.bits())
      found.push((place, givers.map(((counts, _)) => counts).sorted()[0]))
    }
  }

  for (place, counts) in found {
    for i, count in counts {
      grids[program.grids[place.grid].name][i] = F64(place.firsts[i] + count)
    }
  }
}

// With these, even the smallest nest takes any route that's safe.
const eager = Thresholds { iterations: 0, lanes: 2, run: 70, band: 1, stretch: 20 }

// `bits` is the same for every NaN, whose sign is up to the processor.
fn bits_of(cells: [F64]) -> List<u64> { cells.map(cell => cell.bits()) }

fn gives_plain_bits(program: Program, thresholds: Thresholds = eager) -> Bool {
  gives_plain_bits_from(program, thresholds, (edit rng) => 0.5 + rng.float())
}

fn gives_plain_bits_from(
  program: Program,
  thresholds: Thresholds,
  draw: fn(edit Rng) -> F64,
) -> Bool {
  var machine = Machine(program.grids), plain = Map<Text, List<F64>>(), rng = random.new(1)
  for grid in program.grids {
    plain[grid.name] = List.filled_by(grid.size, _ => draw(edit rng))
    machine.cells(grid).copy_from(plain[grid.name])
  }

  _ = machine.run_program(bytecode.decode(bytecode.encode(program)), thresholds)
  run_plainly(program, edit plain)
  program.grids.all(grid => bits_of(machine.cells(grid)) == bits_of(plain[grid.name]))
}

fn route_of(take program: Program) -> Route? {
  Machine(program.grids).adopt(edit program)
  reorder_and_route(edit program, eager)
}

// Makes up a program. Most of its addresses are small shifts of their grid's layout, as in a
// stencil.
type Maker { rng: Rng, trips: List<Size> = [], layouts: List<List<Int>> = [] }

fn random_program(seed: u64) -> Program {
  var maker = Maker { rng: random.new(seed) }
  maker.trips = maker.random_trips()
  is_fanned_out = maker.rng.chance(0.2)
  layouts = if is_fanned_out { maker.rng.between(4, 6) } else { maker.rng.between(1, 3) }
  for _ in 0..layouts { maker.layouts.push(maker.layout()) }

  var body = List<Instruction<Address>>()
  if is_fanned_out {
    // Every grid but the first is worked out from the first.
    for grid in 1..layouts { body.append(maker.statement(1, grid)) }
  } else {
    for _ in 0..maker.rng.between(1, 3) {
      body.append(maker.statement(layouts, maker.rng.below(layouts)))
    }
  }

  var grids = List.filled_by(layouts, i => fitted_grid(i, maker.trips, edit body))

  // Bytecode may declare one grid twice.
  if grids.size > 1 and maker.rng.chance(0.1) {
    grids[0] = Grid("g0", [max(grids[0].size, grids[1].size)])
    grids[1] = grids[0]
  }

  counters = maker.trips.map(trips => Counter { name: "c", trips })
  Program { grids, counters, levels: maker.levels(), body }
}

// Up to two loops are long enough to fill the lanes.
fn Maker.random_trips(edit self) -> List<Size> {
  loops = @rng.between(1, 4)
  var trips = List.filled_by(loops, _ => Size(@rng.between(1, 5)))
  if @rng.chance(0.6) { trips[@rng.below(loops)] = @rng.between(6, 150) }
  if loops == 2 and @rng.chance(0.3) { trips = [@rng.between(60, 70), @rng.between(60, 100)] }
  trips
}

fn Maker.order(edit self) -> List<Size> {
  var order = List.filled_by(@trips.size, i => Size(i))
  if @rng.chance(0.3) { @rng.shuffle(edit order) }
  order
}

fn Maker.levels(edit self) -> List<Level> {
  var levels = untiled(@order())
  while @rng.chance(0.3) {
    inner = @rng.below(levels.size)
    step = if @rng.chance(0.5) { @rng.between(2, 4) } else { @rng.between(5, 80) }
    levels.insert(@rng.below(inner + 1), Level { counter: levels[inner].counter, step })
  }

  levels
}

// Returns how far each loop moves in a grid. Some skip cells, go backward, or don't move at all.
fn Maker.layout(edit self) -> List<Int> {
  var steps = List.filled(@trips.size, 0), span = if @rng.chance(0.1) { 3 } else { 1 }
  for counter in reverse @order() {
    if @rng.chance(0.1) { continue }
    steps[counter] = if @rng.chance(0.05) { -span } else { span }
    span *= @trips[counter] + @rng.below(5)
  }

  steps
}

fn Maker.cell(edit self, grid: Size) -> Operand<Address> {
  steps = if @rng.chance(0.05) { @layout() } else { copy @layouts[grid] }
  var start = 0
  for step in steps {
    if @rng.chance(0.3) { start += step * @rng.between(-2, 2) }
  }

  :cell(Address { grid, cell: Linear { start, steps } })
}

// Reads from the first few grids, and writes to the target.
fn Maker.statement(edit self, sources: Int, target: Size) -> List<Instruction<Address>> {
  var code = List<Instruction<Address>>(), has_register = @rng.chance(0.02)
  for _ in 0..@rng.between(1, 4) {
    // Most are sums, which never hide a wrong operand.
    operation = if @rng.chance(0.6) { Operation.add } else { Operation.all[@rng.below(11)] }
    operand: Operand<Address> = if operation is :store or (has_register and @rng.chance(0.4)) {
      has_register = true
      :register(:numbered(7))
    } else if @rng.chance(0.15) {
      :constant(@rng.float())
    } else {
      @cell(@rng.below(sources))
    }

    code.push(Instruction { operation, operand })
  }

  // This keeps a long chain of sums from reaching infinity.
  code.push(Instruction { operation: :multiply, operand: :constant(0.25) })
  code.push(Instruction { operation: :store, operand: @cell(target) })
  code
}

// Returns a grid with not a cell to spare, and moves its addresses into it.
fn fitted_grid(grid: Size, trips: [Size], edit body: [Instruction<Address>]) -> Grid {
  reaches = body.filter_map(instruction => {
    if instruction.operand is :cell(address) and address.grid == grid {
      address.cell.reach(trips)
    } else {
      none
    }
  })

  low = reaches.map(reach => reach.low).min() else 0
  high = reaches.map(reach => reach.high).max() else 0
  for edit instruction in body {
    if edit instruction.operand is :cell(address) and address.grid == grid {
      address.cell.start -= low
    }
  }

  Grid("g{grid}", [high - low + 1])
}

test "any bytecode gives the plain interpreter's bits" (seed: u64) {
  expect gives_plain_bits(random_program(seed))
}

test "many programs take each kind of route, and give the plain bits" {
  set_time_limit(120s)
  var kinds = Map<Text, Int>()
  for seed in 0..1000 {
    program = random_program(u64(seed))
    route = route_of(program) else continue
    expect gives_plain_bits(program)
    for kind in kinds_of(route) { kinds.increment(kind) }
  }

  for kind in [
    "one core", "lanes moved in", "bands", "rounds", "bands in a loop",
    "four windows",
  ] {
    expect (kinds.get(kind) else 0) >= 3
  }
}

fn kinds_of(route: Route) -> List<Text> {
  var kinds = List<Text>()
  if route.inner.any(level => level.counter == route.lanes and level.step == eager.run) {
    kinds.push("lanes moved in")
  }

  bands = route.bands else return kinds + ["one core"]
  kinds.push(if bands.gap > 1 { "rounds" } else { "bands" })
  if not route.outer.is_empty() { kinds.push("bands in a loop") }
  if route.clashes.written_grids().size == 4 { kinds.push("four windows") }
  kinds
}

// Makes up a sweep over rows and columns, and perhaps layers, that updates a grid in place from
// cells near the one that it writes. A second grid may be read, or updated along with it.
fn random_sweep(seed: u64) -> Program {
  var maker = Maker { rng: random.new(seed) }
  rows = if maker.rng.chance(0.5) { maker.rng.between(4, 30) } else { maker.rng.between(60, 200) }
  maker.trips = [rows, maker.rng.between(4, 9000 / rows + 70)]
  if rows > 128 and maker.rng.chance(0.5) { maker.trips[1] = maker.rng.between(150, 300) }
  if rows < 140 and maker.rng.chance(0.3) { maker.trips.insert(0, 2) }

  for _ in 0..maker.rng.between(1, 2) {
    var steps = List.filled(maker.trips.size, 0), span = 1
    for counter in reverse 0..steps.size {
      steps[counter] = span
      span *= maker.trips[counter] + maker.rng.between(2, 6)
    }

    maker.layouts.push(if maker.rng.chance(0.1) { maker.layout() } else { steps })
  }

  // Needing the cells to the west and north leaves neither loop free.
  steps = copy maker.layouts[0]
  var body = [0, -steps[steps.size - 1], -steps[steps.size - 2]].map(start => {
    Instruction {
      operation: :add,
      operand: :cell(Address { grid: 0, cell: Linear { start, steps } }),
    }
  })

  body.push(Instruction { operation: :multiply, operand: :constant(0.3) })
  body.push(Instruction { operation: :store, operand: body[0].operand })
  if maker.rng.chance(0.7) {
    body.append(maker.statement(maker.layouts.size, maker.rng.below(maker.layouts.size)))
  }

  grids = List.filled_by(maker.layouts.size, i => fitted_grid(i, maker.trips, edit body))
  in_order = untiled(List.filled_by(steps.size, i => Size(i)))
  levels = if maker.rng.chance(0.3) { maker.levels() } else { in_order }
  Program { grids, counters: maker.trips.map(trips => Counter { name: "c", trips }), levels, body }
}

test "any sweep in place gives the plain interpreter's bits" (seed: u64) {
  set_time_limit(120s)
  expect gives_plain_bits(random_sweep(seed))
}

test "many sweeps in place run as wavefronts, and give the plain bits" {
  set_time_limit(120s)
  var lags = Set<Int>(), on_cores = 0
  for seed in 0..150 {
    program = random_sweep(u64(seed))
    route = route_of(program) else continue
    expect gives_plain_bits(program)
    lags.add(route.wavefront?.lag else 0)
    on_cores += Int(route.stretch is not none)
  }

  expect lags.has(1) and lags.has(2) and lags.has(3) and on_cores >= 3
}

// Gives each of a program's cells some components, and has a last loop go through them. An access
// may be to the next component, which can forbid moving that loop out.
fn with_components(take program: Program, seed: u64) -> Program {
  var rng = random.new(seed)
  components = Size(rng.between(2, 3))
  program.levels.push(Level { counter: program.counters.size, step: 1 })
  program.counters.push(Counter { name: "c", trips: components })
  for edit instruction in program.body {
    if edit instruction.operand is :cell(address) {
      address.cell = Linear {
        start: address.cell.start * (components + 1) + Int(rng.chance(0.2)),
        steps: address.cell.steps.map(step => step * (components + 1)) + [1],
      }
    }
  }

  program.grids = program.grids.map(grid => Grid(grid.name, [grid.size * (components + 1)]))
  program
}

test "a short loop is only moved out if that gives the plain bits, places included" {
  set_time_limit(120s)
  thresholds = Thresholds { ..eager, lanes: 4 }
  var moved = 0, kept = 0
  for seed in u64(0)..60 {
    program = with_places(with_peaks(with_components(random_sweep(seed), seed), seed), seed)
    expect gives_plain_bits(program, thresholds)

    var routed = copy program
    _ = reorder_and_route(edit routed, thresholds)
    if routed.levels == program.levels { kept += 1 } else { moved += 1 }
  }

  expect moved >= 20 and kept >= 3
}

// sea[y][x] = (sea[y][x - 1] + sea[y - 1][x] + sea[y - up][x + right]) * 0.3
fn far_reaching_sweep(trips: [Size; 2], up: Int, right: Int) -> Program {
  steps: List<Int> = [trips[1] + 20, 1]
  var body = [-1, -steps[0], right - up * steps[0], 0].map(start => {
    Instruction {
      operation: :add,
      operand: :cell(Address { grid: 0, cell: Linear { start, steps } }),
    }
  })

  body[3].operation = :store
  body.insert(3, Instruction { operation: :multiply, operand: :constant(0.3) })
  Program {
    grids: [fitted_grid(0, trips, edit body)],
    counters: trips.map(count => Counter { name: "c", trips: count }),
    levels: untiled([0, 1]),
    body,
  }
}

test "a sweep may reach further than a panel's halo, or than a band" {
  set_time_limit(120s)
  (up, right) = (each(-9, 1, 3, 8, 9, 63, 64, 70), each(-12, 0, 7))
  expect gives_plain_bits(far_reaching_sweep([135, 170], up, right))
}

test "a wavefront keeps tiles that change its results" {
  var program = far_reaching_sweep([135, 400], 1, 1)
  program.levels.insert(0, Level { counter: 1, step: 100 })
  expect route_of(program)?.wavefront is not none
  expect gives_plain_bits(program)
}

test "a tile at the edge may be narrower than a wavefront's lag" {
  var program = far_reaching_sweep([70, 100 + each(1..5)], 1, 3)
  program.levels.insert(0, Level { counter: 1, step: 100 })
  expect route_of(program)?.wavefront?.lag == 4
  expect gives_plain_bits(program)
}

// Updates each of some grids in place, from its own new cells and those of the grid before it.
// Grid 0 is only read.
fn chained_sweeps(written: Size) -> Program {
  (trips, steps): (List<Size>, List<Int>) = ([200, 300], [310, 1])
  var body = List<Instruction<Address>>()
  for grid in 1..=written {
    for (operation, source, start) in [
      (Operation.load, grid - 1, -1),
      (Operation.add, grid, -1),
      (Operation.add, grid, -310),
      (Operation.store, grid, 0),
    ] {
      if operation is :store {
        body.push(Instruction { operation: :multiply, operand: :constant(0.3) })
      }

      body.push(Instruction {
        operation,
        operand: :cell(Address { grid: source, cell: Linear { start, steps } }),
      })
    }
  }

  grids = List.filled_by(written + 1, i => fitted_grid(i, trips, edit body))
  Program {
    grids,
    counters: trips.map(count => Counter { name: "c", trips: count }),
    levels: untiled([0, 1]),
    body,
  }
}

test "a wavefront on several cores stages each of its windows, and a fifth grid gets one core" {
  set_time_limit(120s)
  written = each(4, 5)
  route = route_of(chained_sweeps(written)) else panic("it's a wavefront")
  expect route.wavefront is not none and (route.stretch is not none) == (written == 4)
  expect gives_plain_bits(chained_sweeps(written))
}

test "the sizes at which a route pays never change the bits" (seed: u64, sizes: [u8; 4]) {
  set_time_limit(120s)
  thresholds = Thresholds {
    iterations: 0,
    lanes: 1 + sizes[0] % 9,
    run: 1 + Int(sizes[1]),
    band: Int(sizes[2]),
    stretch: 1 + Int(sizes[3]),
  }

  expect gives_plain_bits(random_program(seed), thresholds)
  expect gives_plain_bits(random_sweep(seed), thresholds)
}

// line[x + to] = line[x + from] / 2, in which each trip has an idle loop with a huge factor.
fn shifted_copy(from: Int, to: Int) -> Program {
  at: List<Operand<Address>> = [from, to].map(start => {
    Operand<Address>.cell(Address { grid: 0, cell: Linear { start, steps: [1, Int.min_value()] } })
  })

  Program {
    grids: [Grid("line", [300])],
    counters: [Counter { name: "x", trips: 200 }, Counter { name: "idle", trips: 1 }],
    levels: untiled([0, 1]),
    body: [
      Instruction { operation: :load, operand: at[0] },
      Instruction { operation: :divide, operand: :constant(2.0) },
      Instruction { operation: :store, operand: at[1] },
    ],
  }
}

test "trips share a vector unless one needs what another of them writes" {
  (from, to) = (each(0, 1), each(0, 1, 2, 63, 64, 65))
  expect gives_plain_bits(shifted_copy(from, to))
  expect (route_of(shifted_copy(from, to)) is none) == (0 < to - from < 64)
}

test "every lane treats zeros, infinities and NaNs as one iteration would" {
  odd = [0.0, -0.0, 1.0, -2.0, 5e-324, F64.max_value(), F64.infinity(), -F64.infinity(), F64.nan()]
  var program = shifted_copy(0, 200)
  program.counters[0].trips = odd.size * odd.size
  program.body[1] = Instruction { ..shifted_copy(100, 0).body[0], operation: each(Operation.all) }

  var cells = List.filled(300, 0.0)
  for i in 0..odd.size * odd.size {
    (cells[i], cells[100 + i]) = (odd[i / odd.size], odd[i % odd.size])
  }

  var machine = Machine(program.grids), plain = Map<Text, List<F64>>()
  plain["line"] = cells
  machine.cells(program.grids[0]).copy_from(cells)
  _ = machine.run_program(program, eager)
  run_plainly(program, edit plain)
  expect route_of(program) is not none
  expect bits_of(machine.cells(program.grids[0])) == bits_of(plain["line"])
}

test "a register that's read before it's written keeps its value from one iteration to the next" {
  var program = shifted_copy(0, 0)
  register = each(Register.numbered(0), Register.named("q"))
  program.body.insert(2, Instruction { operation: :add, operand: :register(register) })
  program.body.push(Instruction { operation: :store, operand: :register(register) })
  expect gives_plain_bits(program)
}

// Has peaks gather the accumulator at some places in the body. Most are in a grid of their own, but
// bytecode may put them anywhere.
fn with_peaks(take program: Program, seed: u64) -> Program {
  var rng = random.new(seed)
  program.grids.push(Grid("peaks", [8]))
  for _ in 0..rng.between(1, 8) {
    grid = if rng.chance(0.8) { program.grids.size - 1 } else { rng.below(program.grids.size) }
    cell = rng.below(program.grids[grid].size)
    peak = Peak { extreme: Extreme.all[rng.below(2)], grid, cell }
    at = rng.between(1, program.body.size)
    program.body.insert(at, Instruction { operation: :store, operand: :peak(peak) })
  }

  program
}

test "peaks get the plain bits on any route, and never change the route" (seed: u64) {
  set_time_limit(120s)
  for program in [random_program(seed), random_sweep(seed)] {
    expect gives_plain_bits(with_peaks(program, seed))
    expect shape_of(route_of(with_peaks(program, seed))) == shape_of(route_of(program))
  }
}

// All of a route but its uses, whose places in the body move.
fn shape_of(route: Route?) -> Text {
  way = route else return "singly"
  "{way.outer} {way.bands?.size else 0} {way.bands?.gap else 0} {way.inner} {way.lanes}"
    + " {way.wavefront?.lag else 0} {way.stretch else 0}"
}

test "a peak finds one high cell wherever it is, and takes nothing from an idle lane" {
  set_time_limit(120s)
  var program = each(shifted_copy(0, 0), shifted_copy(0, 1), chained_sweeps(1), chained_sweeps(5))
  :cell(first) = program.body[0].operand else panic("the body begins with a read")
  (floor, top) = (Grid("floor", program.grids[first.grid].extents), Grid("top", []))
  program.grids.append([floor, top])
  address = Address { ..first, grid: program.grids.size - 2 }
  peak = Peak { extreme: :highest, grid: program.grids.size - 1, cell: 0 }
  program.body.push(Instruction { operation: :load, operand: :cell(address) })
  program.body.push(Instruction { operation: :store, operand: :peak(peak) })

  // All the values are below 0, which is what an idle lane starts with.
  var rng = random.new(1)
  for _ in 0..12 {
    counts = program.trips().map(trips => [0, trips - 1, rng.below(trips)][rng.below(3)])
    var machine = Machine(program.grids)
    machine.cells(floor).fill(-2.0)
    machine.cells(floor)[address.cell.at(counts)] = -1.0
    machine.cells(top)[0] = -3.0
    _ = machine.run_program(program, eager)
    expect machine.cells(top) == [-1.0]
  }
}

// Gives most of the peaks places. Unlike a nest, bytecode may have them share cells and places.
fn with_places(take program: Program, seed: u64) -> Program {
  var rng = random.new(seed)
  for edit instruction in program.body {
    if edit instruction.operand is :peak(peak) and rng.chance(0.8) {
      firsts = program.counters.map(_ => rng.between(-9, 9))
      peak.place = Place { grid: program.grids.size, firsts }
      program.grids.push(Grid("place{rng.below(12)}", [firsts.size]))
    }
  }

  program
}

// Returns one of a few values, so that many iterations tie for a peak, but seldom the first.
fn tying_value(edit rng: Rng, rare: [F64]) -> F64 {
  if rng.chance(0.02) { rare[rng.below(rare.size)] } else { 0.0 }
}

test "places get the plain bits on any route, even in a tie, and never change the route" (
  seed: u64,
) {
  set_time_limit(120s)
  for bare in [random_program(seed), random_sweep(seed)] {
    program = with_places(with_peaks(bare, seed), seed)
    expect shape_of(route_of(program)) == shape_of(route_of(bare))
    expect gives_plain_bits(program)
    for rare in [[1.0, -1.0], [-0.0, F64.nan()]] {
      expect gives_plain_bits_from(program, eager, (edit rng) => tying_value(edit rng, rare))
    }
  }
}

// The same program, if its loops had been written in the opposite order and then swapped back.
fn with_counters_reversed(take program: Program) -> Program {
  program.counters.reverse()
  for edit level in program.levels { level.counter = program.counters.size - 1 - level.counter }
  for edit instruction in program.body {
    if edit instruction.operand is :cell(address) { address.cell.steps.reverse() }
  }

  program
}

test "a place names the first high cell as written, whichever lane or core finds it" {
  set_time_limit(120s)
  var program = each(shifted_copy(0, 0), shifted_copy(0, 1), chained_sweeps(1), chained_sweeps(5))
  if each(false, true) { program = with_counters_reversed(program) }
  :cell(first) = program.body[0].operand else panic("the body begins with a read")
  (floor, top, at) =
    (Grid("floor", program.grids[first.grid].extents), Grid("top", []), Grid("at", [2]))
  program.grids.append([floor, top, at])
  address = Address { ..first, grid: program.grids.size - 3 }
  place = Place { grid: program.grids.size - 1, firsts: [0, 0] }
  peak = Peak { extreme: :highest, grid: program.grids.size - 2, cell: 0, place }
  program.body.push(Instruction { operation: :load, operand: :cell(address) })
  program.body.push(Instruction { operation: :store, operand: :peak(peak) })

  // All the values are below 0, which is what an idle lane starts with.
  var rng = random.new(1)
  for round in 0..12 {
    highs = List.filled_by(
      1 + round % 4,
      _ => program.trips().map(trips => [0, trips - 1, rng.below(trips)][rng.below(3)]),
    )
    var machine = Machine(program.grids)
    machine.cells(floor).fill(-2.0)
    for counts in highs { machine.cells(floor)[address.cell.at(counts)] = -1.0 }
    machine.cells(top)[0] = -3.0
    _ = machine.run_program(program, eager)
    expect machine.cells(top) == [-1.0]
    expect machine.cells(at) == highs.sorted()[0].map(count => F64(count))
  }
}

test "bytecode may start a place's counter at the end of an Int" {
  var program = shifted_copy(0, 0)
  (top, at) = (Grid("top", []), Grid("at", [2]))
  program.grids.append([top, at])
  place = Place { grid: 2, firsts: [Int.max_value(), Int.min_value()] }
  peak = Peak { extreme: :highest, grid: 1, cell: 0, place }
  program.body.push(Instruction { operation: :store, operand: :peak(peak) })

  var machine = Machine(program.grids)
  machine.cells(program.grids[0])[199] = 1.0
  machine.run(bytecode.encode(program))
  expect machine.cells(at) == [2.0.powi(63), -(2.0.powi(63))]
}
