// Programs for machine.tests to run, most of which no plan would make.

import random { Rng }
import ./grid { Grid }
import ./instruction { Address, Instruction, Operand, Operation }
import ./linear { Linear }
import ./peak { Extreme, Peak, Place }
import ./program { Counter, Program }
import ./schedule { Level, untiled }

fn on_cell(operation: Operation, grid: Size, start: Int, steps: [Int]) -> Instruction<Address> {
  Instruction { operation, operand: :cell(Address { grid, cell: Linear { start, steps } }) }
}

fn multiply_by(factor: F64) -> Instruction<Address> {
  Instruction { operation: :multiply, operand: :constant(factor) }
}

// Returns a program that runs the body in loops as written, on so many grids that just fit it.
fn assembled(trips: [Size], grid_count: Size, take body: List<Instruction<Address>>) -> Program {
  grids = List.filled_by(grid_count, i => fitted_grid(i, trips, edit body))
  counters = trips.map(count => Counter { name: "c", trips: count })
  Program { grids, counters, levels: untiled(List.filled_by(trips.size, i => Size(i))), body }
}

// Returns a grid with not a cell to spare, and moves its addresses into it.
fn fitted_grid(grid: Size, trips: [Size], edit body: [Instruction<Address>]) -> Grid {
  reaches = body.filter_map(instruction => {
    if instruction.operand is :cell(address) and address.grid == grid {
      address.cell.reach(trips)
    } else {
      none
    }
  })

  low = reaches.map(reach => reach.low).min() else 0
  high = reaches.map(reach => reach.high).max() else 0
  for edit instruction in body {
    if edit instruction.operand is :cell(address) and address.grid == grid {
      address.cell.start -= low
    }
  }

  Grid("g{grid}", [high - low + 1])
}

type Maker { rng: Rng, trips: List<Size> = [], layouts: List<List<Int>> = [] }

// Makes up a program. Most of its addresses are small shifts of their grid's layout, as in a
// stencil.
internal fn random_program(seed: u64) -> Program {
  var maker = Maker { rng: random.new(seed) }
  maker.trips = maker.random_trips()
  is_fanned_out = maker.rng.chance(0.2)
  layouts = if is_fanned_out { maker.rng.between(4, 6) } else { maker.rng.between(1, 3) }
  for _ in 0..layouts { maker.layouts.push(maker.layout()) }

  var body = List<Instruction<Address>>()
  if is_fanned_out {
    // Every grid but the first is worked out from the first.
    for grid in 1..layouts { body.append(maker.statement(1, grid)) }
  } else {
    for _ in 0..maker.rng.between(1, 3) {
      body.append(maker.statement(layouts, maker.rng.below(layouts)))
    }
  }

  var program = assembled(maker.trips, layouts, body)

  // Bytecode may declare one grid twice.
  if layouts > 1 and maker.rng.chance(0.1) {
    edit grids = program.grids
    grids[0] = Grid("g0", [max(grids[0].size, grids[1].size)])
    grids[1] = grids[0]
  }

  program.levels = maker.levels()
  program
}

// Up to two loops are long enough to fill the lanes.
fn Maker.random_trips(edit self) -> List<Size> {
  loops = @rng.between(1, 4)
  var trips = List.filled_by(loops, _ => Size(@rng.between(1, 5)))
  if @rng.chance(0.6) { trips[@rng.below(loops)] = @rng.between(6, 150) }
  if loops == 2 and @rng.chance(0.3) { trips = [@rng.between(60, 70), @rng.between(60, 100)] }
  trips
}

fn Maker.order(edit self) -> List<Size> {
  var order = List.filled_by(@trips.size, i => Size(i))
  if @rng.chance(0.3) { @rng.shuffle(edit order) }
  order
}

fn Maker.levels(edit self) -> List<Level> {
  var levels = untiled(@order())
  while @rng.chance(0.3) {
    inner = @rng.below(levels.size)
    step = if @rng.chance(0.5) { @rng.between(2, 4) } else { @rng.between(5, 80) }
    levels.insert(@rng.below(inner + 1), Level { counter: levels[inner].counter, step })
  }

  levels
}

// Returns how far each loop moves in a grid. Some skip cells, go backward, or don't move at all.
fn Maker.layout(edit self) -> List<Int> {
  var steps = List.filled(@trips.size, 0), span = if @rng.chance(0.1) { 3 } else { 1 }
  for counter in reverse @order() {
    if @rng.chance(0.1) { continue }
    steps[counter] = if @rng.chance(0.05) { -span } else { span }
    span *= @trips[counter] + @rng.below(5)
  }

  steps
}

fn Maker.cell(edit self, grid: Size) -> Operand<Address> {
  steps = if @rng.chance(0.05) { @layout() } else { copy @layouts[grid] }
  var start = 0
  for step in steps {
    if @rng.chance(0.3) { start += step * @rng.between(-2, 2) }
  }

  :cell(Address { grid, cell: Linear { start, steps } })
}

// Reads from the first few grids, and writes to the target.
fn Maker.statement(edit self, sources: Int, target: Size) -> List<Instruction<Address>> {
  var code = List<Instruction<Address>>(), has_register = @rng.chance(0.02)
  for _ in 0..@rng.between(1, 4) {
    // Most are sums, which never hide a wrong operand.
    operation = if @rng.chance(0.6) { Operation.add } else { Operation.all[@rng.below(11)] }
    operand: Operand<Address> = if operation is :store or (has_register and @rng.chance(0.4)) {
      has_register = true
      :register(:numbered(7))
    } else if @rng.chance(0.15) {
      :constant(@rng.float())
    } else {
      @cell(@rng.below(sources))
    }

    code.push(Instruction { operation, operand })
  }

  // This keeps a long chain of sums from reaching infinity.
  code.push(multiply_by(0.25))
  code.push(Instruction { operation: :store, operand: @cell(target) })
  code
}

// Makes up a sweep over rows and columns, and perhaps layers, that updates a grid in place from
// cells near the one that it writes. A second grid may be read, or updated along with it.
internal fn random_sweep(seed: u64) -> Program {
  var maker = Maker { rng: random.new(seed) }
  rows = if maker.rng.chance(0.5) { maker.rng.between(4, 30) } else { maker.rng.between(60, 200) }
  maker.trips = [rows, maker.rng.between(4, 9000 / rows + 70)]
  if rows > 128 and maker.rng.chance(0.5) { maker.trips[1] = maker.rng.between(150, 300) }
  if rows < 140 and maker.rng.chance(0.3) { maker.trips.insert(0, 2) }

  for _ in 0..maker.rng.between(1, 2) {
    var steps = List.filled(maker.trips.size, 0), span = 1
    for counter in reverse 0..steps.size {
      steps[counter] = span
      span *= maker.trips[counter] + maker.rng.between(2, 6)
    }

    maker.layouts.push(if maker.rng.chance(0.1) { maker.layout() } else { steps })
  }

  // Needing the cells to the west and north leaves neither loop free.
  steps = copy maker.layouts[0]
  starts = [0, -steps[steps.size - 1], -steps[steps.size - 2]]
  var body = starts.map(start => on_cell(:add, 0, start, steps))
  body.append([multiply_by(0.3), on_cell(:store, 0, 0, steps)])
  if maker.rng.chance(0.7) {
    body.append(maker.statement(maker.layouts.size, maker.rng.below(maker.layouts.size)))
  }

  var program = assembled(maker.trips, maker.layouts.size, body)
  if maker.rng.chance(0.3) { program.levels = maker.levels() }
  program
}

// sea[y][x] = (sea[y][x - 1] + sea[y - 1][x] + sea[y - up][x + right]) * 0.3
internal fn far_reaching_sweep(trips: [Size; 2], up: Int, right: Int) -> Program {
  steps: List<Int> = [trips[1] + 20, 1]
  sum = [-1, -steps[0], right - up * steps[0]].map(start => on_cell(:add, 0, start, steps))
  assembled(trips, 1, sum + [multiply_by(0.3), on_cell(:store, 0, 0, steps)])
}

// Updates each of some grids in place, from its own new cells and those of the grid before it.
// Grid 0 is only read.
internal fn chained_sweeps(written: Size) -> Program {
  steps = [310, 1]
  var body = List<Instruction<Address>>()
  for grid in 1..=written {
    body.append([
      on_cell(:load, grid - 1, -1, steps),
      on_cell(:add, grid, -1, steps),
      on_cell(:add, grid, -310, steps),
      multiply_by(0.3),
      on_cell(:store, grid, 0, steps),
    ])
  }

  assembled([200, 300], written + 1, body)
}

// line[x + to] = line[x + from] / 2, in which each trip has an idle loop with a huge factor.
internal fn shifted_copy(from: Int, to: Int) -> Program {
  steps = [1, Int.min_value()]
  Program {
    grids: [Grid("line", [300])],
    counters: [Counter { name: "x", trips: 200 }, Counter { name: "idle", trips: 1 }],
    levels: untiled([0, 1]),
    body: [
      on_cell(:load, 0, from, steps),
      Instruction { operation: :divide, operand: :constant(2.0) },
      on_cell(:store, 0, to, steps),
    ],
  }
}

// Gives each of a program's cells some components, and has a last loop go through them. An access
// may be to the next component, which can forbid moving that loop out.
internal fn with_components(take program: Program, seed: u64) -> Program {
  var rng = random.new(seed)
  components = Size(rng.between(2, 3))
  program.levels.push(Level { counter: program.counters.size, step: 1 })
  program.counters.push(Counter { name: "c", trips: components })
  for edit instruction in program.body {
    if edit instruction.operand is :cell(address) {
      address.cell = Linear {
        start: address.cell.start * (components + 1) + Int(rng.chance(0.2)),
        steps: address.cell.steps.map(step => step * (components + 1)) + [1],
      }
    }
  }

  program.grids = program.grids.map(grid => Grid(grid.name, [grid.size * (components + 1)]))
  program
}

// Has peaks gather the accumulator at some points in the body. Most are in a grid of their own, but
// bytecode may put them anywhere.
internal fn with_peaks(take program: Program, seed: u64) -> Program {
  var rng = random.new(seed)
  program.grids.push(Grid("peaks", [8]))
  for _ in 0..rng.between(1, 8) {
    grid = if rng.chance(0.8) { program.grids.size - 1 } else { rng.below(program.grids.size) }
    cell = rng.below(program.grids[grid].size)
    peak = Peak { extreme: Extreme.all[rng.below(2)], grid, cell }
    at = rng.between(1, program.body.size)
    program.body.insert(at, Instruction { operation: :store, operand: :peak(peak) })
  }

  program
}

// Gives most of the peaks places. Unlike a nest, bytecode may have them share cells and places.
internal fn with_places(take program: Program, seed: u64) -> Program {
  var rng = random.new(seed)
  for edit instruction in program.body {
    if edit instruction.operand is :peak(peak) and rng.chance(0.8) {
      firsts = program.counters.map(_ => rng.between(-9, 9))
      peak.place = Place { grid: program.grids.size, firsts }
      program.grids.push(Grid("place{rng.below(12)}", [firsts.size]))
    }
  }

  program
}

// The same program, if its loops had been written in the opposite order and then swapped back.
internal fn with_counters_reversed(take program: Program) -> Program {
  program.counters.reverse()
  for edit level in program.levels { level.counter = program.counters.size - 1 - level.counter }
  for edit instruction in program.body {
    if edit instruction.operand is :cell(address) { address.cell.steps.reverse() }
  }

  program
}
