// The invented machine: it holds the cells of some grids, and runs bytecode on them.

must only panic explicitly

import ./batch { Log }
import ./bytecode
import ./clash { Clashes }
import ./grid { Grid, has_distinct_names }
import ./instruction { Address, Instruction, Operation }
import ./lanes { sizes_of }
import ./linear { Point, inside_is_modest, is_inside, is_iteration, value_at }
import ./ordinal { counts_at }
import ./pair { Pair }
import ./peak { Gathered, Place }
import ./problem { Problem }
import ./program { Program }
import ./route { Route, Thresholds, reorder_and_route }
import ./schedule { Visits, is_reversed, times_visited }
import ./singly { is_in_bank, run_singly }
import ./sweep { sweep }

// Bank i + 1 holds the cells of grid i. While iterations run singly, bank 0 holds the constants,
// registers and peaks, so that every operand is fetched in the same way.
pub type Machine { grids: List<Grid>, banks: List<List<F64>> } where banks.size == grids.size + 1
  claim every i, grid in @grids { @banks.get(i + 1) is some(bank) and bank.size == grid.size }
  claim has_distinct_names(@grids)

// Returns a machine in which every cell of the grids is 0.
pub fn Machine.new(grids: [Grid]) -> Machine fails Problem {
  var distinct = List<Grid>()
  for grid in grids {
    if distinct.has(grid) { continue }
    if distinct.any(known => known.name == grid.name) { fail :grid_mismatch(grid.name) }

    distinct.push(grid)
  }

  banks = List.filled_by(distinct.size + 1, i => List.filled(distinct.get(i - 1)?.size else 0, 0.0))
  Machine { grids: distinct, banks }
}

// Returns a grid's cells, row by row. They can be changed in place.
pub fn Machine.cells(self, grid: Grid) -> edit [F64] fails Problem { @banks[@bank_of(grid)][..] }

fn Machine.bank_of(self, grid: Grid) -> Size fails Problem {
  claim if succeeds { result <= @grids.size }

  index = @grids.find_where(known => known.name == grid.name) else fail :unknown_grid(grid.name)
  if @grids[index] != grid { fail :grid_mismatch(grid.name) }
  index + 1
}

// Runs bytecode to its end. If that fails, no cell has changed.
pub fn Machine.run(edit self, code: [u8]) fails Problem {
  claim terminates
  claim if fails { identical(self, old self) }

  _ = @run_program(bytecode.decode(code), Thresholds {})
}

// What a run did, as the proofs see it: a program's rows one at a time, or some batches along a
// route.
spec type Run = singly(Program, Visits) | routed(Route, Log)

spec fn Run.times(self, point: [Int]) -> Int {
  match self {
    :singly(_, rows) => times_visited(point, rows.pieces)
    :routed(route, log) => log.times(point, route)
  }
}

// An instruction of the earlier iteration didn't run until after one of the later iteration had.
spec fn Run.reverses(self, pair: Pair, first: Int, second: Int) -> Bool {
  match self {
    :singly(program, rows) => is_reversed(pair, rows.pieces) or any row in rows.pieces {
      is_inside(pair.earlier, row)
        and is_inside(pair.later, row)
        and program.trip_in_row(row, pair.later) <= program.trip_in_row(row, pair.earlier)
    }
    // The log only counts a shared turn as a reversal for a pair that needs its own.
    :routed(route, log) =>
      log.reverses(pair, route) or (first >= second and not route.clashes.needs_own_turn(pair))
  }
}

fn Machine.run_program(edit self, take program: Program, thresholds: Thresholds) -> ProofOnly<Run>
    fails Problem {
  proved require program.is_valid()
  claim succeeds == every grid in program.grids { @grids.has(grid) }
  claim if fails { identical(self, old self) }

  // Each iteration runs exactly once, and nothing else runs.
  claim if succeeds {
    every point: Point {
      result.times(point.at) == if is_iteration(point.at, program.trips()) { 1 } else { 0 }
    }
  }

  // A write never changes order with another access to its cell.
  claim if succeeds {
    every pair: Pair {
      if program.runs_in_order(pair) {
        every first in 0..program.body.size {
          every second in 0..program.body.size {
            if program.collides(pair, first, second) { not result.reverses(pair, first, second) }
          }
        }
      }
    }
  }

  spec written = program
  var adopted = program
  @adopt(edit adopted)
  prove every i, instruction in adopted.body {
    if instruction.operand is :cell(address) {
      is_in_bank(address, adopted.trips(), sizes_of(@banks))
    }
  } by {
    adopted_address_is_in_bank(self, written, written.body[i], instruction)
  }

  var gathered = Gathered()
  route = reorder_and_route(edit adopted, thresholds) else {
    rows = run_singly(adopted, edit @banks, edit gathered)
    @settle(adopted, gathered)
    return proof_only(Run.singly(adopted, rows))
  }

  prove every pair: Pair {
    every first in 0..written.body.size {
      every second in 0..written.body.size {
        if written.runs_in_order(pair) and written.collides(pair, first, second) {
          route.clashes.has(pair) and (first < second or route.clashes.needs_own_turn(pair))
        }
      }
    }
  }

  log = sweep(adopted, route, edit @banks, edit gathered)
  @settle(adopted, gathered)
  proof_only(Run.routed(route, log))
}

// Writes the peaks' cells after the last iteration, and then the places of those that were beaten.
fn Machine.settle(edit self, program: Program, gathered: Gathered) fails Problem {
  proved require every grid in program.grids { @grids.has(grid) }
  proved require every instruction in program.body {
    if instruction.operand is :peak(peak) { peak.is_inside(program.trips(), program.sizes()) }
  }

  claim succeeds
  claim if program.trips().has(0) { identical(self, old self) }

  var beaten = List<(Place, Size)>()
  for peak in program.peaks_to_settle() {
    invariant every (place, _) in beaten { place.fits(program.counters.size, program.sizes()) }

    prove peak.is_inside(program.trips(), program.sizes()) and not program.trips().has(0)
    edit cell = @banks[@bank_of(program.grids[peak.grid])][peak.cell]
    if peak.place is some(place) and gathered.winner(peak, cell) is some(ordinal) {
      beaten.push((place, ordinal))
    }

    cell = gathered.settled(peak, cell)
  }

  for (place, ordinal) in beaten {
    @fill_place(place, program.grids[place.grid], counts_at(ordinal, program.trips()))
  }
}

fn Machine.fill_place(edit self, place: Place, grid: Grid, counts: [Int]) fails Problem {
  proved require @grids.has(grid) and grid.size == counts.size and place.firsts.size == counts.size
  claim succeeds and @grids == old @grids

  // No other grid changes.
  claim every i, other in @grids {
    other == grid or identical(@banks[i + 1], (old @banks)[i + 1])
  }

  bank = @bank_of(grid)
  place.fill(counts, edit @banks[bank])
}

proof fn adopted_address_is_in_bank(
  machine: Machine,
  program: Program,
  was: Instruction<Address>,
  now: Instruction<Address>,
) {
  require program.is_valid(),
    program.body.any(each => identical(each, was)),
    machine.has_adopted(program, was, now)
  claim if now.operand is :cell(address) {
    is_in_bank(address, program.trips(), sizes_of(machine.banks))
  }

  if now.operand is :cell(address) and not program.trips().has(0) {
    inside_is_modest(address.cell, program.trips(), machine.banks[address.grid].size)
  }
}

// Numbers the program's grids by their banks, since bytecode may declare one grid twice. A factor
// that never takes effect becomes 0, since no grid's extent limits it. Peaks keep their numbers.
fn Machine.adopt(self, edit program: Program) fails Problem {
  spec was = old program

  proved require was.is_valid()
  claim succeeds == every grid in was.grids { @grids.has(grid) }
  claim program.counters == was.counters and program.levels == was.levels
  claim if succeeds {
    program.body.size == was.body.size
      and every i, instruction in program.body { @has_adopted(was, was.body[i], instruction) }
  }

  banks = program.grids.map(grid => @bank_of(grid))
  trips = program.trips()
  for i, edit instruction in program.body {
    invariant every done in 0..i { @has_adopted(was, was.body[done], program.body[done]) }
    invariant every later in i..was.body.size { identical(program.body[later], was.body[later]) }

    if edit instruction.operand is :cell(address) {
      address.grid = banks[address.grid]
      address.cell.drop_idle_steps(trips)
    }
  }
}

// The instruction does what it did, and to the same cell of the same grid in every iteration.
spec fn Machine.has_adopted(
  self,
  program: Program,
  was: Instruction<Address>,
  now: Instruction<Address>,
) -> Bool {
  :cell(before) = was.operand else return identical(now, was)
  now.operation == was.operation
    and now.operand is :cell(after)
    and before.grid < program.grids.size
    and @grids.find_where(known => known.name == program.grids[before.grid].name) == after.grid - 1
    and @grids.get(after.grid - 1) == program.grids[before.grid]
    and after.cell.steps.size == program.counters.size
    and (every i, counter in program.counters { counter.trips != 1 or after.cell.steps[i] == 0 })
    and every point: Point {
      if is_iteration(point.at, program.trips()) {
        value_at(after.cell, point.at) == value_at(before.cell, point.at)
      }
    }
}
