// The invented machine: it holds the cells of some grids, and runs bytecode on them.

import ./bytecode
import ./grid { Grid }
import ./instruction { Address, Instruction, Operation }
import ./linear { Point, is_iteration, value_at }
import ./problem { Problem }
import ./program { Program }
import ./route { Thresholds, choose_route }
import ./singly { run_singly }
import ./sweep { sweep }

// Bank i + 1 holds the cells of grid i. While iterations run singly, bank 0 holds the constants and
// registers, so that every operand is fetched in the same way.
pub type Machine { grids: List<Grid>, banks: List<List<F64>> }

// Returns a machine in which every cell of the grids is 0.
pub fn Machine.new(grids: [Grid]) -> Machine fails Problem {
  var machine = Machine { grids: [], banks: [[]] }
  for grid in grids {
    if machine.grids.has(grid) { continue }
    if machine.grids.any(known => known.name == grid.name) { fail :grid_mismatch(grid.name) }

    machine.grids.push(grid)
    machine.banks.push(List.filled(grid.size, 0.0))
  }

  machine
}

// Returns a grid's cells, row by row. They can be changed in place.
pub fn Machine.cells(self, grid: Grid) -> edit [F64] fails Problem { @banks[@bank_of(grid)][..] }

fn Machine.bank_of(self, grid: Grid) -> Size fails Problem {
  index = @grids.find_where(known => known.name == grid.name) else fail :unknown_grid(grid.name)
  if @grids[index] != grid { fail :grid_mismatch(grid.name) }
  index + 1
}

// Runs bytecode to its end. If that fails, no cell has changed.
pub fn Machine.run(edit self, code: [u8]) fails Problem {
  @run_program(bytecode.decode(code), Thresholds {})
}

fn Machine.run_program(edit self, take program: Program, thresholds: Thresholds) fails Problem {
  proved require program.is_valid()

  @adopt(edit program)
  if choose_route(program, thresholds) is some(route) {
    _ = sweep(program, route, edit @banks)
  } else {
    _ = run_singly(program, edit @banks)
  }
}

// Numbers the program's grids by their banks, since bytecode may declare one grid twice. A factor
// that never takes effect becomes 0, since no grid's extent limits it.
fn Machine.adopt(self, edit program: Program) fails Problem {
  spec was = old program

  proved require was.is_valid()
  claim program.counters == was.counters and program.levels == was.levels
  claim if succeeds {
    program.body.size == was.body.size
      and every i, instruction in program.body { @has_adopted(was, was.body[i], instruction) }
  }

  banks = program.grids.map(grid => @bank_of(grid))
  trips = program.trips()
  for i, edit instruction in program.body {
    invariant program.body.size == was.body.size
    invariant every done in 0..i { @has_adopted(was, was.body[done], program.body[done]) }
    invariant every later in i..was.body.size { identical(program.body[later], was.body[later]) }

    if edit instruction.operand is :cell(address) {
      address.grid = banks[address.grid]
      address.cell.drop_idle_steps(trips)
    }
  }
}

// The instruction does what it did, and to the same cell of the same grid in every iteration.
spec fn Machine.has_adopted(
  self,
  program: Program,
  was: Instruction<Address>,
  now: Instruction<Address>,
) -> Bool {
  :cell(before) = was.operand else return identical(now, was)
  now.operation == was.operation
    and now.operand is :cell(after)
    and before.grid < program.grids.size
    and @grids.get(after.grid - 1) == program.grids[before.grid]
    and after.cell.steps.size == before.cell.steps.size
    and every point: Point {
      if is_iteration(point.at, program.trips()) {
        value_at(after.cell, point.at) == value_at(before.cell, point.at)
      }
    }
}
