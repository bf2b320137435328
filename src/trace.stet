// Reports what bytecode would read and write, without needing the cells.

import ./bytecode
import ./problem { Problem }

// One read or write. `counts` says how many trips each loop has made before this iteration, in the
// order that the loops were added, and `cell` is a position in `Machine.cells`.
pub data Touch { counts: [Int], grid: Str, cell: Int, is_write: Bool }

pub fn each_touch(code: [u8], visit: fn(Touch)) fails Problem {
  program = bytecode.decode(code)
  _ = program.each_iteration(counts => {
    for instruction in program.body {
      :cell(address) = instruction.operand else continue
      grid = program.grids[address.grid].name
      visit(Touch {
        counts,
        grid,
        cell: address.cell.at(counts),
        is_write: instruction.operation is :store,
      })
    }
  })
}
