// The instructions that make up the body of a loop. The machine has one accumulator, and each
// instruction combines it with one operand.

import ./linear { Linear }

// A load sets the accumulator from the operand alone, and `store` copies it to the operand. The
// rest have the accumulator on their left and the operand on their right.
internal table Operation | opcode: u8 {
  load                   | 0x10
  store                  | 0x11
  add                    | 0x12
  subtract               | 0x13
  multiply               | 0x14
  divide                 | 0x15
  min                    | 0x16
  max                    | 0x17
  load_negated           | 0x18
  load_abs               | 0x19
  load_sqrt              | 0x1a
}

// A Cell is a grid's name and subscripts until the statement joins a nest, and an Address after.
internal type Operand<Cell: Owned> = cell(Cell) | constant(F64) | register(Size)

internal data Instruction<Cell: Owned> { operation: Operation, operand: Operand<Cell> }

// A grid's number, and a position among its cells.
internal data Address { grid: Size, cell: Linear }
