// The instructions that make up the body of a loop. The machine has one accumulator, and each
// instruction combines it with one operand.

import ./linear { Linear, Point, is_iteration, value_at }
import ./peak { Peak }

// A load sets the accumulator from the operand alone, and `store` copies it to the operand. The
// rest have the accumulator on their left and the operand on their right.
internal table Operation | opcode: u8 {
  load                   | 0x10
  store                  | 0x11
  add                    | 0x12
  subtract               | 0x13
  multiply               | 0x14
  divide                 | 0x15
  min                    | 0x16
  max                    | 0x17
  load_negated           | 0x18
  load_abs               | 0x19
  load_sqrt              | 0x1a
}

// A formula keeps its own parts in numbered registers, and a temporary is a register with a name.
internal type Register = numbered(Size) | named(Text)

// A Cell is a grid's name and subscripts until the statement joins a nest, and an Address after. A
// peak can only be stored to, which gathers the accumulator for it.
internal type Operand<Cell: Owned> = cell(Cell) | constant(F64) | register(Register) | peak(Peak)

internal data Instruction<Cell: Owned> { operation: Operation, operand: Operand<Cell> }

// Which NaN an operation gives depends on the processor's instructions and on the order of their
// operands, so they're all replaced by one before a result is stored.
internal inline fn with_standard_nan(number: F64) -> F64 {
  claim identical(result, number)

  if number.is_nan() { F64.nan() } else { number }
}

// A grid's number, and a position among its cells.
internal data Address { grid: Size, cell: Linear }

// In every iteration, the address is a cell of its grid. `sizes` has each grid's number of cells.
internal spec fn Address.is_inside(self, trips: [Size], sizes: [Size]) -> Bool {
  @grid < sizes.size and @cell.steps.size == trips.size and every point: Point {
    if is_iteration(point.at, trips) { 0 <= value_at(@cell, point.at) < sizes[@grid] }
  }
}

internal spec fn is_in_grid(operand: Operand<Address>, trips: [Size], sizes: [Size]) -> Bool {
  match operand {
    :cell(address) => address.is_inside(trips, sizes)
    :peak(peak) => peak.is_inside(trips, sizes)
    :constant(_) | :register(_) => true
  }
}

internal spec fn stays_inside(body: [Instruction<Address>], trips: [Size], sizes: [Size]) -> Bool {
  every instruction in body { is_in_grid(instruction.operand, trips, sizes) }
}

// It stores to a constant, or reads a peak.
internal spec fn misuses_operand<Cell: Owned>(instruction: Instruction<Cell>) -> Bool {
  if instruction.operation is :store {
    instruction.operand is :constant(_)
  } else {
    instruction.operand is :peak(_)
  }
}
