// The right-hand side of a statement. A Value is kept as the code that computes it, so a long
// formula needs no tree and no recursion.

import ./grid { Grid }
import ./instruction { Instruction, Operand, Operation, misuses_operand }
import ./sum { Sum }

// The code leaves the value in the accumulator, and may overwrite the first `registers` registers.
pub type Value { internal readonly code: List<Instruction<Reference>>, registers: Size }
  claim every instruction in @code { can_be_in_value(instruction) }

// Only a nest adds the instructions that give a temporary, or gather a peak.
internal spec fn can_be_in_value(instruction: Instruction<Reference>) -> Bool {
  not misuses_operand(instruction)
    and instruction.operand is not :peak(_)
    and not (instruction.operation is :store and instruction.operand is :register(:named(_)))
}

// A cell as its author names it, such as height[y][x - 1].
internal data Reference { grid: Grid, subscripts: List<Sum> }

pub Reference is Shown {
  fn text(self) -> Text {
    @grid.name + @subscripts.map(subscript => "[{subscript}]").join("")
  }
}

pub fn Value.constant(number: F64) -> Value { Value.of(:constant(number)) }

internal fn Value.cell(grid: Grid, subscripts: [Sum]) -> Value {
  Value.of(:cell(Reference { grid, subscripts }))
}

internal fn Value.temporary(name: Str) -> Value { Value.of(:register(:named(name))) }

fn Value.of(take operand: Operand<Reference>) -> Value {
  proved require operand is not :peak(_)

  Value { code: [Instruction { operation: :load, operand }], registers: 0 }
}

pub fn Value.plus(take self, take other: Value) -> Value { @combine(:add, other) }
pub fn Value.minus(take self, take other: Value) -> Value { @combine(:subtract, other) }
pub fn Value.times(take self, take other: Value) -> Value { @combine(:multiply, other) }
pub fn Value.divided_by(take self, take other: Value) -> Value { @combine(:divide, other) }
pub fn Value.min(take self, take other: Value) -> Value { @combine(:min, other) }
pub fn Value.max(take self, take other: Value) -> Value { @combine(:max, other) }

pub fn Value.negated(take self) -> Value { @apply(:load_negated) }
pub fn Value.abs(take self) -> Value { @apply(:load_abs) }
pub fn Value.sqrt(take self) -> Value { @apply(:load_sqrt) }

// Returns the code of a statement that assigns this value to a cell.
internal fn Value.stored_in(take self, grid: Grid, subscripts: [Sum]) -> Value {
  @code.push(Instruction { operation: :store, operand: :cell(Reference { grid, subscripts }) })
  self
}

// The two sides are never swapped or regrouped, since that could change a float's last bits.
fn Value.combine(take self, operation: Operation, take right: Value) -> Value {
  proved require operation is not :store

  if right.lone_operand() is some(operand) {
    @code.push(Instruction { operation, operand })
    return self
  }

  // The right side goes first, and waits in a register that the left side leaves alone.
  spare = @registers
  right.code.push(Instruction { operation: :store, operand: :register(:numbered(spare)) })
  right.code.append(take @code)
  right.code.push(Instruction { operation, operand: :register(:numbered(spare)) })
  right.registers = max(right.registers, spare + 1)
  right
}

fn Value.apply(take self, operation: Operation) -> Value {
  proved require operation is not :store

  if @lone_operand() is some(operand) {
    return Value { code: [Instruction { operation, operand }], registers: 0 }
  }

  @code.push(Instruction { operation: :store, operand: :register(:numbered(0)) })
  @code.push(Instruction { operation, operand: :register(:numbered(0)) })
  @registers = max(@registers, 1)
  self
}

// Returns the cell, constant or temporary that this value is, if it's nothing more.
fn Value.lone_operand(self) -> Operand<Reference>? {
  if @code is [only] and only.operation is :load { only.operand } else { none }
}
