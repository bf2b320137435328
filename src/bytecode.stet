// Writes and reads programs as bytes. README.md describes the format.

import cursor { Cursor }
import leb128
import ./grid { Grid, size_of_product }
import ./instruction { Address, Instruction, Operand, Operation, stays_inside }
import ./linear { Linear }
import ./problem { Problem }
import ./program { Counter, Program }
import ./schedule { Level, is_complete, is_nested, pins }

const header = "LOOP\u{1}"

const end_opcode: u8 = 0
const grid_opcode: u8 = 1
const counter_opcode: u8 = 2
const loop_opcode: u8 = 3

const cell_tag: u8 = 0
const constant_tag: u8 = 1
const register_tag: u8 = 2

// The machine takes a stack frame for each level, so bytecode mustn't be able to ask for any
// number.
const max_levels = 1024

internal fn encode(program: Program) -> List<u8> {
  var out = copy header.bytes
  for grid in program.grids {
    out.push(grid_opcode)
    cursor.put_length_prefixed(edit out, grid.name)
    put_size(edit out, grid.extents.size)
    for extent in grid.extents { put_size(edit out, extent) }
  }

  for counter in program.counters {
    out.push(counter_opcode)
    cursor.put_length_prefixed(edit out, counter.name)
    put_size(edit out, counter.trips)
  }

  for level in program.levels {
    out.push(loop_opcode)
    put_size(edit out, level.counter)
    put_size(edit out, level.step)
  }

  for instruction in program.body {
    out.push(instruction.operation.opcode)
    put_operand(edit out, instruction.operand)
  }

  out.push(end_opcode)
  out
}

fn put_size(edit out: List<u8>, size: Size) { leb128.put(edit out, u64(size)) }

fn put_operand(edit out: List<u8>, operand: Operand<Address>) {
  match operand {
    :cell(address) => {
      out.push(cell_tag)
      put_size(edit out, address.grid)
      leb128.put_signed(edit out, address.cell.start)
      for step in address.cell.steps { leb128.put_signed(edit out, step) }
    }
    :constant(number) => {
      out.push(constant_tag)
      out.put_le64(number.bits())
    }
    :register(number) => {
      out.push(register_tag)
      put_size(edit out, number)
    }
  }
}

// Checks all that the machine relies on, so a program that's accepted can't stop partway.
internal fn decode(code: [u8]) -> Program fails Problem {
  claim terminates
  claim if succeeds { result.is_valid() }

  var input = cursor.new(code)
  read_program(edit input) catch e {
    reason = match e {
      Flaw(flaw) => flaw.reason
      cursor.Error(error) => if error.kind is :truncated {
        "it ends too soon"
      } else {
        "a number is too large"
      }
    }

    fail :bad_bytecode(input.position(), reason)
  }
}

pub fn listing(code: [u8]) -> Text fails Problem { decode(code).listing() }

type Flaw { reason: Text }

fn check(condition: Bool, reason: Str) {
  if not condition { fail Flaw { reason } }
}

fn read_program(edit input: Cursor) -> Program {
  claim if succeeds { result.is_valid() }

  check(input.bytes(header.size) == header.bytes, "it doesn't begin with LOOP and version 1")

  var program = Program { grids: [], counters: [], levels: [], body: [] }
  while eat(edit input, grid_opcode) {
    decreases input.remaining()

    program.grids.push(read_grid(edit input))
  }

  while eat(edit input, counter_opcode) {
    decreases input.remaining()

    name = read_name(edit input)
    program.counters.push(Counter { name, trips: input.varint_size() })
  }

  check(size_of_product(program.trips()) is not none, "it has more than 2^56 iterations")
  program.levels = read_levels(edit input, program.counters.size)
  while not eat(edit input, end_opcode) {
    invariant program.is_valid()
    decreases input.remaining()

    instruction = read_instruction(edit input, program)
    program.body.push(instruction)
  }

  check(input.is_at_end(), "bytes follow its end")
  program
}

// Moves past the opcode if it's next.
fn eat(edit input: Cursor, opcode: u8) -> Bool {
  input.rest.first() == opcode and input.u8() == opcode
}

fn read_name(edit input: Cursor) -> Text {
  input.length_prefixed().utf8() else fail Flaw { reason: "a name isn't UTF-8" }
}

fn read_grid(edit input: Cursor) -> Grid {
  name = read_name(edit input)
  var extents = List<Int>()
  for _ in 0..input.varint_size() { extents.push(input.varint_size()) }
  Grid(name, extents) catch problem { fail Flaw { reason: "{problem}" } }
}

fn read_levels(edit input: Cursor, counters: Size) -> List<Level> {
  claim if succeeds { is_complete(result, counters) }

  var levels = List<Level>(), is_single = List.filled(counters, false)
  while eat(edit input, loop_opcode) {
    invariant is_nested(levels, counters) and is_single.size == counters
    invariant every counter in 0..counters { is_single[counter] == pins(levels, counter) }

    counter = input.varint_size()
    step = input.varint_size()
    check(counter < counters, "a loop's counter isn't declared")
    check(step >= 1, "a loop's step is 0")
    check(not is_single[counter], "a loop is inside one that already steps its counter by 1")
    check(levels.size < max_levels, "its loops are more than {max_levels} deep")
    levels.push(Level { counter, step })
    is_single[counter] = step == 1
  }

  check(not is_single.has(false), "a counter has no loop that steps it by 1")
  levels
}

fn read_instruction(edit input: Cursor, program: Program) -> Instruction<Address> {
  claim input.remaining() < old input.remaining() or fails
  claim if succeeds and result.operand is :cell(address) {
    address.is_inside(program.trips(), program.sizes())
  }

  opcode = input.u8()
  operation = Operation.all.first_where(each => each.opcode == opcode)
    else fail Flaw { reason: "an opcode is unknown or out of place" }

  tag = input.u8()
  operand: Operand<Address> = if tag == cell_tag {
    :cell(read_address(edit input, program))
  } else if tag == constant_tag {
    check(operation is not :store, "it stores to a constant")
    :constant(F64.from_bits(input.le64()))
  } else {
    check(tag == register_tag, "an operand's tag is unknown")
    :register(input.varint_size())
  }

  Instruction { operation, operand }
}

fn read_address(edit input: Cursor, program: Program) -> Address {
  claim if succeeds { result.is_inside(program.trips(), program.sizes()) }

  grid = input.varint_size()
  check(grid < program.grids.size, "an address's grid isn't declared")

  var cell = Linear { start: input.signed_varint(), steps: [] }
  for _ in program.counters { cell.steps.push(input.signed_varint()) }

  trips = program.trips()
  is_safe = trips.has(0)
    or (cell.reach(trips) is some(reach)
      and reach.low >= 0
      and reach.high < program.grids[grid].size)
  check(is_safe, "an address leaves its grid")
  Address { grid, cell }
}
