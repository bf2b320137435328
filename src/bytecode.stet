// Writes and reads programs as bytes. docs/bytecode.md describes the format.

part proofs/bytecode

import cursor { Cursor }
import leb128
import ./grid { Grid, fits_in_size, size_of_product }
import ./instruction {
  Address, Instruction, Operand, Operation, is_in_grid, stays_inside, misuses_operand,
}
import ./linear { Linear, stays_below }
import ./peak { Extreme, Peak, Place }
import ./problem { Problem }
import ./program { Counter, Program }
import ./schedule { Level, is_complete, is_nested, pins }

const header = "LOOP\u{1}"

const end_opcode: u8 = 0
const grid_opcode: u8 = 1
const counter_opcode: u8 = 2
const loop_opcode: u8 = 3

const cell_tag: u8 = 0
const constant_tag: u8 = 1
const register_tag: u8 = 2
const temporary_tag: u8 = 3

table peak_tag(extreme: Extreme, has_place: Bool) -> u8 {
  :highest | false => 4
  :lowest  | false => 5
  :highest | true  => 6
  :lowest  | true  => 7
}

table peak_kind(tag: u8) -> (Extreme, Bool)? {
  4    => (:highest, false)
  5    => (:lowest, false)
  6    => (:highest, true)
  7    => (:lowest, true)
  else => none
}

// Moving from one piece to the next may go through every level, so bytecode mustn't be able to ask
// for any number.
internal const max_levels = 1024

// The format can say all that's in the program, and the reader's checks allow it.
internal spec fn can_be_read(program: Program) -> Bool {
  program.is_valid()
    and fits_in_size(program.trips())
    and can_read_levels(program.levels, program.counters.size)
    and every instruction in program.body { not misuses_operand(instruction) }
}

// Decoding undoes encoding.
internal proof fn reads_back(program: Program) {
  require can_be_read(program)
  claim if encode(program) returns code { identical(decode(code), program) }
}

internal fn encode(program: Program) -> List<u8> {
  claim result == program_bytes(program)

  var out = copy header.bytes
  for i, grid in program.grids {
    invariant out == header.bytes + grids_bytes(program.grids[..i])

    put_grid(edit out, grid)
  }

  spec to_counters = out
  for i, counter in program.counters {
    invariant out == to_counters + counters_bytes(program.counters[..i])

    out.push(counter_opcode)
    cursor.put_length_prefixed(edit out, counter.name)
    put_size(edit out, counter.trips)
  }

  spec to_levels = out
  for i, level in program.levels {
    invariant out == to_levels + levels_bytes(program.levels[..i])

    out.push(loop_opcode)
    put_size(edit out, level.counter)
    put_size(edit out, level.step)
  }

  spec to_body = out
  for i, instruction in program.body {
    invariant out == to_body + body_bytes(program.body[..i])

    out.push(instruction.operation.opcode)
    put_operand(edit out, instruction.operand)
  }

  out.push(end_opcode)
  out
}

fn put_grid(edit out: List<u8>, grid: Grid) {
  claim out == old out + [grid_opcode] + grid_bytes(grid)

  out.push(grid_opcode)
  cursor.put_length_prefixed(edit out, grid.name)
  put_size(edit out, grid.extents.size)
  spec to_extents = out
  for i, extent in grid.extents {
    invariant out == to_extents + sizes_bytes(grid.extents[..i])

    put_size(edit out, extent)
  }
}

fn put_size(edit out: List<u8>, size: Size) { leb128.put(edit out, u64(size)) }

fn put_numbers(edit out: List<u8>, numbers: [Int]) {
  claim out == old out + numbers_bytes(numbers)

  for number in numbers { leb128.put_signed(edit out, number) }
}

fn put_operand(edit out: List<u8>, operand: Operand<Address>) {
  claim out == old out + operand_bytes(operand)

  match operand {
    :cell(address) => {
      out.push(cell_tag)
      put_size(edit out, address.grid)
      leb128.put_signed(edit out, address.cell.start)
      put_numbers(edit out, address.cell.steps)
    }
    :constant(number) => {
      out.push(constant_tag)
      out.put_le64(number.bits())
    }
    :register(:numbered(number)) => {
      out.push(register_tag)
      put_size(edit out, number)
    }
    :register(:named(name)) => {
      out.push(temporary_tag)
      cursor.put_length_prefixed(edit out, name)
    }
    :peak(peak) => {
      out.push(peak_tag(peak.extreme, peak.place is not none))
      put_size(edit out, peak.grid)
      put_size(edit out, peak.cell)
      if peak.place is some(place) {
        put_size(edit out, place.grid)
        put_numbers(edit out, place.firsts)
      }
    }
  }
}

// Checks all that the machine relies on, so a program that's accepted can't stop partway.
internal fn decode(code: [u8]) -> Program fails Problem {
  claim never panics
  claim terminates
  claim if succeeds { result.is_valid() }
  claim every program: Program {
    if can_be_read(program) and code == program_bytes(program) {
      succeeds and identical(result, program)
    }
  }

  var input = cursor.new(code)
  read_program(edit input) catch e {
    reason = match e {
      Flaw(flaw) => flaw.reason
      cursor.Error(error) => if error.kind is :truncated {
        "it ends too soon"
      } else {
        "a number is too large"
      }
    }

    fail :bad_bytecode(input.position(), reason)
  }
}

pub fn listing(code: [u8]) -> Text fails Problem { decode(code).listing() }

type Flaw { reason: Text }

fn check(condition: Bool, reason: Str) {
  if not condition { fail Flaw { reason } }
}

fn read_program(edit input: Cursor) -> Program {
  claim if succeeds { result.is_valid() }
  claim every program: Program {
    if can_be_read(program) and old input.rest == program_bytes(program) {
      succeeds and identical(result, program)
    }
  }

  spec code = input.rest
  check(input.bytes(header.size) == header.bytes, "it doesn't begin with LOOP and version 1")

  prove every written: Program {
    if code == program_bytes(written) {
      comes_next(input.rest, grids_bytes(written.grids), grid_opcode)
        and input.rest == grids_bytes(written.grids) + after_grids(written)
    }
  } by {
    sections_end(written)
  }

  grids = read_grids(edit input)

  counters = read_counters(edit input)

  var program = Program { grids, counters, levels: [], body: [] }
  check(size_of_product(program.trips()) is not none, "it has more than 2^56 iterations")

  program.levels = read_levels(edit input, program.counters.size)

  program.body = read_body(edit input, program)
  check(input.is_at_end(), "bytes follow its end")
  program
}

fn read_name(edit input: Cursor) -> Text {
  claim input.remaining() <= old input.remaining()
  claim every name: Text {
    if (old input.rest).starts_with(name_bytes(name)) {
      succeeds and result == name and old input.rest == name_bytes(name) + input.rest
    }
  }

  input.length_prefixed().utf8() else fail Flaw { reason: "a name isn't UTF-8" }
}

fn read_grids(edit input: Cursor) -> List<Grid> {
  claim every grids: List<Grid> {
    if comes_next(old input.rest, grids_bytes(grids), grid_opcode) {
      succeeds and result == grids and old input.rest == grids_bytes(grids) + input.rest
    }
  }

  var found = List<Grid>()
  while input.rest.first() == grid_opcode {
    invariant every grids: List<Grid> {
      if comes_next(old input.rest, grids_bytes(grids), grid_opcode) {
        found.is_prefix_of(grids) and old input.rest == grids_bytes(found) + input.rest
      }
    }

    decreases input.remaining()

    prove every grids: List<Grid> {
      if comes_next(old input.rest, grids_bytes(grids), grid_opcode) {
        found.size < grids.size and input.rest[1..].starts_with(grid_bytes(grids[found.size]))
      }
    } by {
      grid_is_next(grids, found.size)
    }

    _ = input.u8()
    found.push(read_grid(edit input))
  }

  found
}

fn read_grid(edit input: Cursor) -> Grid {
  claim input.remaining() <= old input.remaining()
  claim every grid: Grid {
    if (old input.rest).starts_with(grid_bytes(grid)) {
      succeeds and result == grid and old input.rest == grid_bytes(grid) + input.rest
    }
  }

  name = read_name(edit input)
  extents = read_extents(edit input)
  Grid(name, extents) catch problem { fail Flaw { reason: "{problem}" } }
}

fn read_extents(edit input: Cursor) -> List<Int> {
  claim input.remaining() <= old input.remaining()
  claim every extents: List<Size> {
    if (old input.rest).starts_with(extents_bytes(extents)) {
      succeeds and result == extents and old input.rest == extents_bytes(extents) + input.rest
    }
  }

  rank = input.varint_size()
  var found = List<Int>()
  for i in 0..rank {
    invariant input.remaining() <= old input.remaining()
    invariant every extents: List<Size> {
      if (old input.rest).starts_with(extents_bytes(extents)) {
        rank == extents.size
          and found == extents[..i]
          and old input.rest == leb128.encoding(rank) + sizes_bytes(extents[..i]) + input.rest
      }
    }

    found.push(input.varint_size())
  }

  found
}

fn read_counters(edit input: Cursor) -> List<Counter> {
  claim every counters: List<Counter> {
    if comes_next(old input.rest, counters_bytes(counters), counter_opcode) {
      succeeds and result == counters and old input.rest == counters_bytes(counters) + input.rest
    }
  }

  var found = List<Counter>()
  while input.rest.first() == counter_opcode {
    invariant every counters: List<Counter> {
      if comes_next(old input.rest, counters_bytes(counters), counter_opcode) {
        found.is_prefix_of(counters) and old input.rest == counters_bytes(found) + input.rest
      }
    }

    decreases input.remaining()

    prove every counters: List<Counter> {
      if comes_next(old input.rest, counters_bytes(counters), counter_opcode) {
        found.size < counters.size
          and input.rest[1..].starts_with(counter_bytes(counters[found.size]))
      }
    }

    _ = input.u8()
    found.push(read_counter(edit input))
  }

  prove every counters: List<Counter> {
    if comes_next(old input.rest, counters_bytes(counters), counter_opcode) {
      found.size == counters.size
    }
  } by {
    counter_is_next(counters, found.size)
  }

  found
}

fn read_counter(edit input: Cursor) -> Counter {
  claim input.remaining() <= old input.remaining()
  claim every counter: Counter {
    if (old input.rest).starts_with(counter_bytes(counter)) {
      succeeds and result == counter and old input.rest == counter_bytes(counter) + input.rest
    }
  }

  name = read_name(edit input)
  Counter { name, trips: input.varint_size() }
}

fn read_levels(edit input: Cursor, counters: Size) -> List<Level> {
  claim if succeeds { is_complete(result, counters) }
  claim every written: List<Level> {
    if has_levels(old input.rest, written, counters) {
      succeeds and result == written and old input.rest == levels_bytes(written) + input.rest
    }
  }

  var levels = List<Level>(), is_single = List.filled(counters, false)
  while input.rest.first() == loop_opcode {
    invariant every counter in 0..counters { is_single[counter] == pins(levels, counter) }
    invariant every written: List<Level> {
      if has_levels(old input.rest, written, counters) {
        levels.is_prefix_of(written) and old input.rest == levels_bytes(levels) + input.rest
      }
    }

    decreases input.remaining()

    prove every written: List<Level> {
      if has_levels(old input.rest, written, counters) {
        levels.size < written.size
          and input.rest[1..].starts_with(level_bytes(written[levels.size]))
      }
    }

    _ = input.u8()
    level = read_level(edit input, counters)
    check(not is_single[level.counter], "a loop is inside one that already steps its counter by 1")
    check(levels.size < max_levels, "its loops are more than {max_levels} deep")
    levels.push(level)
    is_single[level.counter] = level.step == 1
  }

  prove every written: List<Level> {
    if has_levels(old input.rest, written, counters) {
      levels.size == written.size and levels == written
    }
  } by {
    level_is_next(written, levels.size)
  }

  check(not is_single.has(false), "a counter has no loop that steps it by 1")
  levels
}

fn read_level(edit input: Cursor, counters: Size) -> Level {
  claim input.remaining() <= old input.remaining()
  claim if succeeds { result.counter < counters }
  claim every level: Level {
    if (old input.rest).starts_with(level_bytes(level))
        and level.counter < counters
        and level.step <= Size.largest() {
      succeeds and result == level and old input.rest == level_bytes(level) + input.rest
    }
  }

  counter = input.varint_size()
  step = input.varint_size()
  check(counter < counters, "a loop's counter isn't declared")
  check(step >= 1, "a loop's step is 0")
  Level { counter, step }
}

// Reads the instructions, and the end that follows them.
fn read_body(edit input: Cursor, program: Program) -> List<Instruction<Address>> {
  claim if succeeds { stays_inside(result, program.trips(), program.sizes()) }
  claim every body: List<Instruction<Address>> {
    if has_body(old input.rest, body, program) {
      succeeds and identical(result, body) and input.rest.is_empty()
    }
  }

  var found = List<Instruction<Address>>()
  while input.rest.first() != end_opcode {
    invariant every body: List<Instruction<Address>> {
      if has_body(old input.rest, body, program) {
        found.size <= body.size
          and identical(found[..], body[..found.size])
          and input.rest == body_bytes(body[found.size..]) + [end_opcode]
      }
    }

    decreases input.remaining()

    prove every body: List<Instruction<Address>> {
      if has_body(old input.rest, body, program) {
        found.size < body.size
          and can_read(body[found.size], program)
          and input.rest
            == instruction_bytes(body[found.size])
              + (body_bytes(body[found.size + 1..]) + [end_opcode])
      }
    } by {
      instruction_is_next(body, found.size)
    }

    found.push(read_instruction(edit input, program))
  }

  prove every body: List<Instruction<Address>> {
    if has_body(old input.rest, body, program) { found.size == body.size }
  }

  _ = input.u8()
  found
}

fn read_instruction(edit input: Cursor, program: Program) -> Instruction<Address> {
  claim input.remaining() < old input.remaining() or fails
  claim if succeeds { is_in_grid(result.operand, program.trips(), program.sizes()) }
  claim every instruction: Instruction<Address> {
    if (old input.rest).starts_with(instruction_bytes(instruction))
        and can_read(instruction, program) {
      succeeds
        and identical(result, instruction)
        and old input.rest == instruction_bytes(instruction) + input.rest
    }
  }

  opcode = input.u8()
  operation = operation_of(opcode) else fail Flaw { reason: "an opcode is unknown or out of place" }

  tag = input.u8()
  operand: Operand<Address> = if tag == cell_tag {
    :cell(read_address(edit input, program))
  } else if tag == constant_tag {
    check(operation is not :store, "it stores to a constant")
    :constant(read_constant(edit input))
  } else if tag == temporary_tag {
    :register(:named(read_name(edit input)))
  } else if peak_kind(tag) is some((extreme, has_place)) {
    check(operation is :store, "it reads a peak")
    :peak(read_peak(edit input, extreme, has_place, program))
  } else {
    check(tag == register_tag, "an operand's tag is unknown")
    :register(:numbered(input.varint_size()))
  }

  Instruction { operation, operand }
}

fn operation_of(opcode: u8) -> Operation? {
  claim every operation: Operation {
    if operation.opcode == opcode { result == operation }
  }

  Operation.all.first_where(each => each.opcode == opcode)
}

fn read_constant(edit input: Cursor) -> F64 {
  claim input.remaining() <= old input.remaining()
  claim every number: F64 {
    if (old input.rest).starts_with(constant_bytes(number)) {
      succeeds
        and identical(result, number)
        and old input.rest == constant_bytes(number) + input.rest
    }
  }

  F64.from_bits(input.le64())
}

fn read_peak(edit input: Cursor, extreme: Extreme, has_place: Bool, program: Program) -> Peak {
  claim input.remaining() <= old input.remaining()
  claim if succeeds { result.is_inside(program.trips(), program.sizes()) }
  claim every peak: Peak {
    if (old input.rest).starts_with(peak_bytes(peak))
        and peak.extreme == extreme
        and (peak.place is not none) == has_place
        and peak.is_inside(program.trips(), program.sizes()) {
      succeeds and result == peak and old input.rest == peak_bytes(peak) + input.rest
    }
  }

  grid = input.varint_size()
  check(grid < program.grids.size, "a peak's grid isn't declared")

  cell = input.varint_size()
  check(program.trips().has(0) or cell < program.grids[grid].size, "a peak is outside its grid")
  Peak {
    extreme,
    grid,
    cell,
    place: if has_place { read_place(edit input, program) } else { none },
  }
}

fn read_place(edit input: Cursor, program: Program) -> Place {
  claim input.remaining() <= old input.remaining()
  claim if succeeds { result.fits(program.counters.size, program.sizes()) }
  claim every place: Place {
    if (old input.rest).starts_with(place_bytes(place))
        and place.fits(program.counters.size, program.sizes()) {
      succeeds and result == place and old input.rest == place_bytes(place) + input.rest
    }
  }

  grid = input.varint_size()
  check(grid < program.grids.size, "a place's grid isn't declared")

  counters = program.counters.size
  check(program.grids[grid].size == counters, "a place doesn't have one cell for each counter")
  Place { grid, firsts: read_numbers(edit input, counters) }
}

fn read_address(edit input: Cursor, program: Program) -> Address {
  claim input.remaining() <= old input.remaining()
  claim if succeeds { result.is_inside(program.trips(), program.sizes()) }
  claim every address: Address {
    if (old input.rest).starts_with(address_bytes(address))
        and address.is_inside(program.trips(), program.sizes()) {
      succeeds and result == address and old input.rest == address_bytes(address) + input.rest
    }
  }

  grid = input.varint_size()
  check(grid < program.grids.size, "an address's grid isn't declared")

  start = input.signed_varint()
  cell = Linear { start, steps: read_numbers(edit input, program.counters.size) }
  trips = program.trips()
  is_safe = trips.has(0)
    or (cell.reach(trips) is some(reach)
      and reach.low >= 0
      and reach.high < program.grids[grid].size)
  check(is_safe, "an address leaves its grid")
  Address { grid, cell }
}

inline fn read_numbers(edit input: Cursor, count: Size) -> List<Int> {
  claim input.remaining() <= old input.remaining()
  claim if succeeds { result.size == count }
  claim every numbers: List<Int> {
    if (old input.rest).starts_with(numbers_bytes(numbers)) and numbers.size == count {
      succeeds and result == numbers and old input.rest == numbers_bytes(numbers) + input.rest
    }
  }

  var found = List<Int>()
  for i in 0..count {
    invariant every numbers: List<Int> {
      if (old input.rest).starts_with(numbers_bytes(numbers)) and numbers.size == count {
        found == numbers[..i] and old input.rest == numbers_bytes(numbers[..i]) + input.rest
      }
    }

    found.push(input.signed_varint())
  }

  found
}
