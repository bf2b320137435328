// The bytes of each part of a program. Each writer claims to append those, and each reader that if
// they come next, it returns that part and moves past them.

part of bytecode

spec fn name_bytes(name: Str) -> List<u8> { leb128.encoding(name.size) + name.bytes }

spec fn sizes_bytes(sizes: [Size]) -> List<u8> { sizes.flat_map(size => leb128.encoding(size)) }

spec fn extents_bytes(extents: [Size]) -> List<u8> {
  leb128.encoding(extents.size) + sizes_bytes(extents)
}

spec fn grid_bytes(grid: Grid) -> List<u8> { name_bytes(grid.name) + extents_bytes(grid.extents) }

spec fn grids_bytes(grids: [Grid]) -> List<u8> {
  grids.flat_map(grid => [grid_opcode] + grid_bytes(grid))
}

spec fn counter_bytes(counter: Counter) -> List<u8> {
  name_bytes(counter.name) + leb128.encoding(counter.trips)
}

spec fn counters_bytes(counters: [Counter]) -> List<u8> {
  counters.flat_map(counter => [counter_opcode] + counter_bytes(counter))
}

spec fn level_bytes(level: Level) -> List<u8> {
  leb128.encoding(level.counter) + leb128.encoding(level.step)
}

spec fn levels_bytes(levels: [Level]) -> List<u8> {
  levels.flat_map(level => [loop_opcode] + level_bytes(level))
}

spec fn numbers_bytes(numbers: [Int]) -> List<u8> {
  numbers.flat_map(number => leb128.signed_encoding(number))
}

spec fn address_bytes(address: Address) -> List<u8> {
  leb128.encoding(address.grid)
    + leb128.signed_encoding(address.cell.start)
    + numbers_bytes(address.cell.steps)
}

spec fn constant_bytes(number: F64) -> List<u8> {
  n = number.bits()
  [
    u8.wrap(n),
    u8.wrap(n >> 8),
    u8.wrap(n >> 16),
    u8.wrap(n >> 24),
    u8.wrap(n >> 32),
    u8.wrap(n >> 40),
    u8.wrap(n >> 48),
    u8.wrap(n >> 56),
  ]
}

spec fn place_bytes(place: Place) -> List<u8> {
  leb128.encoding(place.grid) + numbers_bytes(place.firsts)
}

spec fn peak_bytes(peak: Peak) -> List<u8> {
  cell = leb128.encoding(peak.grid) + leb128.encoding(peak.cell)
  if peak.place is some(place) { cell + place_bytes(place) } else { cell }
}

spec fn operand_bytes(operand: Operand<Address>) -> List<u8> {
  match operand {
    :cell(address) => [cell_tag] + address_bytes(address)
    :constant(number) => [constant_tag] + constant_bytes(number)
    :register(:numbered(number)) => [register_tag] + leb128.encoding(number)
    :register(:named(name)) => [temporary_tag] + name_bytes(name)
    :peak(peak) => [peak_tag(peak.extreme, peak.place is not none)] + peak_bytes(peak)
  }
}

spec fn instruction_bytes(instruction: Instruction<Address>) -> List<u8> {
  [instruction.operation.opcode] + operand_bytes(instruction.operand)
}

spec fn body_bytes(body: [Instruction<Address>]) -> List<u8> { body.flat_map(instruction_bytes) }

spec fn after_levels(program: Program) -> List<u8> { body_bytes(program.body) + [end_opcode] }

spec fn after_counters(program: Program) -> List<u8> {
  levels_bytes(program.levels) + after_levels(program)
}

spec fn after_grids(program: Program) -> List<u8> {
  counters_bytes(program.counters) + after_counters(program)
}

internal spec fn program_bytes(program: Program) -> List<u8> {
  header.bytes + grids_bytes(program.grids) + after_grids(program)
}

// A section comes next, and what follows it doesn't have the opcode of its items.
spec fn comes_next(rest: [u8], section: [u8], opcode: u8) -> Bool {
  rest.starts_with(section) and rest.get(section.size) != opcode
}

spec fn can_read_levels(levels: [Level], counters: Int) -> Bool {
  is_complete(levels, counters)
    and levels.size <= max_levels
    and every level in levels { level.step <= Size.largest() }
}

spec fn has_levels(rest: [u8], levels: [Level], counters: Int) -> Bool {
  comes_next(rest, levels_bytes(levels), loop_opcode) and can_read_levels(levels, counters)
}

spec fn can_read(instruction: Instruction<Address>, program: Program) -> Bool {
  not misuses_operand(instruction)
    and is_in_grid(instruction.operand, program.trips(), program.sizes())
}

spec fn can_read_body(body: [Instruction<Address>], program: Program) -> Bool {
  every instruction in body { can_read(instruction, program) }
}

spec fn has_body(rest: [u8], body: [Instruction<Address>], program: Program) -> Bool {
  rest == body_bytes(body) + [end_opcode] and can_read_body(body, program)
}

// The sections are in the order of their opcodes, so none is followed by one of its own items.
proof fn sections_end(program: Program) {
  claim after_levels(program)[0] == end_opcode or after_levels(program)[0] > loop_opcode
  claim after_counters(program)[0] == end_opcode or after_counters(program)[0] > counter_opcode
  claim after_grids(program)[0] != grid_opcode

  instruction_is_next(program.body, 0)
  level_is_next(program.levels, 0)
  counter_is_next(program.counters, 0)
}

proof fn grid_is_next(grids: [Grid], done: Int) {
  require done >= 0
  claim if done < grids.size {
    grids_bytes(grids)
      == grids_bytes(grids[..done])
        + [grid_opcode]
        + grid_bytes(grids[done])
        + grids_bytes(grids[done + 1..])
  }
}

proof fn counter_is_next(counters: [Counter], done: Int) {
  require done >= 0
  claim if done < counters.size {
    counters_bytes(counters)
      == counters_bytes(counters[..done])
        + [counter_opcode]
        + counter_bytes(counters[done])
        + counters_bytes(counters[done + 1..])
  }
}

proof fn level_is_next(levels: [Level], done: Int) {
  require done >= 0
  claim if done < levels.size {
    levels_bytes(levels)
      == levels_bytes(levels[..done])
        + [loop_opcode]
        + level_bytes(levels[done])
        + levels_bytes(levels[done + 1..])
  }
}

proof fn instruction_is_next(body: [Instruction<Address>], done: Int) {
  require done >= 0
  claim if done < body.size {
    body_bytes(body[done..]) == instruction_bytes(body[done]) + body_bytes(body[done + 1..])
  }
}
