// Runs a program's iterations one at a time, in its own order.

import ./instruction { Address, Instruction, Operation }
import ./linear { Point, Span, dot_with_item, is_inside, is_iteration, value_at }
import ./nest { Pair }
import ./program { Program }
import ./schedule {
  Visits, copy_corner, corner_of, is_complete, is_reversed, origin, outer_levels_decide, pins,
  plain_loops_decide, standing, standing_follows_counts, stays_ahead, stays_ahead_in_outer_levels,
  staying_ahead_is_not_behind, times_visited, whole_box,
}
import ./walk { is_piece }

// An instruction that's tied to a machine. In trip k of a row, its operand is the cell
// `at + k * stride` of its bank.
type Linked { operation: Operation, bank: Size, at: Int, stride: Int }

// Returns the rows that it ran.
internal fn run_singly(program: Program, edit banks: [List<F64>]) -> ProofOnly<Visits> {
  proved require is_complete(program.levels, program.counters.size) and program.has_all_factors()
  claim terminates

  // Each iteration is in exactly one row, and rows keep any order that the levels keep.
  claim every point: Point {
    times_visited(point.at, result.pieces)
      == if is_iteration(point.at, program.trips()) { 1 } else { 0 }
  }

  claim every pair: Pair {
    if stays_ahead(pair, program.levels) or program.runs_in_order(pair) {
      not is_reversed(pair, result.pieces)
    }
  }

  // A row's trips are its iterations, in the program's order.
  claim every row in result.pieces { is_row(program, row) }

  prove every pair: Pair {
    if stays_ahead(pair, program.levels) or program.runs_in_order(pair) {
      standing(pair, program.outer_levels(), origin(program.counters.size)) is not :behind
    }
  } by {
    stays_ahead_in_outer_levels(pair, program.levels, program.outer_levels().size)
    staying_ahead_is_not_behind(pair, program.outer_levels(), origin(program.counters.size))
    if program.runs_in_order(pair) {
      outer_levels_decide(
        pair,
        program.levels,
        origin(program.counters.size),
        program.outer_levels().size,
      )
    }
  }

  var body = link(program, edit banks[0]), counts = List.filled(program.counters.size, 0)
  var walk = program.rows()
  while walk.next() {
    invariant walk.course.levels == program.outer_levels()
      and walk.course.box == whole_box(program.trips())
    invariant is_linked(body, program) and every row in walk.course.visited { is_row(program, row) }
    invariant every pair: Pair {
      if stays_ahead(pair, program.levels) or program.runs_in_order(pair) {
        not is_reversed(pair, walk.course.visited)
      }
    }

    decreases walk.course.pieces_left()

    proof piece_is_row(program, walk.piece)
    move_to(edit body, program, walk.piece, edit counts)
    run_row(body, program.row_length(walk.piece), edit banks)
  }

  proof_only(Visits { pieces: walk.course.visited })
}

// The box has just those iterations that the innermost loop goes through from its corner, and the
// program runs them in that order.
internal spec fn is_row(program: Program, row: [Span]) -> Bool {
  length = if program.levels.last() is some(innermost)
      and row.get(innermost.counter) is some(span) {
    span.high - span.low + 1
  } else {
    1
  }

  (every point: Point {
    trip = program.trip_in_row(row, point.at)
    is_inside(point.at, row) == (0 <= trip < length and point.at == program.along_row(row, trip))
  })
    and every pair: Pair {
      if program.runs_in_order(pair)
          and is_inside(pair.earlier, row)
          and is_inside(pair.later, row) {
        program.trip_in_row(row, pair.earlier) < program.trip_in_row(row, pair.later)
      }
    }
}

proof fn piece_is_row(program: Program, row: [Span]) {
  require is_complete(program.levels, program.counters.size)
  require is_piece(row, program.outer_levels(), whole_box(program.trips()))
  claim is_row(program, row)

  prove every counter in 0..row.size {
    pins(program.outer_levels(), counter) or program.levels.last()?.counter == counter
  }

  prove every pair: Pair {
    if program.runs_in_order(pair) and is_inside(pair.earlier, row) and is_inside(pair.later, row) {
      program.trip_in_row(row, pair.earlier) < program.trip_in_row(row, pair.later)
    }
  } by {
    standing_follows_counts(pair, program.levels, origin(program.counters.size))
  }
}

// Each instruction has its operation, and if it uses a cell, its bank and its stride.
spec fn is_linked(body: [Linked], program: Program) -> Bool {
  body.size == program.body.size
    and every i, linked in body { links(linked, program.body[i], program) }
}

spec fn links(linked: Linked, instruction: Instruction<Address>, program: Program) -> Bool {
  linked.operation == instruction.operation
    and if instruction.operand is :cell(address) {
      linked.bank == address.grid
        and linked.stride
          == if program.levels.last() is some(innermost) {
            address.cell.steps.get(innermost.counter) else 0
          } else {
            0
          }
    }
}

// Finds each operand's bank, and fills bank 0 for this program.
fn link(program: Program, edit scratch: List<F64>) -> List<Linked> {
  claim is_linked(result, program)

  var body = List<Linked>(), register_cells = Map<Size, Size>()
  scratch.clear()
  for i, instruction in program.body {
    invariant body.size == i
      and every done, linked in body { links(linked, program.body[done], program) }

    var linked = Linked { operation: instruction.operation, bank: 0, at: scratch.size, stride: 0 }
    match instruction.operand {
      :cell(address) => {
        linked.bank = address.grid
        linked.stride = program.row_stride(address)
      }
      :constant(number) => scratch.push(number)
      :register(number) => {
        linked.at = register_cells.get_or_insert(number, scratch.size)
        if linked.at == scratch.size { scratch.push(0.0) }
      }
    }

    body.push(linked)
  }

  body
}

// Puts trip 0 at the start of a row. `counts` is only room to work in.
fn move_to(edit body: [Linked], program: Program, row: [Span], edit counts: [Int]) {
  proved require is_linked(body, program)
    and program.has_all_factors()
    and row.size == program.counters.size
  claim is_linked(body, program)

  // In each trip, an operand is the cell that its address gives in that iteration.
  claim every i, linked in body {
    if program.body[i].operand is :cell(address) {
      every trip: Int {
        linked.at + trip * linked.stride == value_at(address.cell, program.along_row(row, trip))
      }
    }
  }

  copy_corner(row, edit counts)
  for i, instruction in program.body {
    invariant is_linked(body, program) and every done in 0..i {
      if program.body[done].operand is :cell(address) {
        body[done].at == value_at(address.cell, counts)
      }
    }

    if instruction.operand is :cell(address) { body[i].at = address.cell.at(counts) }
  }
}

fn run_row(body: [Linked], length: Int, edit banks: [List<F64>]) {
  for trip in 0..length {
    var accumulator = 0.0
    for linked in body {
      edit operand = banks[linked.bank][linked.at + trip * linked.stride]
      match linked.operation {
        :load => accumulator = operand
        :store => operand = accumulator
        :add => accumulator += operand
        :subtract => accumulator -= operand
        :multiply => accumulator *= operand
        :divide => accumulator /= operand
        :min => accumulator = min(accumulator, operand)
        :max => accumulator = max(accumulator, operand)
        :load_negated => accumulator = -operand
        :load_abs => accumulator = operand.abs()
        :load_sqrt => accumulator = operand.sqrt()
      }
    }
  }
}
