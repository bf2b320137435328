// Runs a program's iterations one at a time, in its own order.

must only panic explicitly

import ./action { Action }
import ./instruction { Address, Instruction }
import ./lanes { sizes_of }
import ./layout { Layout }
import ./linear { Linear, Point, Span, is_inside, is_iteration, is_modest, most_cells, value_at }
import ./ordinal { is_numbering, numbering_of, ordinal_of }
import ./pair { Pair }
import ./peak { Gathered }
import ./program { Program }
import ./schedule {
  Visits, copy_corner, corner_of, is_complete, is_reversed, origin, outer_levels_decide, pins,
  plain_loops_decide, standing, standing_follows_counts, stays_ahead, stays_ahead_in_outer_levels,
  staying_ahead_is_not_behind, times_visited, whole_box,
}
import ./search { Search, are_in_scratch }
import ./walk { is_piece }

// An instruction that's tied to a machine. In trip k of a row, its operand is the cell
// `at + k * stride` of its bank.
type Linked { action: Action, bank: Size, at: Int, stride: Int }

// In every iteration, the address is a cell of a grid's bank.
internal spec fn is_in_bank(address: Address, trips: [Size], sizes: [Int]) -> Bool {
  address.grid >= 1
    and address.cell.steps.size == trips.size
    and sizes.get(address.grid) is some(size)
    and (trips.has(0)
      or (is_modest(address.cell.steps, trips)
        and 0 <= address.cell.start < size <= most_cells
        and every point: Point {
          if is_iteration(point.at, trips) { 0 <= value_at(address.cell, point.at) < size }
        }))
}

spec fn stays_in_banks(program: Program, sizes: [Int]) -> Bool {
  every instruction in program.body {
    if instruction.operand is :cell(address) { is_in_bank(address, program.trips(), sizes) }
  }
}

// Returns the rows that it ran.
internal fn run_singly(
  program: Program,
  edit banks: [List<F64>],
  edit gathered: Gathered,
) -> ProofOnly<Visits> {
  proved require is_complete(program.levels, program.counters.size) and banks.size >= 1
  proved require stays_in_banks(program, sizes_of(banks))
  claim terminates
  claim every i in 1..banks.size { banks[i].size == (old banks)[i].size }

  // Each iteration is in exactly one row, and rows keep any order that the levels keep.
  claim every point: Point {
    times_visited(point.at, result.pieces)
      == if is_iteration(point.at, program.trips()) { 1 } else { 0 }
  }

  claim every pair: Pair {
    if stays_ahead(pair, program.levels) or program.runs_in_order(pair) {
      not is_reversed(pair, result.pieces)
    }
  }

  // A row's trips are its iterations, in the program's order.
  claim every row in result.pieces { is_row(program, row) }

  prove every pair: Pair {
    if stays_ahead(pair, program.levels) or program.runs_in_order(pair) {
      standing(pair, program.outer_levels(), origin(program.counters.size)) is not :behind
    }
  } by {
    stays_ahead_in_outer_levels(pair, program.levels, program.outer_levels().size)
    staying_ahead_is_not_behind(pair, program.outer_levels(), origin(program.counters.size))
    if program.runs_in_order(pair) {
      outer_levels_decide(
        pair,
        program.levels,
        origin(program.counters.size),
        program.outer_levels().size,
      )
    }
  }

  var layout = Layout<1> {}, counts = List.filled(program.counters.size, 0)
  var body = link(program, edit layout, edit banks[0])
  numbering = if layout.searches.is_empty() { none } else { numbering_of(program.trips()) }
  spec sizes = sizes_of(banks)
  prove stays_in_banks(program, sizes)
  var walk = program.rows()
  while walk.next() {
    invariant walk.course.levels == program.outer_levels()
      and walk.course.box == whole_box(program.trips())
    invariant is_linked(body, program, sizes[0])
      and layout.fits(sizes[0])
      and every row in walk.course.visited { is_row(program, row) }

    decreases walk.course.pieces_left()

    proof piece_is_row(program, walk.piece)
    move_to(edit body, program, walk.piece, edit counts, proof_only(banks[0].size))
    length = program.row_length(walk.piece)
    prove every linked in body {
      every trip in 0..length { 0 <= linked.at + trip * linked.stride < sizes[linked.bank] }
    } by {
      prove is_iteration(Point { at: program.along_row(walk.piece, trip) }.at, program.trips())
    }

    if numbering is some(sum) {
      proof row_is_numbered(program, walk.piece, length, sum)
      (first, stride) = (sum.at(counts), program.row_stride(sum))
      search_row(body, length, first, stride, edit banks, edit layout.searches)
    } else {
      run_row(body, length, edit banks)
    }
  }

  layout.report(banks[0], edit gathered)
  proof_only(Visits { pieces: walk.course.visited })
}

// The box has just those iterations that the innermost loop goes through from its corner, and the
// program runs them in that order.
internal spec fn is_row(program: Program, row: [Span]) -> Bool {
  length = if program.levels.last() is some(innermost)
      and row.get(innermost.counter) is some(span) {
    span.high - span.low + 1
  } else {
    1
  }

  (every point: Point {
    trip = program.trip_in_row(row, point.at)
    is_inside(point.at, row) == (0 <= trip < length and point.at == program.along_row(row, trip))
  })
    and every pair: Pair {
      if program.runs_in_order(pair)
          and is_inside(pair.earlier, row)
          and is_inside(pair.later, row) {
        program.trip_in_row(row, pair.earlier) < program.trip_in_row(row, pair.later)
      }
    }
}

proof fn piece_is_row(program: Program, row: [Span]) {
  require is_complete(program.levels, program.counters.size)
  require is_piece(row, program.outer_levels(), whole_box(program.trips()))
  claim is_row(program, row)

  prove every counter in 0..row.size {
    pins(program.outer_levels(), counter) or program.levels.last()?.counter == counter
  }

  prove every pair: Pair {
    if program.runs_in_order(pair) and is_inside(pair.earlier, row) and is_inside(pair.later, row) {
      program.trip_in_row(row, pair.earlier) < program.trip_in_row(row, pair.later)
    }
  } by {
    standing_follows_counts(pair, program.levels, origin(program.counters.size))
  }
}

// Going along a row by the numbering's stride gives each trip its own iteration's ordinal.
proof fn row_is_numbered(program: Program, row: [Span], length: Int, sum: Linear) {
  require is_complete(program.levels, program.counters.size), is_numbering(sum, program.trips())
  require is_piece(row, program.outer_levels(), whole_box(program.trips()))
  require length == program.row_length(row)
  claim value_at(sum, corner_of(row)) >= 0
  claim every trip in 0..length {
    ordinal = value_at(sum, corner_of(row)) + trip * program.row_stride(sum)
    ordinal == ordinal_of(program.along_row(row, trip), program.trips())
      and 0 <= ordinal < Size.largest()
  } by {
    prove is_iteration(Point { at: program.along_row(row, trip) }.at, program.trips())
  }
}

// Each instruction has its operation, and if it uses a cell, its bank and its stride.
spec fn is_linked(body: [Linked], program: Program, scratch: Int) -> Bool {
  body.size == program.body.size
    and every i, linked in body { links(linked, program.body[i], program, scratch) }
}

spec fn links(
  linked: Linked,
  instruction: Instruction<Address>,
  program: Program,
  scratch: Int,
) -> Bool {
  innermost = if program.levels.last() is some(level) { Int(level.counter) } else { -1 }
  linked.action.operation() == instruction.operation
    and if instruction.operand is :cell(address) {
      linked.bank == address.grid and linked.stride == (address.cell.steps.get(innermost) else 0)
    } else {
      linked.bank == 0 and linked.stride == 0 and 0 <= linked.at < scratch
    }
}

// Finds each operand's bank, and fills bank 0 for this program.
inline fn link(program: Program, edit layout: Layout<1>, edit scratch: List<F64>) -> List<Linked> {
  proved require is_complete(program.levels, program.counters.size) and program.has_all_factors()
  proved require layout.fits(0)
  claim is_linked(result, program, scratch.size) and layout.fits(scratch.size)

  var body = List<Linked>()
  body.reserve(program.body.size)
  scratch.clear()
  for i, instruction in program.body {
    invariant body.size == i
      and every done, linked in body { links(linked, program.body[done], program, scratch.size) }

    action = Action.of(program.body, i)
    body.push(
      if instruction.operand is :cell(address) {
        Linked { action, bank: address.grid, at: 0, stride: program.row_stride(address.cell) }
      } else {
        Linked { action, bank: 0, at: layout.add(instruction.operand, edit scratch), stride: 0 }
      }
    )
  }

  body
}

// Puts trip 0 at the start of a row, and sets the counts to that trip's.
fn move_to(
  edit body: [Linked],
  program: Program,
  row: [Span],
  edit counts: [Int],
  scratch: ProofOnly<Int>,
) {
  proved require is_linked(body, program, scratch)
    and program.has_all_factors()
    and row.size == program.counters.size
  proved require counts.size == row.size
  claim is_linked(body, program, scratch) and counts == corner_of(row)

  // In each trip, an operand is the cell that its address gives in that iteration.
  claim every i, linked in body {
    if program.body[i].operand is :cell(address) {
      every trip: Int {
        linked.at + trip * linked.stride == value_at(address.cell, program.along_row(row, trip))
      }
    }
  }

  copy_corner(row, edit counts)
  for i, instruction in program.body {
    if instruction.operand is :cell(address) { body[i].at = address.cell.at(counts) }
  }
}

// In each of so many trips, every operand is inside its bank.
spec fn can_run(body: [Linked], length: Int, sizes: [Int]) -> Bool {
  every linked in body {
    linked.bank < sizes.size
      and every trip in 0..length { 0 <= linked.at + trip * linked.stride < sizes[linked.bank] }
  }
}

fn run_row(body: [Linked], length: Int, edit banks: [List<F64>]) {
  proved require can_run(body, length, sizes_of(banks))
  claim never panics
  claim sizes_of(banks) == sizes_of(old banks)

  for trip in 0..length { run_trip(body, trip, edit banks) }
}

// The same, with the searches looking after each trip. Trip k has the ordinal `first + k * stride`.
fn search_row(
  body: [Linked],
  length: Int,
  first: Int,
  stride: Int,
  edit banks: [List<F64>],
  edit searches: [Search<1>],
) {
  proved require can_run(body, length, sizes_of(banks))
  proved require banks.size >= 1 and are_in_scratch(searches, banks[0].size)
  proved require first >= 0
    and every trip in 0..length { 0 <= first + trip * stride <= Size.largest() }
  claim never panics
  claim sizes_of(banks) == sizes_of(old banks) and are_in_scratch(searches, banks[0].size)

  for trip in 0..length {
    run_trip(body, trip, edit banks)
    ordinal: Size = first + trip * stride
    for edit search in searches { search.look_at_one(banks[0], ordinal) }
  }
}

inline fn run_trip(body: [Linked], trip: Int, edit banks: [List<F64>]) {
  proved require trip >= 0 and can_run(body, trip + 1, sizes_of(banks))
  claim never panics
  claim sizes_of(banks) == sizes_of(old banks)

  var accumulator = 0.0
  for linked in body {
    prove 0 <= linked.at + 0 * linked.stride < (old banks)[linked.bank].size
    edit operand = banks[linked.bank][linked.at + trip * linked.stride]
    match linked.action {
      :load => accumulator = operand
      :add => accumulator += operand
      :subtract => accumulator -= operand
      :multiply => accumulator *= operand
      :divide => accumulator /= operand
      :min => accumulator = min(accumulator, operand)
      :max => accumulator = max(accumulator, operand)
      :load_negated => accumulator = -operand
      :load_abs => accumulator = operand.abs()
      :load_sqrt => accumulator = operand.sqrt()
      // This is `with_standard_nan` as a branch, so that the store needn't wait for the test. With
      // the call, a sum into one cell takes a fifth longer.
      :store_result => {
        operand = accumulator
        if accumulator.is_nan() { operand = F64.nan() }
      }
      :store_copy => operand = accumulator
      :gather(extreme) => operand = extreme.pick(operand, accumulator)
      :nothing => {}
    }
  }
}
