// A nest with its schedule, as the machine runs it. Bytecode is this in bytes.

must only panic explicitly

import ./grid { Grid }
import ./instruction { Address, Instruction, Operand, is_in_grid, stays_inside }
import ./linear { Linear, Point, Span, is_inside, is_iteration, value_at }
import ./nest {
  Nest, address_is_inside, addresses_meet, is_address_of, is_conflict, meet, trips_of,
}
import ./pair { Pair, is_in_order }
import ./peak { Peak, Place }
import ./schedule {
  Level, Visits, copy_corner, corner_of, origin, standing, staying_ahead_is_not_behind, is_complete,
  is_reversed, stays_ahead, stays_ahead_in_outer_levels, times_visited, whole_box,
}
import ./sum { Sum, Term }
import ./walk { Course, Walk }

internal data Program {
  grids: List<Grid>,
  counters: List<Counter>,
  levels: List<Level>,
  body: List<Instruction<Address>>,
}

// A counter takes the values in 0..trips.
internal data Counter { name: Text, trips: Size }

internal fn Program.new(nest: Nest, take levels: List<Level>) -> Program {
  proved require is_complete(levels, nest.loops.size)
  claim result.is_valid() and result.levels == levels and result.has_body_of(nest)

  // Any two instructions that touch one cell are a conflict of the nest's accesses.
  claim every pair: Pair {
    if is_in_order(pair, trips_of(nest.loops)) and result.has_clash(pair) {
      is_conflict(pair, nest.accesses, trips_of(nest.loops))
    }
  }

  counters = nest.loops.map(each => Counter { name: each.name, trips: each.trips })
  program = Program { grids: nest.grids, counters, levels, body: nest.body }
  prove every instruction in nest.body {
    if instruction.operand is :cell(address) { address.is_inside(program.trips(), program.sizes()) }
  } by {
    if instruction.operand is :cell(address)
        and nest.accesses.first_where(
          each => is_address_of(address, each, nest.grids, nest.loops.size)
        ) is some(access) {
      address_is_inside(nest, address, access)
    }
  }

  prove every pair: Pair {
    every first in 0..nest.body.size {
      every second in 0..nest.body.size {
        if is_in_order(pair, trips_of(nest.loops)) and program.collides(pair, first, second) {
          is_conflict(pair, nest.accesses, trips_of(nest.loops))
        }
      }
    }
  } by {
    collision_is_conflict(nest, program, pair, first, second)
  }

  program
}

proof fn collision_is_conflict(nest: Nest, program: Program, pair: Pair, first: Int, second: Int) {
  require program.has_body_of(nest),
    is_in_order(pair, trips_of(nest.loops)),
    program.collides(pair, first, second)
  claim is_conflict(pair, nest.accesses, trips_of(nest.loops))

  if nest.body[first].operand is :cell(a) and nest.body[second].operand is :cell(b) {
    prove every source in nest.accesses {
      every sink in nest.accesses {
        if is_address_of(a, source, nest.grids, nest.loops.size)
            and is_address_of(b, sink, nest.grids, nest.loops.size) {
          meet(source, sink, pair)
        }
      }
    } by {
      addresses_meet(nest, a, source, b, sink, pair)
    }
  }
}

// It has the nest's grids, loops and instructions, whatever its levels are.
internal spec fn Program.has_body_of(self, nest: Nest) -> Bool {
  @grids == nest.grids and @trips() == trips_of(nest.loops) and identical(@body, nest.body)
}

// It runs the nest's body inside its grids, and any two iterations that clash in the order that
// they were written.
internal spec fn Program.is_faithful_to(self, nest: Nest) -> Bool {
  @is_valid() and @has_body_of(nest) and every pair: Pair {
    if is_in_order(pair, trips_of(nest.loops)) and @has_clash(pair) { @runs_in_order(pair) }
  }
}

internal fn Program.trips(self) -> List<Size> { @counters.map(counter => counter.trips) }

// Returns the peaks whose cells are written after the last iteration, once each and in the body's
// order. If there are no iterations, none is.
internal fn Program.peaks_to_settle(self) -> List<Peak> {
  claim every peak: Peak {
    result.has(peak)
      == (not @trips().has(0)
        and any each in @body { each.operand is :peak(kept) and kept == peak })
  }

  if @counters.any(counter => counter.trips == 0) { return [] }
  Set.of(@body.filter_map(each => if each.operand is :peak(peak) { peak } else { none })).keys()
}

internal spec fn Program.sizes(self) -> [Size] { @grids.map(grid => grid.size) }

// The body sees one iteration at a time, and never reaches outside a grid.
internal spec fn Program.is_valid(self) -> Bool {
  is_complete(@levels, @counters.size) and stays_inside(@body, @trips(), @sizes())
}

// Each address has a factor for each counter.
internal spec fn Program.has_all_factors(self) -> Bool {
  every instruction in @body {
    if instruction.operand is :cell(address) { address.cell.steps.size == @counters.size }
  }
}

// Both iterations exist, and the program runs the earlier one first.
internal spec fn Program.runs_in_order(self, pair: Pair) -> Bool {
  is_iteration(pair.earlier, @trips())
    and is_iteration(pair.later, @trips())
    and standing(pair, @levels, origin(@counters.size)) is :ahead
}

// An instruction of the earlier iteration and one of the later touch the same cell, and either
// writes it. Grids are known by name, whatever their numbers.
internal spec fn Program.collides(self, pair: Pair, first: Int, second: Int) -> Bool {
  earlier = @body.get(first) else return false
  later = @body.get(second) else return false
  earlier.operand is :cell(a)
    and later.operand is :cell(b)
    and (earlier.operation is :store or later.operation is :store)
    and @grids.get(a.grid) is some(one)
    and @grids.get(b.grid) is some(other)
    and one.name == other.name
    and value_at(a.cell, pair.earlier) == value_at(b.cell, pair.later)
}

internal spec fn Program.has_clash(self, pair: Pair) -> Bool {
  any first in 0..@body.size {
    any second in 0..@body.size { @collides(pair, first, second) }
  }
}

// The counts of the iterations that have been visited, in order. Only proofs keep this.
internal spec data Iterations { counts: List<List<Int>> }

// Visits the counts of each iteration, in order.
internal fn Program.each_iteration(self, visit: fn([Int])) -> ProofOnly<Iterations> {
  proved require is_complete(@levels, @counters.size)
  claim terminates

  // Each iteration is visited exactly once, and nothing else is.
  claim every point: Point {
    result.counts.count_of(point.at) == if is_iteration(point.at, @trips()) { 1 } else { 0 }
  }

  claim every j, earlier in result.counts {
    every later in result.counts[..j] { not @runs_in_order(Pair { earlier, later }) }
  }

  box = whole_box(@trips())
  var walk = Walk(@levels, box), counts = List.filled(box.size, 0)
  spec var visited = Iterations { counts: [] }
  while walk.next() {
    invariant every point: Point {
      visited.counts.count_of(point.at) == walk.course.times(point.at)
    }

    decreases walk.course.pieces_left()

    copy_corner(walk.piece, edit counts)
    prove every point: Point { is_inside(point.at, walk.piece) == (point.at == counts) }

    visit(counts)
    spec visited = Iterations { counts: visited.counts + [counts] }
  }

  proof_only(visited)
}

// Returns a walk through the runs of the innermost loop.
internal fn Program.rows(self) -> Walk {
  proved require is_complete(@levels, @counters.size)
  claim result.course == Course { levels: @outer_levels(), box: whole_box(@trips()), visited: [] }

  Walk(@levels.first_items(max(@levels.size - 1, 0)), whole_box(@trips()))
}

internal spec fn Program.outer_levels(self) -> [Level] { @levels[..max(@levels.size - 1, 0)] }

// Returns how many trips the innermost loop makes in a row.
internal fn Program.row_length(self, row: [Span]) -> Int {
  proved require is_complete(@levels, row.size)
    and every span in row { 0 <= span.low <= span.high <= Size.largest() }

  if @levels.last() is some(innermost) { row[innermost.counter].width() } else { 1 }
}

// The counts of a row's iteration, after so many trips of the innermost loop.
internal spec fn Program.along_row(self, row: [Span], trips: Int) -> [Int] {
  innermost = @levels.last() else return corner_of(row)
  span = row.get(innermost.counter) else return corner_of(row)
  corner_of(row).with_item_at(innermost.counter, span.low + trips)
}

// How many trips of the innermost loop a row makes before an iteration.
internal spec fn Program.trip_in_row(self, row: [Span], point: [Int]) -> Int {
  innermost = @levels.last() else return 0
  Pair { earlier: corner_of(row), later: point }.distance(innermost.counter)
}

// Returns how far an address or an ordinal moves with each trip of the innermost loop.
internal fn Program.row_stride(self, sum: Linear) -> Int {
  proved require is_complete(@levels, sum.steps.size)

  if @levels.last() is some(innermost) { sum.steps[innermost.counter] } else { 0 }
}

// Returns the program as text, with a line for each instruction of its bytecode.
internal fn Program.listing(self) -> Text {
  proved require @is_valid()

  var lines = List<Text>()
  for grid in @grids {
    lines.push("grid {grid.name}" + grid.extents.map(extent => "[{extent}]").join(""))
  }

  for counter in @counters { lines.push("counter {counter.name} in 0..{counter.trips}") }
  for depth, level in @levels {
    tiles = if level.step > 1 { " in tiles of {level.step}" } else { "" }
    lines.push("  ".repeat(depth) + "loop {@counters[level.counter].name}{tiles}")
  }

  indent = "  ".repeat(@levels.size)
  for instruction in @body {
    lines.push("{indent}{instruction.operation.name} {@operand_text(instruction.operand)}")
  }

  lines.push("end")
  lines.join("\n")
}

fn Program.operand_text(self, operand: Operand<Address>) -> Text {
  proved require is_in_grid(operand, @trips(), @sizes())

  match operand {
    // Stet prints both zeros as 0.
    :constant(number) if number.bits() == (-0.0).bits() => "-0"
    :constant(number) => "{number}"
    :register(:numbered(number)) => "r{number}"
    :register(:named(name)) => "temporary {name}"
    :peak(peak) => {
      cell = "{peak.extreme.name} {@grids[peak.grid].name}[{peak.cell}]"
      if peak.place is some(place) { "{cell}, {@place_text(place)}" } else { cell }
    }
    :cell(address) => {
      var terms = List<Term>()
      for i, factor in address.cell.steps {
        if factor != 0 { terms.push(Term { counter: @counters[i].name, factor }) }
      }

      "{@grids[address.grid].name}[{Sum { terms, offset: address.cell.start }}]"
    }
  }
}

// A listing's counters start at 0, so this shows what's added to each.
fn Program.place_text(self, place: Place) -> Text {
  proved require place.fits(@counters.size, @sizes())

  values = List.filled_by(@counters.size, i => {
    value = Sum { terms: [Term { counter: @counters[i].name, factor: 1 }], offset: place.firsts[i] }
    "{value}"
  })

  "place {@grids[place.grid].name} = [{values.join(", ")}]"
}
