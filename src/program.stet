// A nest with its schedule, as the machine runs it. Bytecode is this in bytes.

import ./grid { Grid }
import ./instruction { Address, Instruction, Operand, stays_inside }
import ./linear { Point, is_inside, is_iteration }
import ./nest { Nest, Pair }
import ./schedule {
  Level, Visits, copy_corner, corner_of, origin, standing, staying_ahead_is_not_behind, is_complete,
  is_reversed, stays_ahead, stays_ahead_in_outer_levels, times_visited, whole_box,
}
import ./sum { Sum, Term }
import ./walk { Walk }

internal data Program {
  grids: List<Grid>,
  counters: List<Counter>,
  levels: List<Level>,
  body: List<Instruction<Address>>,
}

// A counter takes the values in 0..trips.
internal data Counter { name: Text, trips: Size }

internal fn Program.new(nest: Nest, take levels: List<Level>) -> Program {
  counters = nest.loops.map(each => Counter { name: each.name, trips: each.trips })
  Program { grids: nest.grids, counters, levels, body: nest.body }
}

internal fn Program.trips(self) -> List<Size> { @counters.map(counter => counter.trips) }

internal spec fn Program.sizes(self) -> [Size] { @grids.map(grid => grid.size) }

// The body sees one iteration at a time, and never reaches outside a grid.
internal spec fn Program.is_valid(self) -> Bool {
  is_complete(@levels, @counters.size) and stays_inside(@body, @trips(), @sizes())
}

// Each address has a factor for each counter.
internal spec fn Program.has_all_factors(self) -> Bool {
  every instruction in @body {
    if instruction.operand is :cell(address) { address.cell.steps.size == @counters.size }
  }
}

// Both iterations exist, and the program runs the earlier one first.
internal spec fn Program.runs_in_order(self, pair: Pair) -> Bool {
  is_iteration(pair.earlier, @trips())
    and is_iteration(pair.later, @trips())
    and standing(pair, @levels, origin(@counters.size)) is :ahead
}

// The counts of the iterations that have been visited, in order. Only proofs keep this.
internal spec data Iterations { counts: List<List<Int>> }

// Visits the counts of each iteration, in order.
internal fn Program.each_iteration(self, visit: fn([Int])) -> ProofOnly<Iterations> {
  proved require is_complete(@levels, @counters.size)
  claim terminates

  // Each iteration is visited exactly once, and nothing else is.
  claim every point: Point {
    result.counts.count_of(point.at) == if is_iteration(point.at, @trips()) { 1 } else { 0 }
  }

  claim every j, earlier in result.counts {
    every later in result.counts[..j] { not @runs_in_order(Pair { earlier, later }) }
  }

  box = whole_box(@trips())
  var walk = Walk(@levels, box), counts = List.filled(box.size, 0)
  spec var visited = Iterations { counts: [] }
  while walk.next() {
    invariant walk.course.levels == @levels and walk.course.box == box and counts.size == box.size
    invariant every point: Point {
      visited.counts.count_of(point.at) == walk.course.times(point.at)
    }

    invariant every j, earlier in visited.counts {
      every later in visited.counts[..j] { not @runs_in_order(Pair { earlier, later }) }
    }

    decreases walk.course.pieces_left()

    copy_corner(walk.piece, edit counts)
    prove every point: Point { is_inside(point.at, walk.piece) == (point.at == counts) }
    prove every later in visited.counts { not @runs_in_order(Pair { earlier: counts, later }) } by {
      prove visited.counts.count_of(Point { at: later }.at) > 0
      prove is_inside(Pair { earlier: counts, later }.earlier, walk.piece)
    }

    visit(counts)
    spec visited = Iterations { counts: visited.counts + [counts] }
  }

  proof_only(visited)
}

// Visits each run of the innermost loop, in order, with the counts at its start and its length.
internal fn Program.each_row(self, visit: fn([Int], Int)) -> ProofOnly<Visits> {
  claim terminates

  // Each iteration is in exactly one row, and rows keep any order that the levels keep.
  claim every point: Point {
    times_visited(point.at, result.pieces) == if is_iteration(point.at, @trips()) { 1 } else { 0 }
  }

  claim every pair: Pair {
    if stays_ahead(pair, @levels) { not is_reversed(pair, result.pieces) }
  }

  outer_levels = @levels.first_items(max(@levels.size - 1, 0))
  box = whole_box(@trips())
  prove every pair: Pair {
    if stays_ahead(pair, @levels) { standing(pair, outer_levels, corner_of(box)) is not :behind }
  } by {
    stays_ahead_in_outer_levels(pair, @levels, outer_levels.size)
    staying_ahead_is_not_behind(pair, outer_levels, corner_of(box))
  }

  var walk = Walk(outer_levels, box), counts = List.filled(box.size, 0)
  while walk.next() {
    invariant walk.course.levels == outer_levels
      and walk.course.box == box
      and counts.size == box.size
    invariant every pair: Pair {
      if stays_ahead(pair, @levels) { not is_reversed(pair, walk.course.visited) }
    }

    decreases walk.course.pieces_left()

    row = walk.piece
    copy_corner(row, edit counts)
    visit(
      counts,
      if @levels.last() is some(innermost) { row[innermost.counter].width() } else { 1 },
    )
  }

  proof_only(Visits { pieces: walk.course.visited })
}

// Returns how many cells an address moves with each trip of the innermost loop.
internal fn Program.row_stride(self, address: Address) -> Int {
  if @levels.last() is some(innermost) { address.cell.steps[innermost.counter] } else { 0 }
}

// Returns the program as text, with a line for each instruction of its bytecode.
internal fn Program.listing(self) -> Text {
  var lines = List<Text>()
  for grid in @grids {
    lines.push("grid {grid.name}" + grid.extents.map(extent => "[{extent}]").join(""))
  }

  for counter in @counters { lines.push("counter {counter.name} in 0..{counter.trips}") }
  for depth, level in @levels {
    tiles = if level.step > 1 { " in tiles of {level.step}" } else { "" }
    lines.push("  ".repeat(depth) + "loop {@counters[level.counter].name}{tiles}")
  }

  indent = "  ".repeat(@levels.size)
  for instruction in @body {
    lines.push("{indent}{instruction.operation.name} {@operand_text(instruction.operand)}")
  }

  lines.push("end")
  lines.join("\n")
}

fn Program.operand_text(self, operand: Operand<Address>) -> Text {
  match operand {
    :constant(number) => "{number}"
    :register(number) => "r{number}"
    :cell(address) => {
      var terms = List<Term>()
      for i, factor in address.cell.steps {
        if factor != 0 { terms.push(Term { counter: @counters[i].name, factor }) }
      }

      "{@grids[address.grid].name}[{Sum { terms, offset: address.cell.start }}]"
    }
  }
}
