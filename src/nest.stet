// A nest of loops around some assignments. Everything is checked as it's added, so the rest of the
// pass can rely on every subscript being inside its grid.

import ./grid { Grid, size_of_product }
import ./instruction { Address, Instruction, Operand }
import ./linear { Linear, is_iteration, value_at }
import ./problem { Problem }
import ./sum { Sum, multiply_add }
import ./value { Reference, Value }

// Loops are listed from the outermost in, and the rest of the pass knows one by its place there.
pub type Nest {
  internal loops: List<Loop> = [],
  internal grids: List<Grid> = [],
  internal accesses: List<Access> = [],
  internal body: List<Instruction<Address>> = [],
}

internal data Loop { name: Text, first: Int, trips: Size }

// A read or a write in the body. One that's repeated is listed once.
internal data Access { grid: Size, subscripts: List<Linear>, is_write: Bool, text: Text }

// Two iterations, each given as the number of trips that every loop has made before it.
internal spec data Pair { earlier: List<Int>, later: List<Int> }

// How many trips of a loop the later iteration is beyond the earlier one.
internal spec fn Pair.distance(self, counter: Int) -> Int {
  if 0 <= counter < min(@earlier.size, @later.size) {
    @later[counter] - @earlier[counter]
  } else {
    0
  }
}

// The two iterations are in the same trip of each of these loops.
internal spec fn Pair.shares(self, counters: [Size]) -> Bool {
  every counter in counters { @distance(counter) == 0 }
}

internal spec fn Pair.flipped(self) -> Pair { Pair { earlier: @later, later: @earlier } }

// Both iterations exist, and the loops as written reach the earlier one first.
internal spec fn is_in_order(pair: Pair, trips: [Size]) -> Bool {
  is_iteration(pair.earlier, trips) and is_iteration(pair.later, trips) and any i in 0..trips.size {
    pair.earlier[i] < pair.later[i]
      and every outer in 0..i { pair.earlier[outer] == pair.later[outer] }
  }
}

// The source touches a cell in the earlier iteration that the sink touches in the later one.
internal spec fn meet(source: Access, sink: Access, pair: Pair) -> Bool {
  source.grid == sink.grid and every i in 0..min(source.subscripts.size, sink.subscripts.size) {
    value_at(source.subscripts[i], pair.earlier) == value_at(sink.subscripts[i], pair.later)
  }
}

// The two iterations touch the same cell, and at least one of them writes it.
internal spec fn is_conflict(pair: Pair, accesses: [Access], trips: [Size]) -> Bool {
  is_in_order(pair, trips) and any source in accesses {
    any sink in accesses {
      (source.is_write or sink.is_write) and meet(source, sink, pair)
    }
  }
}

pub fn Nest.new() -> Nest { Nest {} }

// Adds `for name in from..to` inside the loops so far, and returns its counter. The loop stops
// before `to`, and makes no trips if `to` isn't above `from`.
pub fn Nest.add_loop(edit self, name: Str, from: Int, to: Int) -> Sum fails Problem {
  if not @body.is_empty() { fail :loop_after_statement(name) }
  if @loops.any(other => other.name == name) { fail :duplicate_counter(name) }

  trips = Size.of(max(i128(to) - from, 0)) else fail :too_many_iterations
  if size_of_product(@trips() + [trips]) is none { fail :too_many_iterations }

  @loops.push(Loop { name, first: from, trips })
  Sum.of_counter(name)
}

// Adds `grid[subscripts] = value` to the end of the innermost loop. A failure changes nothing.
pub fn Nest.assign(edit self, grid: Grid, subscripts: [Sum], take value: Value) fails Problem {
  value.code.push(Instruction { operation: :store, operand: :cell(Reference { grid, subscripts }) })

  (grids, accesses, instructions) = (@grids.size, @accesses.size, @body.size)
  for instruction in value.code {
    @add_instruction(instruction) catch problem {
      @grids.truncate(grids)
      @accesses.truncate(accesses)
      @body.truncate(instructions)
      fail problem
    }
  }
}

internal fn Nest.trips(self) -> List<Size> { @loops.map(each => each.trips) }

internal fn Nest.names(self, order: [Size]) -> List<Text> { order.map(i => @loops[i].name) }

internal fn Nest.is_empty(self) -> Bool { @loops.any(each => each.trips == 0) }

fn Nest.add_instruction(edit self, instruction: Instruction<Reference>) fails Problem {
  operation = instruction.operation
  operand: Operand<Address> = match instruction.operand {
    :constant(number) => :constant(number)
    :register(number) => :register(number)
    :cell(reference) => :cell(@add_access(reference, is_write: operation is :store))
  }

  @body.push(Instruction { operation, operand })
}

fn Nest.add_access(edit self, reference: Reference, is_write: Bool) -> Address fails Problem {
  text = "{reference}"
  if reference.subscripts.size != reference.grid.extents.size { fail :wrong_rank(text) }

  subscripts = reference.subscripts.map(subscript => @linear(subscript))
  if not @is_empty() {
    for dimension, subscript in subscripts {
      reach = subscript.reach(@trips()) else fail :subscript_overflow
      if reach.low < 0 or reach.high >= reference.grid.extents[dimension] {
        fail :outside_grid(text, if reach.low < 0 { reach.low } else { reach.high })
      }
    }
  }

  access = Access { grid: @add_grid(reference.grid), subscripts, is_write, text }
  @accesses.push_unique(access)
  @address(access)
}

// Grids are told apart by name, so two with one name have to be the same grid.
fn Nest.add_grid(edit self, grid: Grid) -> Size fails Problem {
  if @grids.find_where(known => known.name == grid.name) is some(index) {
    if @grids[index] != grid { fail :grid_mismatch(grid.name) }
    return index
  }

  @grids.push(grid)
  @grids.size - 1
}

// Rewrites a sum of counters in terms of trips. A factor that never takes effect becomes 0, since
// no grid's extent limits it, and it could overflow later.
fn Nest.linear(self, sum: Sum) -> Linear fails Problem {
  var start = sum.offset, steps = List.filled(@loops.size, 0)
  for term in sum.terms {
    index =
      @loops.find_where(each => each.name == term.counter) else fail :unknown_counter(term.counter)
    start = multiply_add(term.factor, @loops[index].first, start)
    if @loops[index].trips > 1 { steps[index] = term.factor }
  }

  if @is_empty() { Linear { start: 0, steps: steps.map(_ => 0) } } else { Linear { start, steps } }
}

internal fn Nest.address(self, access: Access) -> Address {
  var cell = Linear { start: 0, steps: List.filled(@loops.size, 0) }
  for dimension, subscript in access.subscripts {
    stride = @grids[access.grid].stride(dimension)
    cell.start += subscript.start * stride
    for i, step in subscript.steps { cell.steps[i] += step * stride }
  }

  Address { grid: access.grid, cell }
}
