// A nest of loops around some statements. Everything is checked as it's added, so the rest of the
// pass can rely on every subscript being inside its grid.

part proofs/nest

import ./grid { Grid, cells_from, fits_in_size, has_distinct_names, size_of_product }
import ./instruction { Address, Instruction, Operand, misuses_operand }
import ./linear { Linear, Point, combination, dot_of_combination, is_iteration, value_at }
import ./pair { Pair, is_in_order }
import ./peak { Extreme, Peak, Place }
import ./problem { Problem }
import ./sum { Sum, multiply_add }
import ./value { Reference, Value, can_be_in_value }

// Loops are listed from the outermost in, and the rest of the pass knows one by its place there.
pub type Nest {
  internal readonly loops: List<Loop> = [],
  internal readonly grids: List<Grid> = [],
  internal readonly accesses: List<Access> = [],
  internal readonly body: List<Instruction<Address>> = [],
  temporaries: List<Text> = [],
  peaks: List<KeptPeak> = [],
}
  // No subscript ever leaves its grid.
  claim every access in @accesses { access.is_inside(@grids, trips_of(@loops)) }
  // Each cell that the body uses is that of a recorded access.
  claim every instruction in @body { is_recorded(instruction, @accesses, @grids, @loops.size) }
  claim @accesses.is_empty() or not @body.is_empty()
  claim has_distinct_names(@grids) and fits_in_size(trips_of(@loops))
  claim every instruction in @body { not misuses_operand(instruction) }
  // An iteration gives each temporary once, and before it uses it.
  claim gives_before_use(@body)
    and every name: Text { @temporaries.has(name) == gives(@body, name) }
  // Each peak in the body is recorded, and its cell is in its grid.
  claim every instruction in @body {
    if instruction.operand is :peak(peak) {
      peak.is_inside(trips_of(@loops), @grids.map(grid => grid.size))
        and any kept in @peaks { kept.peak == peak }
    }
  }
  // No formula reads and no statement assigns the grid of a peak or a place.
  claim every access in @accesses {
    every kept in @peaks { not kept.peak.uses_grid(access.grid) }
  }
  // A place's grid has no other use, and its peak has a cell to itself.
  claim every i, instruction in @body {
    if instruction.operand is :peak(peak) and peak.place is some(place) {
      @grids.get(place.grid) is some(grid)
        and grid.extents.size == 1
        and peak.grid != place.grid
        and every j, other in @body { i == j or not uses_grid(other.operand, place.grid) }
    }
  }
  claim every j, kept in @peaks {
    every earlier in @peaks[..j] {
      if kept.peak.grid == earlier.peak.grid and kept.subscripts == earlier.subscripts {
        kept.peak.extreme == earlier.peak.extreme
          and kept.peak.place is none
          and earlier.peak.place is none
      }
    }
  }

internal data Loop { name: Text, first: Int, trips: Size }

// A read or a write in the body. One that's repeated is listed once, with its first spelling.
internal data Access { grid: Size, subscripts: List<Linear>, is_write: Bool, text: Text }

// In a nest with no iterations every position is 0, so only the subscripts tell two cells apart.
data KeptPeak { peak: Peak, subscripts: List<Int> }

fn Access.repeats(self, other: Access) -> Bool {
  @grid == other.grid and @is_write == other.is_write and @subscripts == other.subscripts
}

internal spec fn trips_of(loops: [Loop]) -> [Size] { loops.map(each => each.trips) }

// It has a subscript for each extent of its grid, which is within that extent in every iteration.
internal spec fn Access.is_inside(self, grids: [Grid], trips: [Size]) -> Bool {
  grids.get(@grid) is some(grid) and are_inside(@subscripts, grid.extents, trips)
}

spec fn are_inside(subscripts: [Linear], extents: [Size], trips: [Size]) -> Bool {
  subscripts.size == extents.size and every dimension, subscript in subscripts {
    subscript.steps.size == trips.size and every point: Point {
      if is_iteration(point.at, trips) { 0 <= value_at(subscript, point.at) < extents[dimension] }
    }
  }
}

// The cell that the first n subscripts lead to, if the others are 0.
spec fn position(subscripts: [Linear], extents: [Size], point: [Int], n: Int) -> Int {
  subscript = subscripts.get(n - 1) else return 0
  position(subscripts, extents, point, n - 1) + value_at(subscript, point) * cells_from(extents, n)
}

spec fn is_position_of(cell: Linear, subscripts: [Linear], grid: Grid) -> Bool {
  every point: Point {
    value_at(cell, point.at) == position(subscripts, grid.extents, point.at, subscripts.size)
  }
}

// In every iteration, the address is the cell that the access's subscripts name.
internal spec fn is_address_of(
  address: Address,
  access: Access,
  grids: [Grid],
  loops: Int,
) -> Bool {
  address.grid == access.grid
    and address.cell.steps.size == loops
    and grids.get(access.grid) is some(grid)
    and is_position_of(address.cell, access.subscripts, grid)
}

internal spec fn is_recorded(
  instruction: Instruction<Address>,
  accesses: [Access],
  grids: [Grid],
  loops: Int,
) -> Bool {
  if instruction.operand is :cell(address) {
    any access in accesses {
      access.is_write == (instruction.operation is :store)
        and is_address_of(address, access, grids, loops)
    }
  }
}

spec fn uses_grid(operand: Operand<Address>, grid: Int) -> Bool {
  match operand {
    :cell(address) => address.grid == grid
    :peak(peak) => peak.uses_grid(grid)
    :constant(_) | :register(_) => false
  }
}

spec fn gives(body: [Instruction<Address>], name: Text) -> Bool {
  any instruction in body {
    instruction.operation is :store
      and instruction.operand is :register(:named(given))
      and given == name
  }
}

// The first instruction that names a temporary stores to it, and no other does.
spec fn gives_before_use(body: [Instruction<Address>]) -> Bool {
  every i, instruction in body {
    if instruction.operand is :register(:named(name)) {
      (instruction.operation is :store) == not gives(body[..i], name)
    }
  }
}

// The source touches a cell in the earlier iteration that the sink touches in the later one.
internal spec fn meet(source: Access, sink: Access, pair: Pair) -> Bool {
  source.grid == sink.grid and every i in 0..min(source.subscripts.size, sink.subscripts.size) {
    value_at(source.subscripts[i], pair.earlier) == value_at(sink.subscripts[i], pair.later)
  }
}

// The two iterations touch the same cell, and at least one of them writes it.
internal spec fn is_conflict(pair: Pair, accesses: [Access], trips: [Size]) -> Bool {
  is_in_order(pair, trips) and any source in accesses {
    any sink in accesses {
      (source.is_write or sink.is_write) and meet(source, sink, pair)
    }
  }
}

pub fn Nest.new() -> Nest { Nest {} }

// Adds `for name in from..to` inside the loops so far, and returns its counter. The loop stops
// before `to`, and makes no trips if `to` isn't above `from`.
pub fn Nest.add_loop(edit self, name: Str, from: Int, to: Int) -> Sum fails Problem {
  claim if fails { identical(self, old self) }
  claim if succeeds {
    @loops == old @loops + [@loops[@loops.size - 1]]
      and @loops.last() is some(added)
      and added.first == from
      and added.trips == max(to - from, 0)
  }

  if not @body.is_empty() { fail :loop_after_statement(name) }
  if @loops.any(other => other.name == name) { fail :duplicate_counter(name) }

  trips = Size.of(max(i128(to) - from, 0)) else fail :too_many_iterations
  if size_of_product(@trips() + [trips]) is none { fail :too_many_iterations }

  @loops.push(Loop { name, first: from, trips })
  Sum.of_counter(name)
}

// Adds `grid[subscripts] = value` to the end of the innermost loop. A failure changes nothing.
pub fn Nest.assign(edit self, grid: Grid, subscripts: [Sum], take value: Value) fails Problem {
  claim if fails { identical(self, old self) }

  @add_code(value.stored_in(grid, subscripts).code, @mark())
}

// Adds a statement that gives a value a name, and returns that temporary for the formulas that come
// later in the same iteration. A failure changes nothing.
pub fn Nest.add_temporary(edit self, name: Str, value: Value) -> Value fails Problem {
  claim if fails { identical(self, old self) }

  if @temporaries.has(name) { fail :duplicate_temporary(name) }

  @add_code(value.code, @mark())
  @body.push(Instruction { operation: :store, operand: :register(:named(name)) })
  @temporaries.push(name)
  Value.temporary(name)
}

// Adds a statement that keeps the highest of a value in one cell, whose subscripts are fixed. The
// cell is written after the last iteration, and what it held counts too. If a run beats that, any
// `place` gets the counters of the first iteration, as written, that gave the new peak. It needs
// one extent, with a cell for each loop. A failure changes nothing.
pub fn Nest.keep_highest(
  edit self,
  grid: Grid,
  subscripts: [Sum],
  value: Value,
  place: Grid? = none,
) fails Problem {
  claim if fails { identical(self, old self) }

  @keep(:highest, Reference { grid, subscripts }, value, place)
}

// The same, for the lowest.
pub fn Nest.keep_lowest(edit self, grid: Grid, subscripts: [Sum], value: Value, place: Grid? = none)
    fails Problem {
  claim if fails { identical(self, old self) }

  @keep(:lowest, Reference { grid, subscripts }, value, place)
}

fn Nest.keep(edit self, extreme: Extreme, target: Reference, value: Value, place: Grid?)
    fails Problem {
  claim if fails { identical(self, old self) }

  text = "{target}"
  if target.subscripts.any(sum => not sum.terms.is_empty()) { fail :counter_in_peak(text) }

  number = number_of(@grids, target.grid.name)
  var peak = Peak { extreme, grid: number, cell: @fixed_position(target, text) }
  if place is not none {
    // A place's grid is always new, and comes after its peak's.
    peak.place = Place {
      grid: max(@grids.size, number + 1),
      firsts: @loops.map(each => each.first),
    }
  }

  kept = KeptPeak { peak, subscripts: target.subscripts.map(sum => sum.offset) }
  @check_peak(kept, target.grid.name, text)
  if place is some(grid) { @check_place(grid, target.grid.name) }

  // The peak is recorded ahead of the formula, so that the formula can't read its grids either.
  start = @mark()
  add_grid(edit @grids, number, target.grid)
  if place is some(grid) { @grids.push(grid) }
  @peaks.push(kept)
  @add_code(value.code, start)
  proof if peak.place is some(added) { place_is_unused(self, added.grid) }
  @body.push(Instruction { operation: :store, operand: :peak(peak) })
}

// Fails if a new peak's cell, in the grid with this name, clashes with an earlier statement.
fn Nest.check_peak(self, new: KeptPeak, name: Str, text: Str) fails Problem {
  grid = new.peak.grid
  if @accesses.any(access => access.grid == grid) { fail :peak_grid_used(name) }

  for other in @peaks {
    if other.peak.place?.grid == grid { fail :place_grid_used(name) }
    if other.peak.grid != grid or other.subscripts != new.subscripts { continue }
    if other.peak.extreme != new.peak.extreme { fail :opposite_peaks(text) }
    if other.peak.place is not none or new.peak.place is not none { fail :peak_cell_shared(text) }
  }
}

// Fails unless a grid can be the place of a new peak, whose cell is in `peak_grid`.
fn Nest.check_place(self, place: Grid, peak_grid: Str) fails Problem {
  name = place.name
  if place.extents != [@loops.size] { fail :wrong_place_shape(name, @loops.size) }
  if name == peak_grid or @grids.any(used => used.name == name) { fail :place_grid_used(name) }
}

// Returns where a reference with no counters is among its grid's cells.
fn Nest.fixed_position(self, reference: Reference, text: Str) -> Size fails Problem {
  claim if succeeds { trips_of(@loops).has(0) or result < reference.grid.size }

  subscripts = @subscripts(reference, text)
  cell = flattened(subscripts, reference.grid, @loops.size)
  proof start_is_inside(cell, subscripts, reference.grid, trips_of(@loops))
  cell.start
}

// How long a nest's lists were before a statement, so that a refusal can undo it.
data Mark { grids: Size, accesses: Size, body: Size, peaks: Size, nest: ProofOnly<Nest> }

spec fn Mark.is_exact(self) -> Bool {
  @grids == @nest.grids.size
    and @accesses == @nest.accesses.size
    and @body == @nest.body.size
    and @peaks == @nest.peaks.size
}

// It has the same loops as an earlier nest, and only adds to the rest.
spec fn Nest.extends(self, earlier: Nest) -> Bool {
  @loops == earlier.loops
    and @temporaries == earlier.temporaries
    and earlier.grids.is_prefix_of(@grids)
    and earlier.accesses.is_prefix_of(@accesses)
    and earlier.peaks.is_prefix_of(@peaks)
    and earlier.body.size <= @body.size
    and identical(@body[..earlier.body.size], earlier.body[..])
    and every i in earlier.body.size..@body.size { @body[i].operand is not :peak(_) }
}

fn Nest.mark(self) -> Mark {
  claim result.is_exact() and identical(result.nest, self)

  Mark {
    grids: @grids.size,
    accesses: @accesses.size,
    body: @body.size,
    peaks: @peaks.size,
    nest: proof_only(self),
  }
}

fn Nest.go_back(edit self, mark: Mark) {
  proved require mark.is_exact() and @extends(mark.nest)
  claim identical(self, mark.nest)

  @grids.truncate(mark.grids)
  @accesses.truncate(mark.accesses)
  @body.truncate(mark.body)
  @peaks.truncate(mark.peaks)
}

// Adds all of a statement's instructions, or else goes back to where the statement started.
fn Nest.add_code(edit self, code: [Instruction<Reference>], start: Mark) fails Problem {
  proved require every instruction in code { can_be_in_value(instruction) }
  proved require start.is_exact() and @extends(start.nest)
  claim if fails { identical(self, start.nest) }
  claim if succeeds { @extends(old self) and @peaks == old @peaks }

  for instruction in code {
    @add_instruction(instruction) catch problem {
      @go_back(start)
      fail problem
    }
  }
}

internal fn Nest.trips(self) -> List<Size> {
  claim result == trips_of(@loops)

  @loops.map(each => each.trips)
}

internal fn Nest.names(self, order: [Size]) -> List<Text> { order.map(i => @loops[i].name) }

internal fn Nest.is_empty(self) -> Bool { @loops.any(each => each.trips == 0) }

fn Nest.add_instruction(edit self, instruction: Instruction<Reference>) fails Problem {
  proved require can_be_in_value(instruction)
  claim @extends(old self) and @peaks == old @peaks

  operation = instruction.operation
  operand: Operand<Address> = match instruction.operand {
    :constant(number) => :constant(number)
    :register(register) => {
      if register is :named(name) and not @temporaries.has(name) { fail :unknown_temporary(name) }
      :register(register)
    }
    :peak(_) => panic("a formula has no peaks")
    :cell(reference) => {
      name = reference.grid.name
      grid = number_of(@grids, name)
      for kept in @peaks {
        if kept.peak.grid == grid { fail :peak_grid_used(name) }
        if kept.peak.place?.grid == grid { fail :place_grid_used(name) }
      }

      text = "{reference}"
      subscripts = @subscripts(reference, text)
      add_grid(edit @grids, grid, reference.grid)
      access = Access { grid, subscripts, is_write: operation is :store, text }
      address = address_of(access, @grids, @loops.size)
      if not @accesses.any(known => access.repeats(known)) { @accesses.push(access) }
      :cell(address)
    }
  }

  @body.push(Instruction { operation, operand })
}

// Returns a reference's subscripts in terms of trips, if they stay inside its grid.
fn Nest.subscripts(self, reference: Reference, text: Str) -> List<Linear> fails Problem {
  claim if succeeds { are_inside(result, reference.grid.extents, trips_of(@loops)) }

  if reference.subscripts.size != reference.grid.extents.size { fail :wrong_rank(text) }

  subscripts = reference.subscripts.map(subscript => @linear(subscript))
  if not @is_empty() {
    for dimension, subscript in subscripts {
      reach = subscript.reach(@trips()) else fail :subscript_overflow
      if reach.low < 0 or reach.high >= reference.grid.extents[dimension] {
        fail :outside_grid(text, if reach.low < 0 { reach.low } else { reach.high })
      }
    }
  }

  subscripts
}

// Returns the number of the grid with this name, or the one that it would get if it's new.
fn number_of(grids: [Grid], name: Str) -> Size {
  grids.find_where(known => known.name == name) else grids.size
}

// Grids are told apart by name, so two with one name have to be the same grid.
fn add_grid(edit grids: List<Grid>, number: Size, grid: Grid) fails Problem {
  proved require number == number_of(grids, grid.name)
  claim if has_distinct_names(old grids) { has_distinct_names(grids) }
  claim if succeeds {
    (old grids).is_prefix_of(grids) and grids.get(number) == grid
  } else {
    grids == old grids
  }

  if number == grids.size {
    grids.push(grid)
  } else if grids[number] != grid {
    fail :grid_mismatch(grid.name)
  }
}

// Rewrites a sum of counters in terms of trips. A factor that never takes effect becomes 0, since
// no grid's extent limits it, and it could overflow later.
fn Nest.linear(self, sum: Sum) -> Linear fails Problem {
  claim if succeeds { result.steps.size == @loops.size }

  var start = sum.offset, steps = List.filled(@loops.size, 0)
  for term in sum.terms {
    index =
      @loops.find_where(each => each.name == term.counter) else fail :unknown_counter(term.counter)
    start = multiply_add(term.factor, @loops[index].first, start)
    if @loops[index].trips > 1 { steps[index] = term.factor }
  }

  if @is_empty() { Linear { start: 0, steps: steps.map(_ => 0) } } else { Linear { start, steps } }
}

internal fn Nest.address(self, access: Access) -> Address {
  address_of(access, @grids, @loops.size)
}

fn address_of(access: Access, grids: [Grid], loops: Size) -> Address {
  claim is_address_of(result, access, grids, loops)

  Address { grid: access.grid, cell: flattened(access.subscripts, grids[access.grid], loops) }
}

// Returns the position that some subscripts name among a grid's cells, as one sum.
fn flattened(subscripts: [Linear], grid: Grid, loops: Size) -> Linear {
  claim result.steps.size == loops and is_position_of(result, subscripts, grid)

  var cell = Linear { start: 0, steps: List.filled(loops, 0) }
  for dimension, subscript in subscripts {
    // The sum so far leads to the cell that the earlier subscripts name.
    invariant every point: Point {
      value_at(cell, point.at) == position(subscripts, grid.extents, point.at, dimension)
    }

    cell = combination(1, cell, grid.stride(dimension), subscript)
  }

  cell
}
