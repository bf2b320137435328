// A plain model of a nest, and random nests to try it on. Only `build` and `run_on_machine` call
// the package.

import loopnest { Grid, Machine, Nest, Sum, Value }
import random { Rng }

pub data Sketch { loops: List<Bounds>, shapes: List<List<Int>>, statements: List<Statement> }
pub data Bounds { from: Int, to: Int }

// A cell as a statement names it, which may be another in each iteration.
pub data Cell { grid: Int, subscripts: List<Subscript> }
pub data Subscript { offset: Int, factors: List<Int> }

// A peak's `place` is the grid that says where it was found.
pub data Statement { target: Target, formula: Formula, place: Int? = none }

pub type Target = cell(Cell) | temporary(Text) | highest(Cell) | lowest(Cell)

pub type Formula =
  | number(F64)
  | temporary(Text)
  | cell(Cell)
  | unary(Unary, Formula)
  | binary(Binary, Formula, Formula)

pub type Unary = negated | abs | sqrt
pub type Binary = plus | minus | times | divided_by | min | max

// Returns the counters' values in each iteration, in the order that the loops were written.
pub fn Sketch.iterations(self) -> List<List<Int>> {
  var all: List<List<Int>> = [[]]
  for bounds in @loops {
    var longer = List<List<Int>>()
    for outer in all {
      for value in bounds.from..bounds.to { longer.push(outer + [value]) }
    }

    all = longer
  }

  all
}

pub fn Sketch.position(self, cell: Cell, counters: [Int]) -> Int {
  var position = 0
  for dimension, subscript in cell.subscripts {
    position = position * @shapes[cell.grid][dimension] + subscript.offset
    for i, factor in subscript.factors { position += factor * counters[i] }
  }

  position
}

// One read or write of a cell, by the iteration with these values of the counters.
data Use { counters: List<Int>, is_write: Bool }

// Returns the uses of each (grid, position), in the order that the loops were written.
fn Sketch.uses_by_cell(self) -> Map<(Int, Int), List<Use>> {
  var by_cell = Map<(Int, Int), List<Use>>()
  for counters in @iterations() {
    for statement in @statements {
      for (cell, is_write) in statement.accesses() {
        key = (cell.grid, @position(cell, counters))
        by_cell.get_or_insert(key, []).push(Use { counters, is_write })
      }
    }
  }

  by_cell
}

// Returns each cell that's read or assigned, and whether it's assigned. A peak's cell is neither.
pub fn Statement.accesses(self) -> List<(Cell, Bool)> {
  var all = cells_in(@formula).map(cell => (cell, false))
  if @target is :cell(cell) { all.push((cell, true)) }
  all
}

fn cells_in(formula: Formula) -> List<Cell> {
  match formula {
    :number(_) | :temporary(_) => []
    :cell(cell) => [cell]
    :unary(_, inner) => cells_in(inner)
    :binary(_, left, right) => cells_in(left) + cells_in(right)
  }
}

// Returns every pair of iterations that use the same cell, with at least one of them writing it.
pub fn Sketch.conflicts(self) -> Set<(List<Int>, List<Int>)> {
  var pairs = Set<(List<Int>, List<Int>)>()
  for _, cell_uses in @uses_by_cell() {
    for i, later in cell_uses {
      for earlier in cell_uses[..i] {
        if (earlier.is_write or later.is_write) and earlier.counters != later.counters {
          pairs.add((earlier.counters, later.counters))
        }
      }
    }
  }

  pairs
}

// Every cell starts with a different number, so that a wrong address changes the result.
fn Sketch.starting_cells(self) -> List<List<F64>> {
  var rng = random.new(1), grids = List<List<F64>>()
  for shape in @shapes {
    var size = 1
    for extent in shape { size *= extent }
    grids.push(List.filled_by(size, _ => 0.5 + rng.float()))
  }

  grids
}

fn Sketch.evaluate(
  self,
  formula: Formula,
  counters: [Int],
  grids: [List<F64>],
  named: Map<Text, F64>,
) -> F64 {
  match formula {
    :number(number) => number
    :temporary(name) => named[name]
    :cell(cell) => grids[cell.grid][@position(cell, counters)]
    :unary(operator, inner) => {
      a = @evaluate(inner, counters, grids, named)
      match operator {
        :negated => -a
        :abs => a.abs()
        :sqrt => a.sqrt()
      }
    }
    :binary(operator, left, right) => {
      (a, b) = (@evaluate(left, counters, grids, named), @evaluate(right, counters, grids, named))
      match operator {
        :plus => a + b
        :minus => a - b
        :times => a * b
        :divided_by => a / b
        :min => min(a, b)
        :max => max(a, b)
      }
    }
  }
}

// A value that the iteration with these counters gave a peak.
data Candidate { cell: Cell, is_highest: Bool, place: Int?, value: F64, counters: List<Int> }

// Runs the loops as written, and returns the bits of every cell.
pub fn Sketch.run_plainly(self) -> List<List<u64>> {
  var grids = @starting_cells(), aside = List<Candidate>()
  for counters in @iterations() {
    var named = Map<Text, F64>()
    for statement in @statements {
      (value, place) = (@evaluate(statement.formula, counters, grids, named), statement.place)
      match statement.target {
        :cell(cell) => grids[cell.grid][@position(cell, counters)] = value
        :temporary(name) => named[name] = value
        :highest(cell) => aside.push(Candidate { cell, is_highest: true, place, value, counters })
        :lowest(cell) => aside.push(Candidate { cell, is_highest: false, place, value, counters })
      }
    }
  }

  for Candidate { cell, is_highest, place, value, counters } in aside {
    edit peak = grids[cell.grid][@position(cell, @loops.map(_ => 0))]
    is_beyond = if is_highest { is_above(value, peak) } else { is_above(peak, value) }
    if is_beyond or (value.is_nan() and not peak.is_nan()) {
      peak = value
      if place is some(grid) { grids[grid] = counters.map(counter => F64(counter)) }
    }
  }

  grids.map(cells => bits_of(cells))
}

// +0 is above -0, and a NaN is neither above nor below anything.
fn is_above(a: F64, b: F64) -> Bool { a > b or (a == b and 1.0 / a > 1.0 / b) }

pub fn Sketch.run_on_machine(self, code: [u8]) -> List<List<u64>> {
  grids = List.filled_by(@shapes.size, i => @grid(i))
  var machine = Machine(grids)
  for i, cells in @starting_cells() { machine.cells(grids[i]).copy_from(cells) }
  machine.run(code)
  grids.map(grid => bits_of(machine.cells(grid)))
}

// Stet gives every NaN the same `bits`, so test/nan_bits.sh checks the real ones from C.
fn bits_of(cells: [F64]) -> List<u64> { cells.map(cell => cell.bits()) }

// Loop i is named "c{i}", and grid i is named "g{i}".
pub fn Sketch.build(self) -> Nest {
  var nest = Nest(), counters = List<Sum>(), rng = random.new(1)
  for i, bounds in @loops { counters.push(nest.add_loop("c{i}", bounds.from, bounds.to)) }
  var named = Map<Text, Value>()
  for statement in @statements {
    value = @value(statement.formula, counters, named, edit rng)
    place = statement.place.map(grid => @grid(grid))
    match statement.target {
      :cell(cell) => nest.assign(@grid(cell.grid), sums(cell, counters, edit rng), value)
      :temporary(name) => named[name] = nest.add_temporary(name, value)
      :highest(cell) =>
        nest.keep_highest(@grid(cell.grid), sums(cell, counters, edit rng), value, place)
      :lowest(cell) =>
        nest.keep_lowest(@grid(cell.grid), sums(cell, counters, edit rng), value, place)
    }
  }

  nest
}

fn Sketch.grid(self, index: Int) -> Grid { Grid("g{index}", @shapes[index]) }

// Each subscript's terms are added in any order, so one cell has several spellings.
fn sums(cell: Cell, counters: [Sum], edit rng: Rng) -> List<Sum> {
  cell.subscripts.map(subscript => {
    var terms = List.filled_by(counters.size, i => counters[i].times(subscript.factors[i]))
    rng.shuffle(edit terms)
    var sum = Sum.fixed(subscript.offset)
    for term in terms { sum = sum.plus(term) }
    sum
  })
}

fn Sketch.value(
  self,
  formula: Formula,
  counters: [Sum],
  named: Map<Text, Value>,
  edit rng: Rng,
) -> Value {
  match formula {
    :temporary(name) => named[name]
    :number(number) => Value.constant(number)
    :cell(cell) => @grid(cell.grid).at(sums(cell, counters, edit rng))
    :unary(operator, inner) => {
      a = @value(inner, counters, named, edit rng)
      match operator {
        :negated => a.negated()
        :abs => a.abs()
        :sqrt => a.sqrt()
      }
    }
    :binary(operator, left, right) => {
      (a, b) = (@value(left, counters, named, edit rng), @value(right, counters, named, edit rng))
      match operator {
        :plus => a.plus(b)
        :minus => a.minus(b)
        :times => a.times(b)
        :divided_by => a.divided_by(b)
        :min => a.min(b)
        :max => a.max(b)
      }
    }
  }
}

// Makes up a nest of at most `max_loops` loops, each of at most `max_trips` trips. Most accesses to
// a grid are shifts of one pattern, as in a stencil, and the rest are any sums. Its
// statements are all assignments, unless it `has_extras`.
pub fn random_sketch(
  seed: u64,
  max_loops: Int,
  max_trips: Int,
  has_extras: Bool = false,
) -> Sketch {
  var maker = Maker {
    rng: random.new(seed),
    sketch: Sketch { loops: [], shapes: [], statements: [] },
  }

  for _ in 0..maker.mostly(2, max_loops) {
    from = maker.rng.between(-2, 2)
    trips = maker.mostly(2, max_trips)
    maker.sketch.loops.push(Bounds { from, to: from + trips })
  }

  for _ in 0..maker.rng.between(1, 3) {
    rank = maker.mostly(1, 3)
    pattern = List.filled_by(rank, _ => maker.factors())
    maker.patterns.push(pattern)
    maker.sketch.shapes.push(List.filled(rank, 1))
  }

  for _ in 0..maker.rng.between(1, 2) {
    if has_extras { maker.add_extras() }
    statement = Statement { target: :cell(maker.cell()), formula: maker.formula(3) }
    maker.sketch.statements.push(statement)
  }

  if has_extras { maker.add_extras() }

  maker.sketch
}

// Adds some peaks that have places, each with a cell of its own. Some are capped, so that many
// iterations tie for them.
pub fn Sketch.with_places(take self, seed: u64) -> Sketch {
  var rng = random.new(seed)
  for _ in 0..rng.between(1, 3) {
    (at, is_highest) = (rng.below(@statements.size), rng.chance(0.5))
    var formula = @statements[at].formula
    if rng.chance(0.5) {
      formula = if is_highest {
        :binary(:min, formula, :number(1.4))
      } else {
        :binary(:max, formula, :number(0.6))
      }
    }

    cell = Cell { grid: @shapes.size, subscripts: [] }
    target: Target = if is_highest { :highest(cell) } else { :lowest(cell) }
    @statements.insert(at + rng.below(2), Statement { target, formula, place: cell.grid + 1 })
    @shapes.append([[], [@loops.size]])
  }

  self
}

type Maker {
  rng: Rng,
  sketch: Sketch,
  patterns: List<List<List<Int>>> = [],
  names: List<Text> = [],
}

// Adds some temporaries and peaks.
fn Maker.add_extras(edit self) {
  for _ in 0..@rng.below(3) {
    formula = @formula(@rng.below(3))
    target = if @rng.chance(0.5) { @temporary() } else { @peak() }
    @sketch.statements.push(Statement { target, formula })
  }
}

// A temporary may have the name of a grid or a counter.
fn Maker.temporary(edit self) -> Target {
  name = "{["t", "g", "c"][@rng.below(3)]}{@names.size}"
  @names.push(name)
  :temporary(name)
}

// Peaks are in two grids that come after the others, with the highest in row 0 and the lowest in 1.
fn Maker.peak(edit self) -> Target {
  grid = @patterns.size + @rng.below(2)
  @sketch.shapes.grow_to(grid + 1, [2, 2])
  offsets = [@rng.below(2), @rng.below(2)]
  factors = @sketch.loops.map(_ => 0)
  cell = Cell { grid, subscripts: offsets.map(offset => Subscript { offset, factors }) }
  if offsets[0] == 0 { :highest(cell) } else { :lowest(cell) }
}

// Returns a number from `low` to `high`, or now and then a smaller one.
fn Maker.mostly(edit self, low: Int, high: Int) -> Int {
  if @rng.chance(0.06) { @rng.below(low) } else { @rng.between(low, high) }
}

fn Maker.factors(edit self) -> List<Int> {
  loops = @sketch.loops.size
  if @rng.chance(0.25) { return List.filled_by(loops, _ => @rng.between(-2, 2)) }

  chosen = @rng.below(max(loops, 1))
  List.filled_by(loops, i => Int(i == chosen))
}

// Returns a cell near the low corner of a grid, and grows the grid to hold it.
fn Maker.cell(edit self) -> Cell {
  grid = @rng.below(@patterns.size)
  is_regular = @rng.chance(0.85)
  var subscripts = List<Subscript>()
  for dimension in 0..@patterns[grid].size {
    factors = if is_regular { copy @patterns[grid][dimension] } else { @factors() }
    var low = 0, high = 0
    for i, bounds in @sketch.loops {
      low += min(factors[i] * bounds.from, factors[i] * (bounds.to - 1))
      high += max(factors[i] * bounds.from, factors[i] * (bounds.to - 1))
    }

    offset = @rng.below(3) - low
    @sketch.shapes[grid][dimension] = max(@sketch.shapes[grid][dimension], offset + high + 1)
    subscripts.push(Subscript { offset, factors })
  }

  Cell { grid, subscripts }
}

fn Maker.formula(edit self, depth: Int) -> Formula {
  if depth == 0 or @rng.chance(0.3) {
    if not @names.is_empty() and @rng.chance(0.5) {
      return :temporary(@names[@rng.below(@names.size)])
    }

    return if @rng.chance(0.2) { :number(0.5 + @rng.float()) } else { :cell(@cell()) }
  }

  first = @formula(depth - 1)
  if @rng.chance(0.15) { return :unary(Unary.all[@rng.below(Unary.all.size)], first) }

  second = @formula(depth - 1)
  :binary(Binary.all[@rng.below(Binary.all.size)], first, second)
}
