// A plain model of a nest, and random nests to try it on. Only `build` and `run_on_machine` call
// the package.

import loopnest { Grid, Machine, Nest, Sum, Value }
import random { Rng }

pub data Sketch { loops: List<Bounds>, shapes: List<List<Int>>, statements: List<Statement> }
pub data Bounds { from: Int, to: Int }
pub data Place { grid: Int, subscripts: List<Subscript> }
pub data Subscript { offset: Int, factors: List<Int> }

// A peak may say where it was found, in the grid `found_at`.
pub data Statement { target: Target, formula: Formula, found_at: Int? = none }

pub type Target = cell(Place) | temporary(Text) | highest(Place) | lowest(Place)

pub type Formula =
  | number(F64)
  | temporary(Text)
  | cell(Place)
  | unary(Unary, Formula)
  | binary(Binary, Formula, Formula)

pub type Unary = negated | abs | sqrt
pub type Binary = plus | minus | times | divided_by | min | max

// Returns the counters' values in each iteration, in the order that the loops were written.
pub fn Sketch.iterations(self) -> List<List<Int>> {
  var all: List<List<Int>> = [[]]
  for bounds in @loops {
    var longer = List<List<Int>>()
    for outer in all {
      for value in bounds.from..bounds.to { longer.push(outer + [value]) }
    }

    all = longer
  }

  all
}

pub fn Sketch.position(self, place: Place, counters: [Int]) -> Int {
  var position = 0
  for dimension, subscript in place.subscripts {
    position = position * @shapes[place.grid][dimension] + subscript.offset
    for i, factor in subscript.factors { position += factor * counters[i] }
  }

  position
}

// One read or write of a cell, by the iteration with these values of the counters.
data Use { counters: List<Int>, is_write: Bool }

// Returns the uses of each (grid, position), in the order that the loops were written.
fn Sketch.uses_by_cell(self) -> Map<(Int, Int), List<Use>> {
  var by_cell = Map<(Int, Int), List<Use>>()
  for counters in @iterations() {
    for statement in @statements {
      for (place, is_write) in statement.accesses() {
        cell = (place.grid, @position(place, counters))
        by_cell.get_or_insert(cell, []).push(Use { counters, is_write })
      }
    }
  }

  by_cell
}

// Returns each place that's read or assigned, and whether it's assigned. A peak's cell is neither.
pub fn Statement.accesses(self) -> List<(Place, Bool)> {
  var all = places_in(@formula).map(place => (place, false))
  if @target is :cell(place) { all.push((place, true)) }
  all
}

fn places_in(formula: Formula) -> List<Place> {
  match formula {
    :number(_) | :temporary(_) => []
    :cell(place) => [place]
    :unary(_, inner) => places_in(inner)
    :binary(_, left, right) => places_in(left) + places_in(right)
  }
}

// Returns every pair of iterations that use the same cell, with at least one of them writing it.
pub fn Sketch.conflicts(self) -> Set<(List<Int>, List<Int>)> {
  var pairs = Set<(List<Int>, List<Int>)>()
  for _, cell_uses in @uses_by_cell() {
    for i, later in cell_uses {
      for earlier in cell_uses[..i] {
        if (earlier.is_write or later.is_write) and earlier.counters != later.counters {
          pairs.add((earlier.counters, later.counters))
        }
      }
    }
  }

  pairs
}

// Every cell starts with a different number, so that a wrong address changes the result.
fn Sketch.starting_cells(self) -> List<List<F64>> {
  var rng = random.new(1), grids = List<List<F64>>()
  for shape in @shapes {
    var size = 1
    for extent in shape { size *= extent }
    grids.push(List.filled_by(size, _ => 0.5 + rng.float()))
  }

  grids
}

fn Sketch.evaluate(
  self,
  formula: Formula,
  counters: [Int],
  grids: [List<F64>],
  named: Map<Text, F64>,
) -> F64 {
  match formula {
    :number(number) => number
    :temporary(name) => named[name]
    :cell(place) => grids[place.grid][@position(place, counters)]
    :unary(operator, inner) => {
      a = @evaluate(inner, counters, grids, named)
      match operator {
        :negated => -a
        :abs => a.abs()
        :sqrt => a.sqrt()
      }
    }
    :binary(operator, left, right) => {
      (a, b) = (@evaluate(left, counters, grids, named), @evaluate(right, counters, grids, named))
      match operator {
        :plus => a + b
        :minus => a - b
        :times => a * b
        :divided_by => a / b
        :min => min(a, b)
        :max => max(a, b)
      }
    }
  }
}

// Runs the loops as written, and returns the bits of every cell.
pub fn Sketch.run_plainly(self) -> List<List<u64>> {
  var grids = @starting_cells(), aside = List<(Place, Bool, F64, Int?, List<Int>)>()
  for counters in @iterations() {
    var named = Map<Text, F64>()
    for statement in @statements {
      value = @evaluate(statement.formula, counters, grids, named)
      match statement.target {
        :cell(place) => grids[place.grid][@position(place, counters)] = value
        :temporary(name) => named[name] = value
        :highest(place) => aside.push((place, true, value, statement.found_at, counters))
        :lowest(place) => aside.push((place, false, value, statement.found_at, counters))
      }
    }
  }

  for (place, is_highest, value, found_at, counters) in aside {
    edit cell = grids[place.grid][@position(place, @loops.map(_ => 0))]
    is_beyond = if is_highest { is_above(value, cell) } else { is_above(cell, value) }
    if is_beyond or (value.is_nan() and not cell.is_nan()) {
      cell = value
      if found_at is some(grid) { grids[grid] = counters.map(counter => F64(counter)) }
    }
  }

  grids.map(cells => bits_of(cells))
}

// +0 is above -0, and a NaN is neither above nor below anything.
fn is_above(a: F64, b: F64) -> Bool { a > b or (a == b and 1.0 / a > 1.0 / b) }

pub fn Sketch.run_on_machine(self, code: [u8]) -> List<List<u64>> {
  grids = List.filled_by(@shapes.size, i => @grid(i))
  var machine = Machine(grids)
  for i, cells in @starting_cells() { machine.cells(grids[i]).copy_from(cells) }
  machine.run(code)
  grids.map(grid => bits_of(machine.cells(grid)))
}

// A processor may give a NaN either sign, so all of them count as one.
fn bits_of(cells: [F64]) -> List<u64> {
  cells.map(cell => if cell.is_nan() { F64.nan().bits() } else { cell.bits() })
}

// Loop i is named "c{i}", and grid i is named "g{i}".
pub fn Sketch.build(self) -> Nest {
  var nest = Nest(), counters = List<Sum>(), rng = random.new(1)
  for i, bounds in @loops { counters.push(nest.add_loop("c{i}", bounds.from, bounds.to)) }
  var named = Map<Text, Value>()
  for statement in @statements {
    value = @value(statement.formula, counters, named, edit rng)
    found_at = statement.found_at.map(grid => @grid(grid))
    match statement.target {
      :cell(place) => nest.assign(@grid(place.grid), sums(place, counters, edit rng), value)
      :temporary(name) => named[name] = nest.add_temporary(name, value)
      :highest(place) =>
        nest.keep_highest(@grid(place.grid), sums(place, counters, edit rng), value, found_at)
      :lowest(place) =>
        nest.keep_lowest(@grid(place.grid), sums(place, counters, edit rng), value, found_at)
    }
  }

  nest
}

fn Sketch.grid(self, index: Int) -> Grid { Grid("g{index}", @shapes[index]) }

// Each subscript's terms are added in any order, so one place has several spellings.
fn sums(place: Place, counters: [Sum], edit rng: Rng) -> List<Sum> {
  place.subscripts.map(subscript => {
    var terms = List.filled_by(counters.size, i => counters[i].times(subscript.factors[i]))
    rng.shuffle(edit terms)
    var sum = Sum.fixed(subscript.offset)
    for term in terms { sum = sum.plus(term) }
    sum
  })
}

fn Sketch.value(
  self,
  formula: Formula,
  counters: [Sum],
  named: Map<Text, Value>,
  edit rng: Rng,
) -> Value {
  match formula {
    :temporary(name) => named[name]
    :number(number) => Value.constant(number)
    :cell(place) => @grid(place.grid).at(sums(place, counters, edit rng))
    :unary(operator, inner) => {
      a = @value(inner, counters, named, edit rng)
      match operator {
        :negated => a.negated()
        :abs => a.abs()
        :sqrt => a.sqrt()
      }
    }
    :binary(operator, left, right) => {
      (a, b) = (@value(left, counters, named, edit rng), @value(right, counters, named, edit rng))
      match operator {
        :plus => a.plus(b)
        :minus => a.minus(b)
        :times => a.times(b)
        :divided_by => a.divided_by(b)
        :min => a.min(b)
        :max => a.max(b)
      }
    }
  }
}

// Makes up a nest of at most `max_loops` loops, each of at most `max_trips` trips. Most accesses to
// a grid are shifts of one pattern, as in a stencil, and the rest are any sums. Its
// statements are all assignments, unless it `has_extras`.
pub fn random_sketch(
  seed: u64,
  max_loops: Int,
  max_trips: Int,
  has_extras: Bool = false,
) -> Sketch {
  var maker = Maker {
    rng: random.new(seed),
    sketch: Sketch { loops: [], shapes: [], statements: [] },
  }

  for _ in 0..maker.mostly(2, max_loops) {
    from = maker.rng.between(-2, 2)
    trips = maker.mostly(2, max_trips)
    maker.sketch.loops.push(Bounds { from, to: from + trips })
  }

  for _ in 0..maker.rng.between(1, 3) {
    rank = maker.mostly(1, 3)
    pattern = List.filled_by(rank, _ => maker.factors())
    maker.patterns.push(pattern)
    maker.sketch.shapes.push(List.filled(rank, 1))
  }

  for _ in 0..maker.rng.between(1, 2) {
    if has_extras { maker.add_extras() }
    statement = Statement { target: :cell(maker.place()), formula: maker.formula(3) }
    maker.sketch.statements.push(statement)
  }

  if has_extras { maker.add_extras() }

  maker.sketch
}

// Adds some peaks that say where they were found, each with a cell of its own. Some are capped, so
// that many iterations tie for them.
pub fn Sketch.with_found_peaks(take self, seed: u64) -> Sketch {
  var rng = random.new(seed)
  for _ in 0..rng.between(1, 3) {
    (at, is_highest) = (rng.below(@statements.size), rng.chance(0.5))
    var formula = @statements[at].formula
    if rng.chance(0.5) {
      formula = if is_highest {
        :binary(:min, formula, :number(1.4))
      } else {
        :binary(:max, formula, :number(0.6))
      }
    }

    cell = Place { grid: @shapes.size, subscripts: [] }
    target: Target = if is_highest { :highest(cell) } else { :lowest(cell) }
    @statements.insert(at + rng.below(2), Statement { target, formula, found_at: cell.grid + 1 })
    @shapes.append([[], [@loops.size]])
  }

  self
}

type Maker {
  rng: Rng,
  sketch: Sketch,
  patterns: List<List<List<Int>>> = [],
  names: List<Text> = [],
}

// Adds some temporaries and peaks.
fn Maker.add_extras(edit self) {
  for _ in 0..@rng.below(3) {
    formula = @formula(@rng.below(3))
    target = if @rng.chance(0.5) { @temporary() } else { @peak() }
    @sketch.statements.push(Statement { target, formula })
  }
}

// A temporary may have the name of a grid or a counter.
fn Maker.temporary(edit self) -> Target {
  name = "{["t", "g", "c"][@rng.below(3)]}{@names.size}"
  @names.push(name)
  :temporary(name)
}

// Peaks are in two grids that come after the others, with the highest in row 0 and the lowest in 1.
fn Maker.peak(edit self) -> Target {
  grid = @patterns.size + @rng.below(2)
  @sketch.shapes.grow_to(grid + 1, [2, 2])
  cell = [@rng.below(2), @rng.below(2)]
  factors = @sketch.loops.map(_ => 0)
  place = Place { grid, subscripts: cell.map(offset => Subscript { offset, factors }) }
  if cell[0] == 0 { :highest(place) } else { :lowest(place) }
}

// Returns a number from `low` to `high`, or now and then a smaller one.
fn Maker.mostly(edit self, low: Int, high: Int) -> Int {
  if @rng.chance(0.06) { @rng.below(low) } else { @rng.between(low, high) }
}

fn Maker.factors(edit self) -> List<Int> {
  loops = @sketch.loops.size
  if @rng.chance(0.25) { return List.filled_by(loops, _ => @rng.between(-2, 2)) }

  chosen = @rng.below(max(loops, 1))
  List.filled_by(loops, i => Int(i == chosen))
}

// Returns a place near the low corner of a grid, and grows the grid to hold it.
fn Maker.place(edit self) -> Place {
  grid = @rng.below(@patterns.size)
  is_regular = @rng.chance(0.85)
  var subscripts = List<Subscript>()
  for dimension in 0..@patterns[grid].size {
    factors = if is_regular { copy @patterns[grid][dimension] } else { @factors() }
    var low = 0, high = 0
    for i, bounds in @sketch.loops {
      low += min(factors[i] * bounds.from, factors[i] * (bounds.to - 1))
      high += max(factors[i] * bounds.from, factors[i] * (bounds.to - 1))
    }

    offset = @rng.below(3) - low
    @sketch.shapes[grid][dimension] = max(@sketch.shapes[grid][dimension], offset + high + 1)
    subscripts.push(Subscript { offset, factors })
  }

  Place { grid, subscripts }
}

fn Maker.formula(edit self, depth: Int) -> Formula {
  if depth == 0 or @rng.chance(0.3) {
    if not @names.is_empty() and @rng.chance(0.5) {
      return :temporary(@names[@rng.below(@names.size)])
    }

    return if @rng.chance(0.2) { :number(0.5 + @rng.float()) } else { :cell(@place()) }
  }

  first = @formula(depth - 1)
  if @rng.chance(0.15) { return :unary(Unary.all[@rng.below(Unary.all.size)], first) }

  second = @formula(depth - 1)
  :binary(Binary.all[@rng.below(Binary.all.size)], first, second)
}
