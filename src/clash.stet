// Tells the machine which iterations of a program it mustn't reorder. Two iterations *clash* if
// they touch one cell and either writes it.
//
// Bytecode can come from anywhere, so this goes by its flat addresses, and trusts no plan.

part proofs/clash

import ./instruction { Address, Instruction }
import ./linear {
  Linear, Point, Span, dot, is_inside, is_iteration, is_modest, most_cells, value_at,
}
import ./pair { Pair }
import ./program { Program }
import ./schedule { whole_box }
import ./solver { Constraint, satisfies, solve, solves }

// A read or a write of one address, and the first and last instructions that make it.
internal data Use { grid: Size, cell: Linear, is_write: Bool, first: Size, last: Size }

internal type Clashes { internal readonly uses: List<Use>, internal readonly trips: List<Size> }
  claim every use in @uses { use.cell.steps.size == @trips.size }

// The use stands for the instruction, which is at the given place in the body.
internal spec fn Use.covers(self, instruction: Instruction<Address>, at: Int) -> Bool {
  instruction.operand is :cell(address)
    and @grid == address.grid
    and @cell == address.cell
    and @is_write == (instruction.operation is :store)
    and @first <= at <= @last
}

// The uses are those of the program's instructions.
internal spec fn Clashes.describes(self, program: Program) -> Bool {
  @trips == program.trips()
    and (every at, instruction in program.body {
      instruction.operand is not :cell(_) or any use in @uses { use.covers(instruction, at) }
    })
    and every use in @uses {
      use.first < program.body.size and use.covers(program.body[use.first], use.first)
    }
}

// No use ever leaves its grid. `sizes` has each grid's number of cells.
internal spec fn Clashes.stay_inside(self, sizes: [Int]) -> Bool {
  every use in @uses {
    sizes.get(use.grid) is some(size)
      and is_modest(use.cell.steps, @trips)
      and 0 <= use.cell.start < size <= most_cells
      and every point: Point {
        if is_iteration(point.at, @trips) { 0 <= value_at(use.cell, point.at) < size }
      }
  }
}

// One use in the earlier iteration and another in the later touch one cell, and either writes it.
internal spec fn collide(earlier: Use, later: Use, pair: Pair) -> Bool {
  earlier.grid == later.grid
    and (earlier.is_write or later.is_write)
    and value_at(earlier.cell, pair.earlier) == value_at(later.cell, pair.later)
}

internal spec fn Clashes.has(self, pair: Pair) -> Bool {
  is_iteration(pair.earlier, @trips) and is_iteration(pair.later, @trips) and any earlier in @uses {
    any later in @uses { collide(earlier, later, pair) }
  }
}

// They'd clash in the wrong order if they made each instruction together.
internal spec fn Clashes.needs_own_turn(self, pair: Pair) -> Bool {
  is_iteration(pair.earlier, @trips) and is_iteration(pair.later, @trips) and any earlier in @uses {
    any later in @uses {
      earlier.last >= later.first and collide(earlier, later, pair)
    }
  }
}

internal fn Clashes.new(program: Program) -> Clashes {
  proved require program.has_all_factors()
  claim result.describes(program)

  var found = Map<(Size, Int, List<Int>, Bool), Use>()
  for i, instruction in program.body {
    invariant every key, use in found {
      key == (use.grid, use.cell.start, use.cell.steps, use.is_write)
        and use.last < i
        and use.first < i
        and use.covers(program.body[use.first], use.first)
    }

    invariant every at in 0..i {
      if program.body[at].operand is :cell(address) {
        found.get(
          (
            address.grid,
            address.cell.start,
            address.cell.steps,
            program.body[at].operation is :store,
          )
        ) is some(use) and use.covers(program.body[at], at)
      }
    }

    :cell(address) = instruction.operand else continue
    (grid, cell, is_write) = (address.grid, address.cell, instruction.operation is :store)
    key = (grid, cell.start, cell.steps, is_write)
    found.get_or_insert(key, Use { grid, cell, is_write, first: i, last: i }).last = i
  }

  Clashes { uses: found.values(), trips: program.trips() }
}

internal spec fn Clashes.writes(self, grid: Int) -> Bool {
  any use in @uses { use.is_write and use.grid == grid }
}

// The list has each grid that's written, once.
internal spec fn Clashes.writes_just(self, grids: [Size]) -> Bool {
  (every grid in grids { @writes(grid) })
    and (every use in @uses { not use.is_write or grids.has(use.grid) })
    and every j in 0..grids.size {
      every i in 0..j { grids[i] != grids[j] }
    }
}

internal fn Clashes.written_grids(self) -> List<Size> {
  claim @writes_just(result)

  var grids = List<Size>()
  for use in @uses {
    if use.is_write { grids.push_unique(use.grid) }
  }

  grids
}

internal fn Clashes.uses_of(self, grid: Size) -> List<Use> {
  claim every use in result { use.grid == grid and @uses.has(use) }
  claim every use in @uses { use.grid != grid or result.has(use) }

  @uses.filter(use => use.grid == grid)
}

// Whether a loop's trips can run in any order, while the fixed counters stay as they are.
internal fn Clashes.is_free(self, counter: Size, fixed: [Size]) -> Bool {
  claim if result {
    every pair: Pair {
      if @has(pair) and pair.shares(fixed) { pair.distance(counter) == 0 }
    }
  }

  var apart = @distances(fixed)
  apart[counter].low = 1
  if @may_clash(apart, (_, _) => true) { return false }

  prove every pair: Pair {
    if @has(pair) and pair.shares(fixed) { pair.distance(counter) == 0 }
  } by {
    clash_is_mutual(self, pair, fixed)
  }

  true
}

// Whether no clash is with a later trip of `rows` and a trip of `columns` that's `back` or more
// earlier, while the fixed counters stay as they are.
internal fn Clashes.never_goes_back(
  self,
  rows: Size,
  columns: Size,
  back: Int,
  fixed: [Size],
) -> Bool {
  claim if result {
    every pair: Pair {
      if @has(pair) and pair.shares(fixed) and pair.distance(rows) > 0 {
        pair.distance(columns) > -back
      }
    }
  }

  var apart = @distances(fixed)
  apart[rows].low = 1
  apart[columns].high = -back
  not @may_clash(apart, (_, _) => true)
}

// Returns how far each count of one iteration can be from another's, if they share the fixed ones.
fn Clashes.distances(self, fixed: [Size]) -> List<Span> {
  claim result.size == @trips.size and every counter, span in result {
    span.low == -span.high and span.high == if fixed.has(counter) { 0 } else { @trips[counter] - 1 }
  }

  var spans = @trips.map(count => Span { low: 1 - count, high: count - 1 })
  for counter in fixed { spans[counter] = Span { low: 0, high: 0 } }
  spans
}

// Whether `lanes` trips of the innermost loop can make each instruction together. That only moves
// an instruction of a later trip ahead of those that follow it in an earlier trip.
internal fn Clashes.allows_lanes(self, counter: Size, lanes: Int) -> Bool {
  claim if result {
    every pair: Pair {
      if @needs_own_turn(pair)
          and every other in 0..@trips.size { other == counter or pair.distance(other) == 0 } {
        not 0 < pair.distance(counter) < lanes
      }
    }
  }

  var apart = List.filled(@trips.size, Span { low: 0, high: 0 })
  apart[counter] = Span { low: 1, high: min(lanes, @trips[counter]) - 1 }
  not @may_clash(apart, (earlier, later) => earlier.last >= later.first)
}

// Returns false only if no chosen use of one iteration clashes with a chosen use of another, whose
// counts are greater by amounts within `apart`.
fn Clashes.may_clash(self, apart: [Span], is_chosen: fn(Use, Use) -> Bool) -> Bool {
  proved require apart.size == @trips.size
  claim if not result {
    every earlier in @uses {
      every later in @uses {
        not is_chosen(earlier, later) or never_collide(earlier, later, apart, @trips)
      }
    }
  }

  for i, write in @uses {
    invariant every done in @uses[..i] {
      every other in @uses {
        if done.is_write {
          (not is_chosen(done, other) or never_collide(done, other, apart, @trips))
            and (other.is_write
              or not is_chosen(other, done)
              or never_collide(other, done, apart, @trips))
        }
      }
    }

    if not write.is_write { continue }

    for other in @uses {
      if other.grid != write.grid { continue }
      if is_chosen(write, other) and may_meet(write, other, apart, @trips) { return true }
      if other.is_write { continue }
      if is_chosen(other, write) and may_meet(other, write, apart, @trips) { return true }
    }
  }

  false
}

// The unknowns are the distances between the two iterations, and then the first one's counts.
fn may_meet(earlier: Use, later: Use, apart: [Span], trips: [Size]) -> Bool {
  proved require earlier.cell.steps.size == trips.size and later.cell.steps.size == trips.size
  proved require apart.size == trips.size
  claim result or never_collide(earlier, later, apart, trips)

  (first, second, loops) = (earlier.cell, later.cell, trips.size)
  steps = List.filled_by(2 * loops, i => {
    if i < loops { -second.steps[i] } else { first.steps[i - loops] - second.steps[i - loops] }
  })

  difference = Linear { start: first.start - second.start, steps }
  meeting = [Constraint.equation(difference)]
  box = apart + whole_box(trips)
  prove every pair: Pair {
    if is_apart(pair, apart, trips) and collide(earlier, later, pair) {
      is_inside(unknowns_of(pair).at, box) and solves(unknowns_of(pair).at, meeting)
    }
  } by {
    difference_of_addresses(meeting[0].sum.steps, first.steps, second.steps, pair, loops)
  }

  solve(meeting, box) is not :impossible
}
