// Tells the machine which iterations of a program it mustn't reorder. Two iterations *clash* if
// they touch one cell and either writes it.
//
// Bytecode can come from anywhere, so this goes by its flat addresses, and trusts no plan.

import ./linear { Linear, Span }
import ./program { Program }
import ./solver { Constraint, solve }

// A read or a write of one address, and the first and last instructions that make it.
internal data Use { grid: Size, cell: Linear, is_write: Bool, first: Size, last: Size }

internal type Clashes { internal uses: List<Use>, internal trips: List<Size> }

internal fn Clashes.new(program: Program) -> Clashes {
  var found = Map<(Size, Int, List<Int>, Bool), Use>()
  for i, instruction in program.body {
    :cell(address) = instruction.operand else continue
    (grid, cell, is_write) = (address.grid, address.cell, instruction.operation is :store)
    key = (grid, cell.start, cell.steps, is_write)
    found.get_or_insert(key, Use { grid, cell, is_write, first: i, last: i }).last = i
  }

  Clashes { uses: found.values(), trips: program.trips() }
}

internal fn Clashes.written_grids(self) -> List<Size> {
  Set.of(@uses.filter_map(use => if use.is_write { use.grid } else { none })).keys()
}

internal fn Clashes.uses_of(self, grid: Size) -> List<Use> { @uses.filter(use => use.grid == grid) }

// Whether a loop's trips can run in any order, while the fixed counters stay as they are.
internal fn Clashes.is_free(self, counter: Size, fixed: [Size]) -> Bool {
  var apart = @distances(fixed)
  apart[counter].low = 1
  not @may_clash(apart, (_, _) => true)
}

// Whether no clash is with a later trip of `rows` and a trip of `columns` that's `back` or more
// earlier, while the fixed counters stay as they are.
internal fn Clashes.never_goes_back(
  self,
  rows: Size,
  columns: Size,
  back: Int,
  fixed: [Size],
) -> Bool {
  var apart = @distances(fixed)
  apart[rows].low = 1
  apart[columns].high = -back
  not @may_clash(apart, (_, _) => true)
}

// Returns how far each count of one iteration can be from another's, if they share the fixed ones.
fn Clashes.distances(self, fixed: [Size]) -> List<Span> {
  var spans = @trips.map(count => Span { low: 1 - count, high: count - 1 })
  for counter in fixed { spans[counter] = Span { low: 0, high: 0 } }
  spans
}

// Whether `lanes` trips of the innermost loop can make each instruction together. That only moves
// an instruction of a later trip ahead of those that follow it in an earlier trip.
internal fn Clashes.allows_lanes(self, counter: Size, lanes: Int) -> Bool {
  var apart = List.filled(@trips.size, Span { low: 0, high: 0 })
  apart[counter] = Span { low: 1, high: min(lanes, @trips[counter]) - 1 }
  not @may_clash(apart, (earlier, later) => earlier.last >= later.first)
}

// Returns false only if no chosen use of one iteration clashes with a chosen use of another, whose
// counts are greater by amounts within `apart`.
fn Clashes.may_clash(self, apart: [Span], is_chosen: fn(Use, Use) -> Bool) -> Bool {
  box = apart + @trips.map(count => Span { low: 0, high: count - 1 })
  for write in @uses {
    if not write.is_write { continue }

    for other in @uses {
      if other.grid != write.grid { continue }
      if is_chosen(write, other) and may_meet(write.cell, other.cell, box) { return true }
      if other.is_write { continue }
      if is_chosen(other, write) and may_meet(other.cell, write.cell, box) { return true }
    }
  }

  false
}

// The unknowns are the distances between the two iterations, and then the first one's counts.
fn may_meet(first: Linear, second: Linear, box: [Span]) -> Bool {
  loops = first.steps.size
  steps = List.filled_by(2 * loops, i => {
    if i < loops { -second.steps[i] } else { first.steps[i - loops] - second.steps[i - loops] }
  })

  difference = Linear { start: first.start - second.start, steps }
  solve([Constraint.equation(difference)], box) is not :impossible
}
