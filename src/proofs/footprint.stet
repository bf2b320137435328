// Lists the lines that a footprint counts, to show that they have every cell of a tile.

part of footprint

// The list has each loop whose step isn't 0, once.
spec fn lists_moving_loops(loops: [Size], steps: [Int]) -> Bool {
  (every j, counter in loops {
    counter < steps.size and every i in 0..j { loops[i] != counter }
  })
    and every counter, step in steps {
      step == 0 or any each in loops { each == counter }
    }
}

spec fn is_near(start: Int, leader: Linear, halo: [Span], slack: Span) -> Bool {
  any shifts: Point {
    is_inside(shifts.at, halo) and slack.has(start - value_at(leader, shifts.at))
  }
}

spec fn contains(outer: [Span], inner: [Span]) -> Bool {
  outer.size == inner.size
    and every i, span in inner { outer[i].low <= span.low and span.high <= outer[i].high }
}

proof fn leader_is_near(leader: Linear, halo: [Span]) {
  require every span in halo { span == no_shift }
  claim is_near(leader.start, leader, halo, no_shift)

  shifts = Point { at: halo.map(_ => 0) }
  dot_of_zeros(leader.steps, shifts.at, leader.steps.size)
  prove is_inside(shifts.at, halo) and value_at(leader, shifts.at) == leader.start
}

// Runs of adjacent cells, all of one length.
spec data Runs { starts: List<Int>, length: Int }

spec fn Runs.has(self, cell: Int) -> Bool {
  any start in @starts { start <= cell < start + @length }
}

spec fn lines_in_run(length: Int, cells_per_line: Int) -> Int {
  1 + max(length + cells_per_line - 2, 0) / max(cells_per_line, 1)
}

spec fn Runs.line_count(self, cells_per_line: Int) -> Int {
  @starts.size * lines_in_run(@length, cells_per_line)
}

// The starts, and then the same again after each of so many moves but the last.
spec fn repeated(starts: [Int], step: Int, count: Int) -> [Int] {
  claim result.size == starts.size * max(count, 0)

  if count <= 0 { return [] }
  repeated(starts, step, count - 1) + starts.map(start => start + step * (count - 1))
}

proof fn repeated_has(starts: [Int], step: Int, count: Int, i: Int, trip: Int) {
  require 0 <= i < starts.size, 0 <= trip < count
  claim repeated(starts, step, count).has(starts[i] + step * trip)

  if trip < count - 1 { repeated_has(starts, step, count - 1, i, trip) }
}

// Where the cells `0..width` get to, as the first n of the group's loops make their trips.
spec fn Group.runs(self, trips: [Int], width: Int, cells_per_line: Int, n: Int) -> Runs {
  counter = @finest_first.get(n - 1) else return Runs { starts: [0], length: width }
  inner = @runs(trips, width, cells_per_line, n - 1)
  (step, count) = (@leader.cell.steps.get(counter) else 0, trips.get(counter) else 1)
  if step.abs() >= inner.length + cells_per_line {
    return Runs { starts: repeated(inner.starts, step, count), length: inner.length }
  }

  Runs {
    starts: inner.starts.map(start => start + min(step * (count - 1), 0)),
    length: inner.length + step.abs() * (count - 1),
  }
}

// The point, with a count of 0 for all but the first n of the loops.
spec fn only_in(point: [Int], loops: [Size], n: Int) -> [Int] {
  range_list(0, point.size)
    .map(counter => if any i in 0..min(n, loops.size) { loops[i] == counter } {
      point[counter]
    } else {
      0
    })
}

proof fn runs_have_cells(
  group: Group,
  trips: [Int],
  width: Int,
  cells_per_line: Int,
  point: [Int],
  extra: Int,
  n: Int,
) {
  spec steps = group.leader.cell.steps
  spec runs = group.runs(trips, width, cells_per_line, n)

  require trips.size == steps.size,
    point.size == steps.size,
    0 <= extra < width,
    0 <= n <= group.finest_first.size
  require every i, count in point { 0 <= count < trips[i] }

  claim runs.has(dot(steps, only_in(point, group.finest_first, n), steps.size) + extra)

  if n == 0 {
    dot_of_zeros(steps, only_in(point, group.finest_first, 0), steps.size)
    prove runs.starts[0] == 0
  } else {
    runs_have_cells(group, trips, width, cells_per_line, point, extra, n - 1)
    counter = group.finest_first[n - 1]
    before = only_in(point, group.finest_first, n - 1)
    prove before[counter] == 0
    prove only_in(point, group.finest_first, n) == before.with_item_at(counter, point[counter])
    inner = group.runs(trips, width, cells_per_line, n - 1)
    cell = dot(steps, before, steps.size) + extra
    prove dot(steps, only_in(point, group.finest_first, n), steps.size) + extra
      == cell + steps[counter] * point[counter]
    if inner.starts.find_where(start => start <= cell < start + inner.length) is some(i) {
      repeated_has(inner.starts, steps[counter], trips[counter], i, point[counter])
      if steps[counter].abs() < inner.length + cells_per_line {
        prove runs.starts[i]
          <= cell + steps[counter] * point[counter]
          < runs.starts[i] + runs.length
      }
    }
  }
}

proof fn dot_of_moving_loops(steps: [Int], loops: [Size], point: [Int], n: Int) {
  require lists_moving_loops(loops, steps), point.size == steps.size
  claim dot(steps, only_in(point, loops, loops.size), n) == dot(steps, point, n)

  if n > 0 { dot_of_moving_loops(steps, loops, point, n - 1) }
}

// The lines under the first n runs, if those are counted from the cell `base` of a grid.
spec fn Runs.lines(self, grid: Int, base: Int, cells_per_line: Int, n: Int) -> [Line] {
  claim if 0 <= n <= @starts.size { result.size == n * lines_in_run(@length, cells_per_line) }

  start = @starts.get(n - 1) else return []
  first = (base + start).floor_div(max(cells_per_line, 1))
  @lines(grid, base, cells_per_line, n - 1)
    + range_list(0, lines_in_run(@length, cells_per_line))
      .map(i => Line { grid, number: first + i })
}

proof fn lines_have_cell(runs: Runs, grid: Int, base: Int, cells_per_line: Int, cell: Int, n: Int) {
  spec line = Line { grid, number: (base + cell).floor_div(cells_per_line) }

  require cells_per_line >= 1, 0 <= n <= runs.starts.size
  require any i in 0..n { runs.starts[i] <= cell < runs.starts[i] + runs.length }

  claim runs.lines(grid, base, cells_per_line, n).has(line)

  start = runs.starts[n - 1]
  if start <= cell < start + runs.length {
    offset = line.number - (base + start).floor_div(cells_per_line)
    prove 0 <= offset < lines_in_run(runs.length, cells_per_line)
    prove runs.lines(grid, base, cells_per_line, n)[
      runs.lines(grid, base, cells_per_line, n - 1).size + offset
    ] == line
  } else {
    lines_have_cell(runs, grid, base, cells_per_line, cell, n - 1)
  }
}

// The lines under `width` cells from `base`, as the group's loops make so many trips.
spec fn Group.cover(self, trips: [Int], width: Int, base: Int, cells_per_line: Int) -> [Line] {
  runs = @runs(trips, width, cells_per_line, @finest_first.size)
  runs.lines(@leader.grid, base, cells_per_line, runs.starts.size)
}

proof fn cover_has_cell(
  group: Group,
  trips: [Int],
  width: Int,
  base: Int,
  cells_per_line: Int,
  point: [Int],
  extra: Int,
) {
  spec steps = group.leader.cell.steps
  spec cell = base + dot(steps, point, steps.size) + extra

  require trips.size == steps.size,
    point.size == steps.size,
    0 <= extra < width,
    cells_per_line >= 1
  require every i, count in point { 0 <= count < trips[i] }

  claim group.cover(trips, width, base, cells_per_line)
    .has(Line { grid: group.leader.grid, number: cell.floor_div(cells_per_line) })

  runs = group.runs(trips, width, cells_per_line, group.finest_first.size)
  runs_have_cells(group, trips, width, cells_per_line, point, extra, group.finest_first.size)
  dot_of_moving_loops(steps, group.finest_first, point, steps.size)
  lines_have_cell(runs, group.leader.grid, base, cells_per_line, cell - base, runs.starts.size)
}

spec fn Group.padded(self, tile: [Size]) -> [Int] {
  range_list(0, min(tile.size, @halo.size)).map(i => tile[i] + @halo[i].high - @halo[i].low)
}

spec fn Group.count(self, trips: [Int], width: Int, cells_per_line: Int) -> Int {
  @runs(trips, width, cells_per_line, @finest_first.size).line_count(cells_per_line)
}

spec fn Group.most_lines(self, tile: [Size], cells_per_line: Int) -> Int {
  min(
    @count(@padded(tile), @slack.high - @slack.low + 1, cells_per_line),
    @starts.size * @count(tile, 1, cells_per_line),
  )
}

spec fn most_lines(groups: [Group], tile: [Size], cells_per_line: Int) -> Int {
  groups.sum(group => group.most_lines(tile, cells_per_line))
}

// The lines of all the members at once. `moved` is how far the tile's corner moves each address.
spec fn Group.cover_together(self, tile: [Size], moved: Int, cells_per_line: Int) -> [Line] {
  base = moved + value_at(@leader.cell, @halo.map(span => span.low)) + @slack.low
  @cover(@padded(tile), @slack.high - @slack.low + 1, base, cells_per_line)
}

// The lines of the first n members, one after another.
spec fn Group.cover_apart(self, tile: [Size], moved: Int, cells_per_line: Int, n: Int) -> [Line] {
  claim if 0 <= n <= @starts.size { result.size == n * @count(tile, 1, cells_per_line) }

  start = @starts.get(n - 1) else return []
  @cover_apart(tile, moved, cells_per_line, n - 1) + @cover(tile, 1, moved + start, cells_per_line)
}

spec fn Group.line_at(self, start: Int, moved: Int, step: [Int], cells_per_line: Int) -> Line {
  cell = start + moved + dot(@leader.cell.steps, step, @halo.size)
  Line { grid: @leader.grid, number: cell.floor_div(max(cells_per_line, 1)) }
}

proof fn apart_has_cell(
  group: Group,
  tile: [Size],
  moved: Int,
  cells_per_line: Int,
  step: [Int],
  i: Int,
  n: Int,
) {
  require tile.size == group.halo.size,
    is_iteration(step, tile),
    cells_per_line >= 1,
    0 <= i < n <= group.starts.size
  claim group.cover_apart(tile, moved, cells_per_line, n)
    .has(group.line_at(group.starts[i], moved, step, cells_per_line))

  if i == n - 1 {
    cover_has_cell(group, tile, 1, moved + group.starts[i], cells_per_line, step, 0)
  } else {
    apart_has_cell(group, tile, moved, cells_per_line, step, i, n - 1)
  }
}

proof fn dot_of_shifted(
  steps: [Int],
  point: [Int],
  step: [Int],
  shifts: [Int],
  lows: [Int],
  n: Int,
) {
  require point.size == steps.size,
    step.size == steps.size,
    shifts.size == steps.size,
    lows.size == steps.size
  require every i, count in point { count == step[i] + shifts[i] - lows[i] }
  claim dot(steps, point, n) == dot(steps, step, n) + dot(steps, shifts, n) - dot(steps, lows, n)

  if n > 0 { dot_of_shifted(steps, point, step, shifts, lows, n - 1) }
}

proof fn together_has_cell(
  group: Group,
  tile: [Size],
  moved: Int,
  cells_per_line: Int,
  step: [Int],
  start: Int,
) {
  spec line = group.line_at(start, moved, step, cells_per_line)

  require tile.size == group.halo.size, is_iteration(step, tile), cells_per_line >= 1
  require is_near(start, group.leader.cell, group.halo, group.slack)

  claim group.cover_together(tile, moved, cells_per_line).has(line)

  lows = group.halo.map(span => span.low)
  prove every shifts: Point {
    if is_inside(shifts.at, group.halo)
        and group.slack.has(start - value_at(group.leader.cell, shifts.at)) {
      group.cover_together(tile, moved, cells_per_line).has(line)
    }
  } by {
    point = range_list(0, tile.size).map(i => step[i] + shifts.at[i] - lows[i])
    base = moved + value_at(group.leader.cell, lows) + group.slack.low
    extra = start - value_at(group.leader.cell, shifts.at) - group.slack.low
    dot_of_shifted(group.leader.cell.steps, point, step, shifts.at, lows, tile.size)
    cover_has_cell(
      group,
      group.padded(tile),
      group.slack.high - group.slack.low + 1,
      base,
      cells_per_line,
      point,
      extra,
    )
  }
}

// The shorter of a group's two lists of lines, for the tile whose first iteration is at `corner`.
spec fn Group.best_cover(self, tile: [Size], corner: [Int], cells_per_line: Int) -> [Line] {
  claim result.size == @most_lines(tile, cells_per_line)

  moved = dot(@leader.cell.steps, corner, @halo.size)
  together = @cover_together(tile, moved, cells_per_line)
  apart = @cover_apart(tile, moved, cells_per_line, @starts.size)
  if together.size <= apart.size { together } else { apart }
}

proof fn group_is_covered(
  group: Group,
  address: Address,
  tile: [Size],
  corner: [Int],
  cells_per_line: Int,
) {
  spec lines = Lines { all: group.best_cover(tile, corner, cells_per_line) }

  require tile.size == group.halo.size, cells_per_line >= 1, group.has(address)

  claim lines.hold(address, tile, corner, cells_per_line)

  moved = dot(group.leader.cell.steps, corner, tile.size)
  prove every step: Point {
    if is_iteration(step.at, tile) {
      lines.all.has(group.line_at(address.cell.start, moved, step.at, cells_per_line))
    }
  } by {
    together_has_cell(group, tile, moved, cells_per_line, step.at, address.cell.start)
    if group.starts.find(address.cell.start) is some(i) {
      apart_has_cell(group, tile, moved, cells_per_line, step.at, i, group.starts.size)
    }
  }

  prove every point: Point {
    if is_in_tile(point.at, tile, corner) {
      lines.all.has(Line {
        grid: address.grid,
        number: value_at(address.cell, point.at).floor_div(cells_per_line),
      })
    }
  } by {
    offset = Point { at: range_list(0, tile.size).map(i => point.at[i] - corner[i]) }
    prove is_iteration(offset.at, tile)
    dot_with_sum(address.cell.steps, point.at, corner, offset.at, tile.size)
  }
}

proof fn dot_with_sum(steps: [Int], point: [Int], first: [Int], second: [Int], n: Int) {
  require point.size == steps.size, first.size == steps.size, second.size == steps.size
  require every i, count in point { count == first[i] + second[i] }
  claim dot(steps, point, n) == dot(steps, first, n) + dot(steps, second, n)

  if n > 0 { dot_with_sum(steps, point, first, second, n - 1) }
}

spec fn all_lines(groups: [Group], tile: [Size], corner: [Int], cells_per_line: Int) -> Lines {
  claim result.all.size == most_lines(groups, tile, cells_per_line)

  last = groups.last() else return Lines { all: [] }
  before = all_lines(groups[..groups.size - 1], tile, corner, cells_per_line)
  Lines { all: before.all + last.best_cover(tile, corner, cells_per_line) }
}

proof fn groups_are_covered(groups: [Group], tile: [Size], corner: [Int], cells_per_line: Int) {
  spec lines = all_lines(groups, tile, corner, cells_per_line)

  require cells_per_line >= 1, every group in groups { group.halo.size == tile.size }

  claim every address: Address {
    if any group in groups { group.has(address) } {
      lines.hold(address, tile, corner, cells_per_line)
    }
  }

  if groups.last() is some(last) {
    groups_are_covered(groups[..groups.size - 1], tile, corner, cells_per_line)
    prove every address: Address {
      if last.has(address) { lines.hold(address, tile, corner, cells_per_line) }
    } by {
      group_is_covered(last, address, tile, corner, cells_per_line)
    }
  }
}
