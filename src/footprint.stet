// Bounds the number of cache lines that a tile touches, wherever the tile lies.

part proofs/footprint

import ./instruction { Address }
import ./linear {
  Linear, Point, Span, dot, dot_of_zeros, is_inside, is_iteration, nearest_quotient, value_at,
}
import ./nest { Nest, is_address_of, trips_of }

internal type Footprint { groups: List<Group>, internal readonly cells_per_line: Int }
  where cells_per_line >= 1

// Accesses that move together and mostly share their cells, as a stencil's do. Each is the leader
// shifted by some trips of each loop, within `halo`, and then by some cells, within `slack`.
type Group {
  leader: Address,
  finest_first: List<Size>,
  starts: List<Int>,
  halo: List<Span>,
  slack: Span,
}
  claim lists_moving_loops(@finest_first, @leader.cell.steps)
    and @halo.size == @leader.cell.steps.size
  claim @slack.has(0) and every span in @halo { span.has(0) }
  claim every start in @starts { is_near(start, @leader.cell, @halo, @slack) }

// A cache line of one grid.
internal spec data Line { grid: Int, number: Int }

internal spec data Lines { all: List<Line> }

// The lines have the address's cell in each iteration of the tile whose first is at `corner`.
internal spec fn Lines.hold(
  self,
  address: Address,
  tile: [Size],
  corner: [Int],
  cells_per_line: Int,
) -> Bool {
  every point: Point {
    if is_in_tile(point.at, tile, corner) {
      cell = value_at(address.cell, point.at)
      @all.has(Line { grid: address.grid, number: cell.floor_div(max(cells_per_line, 1)) })
    }
  }
}

internal spec fn is_in_tile(point: [Int], tile: [Size], corner: [Int]) -> Bool {
  point.size == tile.size
    and corner.size == tile.size
    and every i, side in tile { 0 <= point[i] - corner[i] < side }
}

// The address is one of those that it counts.
internal spec fn Footprint.has(self, address: Address) -> Bool {
  any group in @groups { group.has(address) }
}

spec fn Group.has(self, address: Address) -> Bool {
  address.grid == @leader.grid
    and address.cell.steps == @leader.cell.steps
    and @starts.has(address.cell.start)
}

// Wherever the tile lies, some list of at most so many lines has every cell that it touches.
internal spec fn Footprint.is_within(self, tile: [Size], most: Int) -> Bool {
  every corner: Point {
    any lines: Lines {
      lines.all.size <= most and every address: Address {
        if @has(address) { lines.hold(address, tile, corner.at, @cells_per_line) }
      }
    }
  }
}

// Each of its addresses has a factor for so many loops.
internal spec fn Footprint.has_loops(self, loops: Int) -> Bool {
  every group in @groups { group.halo.size == loops }
}

const no_shift = Span { low: 0, high: 0 }

internal fn Footprint.new(nest: Nest, cells_per_line: Int) -> Footprint {
  claim result.cells_per_line == cells_per_line and result.has_loops(nest.loops.size)
  claim every access in nest.accesses {
    any address: Address {
      is_address_of(address, access, nest.grids, nest.loops.size) and result.has(address)
    }
  }

  var footprint = Footprint { groups: [], cells_per_line }
  for access in nest.accesses {
    invariant footprint.cells_per_line == cells_per_line and footprint.has_loops(nest.loops.size)

    footprint.add(nest.address(access), nest.trips())
  }

  footprint
}

fn Footprint.add(edit self, address: Address, trips: [Size]) {
  proved require @has_loops(address.cell.steps.size)
  claim @has_loops(address.cell.steps.size) and @cells_per_line == old @cells_per_line
  claim @has(address) and every other: Address {
    if (old self).has(other) { @has(other) }
  }

  for i in 0..@groups.size {
    if @groups[i].admit(address, trips, @cells_per_line) { return }
  }

  @groups.push(Group(address))
}

// Returns the most lines that a tile can touch, given its number of trips in each loop.
internal fn Footprint.lines(self, tile: [Size]) -> i128 {
  require @groups.all(group => group.halo.size == tile.size), not tile.has(0)
  claim @is_within(tile, result)

  var total: i128 = 0
  for i, group in @groups {
    invariant total == most_lines(@groups[..i], tile, @cells_per_line)

    total += group.lines(tile, @cells_per_line)
  }

  prove every corner: Point {
    any lines: Lines {
      lines.all.size <= total and every address: Address {
        if @has(address) { lines.hold(address, tile, corner.at, @cells_per_line) }
      }
    }
  } by {
    groups_are_covered(@groups, tile, corner.at, @cells_per_line)
  }

  total
}

// Its members' lines are counted together or one by one, whichever comes to fewer.
fn Group.lines(self, tile: [Size], cells_per_line: Int) -> i128 {
  proved require tile.size == @halo.size and not tile.has(0) and cells_per_line >= 1
  claim result == @most_lines(tile, cells_per_line)

  padded = List.filled_by(tile.size, i => tile[i] + @halo[i].width() - 1)
  trips = tile.map(count => Int(count))
  prove padded == @padded(tile) and trips == tile
  together = @lines_under(padded, @slack.width(), cells_per_line)
  min(together, @starts.size * @lines_under(trips, 1, cells_per_line))
}

fn Group.new(take leader: Address) -> Group {
  claim result.has(leader) and result.halo.size == leader.cell.steps.size

  steps = leader.cell.steps
  var moving = List<Size>()
  for i, step in steps {
    invariant lists_moving_loops(moving, steps[..i])

    if step != 0 { moving.push(i) }
  }

  finest_first = moving.sorted_by(i => steps[i].abs())
  halo = List.filled(steps.size, no_shift)
  proof leader_is_near(leader.cell, halo)
  Group { finest_first, starts: [leader.cell.start], leader, halo, slack: no_shift }
}

// Adds the address to the group and returns true, if it's near enough to share the group's lines.
fn Group.admit(edit self, address: Address, trips: [Size], cells_per_line: Int) -> Bool {
  claim @leader == old @leader
  claim if result {
    @has(address) and (old @starts).is_prefix_of(@starts)
  } else {
    self == old self
  }

  steps = @leader.cell.steps
  if address.grid != @leader.grid or address.cell.steps != steps { return false }
  if @starts.has(address.cell.start) { return true }

  var cells = address.cell.start - @leader.cell.start, halo = @halo
  spec var shifts = Point { at: steps.map(_ => 0) }
  for at, i in reverse @finest_first {
    invariant is_inside(shifts.at, halo) and contains(halo, @halo)
    invariant every left in @finest_first[..at] { shifts.at[left] == 0 }
    invariant cells == address.cell.start - value_at(@leader.cell, shifts.at)

    shift = nearest_quotient(cells, steps[i])
    if shift.abs() >= trips[i] { return false }

    cells -= shift * steps[i]
    halo[i] = halo[i].including(shift)
    spec shifts = Point { at: shifts.at.with_item_at(i, shift) }
  }

  if cells.abs() >= cells_per_line { return false }

  slack = @slack.including(cells)
  @starts.push(address.cell.start)
  @halo = halo
  @slack = slack
  true
}

// Bounds the lines under `width` adjacent cells as they move with the leader. A loop whose steps
// leave no whole line untouched lengthens the run of cells, and any other repeats it.
fn Group.lines_under(self, trips: [Int], width: Int, cells_per_line: Int) -> i128 {
  proved require trips.size == @halo.size
    and width >= 1
    and cells_per_line >= 1
    and every count in trips { count >= 1 }
  claim result == @runs(trips, width, cells_per_line, @finest_first.size).line_count(cells_per_line)

  var run = i128(width), runs: i128 = 1
  for done, i in @finest_first {
    invariant run == @runs(trips, width, cells_per_line, done).length
    invariant runs == @runs(trips, width, cells_per_line, done).starts.size

    step = i128(@leader.cell.steps[i].abs())
    if step < run + cells_per_line { run += step * (trips[i] - 1) } else { runs *= trips[i] }
  }

  // A run may start on the last cell of a line.
  runs * (1 + (run + cells_per_line - 2) / cells_per_line)
}
