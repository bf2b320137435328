// Bounds the number of cache lines that a tile touches, wherever the tile lies.

import ./instruction { Address }
import ./linear { Span, nearest_quotient }
import ./nest { Nest }

internal type Footprint { groups: List<Group>, cells_per_line: Int }

// Accesses that move together and mostly share their cells, as a stencil's do. Each is the leader
// shifted by some trips of each loop, within `halo`, and then by some cells, within `slack`.
type Group {
  leader: Address,
  finest_first: List<Size>,
  members: Int,
  halo: List<Span>,
  slack: Span,
}

const no_shift = Span { low: 0, high: 0 }

internal fn Footprint.new(nest: Nest, cells_per_line: Int) -> Footprint {
  var addresses = List<Address>(), groups = List<Group>()
  for access in nest.accesses { addresses.push_unique(nest.address(access)) }
  for address in addresses {
    var is_placed = false
    for edit group in groups {
      is_placed = group.admit(address, nest.trips(), cells_per_line)
      if is_placed { break }
    }

    if not is_placed { groups.push(Group(address)) }
  }

  Footprint { groups, cells_per_line }
}

// Returns the most lines that a tile can touch, given its number of trips in each loop.
internal fn Footprint.lines(self, tile: [Size]) -> i128 {
  var total: i128 = 0
  for group in @groups {
    padded = List.filled_by(tile.size, i => tile[i] + group.halo[i].width() - 1)
    together = group.lines(padded, group.slack.width(), @cells_per_line)
    apart = group.members * group.lines(tile.map(trips => Int(trips)), 1, @cells_per_line)
    total += min(together, apart)
  }

  total
}

fn Group.new(take leader: Address) -> Group {
  steps = leader.cell.steps
  moving = List.filled_by(steps.size, i => Size(i)).filter(i => steps[i] != 0)
  halo = List.filled(steps.size, no_shift)
  Group {
    finest_first: moving.sorted_by(i => steps[i].abs()),
    leader,
    members: 1,
    halo,
    slack: no_shift,
  }
}

// Adds the address to the group and returns true, if it's near enough to share the group's lines.
fn Group.admit(edit self, address: Address, trips: [Size], cells_per_line: Int) -> Bool {
  steps = @leader.cell.steps
  if address.grid != @leader.grid or address.cell.steps != steps { return false }

  var cells = address.cell.start - @leader.cell.start, halo = @halo
  for i in reverse @finest_first {
    shift = nearest_quotient(cells, steps[i])
    if shift.abs() >= trips[i] { return false }

    cells -= shift * steps[i]
    halo[i] = halo[i].including(shift)
  }

  if cells.abs() >= cells_per_line { return false }

  @members += 1
  @halo = halo
  @slack = @slack.including(cells)
  true
}

// Bounds the lines under `width` adjacent cells as they move with the leader. A loop whose steps
// leave no whole line untouched lengthens the run of cells, and any other repeats it.
fn Group.lines(self, trips: [Int], width: Int, cells_per_line: Int) -> i128 {
  var run = i128(width), runs: i128 = 1
  for i in @finest_first {
    step = i128(@leader.cell.steps[i].abs())
    if step < run + cells_per_line { run += step * (trips[i] - 1) } else { runs *= trips[i] }
  }

  // A run may start on the last cell of a line.
  runs * (1 + (run + cells_per_line - 2) / cells_per_line)
}
