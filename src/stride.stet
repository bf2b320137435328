// The stride score, which says how much an order of loops jumps around in memory. Lower is better.

import ./cache { Cache }
import ./nest { Nest }

// A loop's number of trips, and what one step of its counter costs.
internal data Stride { trips: Size, cost: i128 }

internal fn strides(nest: Nest, cache: Cache) -> List<Stride> {
  addresses = nest.accesses.map(access => nest.address(access))
  List.filled_by(nest.loops.size, i => Stride {
    trips: nest.loops[i].trips,
    cost: addresses.sum(address => jump_cost(address.cell.steps[i].abs(), cache.cells_per_line)),
  })
}

// A jump within a line costs its length. Any longer one misses the cache just once, so it costs
// only 1 more for each doubling, which is still enough to put a grid's loops in memory order.
fn jump_cost(cells: Int, line: Int) -> i128 {
  if cells <= line { cells } else { line + (cells / line).bit_width() - 1 }
}

// Adds up the cost of every step that any counter takes in the whole run.
internal fn score(order: [Size], loops: [Stride]) -> i128 {
  var total: i128 = 0, runs = 1
  for counter in order {
    stride = loops[counter]
    total += i128(runs * max(stride.trips - 1, 0)) * stride.cost
    runs *= stride.trips
  }

  total
}
