// Estimates how long the machine takes. `time_of` compares whole orders, in the time that one
// iteration takes singly. `lane_cost` compares the loops of one order, so it only counts the cells
// that the lanes reach, in whole numbers that tie exactly.
//
// For speed, they can't share one count of those cells. If the lanes are chosen as `time_of` counts
// them, the benchmarks' large transpose and their velocity of eight components take twice as long.

part of route

// The times to start a row of single iterations, and to decode a turn.
const row_time = 3.0
const turn_time = 7.0

// A lane takes this long for each cell that it steps over, up to so many cells.
const cell_time = 1.0 / 24.0
const far_step = 12

// Estimates the time for each iteration, on a route or else singly along the levels.
fn time_of(route: read Route?, levels: [Level], clashes: Clashes) -> F64 {
  way = route else {
    last = levels.size - 1
    row = longest_run(levels[last].counter, levels[..last], clashes.trips)
    return 1.0 + row_time / F64(min(row, lane_count))
  }

  lanes = min(longest_run(way.lanes, way.inner, clashes.trips), lane_count)
  var decoding = turn_time / F64(lanes)
  if way.wavefront is some(wavefront) {
    columns = longest_run(wavefront.columns, way.inner, clashes.trips)
    decoding *= F64(wavefront.turns(lanes, columns)) / F64(columns)
  }

  along = way.wavefront?.columns else way.lanes
  cells = clashes.uses.sum(use => min(use.cell.steps[along].abs(), far_step))
  decoding + cell_time * F64(cells) / F64(max(clashes.uses.size, 1))
}

// Lanes whose cells aren't side by side gather them, which is slower still from separate lines.
const adjacent_cost = 1
const near_cost = 2
const far_cost = 4

// A write costs as much as this many reads.
const write_weight = 2

// Estimates the cost of a turn's reads and writes, for each lane that's in use.
fn lane_cost(clashes: Clashes, counter: Size) -> Int {
  cost = clashes.uses.sum(use => {
    weight = if use.is_write { write_weight } else { 1 }
    weight * read_cost(use.cell.steps[counter])
  })

  cost * lane_count / min(clashes.trips[counter], lane_count)
}

fn read_cost(across: Int) -> Int {
  if across == 1 { return adjacent_cost }
  if across.abs() <= cells_per_line { near_cost } else { far_cost }
}
