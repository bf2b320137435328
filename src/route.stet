// Decides how the machine spreads a program's iterations over vector lanes and cores. It only
// changes the order of iterations that don't clash, so the cells get the bits that the bytecode
// asks for.

import ./bands { Bands }
import ./clash { Clashes }
import ./lanes { cells_per_line, lane_count }
import ./linear { Linear }
import ./program { Program }
import ./schedule { Level, untiled }
import ./wavefront { Wavefront }

// The sizes at which each way of running starts to pay. Tests lower them, to try it on small nests.
internal data Thresholds {
  // Looking for clashes takes as long as this many iterations, for each store and each loop.
  iterations: Int = 400,
  lanes: Int = 8,
  // The processor only streams from memory at full speed in runs of about this many cells.
  run: Int = 1024,
  // The fewest iterations that are worth handing to a core.
  band: Int = 32_768,
  // The fewest turns of a wavefront that are worth handing to a core.
  stretch: Int = 256,
}

// Each trip of the outer loops is cut into any bands, and each of those by the inner levels. The
// loop over `lanes` is inside them all, with a trip in each lane. In a wavefront, so is a second.
internal data Route {
  clashes: Clashes,
  outer: List<Size> = [],
  bands: Bands? = none,
  inner: List<Level>,
  lanes: Size,
  wavefront: Wavefront? = none,
  // If the bands are a wavefront's rows, they need each other, and take this many turns at a time.
  stretch: Int? = none,
}

// This many bands share out evenly among most numbers of cores. Fewer are used to keep tiles whole.
const most_bands = 48
const fewest_bands = 12

// More stretches would keep more cores busy, but each begins with none of its cells in the cache.
const stretches_in_row = 6

// Each lag takes a search to try. This one serves a stencil that reaches seven cells diagonally.
const longest_lag = 8

// Returns none if the iterations have to run one at a time, or that would be as fast.
internal fn choose_route(program: Program, thresholds: Thresholds) -> Route? {
  proved require program.has_all_factors()

  if not is_worth_routing(program, thresholds) or carries_register(program) { return none }

  clashes = Clashes(program)
  levels = program.levels.filter(level => clashes.trips[level.counter] > 1)
  var route = choose_lanes(clashes, levels, thresholds)
    else (try choose_wavefront(clashes, levels, thresholds))

  // Even where it needs no lag, a wavefront's staging beats gathering every operand.
  innermost = levels[levels.size - 1].counter
  if route.wavefront is none
      and lane_cost(clashes, route.lanes) > 3 * lane_cost(clashes, innermost) {
    if choose_wavefront(clashes, levels, thresholds) is some(staged) { route = staged }
  }

  route.add_bands(thresholds)
  if route.bands is none { route.add_wavefront_bands(thresholds) }
  route
}

// Returns how far an address moves from one lane to the next, and from one turn to the next.
internal fn Route.strides(self, cell: Linear) -> (Int, Int) {
  down = cell.steps[@lanes]
  wavefront = @wavefront else return (down, down * lane_count)
  along = cell.steps[wavefront.columns]
  (down - wavefront.lag * along, along)
}

// Gives the lanes to the cheapest loop that can have them, or the innermost of those that tie.
fn choose_lanes(clashes: Clashes, levels: [Level], thresholds: Thresholds) -> Route? {
  loops = plain_loops(levels).reversed()
  for counter in loops.sorted_by(counter => lane_cost(clashes, counter)) {
    if clashes.trips[counter] < thresholds.lanes { continue }

    start = levels.find_where(level => level.counter == counter) else panic("it has a level")
    if clashes.is_free(counter, plain_loops(levels[..start])) {
      return Route {
        clashes,
        inner: make_room_for_lanes(levels, counter, thresholds.run),
        lanes: counter,
      }
    }

    inner = levels[..levels.size - 1]
    if counter == loops[0] and longest_run(counter, inner, clashes.trips) >= thresholds.lanes {
      if clashes.allows_lanes(counter, lane_count) {
        return Route { clashes, inner, lanes: counter }
      }
    }
  }

  none
}

// Gives the lanes to the second innermost loop, with the least lag that keeps its clashes in order.
fn choose_wavefront(clashes: Clashes, levels: [Level], thresholds: Thresholds) -> Route? {
  whole = without_tiles(clashes, levels)
  [.., rows, columns] = whole else return none
  if rows.step > 1 { return none }

  inner = whole[..whole.size - 2]
  shortest = min(
    longest_run(rows.counter, inner, clashes.trips),
    longest_run(columns.counter, inner, clashes.trips),
  )

  for lag in 1..=shortest / (2 * thresholds.lanes) {
    if lag > longest_lag { break }
    if clashes.never_goes_back(rows.counter, columns.counter, lag, plain_loops(inner)) {
      wavefront = Wavefront { columns: columns.counter, lag }
      return Route { clashes, inner, lanes: rows.counter, wavefront }
    }
  }

  none
}

// A wavefront has idle lanes at both ends of a row, so it does best with no tiles. They can go if
// no clash runs forward in one of their loops and backward in another.
fn without_tiles(clashes: Clashes, levels: [Level]) -> List<Level> {
  start = levels.find_where(level => level.step > 1) else return levels
  (fixed, loops) = (plain_loops(levels[..start]), plain_loops(levels[start..]))
  for i, outer in loops {
    if not loops[i + 1..].all(inner => clashes.never_goes_back(outer, inner, 1, fixed)) {
      return levels
    }
  }

  untiled(fixed + loops)
}

fn plain_loops(levels: [Level]) -> List<Size> {
  levels.filter_map(level => if level.step == 1 { level.counter } else { none })
}

// Estimates the time for a turn's reads and writes, for each lane that's in use.
fn lane_cost(clashes: Clashes, counter: Size) -> Int {
  cost = clashes.uses.sum(use => {
    across = use.cell.steps[counter]
    reach = if across == 1 { 1 } else if across.abs() <= cells_per_line { 2 } else { 4 }
    if use.is_write { 2 * reach } else { reach }
  })

  cost * lane_count / min(clashes.trips[counter], lane_count)
}

// Has a free loop's own level hand out a run of trips at a time, and lengthens its tiles to match.
fn make_room_for_lanes(levels: [Level], counter: Size, run: Int) -> List<Level> {
  var widened = levels.map(level => {
    if level.counter == counter { Level { counter, step: max(level.step, run) } } else { level }
  })

  if widened.last()?.counter == counter { widened.pop() }
  widened
}

// Cuts a free loop into bands, inside as few of the plain loops that begin the route as it can.
fn Route.add_bands(edit self, thresholds: Thresholds) {
  var fixed = List<Size>()
  loop {
    for counter in Set.of(@inner[fixed.size..].map(level => level.counter) + [@lanes]) {
      size = @band_size(counter, fixed, thresholds)
      bands = Bands.of(@clashes, fixed, counter, size) else continue
      if size * bands.gap >= @clashes.trips[counter] { continue }
      if not @clashes.is_free(counter, fixed) { continue }

      @bands = bands
      @outer = fixed
      @inner.remove_range(0, fixed.size)
      return
    }

    next = @inner.get(fixed.size) else return
    if next.step > 1 { return }
    fixed.push(next.counter)
  }
}

// Makes a band of each vector of rows, if the rows are long enough for several to run at once.
fn Route.add_wavefront_bands(edit self, thresholds: Thresholds) {
  wavefront = @wavefront else return
  if @inner.any(level => level.step > 1) { return }

  bands = Bands.of(@clashes, plain_loops(@inner), @lanes, lane_count) else return
  columns = @clashes.trips[wavefront.columns]
  stretch = max(columns / stretches_in_row, thresholds.stretch)
  if bands.size * bands.gap >= @clashes.trips[@lanes] { return }
  if columns < stretch + bands.gap * lane_count * wavefront.lag { return }

  (@bands, @stretch) = (bands, stretch)
  @outer = plain_loops(@inner.take())
}

fn Route.band_size(self, counter: Size, fixed: [Size], thresholds: Thresholds) -> Int {
  var iterations_per_trip = 1
  for other, trips in @clashes.trips {
    if other != counter and not fixed.has(other) { iterations_per_trip *= trips }
  }

  trips = @clashes.trips[counter]
  tile = @inner.first_where(level => level.counter == counter)?.step else 1
  fair = max(trips.ceil_div(most_bands), min(tile, trips.ceil_div(fewest_bands)))
  size = max(fair, thresholds.band.ceil_div(iterations_per_trip))
  if counter == @lanes { size.round_up(lane_count) } else { size }
}

fn is_worth_routing(program: Program, thresholds: Thresholds) -> Bool {
  stores = program.body.count(each => each.operation is :store and each.operand is :cell(_))
  var iterations = 1
  for counter in program.counters { iterations *= counter.trips }
  iterations > 0 and iterations >= i128(stores) * program.counters.size * thresholds.iterations
}

// Whether an iteration reads a register before it writes it, and so sees what the last one left.
fn carries_register(program: Program) -> Bool {
  var written = Set<Size>()
  for instruction in program.body {
    :register(number) = instruction.operand else continue
    if instruction.operation is :store { written.add(number) }
    if not written.has(number) { return true }
  }

  false
}

// Returns the most trips that a loop makes in one of the pieces that the levels cut.
fn longest_run(counter: Size, levels: [Level], trips: [Size]) -> Int {
  var longest: Int = trips[counter]
  for level in levels {
    if level.counter == counter { longest = min(longest, level.step) }
  }

  longest
}
