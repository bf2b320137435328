// Decides how the machine spreads a program's iterations over vector lanes and cores. It only
// changes the order of iterations that don't clash, so the cells get the bits that the bytecode
// asks for.

part detour, estimate, proofs/route

import ./bands { Bands }
import ./clash { Clashes, clash_is_mutual }
import ./instruction { Register }
import ./lanes { cells_per_line, lane_count }
import ./linear { Linear, Span, is_iteration }
import ./order { written_order }
import ./pair { Pair }
import ./program { Program }
import ./schedule {
  Level, is_complete, is_nested, moving, moving_alike, moving_past, only_moving_levels_matter,
  Standing, origin, outer_levels_decide, pins, plain_loops_decide, standing,
  standing_follows_counts, untiled, is_first_to_move, one_level_decides,
}
import ./wavefront { Wavefront, longest_lag }

// The sizes at which each way of running starts to pay. Tests lower them, to try it on small nests.
internal data Thresholds {
  // Looking for clashes takes as long as this many iterations, for each store and each loop.
  iterations: Int = 400,
  lanes: Int = 8,
  // The processor only streams from memory at full speed in runs of about this many cells.
  run: Int = 1024,
  // The fewest iterations that are worth handing to a core.
  band: Int = 32_768,
  // The fewest turns of a wavefront that are worth handing to a core.
  stretch: Int = 256,
} where stretch >= 1

// Each trip of the outer loops is cut into any bands, and each of those by the inner levels. The
// loop over `lanes` is inside them all, with a trip in each lane. In a wavefront, so is a second.
internal data Route {
  clashes: Clashes,
  outer: List<Size> = [],
  bands: Bands? = none,
  inner: List<Level>,
  lanes: Size,
  wavefront: Wavefront? = none,
  // If the bands are a wavefront's rows, they need each other, and take this many turns at a time.
  stretch: Int? = none,
}

// Each loop that makes more than one trip is pinned by the levels, or else spread over the lanes.
internal spec fn Route.is_valid(self) -> Bool {
  loops = @clashes.trips.size
  @lanes < loops
    and (every counter in @outer { counter < loops })
    and (every level in @inner { level.counter < loops })
    and (if @bands is some(bands) { bands.fit(@clashes, @outer) } else { @outer.is_empty() })
    and (if @wavefront is some(wavefront) {
      wavefront.columns < loops and wavefront.columns != @lanes
    })
    and (if @stretch is some(stretch) {
      stretch >= 1
        and @wavefront is not none
        and @inner.is_empty()
        and @bands is some(bands)
        and bands.counter == @lanes
        and bands.size == lane_count
    })
    and every counter, trips in @clashes.trips {
      trips == 1
        or (trips > 1 and (@spreads(counter) or @outer.has(counter) or pins(@inner, counter)))
    }
}

// The box has some of the nest's iterations, and no others.
internal spec fn Route.has_box(self, box: [Span]) -> Bool {
  box.size == @clashes.trips.size
    and every counter, span in box { 0 <= span.low <= span.high < @clashes.trips[counter] }
}

internal spec fn Route.spreads(self, counter: Int) -> Bool {
  counter == @lanes or (@wavefront is some(wavefront) and counter == wavefront.columns)
}

// The route has the earlier iteration go first. Bands of a free loop run in no set order, so it
// only says so of two that have the same trip of that loop.
internal spec fn Route.keeps(self, pair: Pair) -> Bool {
  match standing(pair, untiled(@outer), origin(@clashes.trips.size)) {
    :ahead => true
    :behind => false
    :together => @keeps_in_box(pair)
      and if @bands is some(bands) { @stretch is not none or pair.distance(bands.counter) == 0 }
  }
}

// The same, of two iterations in one trip of the outer loops.
internal spec fn Route.keeps_in_box(self, pair: Pair) -> Bool {
  match standing(pair, @inner, origin(@clashes.trips.size)) {
    :ahead => true
    :behind => false
    :together => @keeps_in_block(pair)
  }
}

// The same, of two in one piece of the inner levels. In a row, they may share a turn if the later
// one's instruction comes after the earlier one's.
internal spec fn Route.keeps_in_block(self, pair: Pair) -> Bool {
  down = pair.distance(@lanes)
  if @wavefront is some(wavefront) {
    down >= 0 and pair.distance(wavefront.columns) + down * wavefront.lag > 0
  } else {
    down > 0 and (down >= lane_count or not @clashes.needs_own_turn(pair))
  }
}

// The two iterations clash, and the levels run the earlier one first.
internal spec fn must_lead(pair: Pair, levels: [Level], clashes: Clashes) -> Bool {
  clashes.has(pair) and standing(pair, levels, origin(clashes.trips.size)) is :ahead
}

internal spec fn orders_clashes_as(levels: [Level], others: [Level], clashes: Clashes) -> Bool {
  every pair: Pair {
    if must_lead(pair, others, clashes) { must_lead(pair, levels, clashes) }
  }
}

internal spec fn keeps_clashes(route: Route, levels: [Level]) -> Bool {
  every pair: Pair {
    if must_lead(pair, levels, route.clashes) { route.keeps(pair) }
  }
}

// This many bands share out evenly among most numbers of cores. Fewer are used to keep tiles whole.
const most_bands = 48
const fewest_bands = 12

// More stretches would keep more cores busy, but each begins with none of its cells in the cache.
const stretches_in_row = 6

// Staging a loop's cells costs about this many times as much as giving it the lanes would.
const staging_cost = 3

// Gives the program a detour's levels if there is one, and returns a route for the levels that it
// then has. Returns none if its iterations have to run one at a time, or that would be as fast.
internal fn reorder_and_route(edit program: Program, thresholds: Thresholds) -> Route? {
  spec was = old program

  proved require program.has_all_factors() and is_complete(program.levels, program.counters.size)
  claim terminates
  claim identical(program, Program { ..was, levels: program.levels })
  claim is_complete(program.levels, program.counters.size)
  claim if result is some(route) { route.is_valid() and route.clashes.describes(program) }

  // Two iterations that clash keep the order that the program gave them.
  claim program.levels == was.levels or any clashes: Clashes {
    clashes.describes(was) and orders_clashes_as(program.levels, was.levels, clashes)
  }

  claim if result is some(route) { keeps_clashes(route, program.levels) }

  if not is_worth_routing(program, thresholds) or carries_register(program) { return none }

  clashes = Clashes(program)
  direct = direct_route(clashes, program.levels, thresholds)
  Detour { levels, route } = find_detour(program, clashes, direct, thresholds) else return direct
  program.levels = levels
  route
}

// Returns none if the levels' iterations have to run one at a time, or that would be as fast.
fn direct_route(clashes: Clashes, all_levels: [Level], thresholds: Thresholds) -> Route? {
  proved require is_complete(all_levels, clashes.trips.size) and not clashes.trips.has(0)
  claim terminates
  claim if result is some(route) { route.is_valid() and route.clashes == clashes }

  // Two iterations that clash keep the order that the levels give them.
  claim if result is some(route) { keeps_clashes(route, all_levels) }

  levels = busy_levels(all_levels, clashes)
  var route = choose_lanes(clashes, levels, thresholds)
    else (try choose_wavefront(clashes, levels, thresholds))

  // Even where it needs no lag, a wavefront's staging beats gathering every operand.
  innermost = levels[levels.size - 1].counter
  if route.wavefront is none
      and lane_cost(clashes, route.lanes) > staging_cost * lane_cost(clashes, innermost) {
    if choose_wavefront(clashes, levels, thresholds) is some(staged) { route = staged }
  }

  route.add_bands(thresholds)
  if route.bands is none { route.add_wavefront_bands(thresholds) }
  route
}

// Leaves out the levels of loops that make only one trip.
fn busy_levels(levels: [Level], clashes: Clashes) -> List<Level> {
  proved require is_complete(levels, clashes.trips.size) and not clashes.trips.has(0)
  claim is_busy(result, clashes.trips) and orders_clashes_as(result, levels, clashes)

  busy = levels.filter(each => clashes.trips[each.counter] > 1)
  prove every pair: Pair {
    if clashes.has(pair) {
      order_of(pair, busy, clashes) == order_of(pair, levels, clashes)
    }
  } by {
    idle_levels_never_move(pair, levels, clashes.trips)
    only_moving_levels_matter(
      pair,
      busy,
      origin(clashes.trips.size),
      levels,
      origin(clashes.trips.size),
    )
  }

  busy
}

// Returns how far an address moves from one lane to the next, and from one turn to the next.
internal fn Route.strides(self, cell: Linear) -> (Int, Int) {
  claim result.0 == @across(cell) and result.1 == @along(cell)

  down = cell.steps[@lanes]
  wavefront = @wavefront else return (down, down * lane_count)
  along = cell.steps[wavefront.columns]
  (down - wavefront.lag * along, along)
}

internal spec fn Route.along(self, cell: Linear) -> Int {
  if @wavefront is some(wavefront) {
    cell.steps.get(wavefront.columns) else 0
  } else {
    (cell.steps.get(@lanes) else 0) * lane_count
  }
}

internal spec fn Route.across(self, cell: Linear) -> Int {
  (cell.steps.get(@lanes) else 0) - (@wavefront?.lag else 0) * @along(cell)
}

// Gives the lanes to the cheapest loop that can have them, or the innermost of those that tie.
fn choose_lanes(clashes: Clashes, levels: [Level], thresholds: Thresholds) -> Route? {
  proved require is_busy(levels, clashes.trips)
  claim if result is some(route) { is_sound_start(route, clashes, levels) }

  loops = plain_loops(levels).reversed()
  for counter in loops.sorted_by(counter => lane_cost(clashes, counter)) {
    if clashes.trips[counter] < thresholds.lanes { continue }
    if free_lanes(clashes, levels, counter, thresholds) is some(route) { return route }
    if counter == loops[0] and innermost_lanes(clashes, levels, thresholds) is some(route) {
      return route
    }
  }

  none
}

// A free loop can have the lanes wherever its levels are.
fn free_lanes(clashes: Clashes, levels: [Level], counter: Size, thresholds: Thresholds) -> Route? {
  proved require is_busy(levels, clashes.trips)
  claim if result is some(route) { is_sound_start(route, clashes, levels) }

  start = try levels.find_where(level => level.counter == counter)
  if not clashes.is_free(counter, plain_loops(levels[..start])) { return none }

  inner = make_room_for_lanes(levels, counter, thresholds.run)
  prove every pair: Pair {
    if clashes.has(pair) {
      order_of(pair, inner, clashes) == order_of(pair, levels, clashes)
    }
  } by {
    free_loop_can_be_recut(pair, levels, inner, start, clashes.trips.size)
  }

  Route { clashes, inner, lanes: counter }
}

// The innermost loop can have them even if it isn't free, so long as one vector's trips allow it.
fn innermost_lanes(clashes: Clashes, levels: [Level], thresholds: Thresholds) -> Route? {
  proved require is_busy(levels, clashes.trips)
  claim if result is some(route) { is_sound_start(route, clashes, levels) }

  counter = (try levels.last()).counter
  inner = levels[..levels.size - 1]
  if longest_run(counter, inner, clashes.trips) < thresholds.lanes { return none }
  if not clashes.allows_lanes(counter, lane_count) { return none }

  route = Route { clashes, inner, lanes: counter }
  prove every pair: Pair {
    if must_lead(pair, levels, clashes) { route.keeps_in_box(pair) }
  } by {
    innermost_loops_decide(pair, levels, inner.size, clashes)
  }

  route
}

// Gives the lanes to the second innermost loop, with the least lag that keeps its clashes in order.
fn choose_wavefront(clashes: Clashes, levels: [Level], thresholds: Thresholds) -> Route? {
  proved require is_busy(levels, clashes.trips)
  claim if result is some(route) { is_sound_start(route, clashes, levels) }

  whole = without_tiles(clashes, levels)
  [.., rows, columns] = whole else return none
  if rows.step > 1 { return none }

  inner = whole[..whole.size - 2]
  shortest = min(
    longest_run(rows.counter, inner, clashes.trips),
    longest_run(columns.counter, inner, clashes.trips),
  )

  for lag in 1..=shortest / (2 * thresholds.lanes) {
    if lag > longest_lag { break }
    if clashes.never_goes_back(rows.counter, columns.counter, lag, plain_loops(inner)) {
      wavefront = Wavefront { columns: columns.counter, lag }
      route = Route { clashes, inner, lanes: rows.counter, wavefront }
      prove every pair: Pair {
        if must_lead(pair, whole, clashes) { route.keeps_in_box(pair) }
      } by {
        innermost_loops_decide(pair, whole, inner.size, clashes)
      }

      return route
    }
  }

  none
}

// A wavefront has idle lanes at both ends of a row, so it does best with no tiles. They can go if
// no clash runs forward in one of their loops and backward in another.
fn without_tiles(clashes: Clashes, levels: [Level]) -> List<Level> {
  proved require is_busy(levels, clashes.trips)
  claim is_busy(result, clashes.trips) and orders_clashes_as(result, levels, clashes)

  start = levels.find_where(level => level.step > 1) else return levels
  (fixed, loops) = (plain_loops(levels[..start]), plain_loops(levels[start..]))
  for i, outer in loops {
    invariant every pair: Pair {
      if clashes.has(pair) and pair.shares(fixed) { never_zigzags(pair, loops, i) }
    }

    if not loops[i + 1..].all(inner => clashes.never_goes_back(outer, inner, 1, fixed)) {
      return levels
    }
  }

  plain = levels[..start] + untiled(loops)
  proof tiles_can_go(clashes, levels, start, fixed, loops, plain)
  plain
}

fn plain_loops(levels: [Level]) -> List<Size> {
  claim lists_plain_loops(result, levels)
  claim if every level in levels { level.step == 1 } {
    result.size == levels.size and every i, level in levels { result[i] == level.counter }
  }

  levels.filter_map(level => if level.step == 1 { level.counter } else { none })
}

// Has a free loop's own level hand out a run of trips at a time, and lengthens its tiles to match.
fn make_room_for_lanes(levels: [Level], counter: Size, run: Int) -> List<Level> {
  claim is_recut(result, levels, counter)

  var widened = levels.map(level => {
    if level.counter == counter { Level { counter, step: max(level.step, run) } } else { level }
  })

  if widened.last()?.counter == counter { widened.pop() }
  widened
}

// Cuts a free loop into bands, inside as few of the plain loops that begin the route as it can.
fn Route.add_bands(edit self, thresholds: Thresholds) {
  proved require @is_valid() and @bands is none
  claim @is_valid() and is_as_safe(self, old self)

  var depth: Size = 0
  loop {
    decreases @inner.size - depth

    fixed = plain_loops(@inner[..depth])
    if @free_bands(fixed, thresholds) is some(bands) {
      @bands = bands
      @outer = fixed
      @inner.remove_range(0, depth)
      proof outer_loops_can_be_split_off(self, old self)
      return
    }

    next = @inner.get(depth) else return
    if next.step > 1 { return }
    depth += 1
  }
}

// Returns bands of the outermost loop that's free inside the fixed ones, and long enough to share.
fn Route.free_bands(self, fixed: [Size], thresholds: Thresholds) -> Bands? {
  proved require @is_valid()
  claim if result is some(bands) {
    bands.fit(@clashes, fixed) and every pair: Pair {
      if @clashes.has(pair) and pair.shares(fixed) { pair.distance(bands.counter) == 0 }
    }
  }

  for counter in Set.of(@inner[fixed.size..].map(level => level.counter) + [@lanes]) {
    size = @band_size(counter, fixed, thresholds)
    bands = Bands.of(@clashes, fixed, counter, size) else continue
    if size * bands.gap >= @clashes.trips[counter] { continue }
    if @clashes.is_free(counter, fixed) { return bands }
  }

  none
}

// Makes a band of each vector of rows, if the rows are long enough for several to run at once.
fn Route.add_wavefront_bands(edit self, thresholds: Thresholds) {
  proved require @is_valid() and @bands is none
  claim @is_valid() and is_as_safe(self, old self)

  wavefront = @wavefront else return
  if @inner.any(level => level.step > 1) { return }

  fixed = plain_loops(@inner)
  bands = Bands.of(@clashes, fixed, @lanes, lane_count) else return
  columns = @clashes.trips[wavefront.columns]
  stretch = max(columns / stretches_in_row, thresholds.stretch)
  if bands.size * bands.gap >= @clashes.trips[@lanes] { return }
  if columns < stretch + bands.gap * lane_count * wavefront.lag { return }

  (@bands, @stretch, @outer) = (bands, stretch, fixed)
  @inner.clear()
}

fn Route.band_size(self, counter: Size, fixed: [Size], thresholds: Thresholds) -> Int {
  var iterations_per_trip = 1
  for other, trips in @clashes.trips {
    if other != counter and not fixed.has(other) { iterations_per_trip *= trips }
  }

  trips = @clashes.trips[counter]
  tile = @inner.first_where(level => level.counter == counter)?.step else 1
  fair = max(trips.ceil_div(most_bands), min(tile, trips.ceil_div(fewest_bands)))
  size = max(fair, thresholds.band.ceil_div(iterations_per_trip))
  if counter == @lanes { size.round_up(lane_count) } else { size }
}

// Whether the iterations take at least as long as finding so many routes would.
fn is_worth_routing(program: Program, thresholds: Thresholds, routes: F64 = 1.0) -> Bool {
  claim if result { not program.trips().has(0) }

  stores = program.body.count(each => each.operation is :store and each.operand is :cell(_))
  var iterations = 1
  for i, counter in program.counters {
    invariant iterations == 0 or every done in 0..i { program.counters[done].trips > 0 }

    iterations *= counter.trips
  }

  search = i128(stores) * program.counters.size * thresholds.iterations
  iterations > 0 and F64(iterations) >= routes * F64(search)
}

// Whether an iteration reads a register before it writes it, and so sees what the last one left.
fn carries_register(program: Program) -> Bool {
  var written = Set<Register>()
  for instruction in program.body {
    :register(register) = instruction.operand else continue
    if instruction.operation is :store { written.add(register) }
    if not written.has(register) { return true }
  }

  false
}

// Returns the most trips that a loop makes in one of the pieces that the levels cut.
fn longest_run(counter: Size, levels: [Level], trips: [Size]) -> Int {
  var longest: Int = trips[counter]
  for level in levels {
    if level.counter == counter { longest = min(longest, level.step) }
  }

  longest
}
