// What a core has run along a route, as the proofs see it. None of this is built.

import ./lanes { Patch, Seat, lane_count }
import ./linear { Linear, Point, Span, is_inside, value_at }
import ./pair { Pair }
import ./route { Route }

// A patch that was run with its first lane's first turn at these counts.
internal spec data Batch { counts: List<Int>, patch: Patch }

// Batches in the order that they ran.
internal spec data Log { batches: List<Batch> = [] }

internal spec fn Log.then(self, next: Log) -> Log { Log { batches: @batches + next.batches } }

// How far an iteration is beyond the counts, in one loop.
spec fn beyond(point: [Int], counts: [Int], counter: Int) -> Int {
  Pair { earlier: counts, later: point }.distance(counter)
}

internal spec fn lane_of(point: [Int], counts: [Int], route: Route) -> Int {
  down = beyond(point, counts, route.lanes)
  if route.wavefront is none { down.floor_mod(lane_count) } else { down }
}

internal spec fn turn_of(point: [Int], counts: [Int], route: Route) -> Int {
  down = beyond(point, counts, route.lanes)
  wavefront = route.wavefront else return down.floor_div(lane_count)
  beyond(point, counts, wavefront.columns) + down * wavefront.lag
}

// The iteration that a lane runs in a turn.
internal spec fn iteration_at(seat: Seat, counts: [Int], route: Route) -> [Int] {
  wavefront =
    route.wavefront else return moved(counts, route.lanes, seat.lane + seat.turn * lane_count)
  moved(
    moved(counts, route.lanes, seat.lane),
    wavefront.columns,
    seat.turn - seat.lane * wavefront.lag,
  )
}

spec fn moved(counts: [Int], counter: Int, trips: Int) -> [Int] {
  count = counts.get(counter) else return counts
  counts.with_item_at(counter, count + trips)
}

// That iteration is the one that a batch is taken to have there, and the route's strides lead to
// its cell.
internal proof fn seat_has_its_iteration(seat: Seat, counts: [Int], route: Route, cell: Linear) {
  spec point = iteration_at(seat, counts, route)

  require route.is_valid(), counts.size == route.clashes.trips.size, cell.steps.size == counts.size
  require 0 <= seat.lane < lane_count

  claim lane_of(point, counts, route) == seat.lane and turn_of(point, counts, route) == seat.turn
  claim value_at(cell, point)
    == value_at(cell, counts) + seat.lane * route.across(cell) + seat.turn * route.along(cell)
}

internal spec fn Batch.has(self, point: [Int], route: Route) -> Bool {
  point.size == @counts.size
    and (every counter, count in @counts { route.spreads(counter) or point[counter] == count })
    and @patch.lanes.has(lane_of(point, @counts, route))
    and @patch.turns.has(turn_of(point, @counts, route))
}

// The later iteration has the earlier turn, or they share a turn and can't.
internal spec fn Batch.reverses(self, pair: Pair, route: Route) -> Bool {
  (first, second) = (turn_of(pair.earlier, @counts, route), turn_of(pair.later, @counts, route))
  @has(pair.earlier, route)
    and @has(pair.later, route)
    and (second < first or (second == first and route.clashes.needs_own_turn(pair)))
}

internal spec fn Log.times(self, point: [Int], route: Route) -> Int {
  @batches.count(batch => batch.has(point, route))
}

// The log has each of the box's iterations once, and nothing else.
internal spec fn Log.covers(self, box: [Span], route: Route) -> Bool {
  every point: Point {
    @times(point.at, route) == if is_inside(point.at, box) { 1 } else { 0 }
  }
}

// The later iteration ran ahead of the earlier one, in one batch or in two.
internal spec fn Log.reverses(self, pair: Pair, route: Route) -> Bool {
  decreases @batches.size

  last = @batches.last() else return false
  before = Log { batches: @batches[..@batches.size - 1] }
  before.reverses(pair, route)
    or last.reverses(pair, route)
    or (last.has(pair.earlier, route) and before.times(pair.later, route) > 0)
}

// The log has the batch's iterations, once each, and only reverses those that the batch does.
internal spec fn Log.amounts_to(self, batch: Batch, route: Route) -> Bool {
  (every point: Point {
    @times(point.at, route) == if batch.has(point.at, route) { 1 } else { 0 }
  })
    and every pair: Pair {
      if @reverses(pair, route) { batch.reverses(pair, route) }
    }
}

internal proof fn reversal_needs_both(log: Log, pair: Pair, route: Route) {
  about log.reverses(pair, route)
  claim if log.reverses(pair, route) {
    log.times(pair.earlier, route) > 0 and log.times(pair.later, route) > 0
  }

  decreases log.batches.size

  if log.batches.size > 0 {
    reversal_needs_both(Log { batches: log.batches[..log.batches.size - 1] }, pair, route)
  }
}

internal proof fn reversal_in_join(first: Log, second: Log, pair: Pair, route: Route) {
  about first.then(second).reverses(pair, route)
  claim if first.then(second).reverses(pair, route) {
    first.reverses(pair, route)
      or second.reverses(pair, route)
      or (first.times(pair.later, route) > 0 and second.times(pair.earlier, route) > 0)
  }

  decreases second.batches.size

  if second.batches.size > 0 {
    reversal_in_join(first, Log { batches: second.batches[..second.batches.size - 1] }, pair, route)
  }
}
