// Runs a box of iterations on one core: a block at a time, and each block a patch at a time.

import ./batch { Log, lane_of, turn_of }
import ./body { Body }
import ./lanes { Patch, Room, Seat, lane_count, sizes_of }
import ./linear { Point, Span, is_inside }
import ./pair { Pair }
import ./route { Route }
import ./schedule { Level, corner_of, only_moving_levels_matter, origin, pins, standing }
import ./walk { Walk }
import ./wavefront { Wavefront }

// The box has some of the nest's iterations, and one trip of each loop that neither the lanes nor
// the levels take.
internal spec fn is_box(box: [Span], route: Route, levels: [Level]) -> Bool {
  box.size == route.clashes.trips.size and every counter, span in box {
    0 <= span.low <= span.high < route.clashes.trips[counter]
      and (span.low == span.high or route.spreads(counter) or pins(levels, counter))
      and (span.low == span.high or not route.outer.has(counter))
  }
}

// The box is cut as the whole nest would be, in each loop where the two iterations differ.
internal spec fn is_aligned(pair: Pair, box: [Span]) -> Bool {
  every counter, span in box { span.low == 0 or pair.distance(counter) == 0 }
}

internal fn run_box(
  edit body: Body,
  route: Route,
  box: [Span],
  edit own: [List<F64>],
  shared: [List<F64>],
  edit window_0: [F64],
  edit window_1: [F64],
  edit window_2: [F64],
  edit window_3: [F64],
) -> ProofOnly<Log> {
  spec room = Room.of(old own, shared, old window_0, old window_1, old window_2, old window_3)

  proved require route.is_valid() and is_box(box, route, route.inner)
  proved require body.setup.route == route and body.setup.stays_in(box, room)
  claim never panics
  claim sizes_of(own) == sizes_of(old own) and body.setup == old body.setup
  claim terminates
  claim result.covers(box, route)
  claim every pair: Pair {
    if route.keeps_in_box(pair) and is_aligned(pair, box) { not result.reverses(pair, route) }
  }

  prove every pair: Pair {
    if is_aligned(pair, box) and is_inside(pair.earlier, box) and is_inside(pair.later, box) {
      standing(pair, route.inner, corner_of(box)) == standing(pair, route.inner, origin(box.size))
    }
  } by {
    only_moving_levels_matter(pair, route.inner, corner_of(box), route.inner, origin(box.size))
  }

  var walk = Walk(route.inner, box)
  spec var log = Log {}
  while walk.next() {
    invariant sizes_of(own) == sizes_of(old own) and body.setup == old body.setup
    invariant every point: Point {
      log.times(point.at, route) == walk.course.times(point.at)
        and (is_inside(point.at, box) or log.times(point.at, route) == 0)
    }

    decreases walk.course.pieces_left()

    done = if route.wavefront is some(wavefront) {
      run_wavefront(
        edit body,
        route,
        wavefront,
        walk.piece,
        edit own,
        shared,
        edit window_0,
        edit window_1,
        edit window_2,
        edit window_3,
      )
    } else {
      run_row(
        edit body,
        route,
        walk.piece,
        edit own,
        shared,
        edit window_0,
        edit window_1,
        edit window_2,
        edit window_3,
      )
    }

    spec log = log.then(done)
  }

  proof_only(log)
}

// A row fills every lane in each turn, but for what's left over in the last.
fn run_row(
  edit body: Body,
  route: Route,
  block: [Span],
  edit own: [List<F64>],
  shared: [List<F64>],
  edit window_0: [F64],
  edit window_1: [F64],
  edit window_2: [F64],
  edit window_3: [F64],
) -> ProofOnly<Log> {
  spec room = Room.of(old own, shared, old window_0, old window_1, old window_2, old window_3)

  proved require route.is_valid() and route.wavefront is none and is_box(block, route, [])
  proved require body.setup.route == route and body.setup.stays_in(block, room)
  claim never panics
  claim sizes_of(own) == sizes_of(old own) and body.setup == old body.setup
  claim result.covers(block, route)
  claim every pair: Pair {
    if route.keeps_in_block(pair) { not result.reverses(pair, route) }
  }

  body.move_to(block, proof_only(room))
  trips = block[route.lanes].width()
  (full, rest) = (trips / lane_count, trips % lane_count)
  spec var log = Log {}
  if full > 0 {
    patch = Patch { lanes: first(lane_count), turns: first(full) }
    done = body.run(
      patch,
      proof_only(block),
      edit own,
      shared,
      edit window_0,
      edit window_1,
      edit window_2,
      edit window_3,
    )
    spec log = log.then(done)
  }

  if rest > 0 {
    patch = Patch { lanes: first(rest), turns: Span { low: full, high: full } }
    done = body.run(
      patch,
      proof_only(block),
      edit own,
      shared,
      edit window_0,
      edit window_1,
      edit window_2,
      edit window_3,
    )
    spec log = log.then(done)
  }

  proof_only(log)
}

fn first(count: Int) -> Span { Span { low: 0, high: count - 1 } }

// Runs a block's rows a vector at a time.
fn run_wavefront(
  edit body: Body,
  route: Route,
  wavefront: Wavefront,
  block: [Span],
  edit own: [List<F64>],
  shared: [List<F64>],
  edit window_0: [F64],
  edit window_1: [F64],
  edit window_2: [F64],
  edit window_3: [F64],
) -> ProofOnly<Log> {
  spec room = Room.of(old own, shared, old window_0, old window_1, old window_2, old window_3)

  proved require route.is_valid() and route.wavefront == wavefront and is_box(block, route, [])
  proved require body.setup.route == route and body.setup.stays_in(block, room)
  claim never panics
  claim sizes_of(own) == sizes_of(old own) and body.setup == old body.setup
  claim result.covers(block, route)
  claim every pair: Pair {
    if route.keeps_in_block(pair) { not result.reverses(pair, route) }
  }

  rows = block[route.lanes]
  var strip = copy block, top = rows.low
  spec var log = Log {}
  while top <= rows.high {
    invariant top >= rows.low and strip == block.with_item_at(route.lanes, strip[route.lanes])
    invariant every point: Point {
      log.times(point.at, route)
        == if is_inside(point.at, block) and point.at[route.lanes] < top { 1 } else { 0 }
    }

    invariant every pair: Pair {
      if route.keeps_in_block(pair) { not log.reverses(pair, route) }
    }

    strip[route.lanes] = Span { low: top, high: min(top + lane_count - 1, rows.high) }
    done = run_strip(
      edit body,
      route,
      wavefront,
      strip,
      none,
      edit own,
      shared,
      edit window_0,
      edit window_1,
      edit window_2,
      edit window_3,
    )
    spec log = log.then(done)
    top += lane_count
  }

  proof_only(log)
}

// The iteration is in the strip, and in one of the turns, if any are given.
internal spec fn is_due(point: [Int], strip: [Span], within: Span?, route: Route) -> Bool {
  is_inside(point, strip)
    and if within is some(turns) { turns.has(turn_of(point, corner_of(strip), route)) }
}

// Runs the turns of up to a vector of rows, or just those that are `within` a span.
internal fn run_strip(
  edit body: Body,
  route: Route,
  wavefront: Wavefront,
  strip: [Span],
  within: Span?,
  edit own: [List<F64>],
  shared: [List<F64>],
  edit window_0: [F64],
  edit window_1: [F64],
  edit window_2: [F64],
  edit window_3: [F64],
) -> ProofOnly<Log> {
  spec room = Room.of(old own, shared, old window_0, old window_1, old window_2, old window_3)

  proved require route.is_valid() and route.wavefront == wavefront and is_box(strip, route, [])
  proved require strip[route.lanes].high - strip[route.lanes].low < lane_count
  proved require body.setup.route == route and body.setup.stays_in(strip, room)
  claim never panics
  claim sizes_of(own) == sizes_of(old own) and body.setup == old body.setup
  claim every point: Point {
    result.times(point.at, route) == if is_due(point.at, strip, within, route) { 1 } else { 0 }
  }

  claim every pair: Pair {
    if route.keeps_in_block(pair) { not result.reverses(pair, route) }
  }

  body.move_to(strip, proof_only(room))
  (rows, columns) = (strip[route.lanes].width(), strip[wavefront.columns].width())
  var turn = 0, last_turn = wavefront.turns(rows, columns) - 1
  if within is some(span) {
    (turn, last_turn) = (max(span.low, 0), min(span.high, last_turn))
  }

  spec var log = Log {}
  while turn <= last_turn {
    invariant sizes_of(own) == sizes_of(old own) and body.setup == old body.setup
    invariant body.is_at_counts()
      and body.counts == corner_of(strip)
      and turn >= 0
      and if within is some(span) { turn >= span.low }
    invariant every point: Point {
      log.times(point.at, route)
        == if is_due(point.at, strip, within, route)
            and turn_of(point.at, corner_of(strip), route) < turn {
              1
            } else {
              0
            }
    }

    invariant every pair: Pair {
      if route.keeps_in_block(pair) { not log.reverses(pair, route) }
    }

    decreases last_turn - turn

    patch = wavefront.patch_from(turn, last_turn, rows, columns)
    turn = patch.turns.high + 1

    // Where rows are shorter than the lag, some turns have no lanes.
    if patch.lanes.low > patch.lanes.high { continue }

    done = body.run(
      patch,
      proof_only(strip),
      edit own,
      shared,
      edit window_0,
      edit window_1,
      edit window_2,
      edit window_3,
    )
    prove every point: Point {
      done.times(point.at, route) == if is_due(point.at, strip, patch.turns, route) { 1 } else { 0 }
    }

    spec log = log.then(done)
  }

  proof_only(log)
}
