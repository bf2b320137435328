// Takes a program along its route, a round of bands at a time.

import ./bands { Bands }
import ./batch { Log }
import ./block { is_box, run_box }
import ./body { Body }
import ./lanes { lane_count, sizes_of }
import ./linear { Point, Span, is_inside, is_iteration }
import ./pair { Pair }
import ./peak { Gathered }
import ./program { Program }
import ./round { can_share, is_kept_in_bands, run_round, shift_of }
import ./route { Route }
import ./schedule { untiled, whole_box }
import ./walk { Walk }
import ./wavefront { Relay, relay_keeps_order }

internal fn sweep(
  program: Program,
  route: Route,
  edit grids: [List<F64>],
  edit gathered: Gathered,
) -> ProofOnly<Log> {
  proved require route.is_valid() and route.clashes.describes(program)
  proved require route.clashes.stay_inside(sizes_of(grids))
  claim terminates
  claim sizes_of(grids) == sizes_of(old grids)

  // Each iteration runs exactly once, and nothing else runs.
  claim every point: Point {
    result.times(point.at, route) == if is_iteration(point.at, program.trips()) { 1 } else { 0 }
  }

  claim every pair: Pair {
    if route.keeps(pair) { not result.reverses(pair, route) }
  }

  var body = Body(program, route)
  whole = whole_box(program.trips())
  bands = route.bands else {
    // A core that runs alone owns every grid, so its windows are empty.
    var window_0 = List<F64>(), window_1 = List<F64>()
    var window_2 = List<F64>(), window_3 = List<F64>()
    done = run_box(
      edit body,
      route,
      whole,
      edit grids,
      [],
      edit window_0,
      edit window_1,
      edit window_2,
      edit window_3,
    )
    body.report(edit gathered)
    return done
  }

  outer = untiled(route.outer)
  var walk = Walk(outer, whole)
  spec var log = Log {}
  while walk.next() {
    invariant sizes_of(grids) == sizes_of(old grids)
    invariant walk.course.levels == outer and walk.course.box == whole_box(program.trips())
    invariant every point: Point { log.times(point.at, route) == walk.course.times(point.at) }
    invariant every pair: Pair {
      if route.keeps(pair) { not log.reverses(pair, route) }
    }

    decreases walk.course.pieces_left()

    box = walk.piece
    done = if route.wavefront is some(wavefront) and route.stretch is some(stretch) {
      relay = wavefront.relay(bands.count(box), bands.gap, box[wavefront.columns].width(), stretch)
      run_relay(body, route, bands, relay, box, edit grids, edit gathered)
    } else {
      run_free_bands(body, route, bands, box, edit grids, edit gathered)
    }

    prove every pair: Pair {
      if route.keeps(pair) and is_inside(pair.earlier, box) and is_inside(pair.later, box) {
        is_kept_in_bands(pair, route, bands, box)
      }
    }

    spec log = log.then(done)
  }

  proof_only(log)
}

fn run_free_bands(
  body: Body,
  route: Route,
  bands: Bands,
  box: [Span],
  edit grids: [List<F64>],
  edit gathered: Gathered,
) -> ProofOnly<Log> {
  proved require route.is_valid() and route.bands == bands and route.stretch is none
  proved require is_box(box, route, route.inner)
  proved require can_share(body, route, sizes_of(grids))
  claim sizes_of(grids) == sizes_of(old grids)
  claim result.covers(box, route)
  claim every pair: Pair {
    if is_kept_in_bands(pair, route, bands, box) { not result.reverses(pair, route) }
  }

  count = bands.count(box)
  prove every point: Point {
    if is_inside(point.at, box) { 0 <= shift_of(point.at, route, bands, box).band < count }
  }

  spec var log = Log {}
  for time in 0..min(bands.gap, count) {
    invariant every point: Point {
      log.times(point.at, route)
        == if is_inside(point.at, box) and bands.band_of(point.at, box) % bands.gap < time {
          1
        } else {
          0
        }
    }

    done = run_round(body, route, bands, box, bands.round(count, time), edit grids, edit gathered)
    spec log = log.then(done)
  }

  proof_only(log)
}

// The relay is that of the route's wavefront, over the box.
spec fn is_relay_of(relay: Relay, route: Route, bands: Bands, box: [Span]) -> Bool {
  route.is_valid()
    and route.bands == bands
    and route.stretch is not none
    and is_box(box, route, route.inner)
    and route.wavefront is some(wavefront)
    and relay.gap == bands.gap
    and relay.band_lag == lane_count * wavefront.lag
    and relay.turns
      == box[wavefront.columns].high
        - box[wavefront.columns].low
        + 1
        + (lane_count - 1) * wavefront.lag
    and (relay.bands - 1) * lane_count
      <= box[route.lanes].high - box[route.lanes].low
      < relay.bands * lane_count
}

fn run_relay(
  body: Body,
  route: Route,
  bands: Bands,
  relay: Relay,
  box: [Span],
  edit grids: [List<F64>],
  edit gathered: Gathered,
) -> ProofOnly<Log> {
  proved require is_relay_of(relay, route, bands, box)
  proved require can_share(body, route, sizes_of(grids))
  claim sizes_of(grids) == sizes_of(old grids)
  claim result.covers(box, route)
  claim every pair: Pair {
    if is_kept_in_bands(pair, route, bands, box) { not result.reverses(pair, route) }
  }

  prove every point: Point {
    if is_inside(point.at, box) { relay.has(shift_of(point.at, route, bands, box)) }
  }

  prove every pair: Pair {
    if is_kept_in_bands(pair, route, bands, box)
        and is_inside(pair.earlier, box)
        and is_inside(pair.later, box) {
      (first, second) =
        (shift_of(pair.earlier, route, bands, box), shift_of(pair.later, route, bands, box))
      first.band <= second.band
        and relay.time_of(first) + second.band - first.band <= relay.time_of(second)
    }
  } by {
    relay_keeps_order(
      relay,
      shift_of(pair.earlier, route, bands, box),
      shift_of(pair.later, route, bands, box),
    )
  }

  spec var log = Log {}
  for time in 0..relay.rounds() {
    invariant every point: Point {
      log.times(point.at, route)
        == if is_inside(point.at, box)
            and relay.time_of(shift_of(point.at, route, bands, box)) < time {
              1
            } else {
              0
            }
    }

    invariant every pair: Pair {
      if is_kept_in_bands(pair, route, bands, box) { not log.reverses(pair, route) }
    }

    round = relay.round(time) else continue
    done = run_round(body, route, bands, box, round, edit grids, edit gathered)
    spec log = log.then(done)
  }

  proof_only(log)
}
