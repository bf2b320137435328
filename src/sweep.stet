// Takes a program along its route, a round of bands at a time.

import ./bands { Bands, Round, Shift, Window, each_task }
import ./batch { Log, turn_of }
import ./block { is_aligned, is_box, is_due, run_box, run_strip }
import ./body { Body, Setup, home_of, offset_of }
import ./lanes { Room, lane_count, sizes_of }
import ./linear { Point, Span, is_inside, is_iteration, most_cells, value_at }
import ./nest { Pair }
import ./program { Program }
import ./route { Route }
import ./schedule { corner_of, origin, standing, standing_follows_counts, untiled, whole_box }
import ./walk { Walk }
import ./wavefront { Relay, relay_keeps_order }

internal fn sweep(program: Program, route: Route, edit grids: [List<F64>]) -> ProofOnly<Log> {
  proved require route.is_valid() and route.clashes.describes(program)
  proved require route.clashes.stay_inside(sizes_of(grids))
  claim terminates
  claim sizes_of(grids) == sizes_of(old grids)

  // Each iteration runs exactly once, and nothing else runs.
  claim every point: Point {
    result.times(point.at, route) == if is_iteration(point.at, program.trips()) { 1 } else { 0 }
  }

  claim every pair: Pair {
    if route.keeps(pair) { not result.reverses(pair, route) }
  }

  var body = Body(program, route)
  whole = whole_box(program.trips())
  bands = route.bands else {
    var a = List<F64>(), b = List<F64>(), c = List<F64>(), d = List<F64>()
    return run_box(edit body, route, whole, edit grids, [], edit a, edit b, edit c, edit d)
  }

  outer = untiled(route.outer)
  var walk = Walk(outer, whole)
  spec var log = Log {}
  while walk.next() {
    invariant sizes_of(grids) == sizes_of(old grids)
    invariant walk.course.levels == outer and walk.course.box == whole_box(program.trips())
    invariant every point: Point { log.times(point.at, route) == walk.course.times(point.at) }
    invariant every pair: Pair {
      if route.keeps(pair) { not log.reverses(pair, route) }
    }

    decreases walk.course.pieces_left()

    box = walk.piece
    done = if route.wavefront is some(wavefront) and route.stretch is some(stretch) {
      relay = wavefront.relay(bands.count(box), bands.gap, box[wavefront.columns].width(), stretch)
      run_relay(body, route, bands, relay, box, edit grids)
    } else {
      run_free_bands(body, route, bands, box, edit grids)
    }

    prove every pair: Pair {
      if route.keeps(pair) and is_inside(pair.earlier, box) and is_inside(pair.later, box) {
        is_kept_in_bands(pair, route, bands, box)
      }
    }

    spec log = log.then(done)
  }

  proof_only(log)
}

// The body is the route's, for a core that owns grids of these sizes.
spec fn can_share(body: Body, route: Route, sizes: [Int]) -> Bool {
  body.setup.route == route and body.setup.owns_all() and route.clashes.stay_inside(sizes)
}

// The route keeps the pair in order, given that both are in the box of one trip of its outer loops.
spec fn is_kept_in_bands(pair: Pair, route: Route, bands: Bands, box: [Span]) -> Bool {
  route.keeps_in_box(pair)
    and is_aligned(pair, box)
    and (route.stretch is not none or pair.distance(bands.counter) == 0)
}

// The band that an iteration is in, and its turn there if the bands are a wavefront's.
spec fn shift_of(point: [Int], route: Route, bands: Bands, box: [Span]) -> Shift {
  band = bands.band_of(point, box)
  lag = route.wavefront?.lag else 0
  Shift { band, turn: turn_of(point, corner_of(box), route) - band * lane_count * lag }
}

fn run_free_bands(
  body: Body,
  route: Route,
  bands: Bands,
  box: [Span],
  edit grids: [List<F64>],
) -> ProofOnly<Log> {
  proved require route.is_valid() and route.bands == bands and route.stretch is none
  proved require is_box(box, route, route.inner)
  proved require can_share(body, route, sizes_of(grids))
  claim sizes_of(grids) == sizes_of(old grids)
  claim result.covers(box, route)
  claim every pair: Pair {
    if is_kept_in_bands(pair, route, bands, box) { not result.reverses(pair, route) }
  }

  count = bands.count(box)
  prove every point: Point {
    if is_inside(point.at, box) { 0 <= shift_of(point.at, route, bands, box).band < count }
  }

  spec var log = Log {}
  for time in 0..min(bands.gap, count) {
    invariant sizes_of(grids) == sizes_of(old grids)
    invariant every point: Point {
      log.times(point.at, route)
        == if is_inside(point.at, box) and bands.band_of(point.at, box) % bands.gap < time {
          1
        } else {
          0
        }
    }

    invariant every pair: Pair {
      if is_kept_in_bands(pair, route, bands, box) { not log.reverses(pair, route) }
    }

    done = run_round(body, route, bands, box, bands.round(count, time), edit grids)
    spec log = log.then(done)
  }

  proof_only(log)
}

// The relay is that of the route's wavefront, over the box.
spec fn is_relay_of(relay: Relay, route: Route, bands: Bands, box: [Span]) -> Bool {
  route.is_valid()
    and route.bands == bands
    and route.stretch is not none
    and is_box(box, route, route.inner)
    and route.wavefront is some(wavefront)
    and relay.gap == bands.gap
    and relay.band_lag == lane_count * wavefront.lag
    and relay.turns
      == box[wavefront.columns].high
        - box[wavefront.columns].low
        + 1
        + (lane_count - 1) * wavefront.lag
    and (relay.bands - 1) * lane_count
      <= box[route.lanes].high - box[route.lanes].low
      < relay.bands * lane_count
}

fn run_relay(
  body: Body,
  route: Route,
  bands: Bands,
  relay: Relay,
  box: [Span],
  edit grids: [List<F64>],
) -> ProofOnly<Log> {
  proved require is_relay_of(relay, route, bands, box)
  proved require can_share(body, route, sizes_of(grids))
  claim sizes_of(grids) == sizes_of(old grids)
  claim result.covers(box, route)
  claim every pair: Pair {
    if is_kept_in_bands(pair, route, bands, box) { not result.reverses(pair, route) }
  }

  prove every point: Point {
    if is_inside(point.at, box) { relay.has(shift_of(point.at, route, bands, box)) }
  }

  prove every pair: Pair {
    if is_kept_in_bands(pair, route, bands, box)
        and is_inside(pair.earlier, box)
        and is_inside(pair.later, box) {
      (first, second) =
        (shift_of(pair.earlier, route, bands, box), shift_of(pair.later, route, bands, box))
      first.band <= second.band
        and relay.time_of(first) + second.band - first.band <= relay.time_of(second)
    }
  } by {
    relay_keeps_order(
      relay,
      shift_of(pair.earlier, route, bands, box),
      shift_of(pair.later, route, bands, box),
    )
  }

  spec var log = Log {}
  for time in 0..relay.rounds() {
    invariant sizes_of(grids) == sizes_of(old grids)
    invariant every point: Point {
      log.times(point.at, route)
        == if is_inside(point.at, box)
            and relay.time_of(shift_of(point.at, route, bands, box)) < time {
              1
            } else {
              0
            }
    }

    invariant every pair: Pair {
      if is_kept_in_bands(pair, route, bands, box) { not log.reverses(pair, route) }
    }

    round = relay.round(time) else continue
    done = run_round(body, route, bands, box, round, edit grids)
    spec log = log.then(done)
  }

  proof_only(log)
}

// Runs a round's bands side by side. It only keeps the order of two iterations in the same band.
fn run_round(
  body: Body,
  route: Route,
  bands: Bands,
  box: [Span],
  round: Round,
  edit grids: [List<F64>],
) -> ProofOnly<Log> {
  proved require is_round_of(round, route, bands, box)
  proved require can_share(body, route, sizes_of(grids))
  claim sizes_of(grids) == sizes_of(old grids)
  claim every point: Point {
    result.times(point.at, route)
      == if is_in_round(point.at, round, route, bands, box) { 1 } else { 0 }
  }

  claim every pair: Pair {
    if is_kept_in_bands(pair, route, bands, box)
        and bands.band_of(pair.earlier, box) == bands.band_of(pair.later, box) {
      not result.reverses(pair, route)
    }
  }

  windows = bands.windows(route.clashes, route.outer, box, round.first)
  prove every window in windows { has_room(window, round, route, bands, box, sizes_of(grids)) } by {
    window_is_in_grid(window, round, route, bands, box, sizes_of(grids))
  }

  var logs = List.filled<ProofOnly<Log>>(round.count, proof_only(Log {}))
  run_tasks(body, route, bands, box, round, windows, edit grids, edit logs)

  spec var log = Log {}
  for task in 0..round.count {
    invariant every point: Point {
      log.times(point.at, route)
        == if is_in_round(point.at, round, route, bands, box)
            and round.task_of(bands.band_of(point.at, box), bands.gap) < task {
              1
            } else {
              0
            }
    }

    invariant every pair: Pair {
      if is_kept_in_bands(pair, route, bands, box)
          and bands.band_of(pair.earlier, box) == bands.band_of(pair.later, box) {
        not log.reverses(pair, route)
      }
    }

    spec log = log.then(logs[task])
  }

  proof_only(log)
}

// A parallel loop is only proved to end if nothing in its function can panic, so it has its own.
fn run_tasks(
  body: Body,
  route: Route,
  bands: Bands,
  box: [Span],
  round: Round,
  windows: [Window],
  edit grids: [List<F64>],
  edit logs: [ProofOnly<Log>],
) {
  spec sizes = sizes_of(old grids)

  proved require is_round_of(round, route, bands, box) and can_share(body, route, sizes)
  proved require are_windows_of(windows, round, route, bands, box, sizes)
    and logs.size == round.count
  claim never panics
  claim terminates
  claim sizes_of(grids) == sizes
  claim every task, log in logs { is_task_log(log, task, round, route, bands, box) }

  whole_sizes: ProofOnly<List<Int>> = proof_only(sizes)
  each_task(windows, edit grids, edit logs, (k, shared, edit a, edit b, edit c, edit d) => {
    invariant every task in 0..k { is_task_log(logs[task], task, round, route, bands, box) }

    run_task(
      body,
      route,
      bands,
      box,
      round,
      windows,
      k,
      whole_sizes,
      shared,
      edit a,
      edit b,
      edit c,
      edit d,
    )
  })
}

// The window of the round's last task begins inside the grid, and each task's has all its cells.
spec fn has_room(
  window: Window,
  round: Round,
  route: Route,
  bands: Bands,
  box: [Span],
  sizes: [Int],
) -> Bool {
  window.size >= 1
    and sizes.get(window.grid) is some(size)
    and window.start + (round.count - 1) * window.size < size <= most_cells
    and bands.stay_in(window, route.clashes, box, round.first)
}

spec fn are_windows_of(
  windows: [Window],
  round: Round,
  route: Route,
  bands: Bands,
  box: [Span],
  sizes: [Int],
) -> Bool {
  windows.size == bands.grids.size and every i, window in windows {
    window.grid == bands.grids[i] and has_room(window, round, route, bands, box, sizes)
  }
}

// The task has its window of each grid that's written, and the whole of each other.
spec fn is_room_of(room: Room, task: Int, windows: [Window], sizes: [Int]) -> Bool {
  room.shared.size == sizes.size
    and (every grid, size in sizes {
      room.shared[grid] == size or any window in windows { window.grid == grid }
    })
    and every i, window in windows {
      [room.a, room.b, room.c, room.d].get(i)
        == min(window.size, (sizes.get(window.grid) else 0) - window.start - task * window.size)
    }
}

proof fn window_is_in_grid(
  window: Window,
  round: Round,
  route: Route,
  bands: Bands,
  box: [Span],
  sizes: [Int],
) {
  require is_round_of(round, route, bands, box), route.clashes.stay_inside(sizes)
  require bands.grids.has(window.grid),
    window.size >= 1,
    bands.stay_in(window, route.clashes, box, round.first)
  claim has_room(window, round, route, bands, box, sizes)

  band = round.first + (round.count - 1) * bands.gap
  point = Point {
    at: corner_of(box).with_item_at(bands.counter, box[bands.counter].low + band * bands.size),
  }

  prove is_inside(point.at, box) and is_iteration(point.at, route.clashes.trips)
  prove bands.band_of(point.at, box) == band and round.task_of(band, bands.gap) == round.count - 1
}

proof fn task_stays_in_room(
  setup: Setup,
  whole: Setup,
  task: Int,
  part: [Span],
  room: Room,
  windows: [Window],
  round: Round,
  bands: Bands,
  box: [Span],
  sizes: [Int],
) {
  spec route = whole.route

  require is_round_of(round, route, bands, box), 0 <= task < round.count
  require whole.owns_all(), route.clashes.stay_inside(sizes), setup.is_task_of(whole, windows, task)
  require are_windows_of(windows, round, route, bands, box, sizes),
    is_room_of(room, task, windows, sizes)
  require every point: Point {
    if is_inside(point.at, part) {
      is_inside(point.at, box) and bands.band_of(point.at, box) == round.first + task * bands.gap
    }
  }

  claim setup.stays_in(part, room)

  prove round.task_of(round.first + task * bands.gap, bands.gap) == task
  prove every use in route.clashes.uses {
    room.size(home_of(use.grid, windows)) <= most_cells
      and (not use.is_write or home_of(use.grid, windows) is not :shared(_))
  }

  prove every use in route.clashes.uses {
    every point: Point {
      if is_inside(point.at, part) {
        0
          <= value_at(use.cell, point.at) - offset_of(use.grid, windows, task)
          < room.size(home_of(use.grid, windows))
      }
    }
  } by {
    prove is_iteration(point.at, route.clashes.trips)
  }
}

spec fn is_round_of(round: Round, route: Route, bands: Bands, box: [Span]) -> Bool {
  route.is_valid()
    and route.bands == bands
    and is_box(box, route, route.inner)
    and (round.turns is none) == (route.stretch is none)
    and round.is_modest()
    and round.first >= 0
    and round.count >= 1
    and (round.first + (round.count - 1) * bands.gap) * bands.size
      <= box[bands.counter].high - box[bands.counter].low
}

spec fn is_in_round(point: [Int], round: Round, route: Route, bands: Bands, box: [Span]) -> Bool {
  is_inside(point, box) and round.has(shift_of(point, route, bands, box), bands.gap)
}

// The log has the iterations of one of the round's tasks, in order.
spec fn is_task_log(
  log: Log,
  task: Int,
  round: Round,
  route: Route,
  bands: Bands,
  box: [Span],
) -> Bool {
  (every point: Point {
    log.times(point.at, route)
      == if is_in_round(point.at, round, route, bands, box)
          and round.task_of(bands.band_of(point.at, box), bands.gap) == task {
            1
          } else {
            0
          }
  })
    and every pair: Pair {
      if is_kept_in_bands(pair, route, bands, box) { not log.reverses(pair, route) }
    }
}

fn run_task(
  whole: Body,
  route: Route,
  bands: Bands,
  box: [Span],
  round: Round,
  windows: [Window],
  task: Int,
  sizes: ProofOnly<List<Int>>,
  shared: [List<F64>],
  edit a: [F64],
  edit b: [F64],
  edit c: [F64],
  edit d: [F64],
) -> ProofOnly<Log> {
  proved require is_round_of(round, route, bands, box) and 0 <= task < round.count
  proved require can_share(whole, route, sizes)
    and are_windows_of(windows, round, route, bands, box, sizes)
  proved require is_room_of(Room.of([], shared, a, b, c, d), task, windows, sizes)
  claim never panics
  claim is_task_log(result, task, round, route, bands, box)

  var own = List<List<F64>>(), body = whole.for_task(windows, task)
  band = round.first + task * bands.gap
  prove round.task_of(band, bands.gap) == task
  part = bands.part(box, band)
  proof task_stays_in_room(
    body.setup,
    whole.setup,
    task,
    part,
    Room.of(own, shared, a, b, c, d),
    windows,
    round,
    bands,
    box,
    sizes,
  )
  if route.wavefront is some(wavefront) and round.turns_of(task) is some(turns) {
    prove every point: Point {
      if is_inside(point.at, part) {
        turn_of(point.at, corner_of(part), route) == shift_of(point.at, route, bands, box).turn
      }
    }

    run_strip(
      edit body,
      route,
      wavefront,
      part,
      turns,
      edit own,
      shared,
      edit a,
      edit b,
      edit c,
      edit d,
    )
  } else {
    run_box(edit body, route, part, edit own, shared, edit a, edit b, edit c, edit d)
  }
}
