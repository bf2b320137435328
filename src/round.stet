// Runs some bands side by side, each on a core that has its own windows into the grids.

part proofs/round

import parallel
import ./bands { Bands, Round, Shift, Window, max_windows }
import ./batch { Log, turn_of }
import ./block { is_aligned, is_box, run_box, run_strip }
import ./body { Body, Setup, home_of, offset_of }
import ./lanes { Room, lane_count, sizes_of }
import ./linear { Point, Span, is_inside, is_iteration, most_cells, value_at }
import ./pair { Pair }
import ./peak { Gathered }
import ./route { Route }
import ./schedule { corner_of }

// The body is the route's, for a core that owns grids of these sizes.
internal spec fn can_share(body: Body, route: Route, sizes: [Int]) -> Bool {
  body.setup.route == route and body.setup.owns_all() and route.clashes.stay_inside(sizes)
}

// The route keeps the pair in order, given that both are in the box of one trip of its outer loops.
internal spec fn is_kept_in_bands(pair: Pair, route: Route, bands: Bands, box: [Span]) -> Bool {
  route.keeps_in_box(pair)
    and is_aligned(pair, box)
    and (route.stretch is not none or pair.distance(bands.counter) == 0)
}

// The band that an iteration is in, and its turn there if the bands are a wavefront's.
internal spec fn shift_of(point: [Int], route: Route, bands: Bands, box: [Span]) -> Shift {
  band = bands.band_of(point, box)
  lag = route.wavefront?.lag else 0
  Shift { band, turn: turn_of(point, corner_of(box), route) - band * lane_count * lag }
}

internal spec fn is_round_of(round: Round, route: Route, bands: Bands, box: [Span]) -> Bool {
  route.is_valid()
    and route.bands == bands
    and is_box(box, route, route.inner)
    and (round.turns is none) == (route.stretch is none)
    and round.is_modest()
    and round.first >= 0
    and round.count >= 1
    and (round.first + (round.count - 1) * bands.gap) * bands.size
      <= box[bands.counter].high - box[bands.counter].low
}

internal spec fn is_in_round(
  point: [Int],
  round: Round,
  route: Route,
  bands: Bands,
  box: [Span],
) -> Bool {
  is_inside(point, box) and round.has(shift_of(point, route, bands, box), bands.gap)
}

// Runs a round's bands side by side. It only keeps the order of two iterations in the same band.
internal fn run_round(
  body: Body,
  route: Route,
  bands: Bands,
  box: [Span],
  round: Round,
  edit grids: [List<F64>],
  edit gathered: Gathered,
) -> ProofOnly<Log> {
  proved require is_round_of(round, route, bands, box)
  proved require can_share(body, route, sizes_of(grids))
  claim sizes_of(grids) == sizes_of(old grids)
  claim every point: Point {
    result.times(point.at, route)
      == if is_in_round(point.at, round, route, bands, box) { 1 } else { 0 }
  }

  claim every pair: Pair {
    if is_kept_in_bands(pair, route, bands, box)
        and bands.band_of(pair.earlier, box) == bands.band_of(pair.later, box) {
      not result.reverses(pair, route)
    }
  }

  windows = bands.windows(route.clashes, route.outer, box, round.first)
  prove every window in windows { has_room(window, round, route, bands, box, sizes_of(grids)) } by {
    window_is_in_grid(window, round, route, bands, box, sizes_of(grids))
  }

  var logs = List.filled<ProofOnly<Log>>(round.count, proof_only(Log {}))
  var shares = List.filled(round.count, Gathered())
  run_tasks(body, route, bands, box, round, windows, edit grids, edit shares, edit logs)
  for share in shares { gathered.add_all(share) }

  spec var log = Log {}
  for task in 0..round.count {
    invariant every point: Point {
      log.times(point.at, route)
        == if is_in_round(point.at, round, route, bands, box)
            and round.task_of(bands.band_of(point.at, box), bands.gap) < task {
              1
            } else {
              0
            }
    }

    spec log = log.then(logs[task])
  }

  proof_only(log)
}

// A parallel loop is only proved to end if nothing in its function can panic, so it has its own.
fn run_tasks(
  body: Body,
  route: Route,
  bands: Bands,
  box: [Span],
  round: Round,
  windows: [Window],
  edit grids: [List<F64>],
  edit shares: [Gathered],
  edit logs: [ProofOnly<Log>],
) {
  spec sizes = sizes_of(old grids)

  proved require is_round_of(round, route, bands, box) and can_share(body, route, sizes)
  proved require are_windows_of(windows, round, route, bands, box, sizes)
  proved require shares.size == round.count and logs.size == round.count
  claim never panics
  claim terminates
  claim sizes_of(grids) == sizes
  claim every task, log in logs { is_task_log(log, task, round, route, bands, box) }

  whole_sizes: ProofOnly<List<Int>> = proof_only(sizes)
  var grid_0 = lend(windows, 0, round.count, edit grids)
  var grid_1 = lend(windows, 1, round.count, edit grids)
  var grid_2 = lend(windows, 2, round.count, edit grids)
  var grid_3 = lend(windows, 3, round.count, edit grids)
  all = List.filled_by(max_windows, i => window_at(windows, i))
  edit cells_0 = grid_0[all[0].start..]
  edit cells_1 = grid_1[all[1].start..]
  edit cells_2 = grid_2[all[2].start..]
  edit cells_3 = grid_3[all[3].start..]
  (size_0, size_1, size_2, size_3) = (all[0].size, all[1].size, all[2].size, all[3].size)

  // A caller's proof that a run ends is searched for afresh, and these steps keep it short.
  prove has_chunks(cells_0.size, size_0, round.count)
  prove has_chunks(cells_1.size, size_1, round.count)
  prove has_chunks(cells_2.size, size_2, round.count)
  prove has_chunks(cells_3.size, size_3, round.count)
  parallel.each_index(round.count, k => {
    invariant every task in 0..k { is_task_log(logs[task], task, round, route, bands, box) }

    edit window_0 = cells_0.chunk_up_to(k, size_0)
    edit window_1 = cells_1.chunk_up_to(k, size_1)
    edit window_2 = cells_2.chunk_up_to(k, size_2)
    edit window_3 = cells_3.chunk_up_to(k, size_3)
    logs[k] = run_task(
      body,
      route,
      bands,
      box,
      round,
      windows,
      k,
      whole_sizes,
      grids,
      edit window_0,
      edit window_1,
      edit window_2,
      edit window_3,
      edit shares[k],
    )
  })

  give_back(windows, 0, grid_0, edit grids)
  give_back(windows, 1, grid_1, edit grids)
  give_back(windows, 2, grid_2, edit grids)
  give_back(windows, 3, grid_3, edit grids)
}

// Where there are fewer windows than four, the rest are empty ones into a stand-in.
inline fn window_at(windows: [Window], i: Int) -> Window {
  windows.get(i) else Window { grid: 0, start: 0, size: 0 }
}

inline fn lend(windows: [Window], i: Size, tasks: Size, edit grids: [List<F64>]) -> List<F64> {
  if windows.get(i) is some(window) { grids[window.grid].take() } else { List.filled(tasks, 0.0) }
}

inline fn give_back(windows: [Window], i: Size, take cells: List<F64>, edit grids: [List<F64>]) {
  if windows.get(i) is some(window) { grids[window.grid] = cells }
}

fn run_task(
  whole: Body,
  route: Route,
  bands: Bands,
  box: [Span],
  round: Round,
  windows: [Window],
  task: Int,
  sizes: ProofOnly<List<Int>>,
  shared: [List<F64>],
  edit window_0: [F64],
  edit window_1: [F64],
  edit window_2: [F64],
  edit window_3: [F64],
  edit gathered: Gathered,
) -> ProofOnly<Log> {
  proved require is_round_of(round, route, bands, box) and 0 <= task < round.count
  proved require can_share(whole, route, sizes)
    and are_windows_of(windows, round, route, bands, box, sizes)
  proved require is_room_of(
    Room.of([], shared, window_0, window_1, window_2, window_3),
    task,
    windows,
    sizes,
  )
  claim never panics
  claim is_task_log(result, task, round, route, bands, box)

  var own = List<List<F64>>(), body = whole.for_task(windows, task)
  band = round.first + task * bands.gap
  prove round.task_of(band, bands.gap) == task
  part = bands.part(box, band)
  proof task_stays_in_room(
    body.setup,
    whole.setup,
    task,
    part,
    Room.of(own, shared, window_0, window_1, window_2, window_3),
    windows,
    round,
    bands,
    box,
    sizes,
  )
  log = if route.wavefront is some(wavefront) and round.turns_of(task) is some(turns) {
    prove every point: Point {
      if is_inside(point.at, part) {
        turn_of(point.at, corner_of(part), route) == shift_of(point.at, route, bands, box).turn
      }
    }

    run_strip(
      edit body,
      route,
      wavefront,
      part,
      turns,
      edit own,
      shared,
      edit window_0,
      edit window_1,
      edit window_2,
      edit window_3,
    )
  } else {
    run_box(
      edit body,
      route,
      part,
      edit own,
      shared,
      edit window_0,
      edit window_1,
      edit window_2,
      edit window_3,
    )
  }

  body.report(edit gathered)
  log
}
