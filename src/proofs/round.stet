// Why each task's windows are inside their grids, and have all the cells that its band uses.

part of round

// The log has the iterations of one of the round's tasks, in order.
spec fn is_task_log(
  log: Log,
  task: Int,
  round: Round,
  route: Route,
  bands: Bands,
  box: [Span],
) -> Bool {
  (every point: Point {
    log.times(point.at, route)
      == if is_in_round(point.at, round, route, bands, box)
          and round.task_of(bands.band_of(point.at, box), bands.gap) == task {
            1
          } else {
            0
          }
  })
    and every pair: Pair {
      if is_kept_in_bands(pair, route, bands, box) { not log.reverses(pair, route) }
    }
}

// Each of so many chunks begins among the cells.
spec fn has_chunks(cells: Int, size: Int, count: Int) -> Bool {
  count <= cells and (count - 1) * size < cells
}

// The window of the round's last task begins inside the grid, and each task's has all its cells.
spec fn has_room(
  window: Window,
  round: Round,
  route: Route,
  bands: Bands,
  box: [Span],
  sizes: [Int],
) -> Bool {
  window.size >= 1
    and sizes.get(window.grid) is some(size)
    and window.start + (round.count - 1) * window.size < size <= most_cells
    and bands.stay_in(window, route.clashes, box, round.first)
}

spec fn are_windows_of(
  windows: [Window],
  round: Round,
  route: Route,
  bands: Bands,
  box: [Span],
  sizes: [Int],
) -> Bool {
  windows.size == bands.grids.size and every i, window in windows {
    window.grid == bands.grids[i] and has_room(window, round, route, bands, box, sizes)
  }
}

// The task has its window of each grid that's written, and the whole of each other.
spec fn is_room_of(room: Room, task: Int, windows: [Window], sizes: [Int]) -> Bool {
  room.shared.size == sizes.size
    and (every grid, size in sizes {
      room.shared[grid] == size or any window in windows { window.grid == grid }
    })
    and every i, window in windows {
      [room.window_0, room.window_1, room.window_2, room.window_3].get(i)
        == min(window.size, (sizes.get(window.grid) else 0) - window.start - task * window.size)
    }
}

proof fn window_is_in_grid(
  window: Window,
  round: Round,
  route: Route,
  bands: Bands,
  box: [Span],
  sizes: [Int],
) {
  require is_round_of(round, route, bands, box), route.clashes.stay_inside(sizes)
  require bands.grids.has(window.grid),
    window.size >= 1,
    bands.stay_in(window, route.clashes, box, round.first)
  claim has_room(window, round, route, bands, box, sizes)

  band = round.first + (round.count - 1) * bands.gap
  point = Point {
    at: corner_of(box).with_item_at(bands.counter, box[bands.counter].low + band * bands.size),
  }

  prove is_inside(point.at, box) and is_iteration(point.at, route.clashes.trips)
  prove bands.band_of(point.at, box) == band and round.task_of(band, bands.gap) == round.count - 1
}

proof fn task_stays_in_room(
  setup: Setup,
  whole: Setup,
  task: Int,
  part: [Span],
  room: Room,
  windows: [Window],
  round: Round,
  bands: Bands,
  box: [Span],
  sizes: [Int],
) {
  spec route = whole.route

  require is_round_of(round, route, bands, box), 0 <= task < round.count
  require whole.owns_all(), route.clashes.stay_inside(sizes), setup.is_task_of(whole, windows, task)
  require are_windows_of(windows, round, route, bands, box, sizes),
    is_room_of(room, task, windows, sizes)
  require every point: Point {
    if is_inside(point.at, part) {
      is_inside(point.at, box) and bands.band_of(point.at, box) == round.first + task * bands.gap
    }
  }

  claim setup.stays_in(part, room)

  prove round.task_of(round.first + task * bands.gap, bands.gap) == task

  prove every use in route.clashes.uses {
    every point: Point {
      if is_inside(point.at, part) {
        0
          <= value_at(use.cell, point.at) - offset_of(use.grid, windows, task)
          < room.size(home_of(use.grid, windows))
      }
    }
  }
}
