// Takes a program along its route, a patch of lanes at a time.

import ./bands { Bands, Window, each_task }
import ./lanes { Home, Patch, Step, cells_per_line, lane_count, run_patch }
import ./linear { Span }
import ./program { Program }
import ./route { Route }
import ./schedule { each_piece, whole_box }

// A turn takes about as long as a read from memory does, but the processor queues its prefetches.
const turns_ahead = 4

internal fn sweep(program: Program, route: Route, edit grids: [List<F64>]) {
  var whole = whole_box(program.trips())
  _ = each_piece(route.outer, edit whole, box => {
    if route.bands is some(bands) {
      run_bands(program, route, bands, box, edit grids)
    } else {
      run_alone(program, route, box, edit grids)
    }
  })
}

fn run_alone(program: Program, route: Route, box: [Span], edit grids: [List<F64>]) {
  var a = List<F64>(), b = List<F64>(), c = List<F64>(), d = List<F64>()
  each_patch(
    program,
    route,
    box,
    grid => (:own(grid), 0),
    (body, patch, edit scratch) => {
      run_patch(body, patch, edit scratch, edit grids, [], edit a, edit b, edit c, edit d)
    },
  )
}

// Bands that are too close to have separate windows run in different rounds.
fn run_bands(program: Program, route: Route, bands: Bands, box: [Span], edit grids: [List<F64>]) {
  for round in 0..bands.gap {
    windows = bands.windows(route.clashes, box, round)
    count = (bands.count(box) - round).ceil_div(bands.gap)
    each_task(count, windows, edit grids, (k, shared, edit a, edit b, edit c, edit d) => {
      var own = List<List<F64>>()
      part = bands.part(box, round + k * bands.gap)
      each_patch(
        program,
        route,
        part,
        grid => locate(grid, windows, k),
        (body, patch, edit scratch) => {
          run_patch(body, patch, edit scratch, edit own, shared, edit a, edit b, edit c, edit d)
        },
      )
    })
  }
}

// Returns where a task finds a grid, and which of the grid's cells is the first one there.
fn locate(grid: Size, windows: [Window], task: Int) -> (Home, Int) {
  i = windows.find_where(window => window.grid == grid) else return (:shared(grid), 0)
  homes: [Home; 4] = [:window_0, :window_1, :window_2, :window_3]
  (homes[i], windows[i].start + task * windows[i].size)
}

// Visits the patches of a box in order, each with the steps and the scratch to run it with.
fn each_patch(
  program: Program,
  route: Route,
  box: [Span],
  home_of: fn(Size) -> (Home, Int),
  visit: fn([Step], Patch, edit [F64]),
) {
  var (body, scratch) = link(program, route, home_of)
  origins = body.map(step => step.at)
  var piece = copy box, counts = List.filled(box.size, 0)
  _ = each_piece(route.inner, edit piece, row => {
    for i, span in row { counts[i] = span.low }
    for i, instruction in program.body {
      if instruction.operand is :cell(address) { body[i].at = origins[i] + address.cell.at(counts) }
    }

    trips = row[route.lanes].width()
    wavefront = route.wavefront else {
      each_patch_of_row(trips, patch => visit(body, patch, edit scratch))
      return
    }

    for top in 0..trips by lane_count {
      rows = min(lane_count, trips - top)
      wavefront.each_patch(
        rows,
        row[wavefront.columns].width(),
        patch => visit(body, patch, edit scratch),
      )
      for edit step in body {
        if step.home is not :scratch {
          step.at += lane_count * (step.across + wavefront.lag * step.along)
        }
      }
    }
  })
}

// Returns the body's steps, with each cell's at the start of its grid, and scratch that has a copy
// for each lane of each constant and register.
fn link(
  program: Program,
  route: Route,
  home_of: fn(Size) -> (Home, Int),
) -> (List<Step>, List<F64>) {
  var body = List<Step>(), scratch = List<F64>(), registers = Map<Size, Size>()
  var streams = Set<(Size, List<Int>, Int)>()
  for instruction in program.body {
    operation = instruction.operation
    var step = Step { operation, home: :scratch, at: scratch.size, across: 1, along: 0 }
    match instruction.operand {
      :cell(address) => {
        (home, first_cell) = home_of(address.grid)
        (across, along) = route.strides(address.cell)
        step = Step { operation, home, at: -first_cell, across, along }

        // Neighbors in a row come in the same lines, so only the first of them is fetched ahead.
        (steps, near) = (address.cell.steps, address.cell.start / lane_count)
        if 0 < across <= cells_per_line and streams.add((address.grid, steps, near)) {
          step.ahead = turns_ahead * step.along
        }
      }
      :constant(number) => scratch.grow_by(lane_count, number)
      :register(number) => {
        step.at = registers.get_or_insert(number, scratch.size)
        if step.at == scratch.size { scratch.grow_by(lane_count, 0.0) }
      }
    }

    body.push(step)
  }

  (body, scratch)
}

// A row fills every lane in each turn, but for what's left over in the last.
fn each_patch_of_row(trips: Int, visit: fn(Patch)) {
  (full, rest) = (trips / lane_count, trips % lane_count)
  if full > 0 {
    visit(Patch { lanes: first(lane_count), turns: first(full) })
  }

  if rest > 0 {
    visit(Patch { lanes: first(rest), turns: Span { low: full, high: full } })
  }
}

fn first(count: Int) -> Span { Span { low: 0, high: count - 1 } }
