// Takes a program along its route, a patch of lanes at a time.

import ./bands { Bands, each_task }
import ./body { Body }
import ./lanes { Patch, lane_count }
import ./linear { Span }
import ./program { Program }
import ./route { Route }
import ./schedule { each_piece, whole_box }

internal fn sweep(program: Program, route: Route, edit grids: [List<F64>]) {
  var body = Body(program, route), whole = whole_box(program.trips())
  _ = each_piece(route.outer, edit whole, box => {
    if route.bands is some(bands) {
      run_bands(body, route, bands, box, edit grids)
    } else {
      var a = List<F64>(), b = List<F64>(), c = List<F64>(), d = List<F64>()
      run_box(edit body, route, box, edit grids, [], edit a, edit b, edit c, edit d)
    }
  })
}

// Bands that are too close to have separate windows run in different rounds.
fn run_bands(body: Body, route: Route, bands: Bands, box: [Span], edit grids: [List<F64>]) {
  for round in 0..bands.gap {
    windows = bands.windows(route.clashes, box, round)
    count = (bands.count(box) - round).ceil_div(bands.gap)
    each_task(count, windows, edit grids, (k, shared, edit a, edit b, edit c, edit d) => {
      var own = List<List<F64>>(), own_body = body.for_task(windows, k)
      part = bands.part(box, round + k * bands.gap)
      run_box(edit own_body, route, part, edit own, shared, edit a, edit b, edit c, edit d)
    })
  }
}

fn run_box(
  edit body: Body,
  route: Route,
  box: [Span],
  edit own: [List<F64>],
  shared: [List<F64>],
  edit a: [F64],
  edit b: [F64],
  edit c: [F64],
  edit d: [F64],
) {
  var piece = copy box, counts = List.filled(box.size, 0)
  _ = each_piece(route.inner, edit piece, block => {
    for i, span in block { counts[i] = span.low }
    rows = block[route.lanes]
    if route.wavefront is some(wavefront) {
      for top in rows.low..=rows.high by lane_count {
        counts[route.lanes] = top
        body.move_to(counts)
        lanes = min(lane_count, rows.high - top + 1)
        wavefront.each_patch(lanes, block[wavefront.columns].width(), patch => {
          body.run(patch, edit own, shared, edit a, edit b, edit c, edit d)
        })
      }
    } else {
      body.move_to(counts)
      each_patch_of_row(rows.width(), patch => {
        body.run(patch, edit own, shared, edit a, edit b, edit c, edit d)
      })
    }
  })
}

// A row fills every lane in each turn, but for what's left over in the last.
fn each_patch_of_row(trips: Int, visit: fn(Patch)) {
  (full, rest) = (trips / lane_count, trips % lane_count)
  if full > 0 {
    visit(Patch { lanes: first(lane_count), turns: first(full) })
  }

  if rest > 0 {
    visit(Patch { lanes: first(rest), turns: Span { low: full, high: full } })
  }
}

fn first(count: Int) -> Span { Span { low: 0, high: count - 1 } }
