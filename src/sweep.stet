// Takes a program along its route, a patch of lanes at a time.

import ./bands { Bands, Round, each_task }
import ./body { Body }
import ./lanes { Patch, lane_count }
import ./linear { Span }
import ./program { Program }
import ./route { Route }
import ./schedule { untiled, whole_box }
import ./walk { Walk }

internal fn sweep(program: Program, route: Route, edit grids: [List<F64>]) {
  var body = Body(program, route)
  bands = route.bands else {
    var a = List<F64>(), b = List<F64>(), c = List<F64>(), d = List<F64>()
    box = whole_box(program.trips())
    run_box(edit body, route, box, none, edit grids, [], edit a, edit b, edit c, edit d)
    return
  }

  outer = untiled(route.outer)
  var walk = Walk(outer, whole_box(program.trips()))
  while walk.next() {
    box = walk.piece
    if route.wavefront is some(wavefront) and route.stretch is some(stretch) {
      columns = box[wavefront.columns].width()
      wavefront.each_round(bands.count(box), bands.gap, columns, stretch, round => {
        run_round(body, route, bands, box, round, edit grids)
      })
    } else {
      bands.each_round(box, round => run_round(body, route, bands, box, round, edit grids))
    }
  }
}

fn run_round(
  body: Body,
  route: Route,
  bands: Bands,
  box: [Span],
  round: Round,
  edit grids: [List<F64>],
) {
  windows = bands.windows(route.clashes, box, round.first)
  each_task(round.count, windows, edit grids, (k, shared, edit a, edit b, edit c, edit d) => {
    var own = List<List<F64>>(), own_body = body.for_task(windows, k)
    (part, turns) = (bands.part(box, round.first + k * bands.gap), round.turns_of(k))
    run_box(edit own_body, route, part, turns, edit own, shared, edit a, edit b, edit c, edit d)
  })
}

fn run_box(
  edit body: Body,
  route: Route,
  box: [Span],
  turns: Span?,
  edit own: [List<F64>],
  shared: [List<F64>],
  edit a: [F64],
  edit b: [F64],
  edit c: [F64],
  edit d: [F64],
) {
  var walk = Walk(route.inner, box), counts = List.filled(box.size, 0)
  while walk.next() {
    block = walk.piece
    for i, span in block { counts[i] = span.low }
    rows = block[route.lanes]
    if route.wavefront is some(wavefront) {
      for top in rows.low..=rows.high by lane_count {
        counts[route.lanes] = top
        body.move_to(counts)
        lanes = min(lane_count, rows.high - top + 1)
        wavefront.each_patch(lanes, block[wavefront.columns].width(), turns, patch => {
          body.run(patch, edit own, shared, edit a, edit b, edit c, edit d)
        })
      }
    } else {
      body.move_to(counts)
      each_patch_of_row(rows.width(), patch => {
        body.run(patch, edit own, shared, edit a, edit b, edit c, edit d)
      })
    }
  }
}

// A row fills every lane in each turn, but for what's left over in the last.
fn each_patch_of_row(trips: Int, visit: fn(Patch)) {
  (full, rest) = (trips / lane_count, trips % lane_count)
  if full > 0 {
    visit(Patch { lanes: first(lane_count), turns: first(full) })
  }

  if rest > 0 {
    visit(Patch { lanes: first(rest), turns: Span { low: full, high: full } })
  }
}

fn first(count: Int) -> Span { Span { low: 0, high: count - 1 } }
