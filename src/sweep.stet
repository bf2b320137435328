// Takes a program along its route, a patch of lanes at a time.

import ./lanes { Patch, Step, lane_count, run_patch }
import ./linear { Span }
import ./program { Program }
import ./route { Route }
import ./schedule { each_piece, whole_box }

internal fn sweep(program: Program, route: Route, edit grids: [List<F64>]) {
  var (body, scratch) = link(program, route)
  var box = whole_box(program.trips()), counts = List.filled(box.size, 0)
  _ = each_piece(route.levels, edit box, row => {
    for i, span in row { counts[i] = span.low }
    for i, instruction in program.body {
      if instruction.operand is :cell(address) { body[i].at = address.cell.at(counts) }
    }

    each_patch_of_row(row[route.lanes].width(), patch => {
      run_patch(body, patch, edit scratch, edit grids)
    })
  })
}

// Returns the body's steps, and scratch with a copy for each lane of each constant and register.
fn link(program: Program, route: Route) -> (List<Step>, List<F64>) {
  var body = List<Step>(), scratch = List<F64>(), registers = Map<Size, Size>()
  for instruction in program.body {
    operation = instruction.operation
    var step = Step { operation, home: :scratch, at: scratch.size, across: 1, along: 0 }
    match instruction.operand {
      :cell(address) => {
        step.home = :grid(address.grid)
        step.across = address.cell.steps[route.lanes]
        step.along = step.across * lane_count
      }
      :constant(number) => scratch.grow_by(lane_count, number)
      :register(number) => {
        step.at = registers.get_or_insert(number, scratch.size)
        if step.at == scratch.size { scratch.grow_by(lane_count, 0.0) }
      }
    }

    body.push(step)
  }

  (body, scratch)
}

// A row fills every lane in each turn, but for what's left over in the last.
fn each_patch_of_row(trips: Int, visit: fn(Patch)) {
  (full, rest) = (trips / lane_count, trips % lane_count)
  if full > 0 {
    visit(Patch { lanes: first(lane_count), turns: first(full) })
  }

  if rest > 0 {
    visit(Patch { lanes: first(rest), turns: Span { low: full, high: full } })
  }
}

fn first(count: Int) -> Span { Span { low: 0, high: count - 1 } }
