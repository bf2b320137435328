// Runs a loop's body for many iterations at once, one in each lane of a vector. An instruction is
// then decoded once for all of them, and the accumulators stay in the processor's registers.

import ./instruction { Operation }
import ./linear { Span }

// With fewer, decoding takes longer than memory does. With more, they don't fit in the registers.
internal const lane_count = 64

internal const cells_per_line = 8

type Vector = [F64; lane_count]

// The scratch holds constants and registers, and the stage is its copies of some cells. A core that
// runs alone owns all the grids. One of several has a window into each that's written, and shares
// the rest.
internal type Home =
  | scratch
  | stage
  | own(Size)
  | shared(Size)
  | window_0
  | window_1
  | window_2
  | window_3

// An instruction whose operand, for a lane in a turn, is at `at + lane * across + turn * along`.
// Unless `ahead` is 0, it prefetches the cells that far on. With no operation, that's all it does.
internal data Step {
  operation: Operation?,
  home: Home,
  at: Int,
  across: Int,
  along: Int,
  ahead: Int = 0,
}

// The iterations in these lanes of these turns.
internal data Patch { lanes: Span, turns: Span }

// One lane in one turn, for claims about all of them.
internal spec data Seat { lane: Int, turn: Int }

internal simd fn run_patch(
  body: [Step],
  patch: Patch,
  edit scratch: [F64],
  edit own: [List<F64>],
  shared: [List<F64>],
  edit window_0: [F64],
  edit window_1: [F64],
  edit window_2: [F64],
  edit window_3: [F64],
) {
  var spare: Vector = [0.0; lane_count]
  lanes = patch.lanes.width()
  for turn in patch.turns.low..=patch.turns.high {
    var accumulator: Vector = [0.0; lane_count]
    for step in body {
      at = step.at + turn * step.along
      first = at + patch.lanes.low * step.across
      match step.home {
        // Idle lanes do no harm here, so the scratch is always used whole.
        :scratch => run_step(step, at, lane_count, edit accumulator, edit spare, edit scratch)
        :stage => run_step(step, first, lanes, edit accumulator, edit spare, edit scratch)
        :own(grid) => run_step(step, first, lanes, edit accumulator, edit spare, edit own[grid])
        :shared(grid) => run_read(step, first, lanes, edit accumulator, edit spare, shared[grid])
        :window_0 => run_step(step, first, lanes, edit accumulator, edit spare, edit window_0)
        :window_1 => run_step(step, first, lanes, edit accumulator, edit spare, edit window_1)
        :window_2 => run_step(step, first, lanes, edit accumulator, edit spare, edit window_2)
        :window_3 => run_step(step, first, lanes, edit accumulator, edit spare, edit window_3)
      }
    }
  }
}

inline fn run_step(
  step: Step,
  at: Int,
  lanes: Int,
  edit accumulator: Vector,
  edit spare: Vector,
  edit cells: [F64],
) {
  if step.operation is not some(:store) {
    run_read(step, at, lanes, edit accumulator, edit spare, cells)
    return
  }

  fetch_ahead(step, at, cells)
  if step.across == 1 and lanes == lane_count {
    store(accumulator, edit cells[at..at + lane_count])
  } else {
    store(accumulator, edit spare)
    for lane in 0..lanes { cells[at + lane * step.across] = spare[lane] }
  }
}

inline fn run_read(
  step: Step,
  at: Int,
  lanes: Int,
  edit accumulator: Vector,
  edit spare: Vector,
  cells: [F64],
) {
  fetch_ahead(step, at, cells)
  operation = step.operation else return
  if step.across == 1 and lanes == lane_count {
    combine(operation, edit accumulator, cells[at..at + lane_count])
  } else {
    for lane in 0..lanes { spare[lane] = cells[at + lane * step.across] }
    combine(operation, edit accumulator, spare)
  }
}

inline fn fetch_ahead(step: Step, at: Int, cells: [F64]) {
  if step.ahead == 0 { return }

  from = at + step.ahead
  if step.across == 1 {
    for i in 0..lane_count by cells_per_line { cells.prefetch(from + i) }
  } else {
    for i in 0..lane_count * step.across by cells_per_line { cells.prefetch(from + i) }
  }
}

inline fn store(accumulator: Vector, edit operand: [F64]) {
  require operand.size == lane_count

  for lane in 0..lane_count { operand[lane] = accumulator[lane] }
}

inline fn combine(operation: Operation, edit accumulator: Vector, operand: [F64]) {
  require operand.size == lane_count

  match operation {
    :load => each_lane(edit accumulator, operand, (_, b) => b)
    :store => panic("a store doesn't change the accumulator")
    :add => each_lane(edit accumulator, operand, (a, b) => a + b)
    :subtract => each_lane(edit accumulator, operand, (a, b) => a - b)
    :multiply => each_lane(edit accumulator, operand, (a, b) => a * b)
    :divide => each_lane(edit accumulator, operand, (a, b) => a / b)
    :min => each_lane(edit accumulator, operand, (a, b) => min(a, b))
    :max => each_lane(edit accumulator, operand, (a, b) => max(a, b))
    :load_negated => each_lane(edit accumulator, operand, (_, b) => -b)
    :load_abs => each_lane(edit accumulator, operand, (_, b) => b.abs())
    :load_sqrt => each_lane(edit accumulator, operand, (_, b) => b.sqrt())
  }
}

inline fn each_lane(edit accumulator: Vector, operand: [F64], f: fn(F64, F64) -> F64) {
  require operand.size == lane_count

  for lane in 0..lane_count { accumulator[lane] = f(accumulator[lane], operand[lane]) }
}
