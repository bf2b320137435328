// Runs a loop's body for many iterations at once, one in each lane of a vector. An instruction is
// then decoded once for all of them, and the accumulators stay in the processor's registers.

import ./action { Action }
import ./instruction { with_standard_nan }
import ./linear { Span }
import ./peak { Extreme }
import ./search { Ordinals, Search, are_in_scratch, can_search }

// With fewer, decoding takes longer than memory does. With more, they don't fit in the registers.
internal const lane_count = 64

internal const cells_per_line = 8

type Vector = [F64; lane_count]

// The scratch holds constants, registers and peaks, and the stage is its copies of some cells. A
// core that runs alone owns all the grids. One of several has a window into each that's written,
// and shares the rest.
internal type Home =
  | scratch
  | stage
  | own(Size)
  | shared(Size)
  | window_0
  | window_1
  | window_2
  | window_3

// An instruction whose operand, for a lane in a turn, is at `at + lane * across + turn * along`.
// Unless `ahead` is 0, it prefetches the cells that far on.
internal data Step { action: Action, home: Home, at: Int, across: Int, along: Int, ahead: Int = 0 }

internal inline fn Step.is_store(self) -> Bool {
  @action is :store_copy | :store_result | :gather(_)
}

// The iterations in these lanes of these turns.
internal data Patch { lanes: Span, turns: Span }

// One lane in one turn, for claims about all of them.
internal spec data Seat { lane: Int, turn: Int }

internal spec fn Patch.has(self, seat: Seat) -> Bool {
  @lanes.has(seat.lane) and @turns.has(seat.turn)
}

internal spec fn Patch.is_valid(self) -> Bool {
  0 <= @lanes.low <= @lanes.high < lane_count and 0 <= @turns.low <= @turns.high
}

internal spec fn Step.cell(self, seat: Seat) -> Int {
  @at + seat.lane * @across + seat.turn * @along
}

// How many cells each of a core's grids and windows has.
internal spec data Room {
  own: List<Int>,
  shared: List<Int>,
  window_0: Int,
  window_1: Int,
  window_2: Int,
  window_3: Int,
}

internal spec fn sizes_of(grids: [List<F64>]) -> [Int] { grids.map(cells => Int(cells.size)) }

internal spec fn Room.of(
  own: [List<F64>],
  shared: [List<F64>],
  window_0: [F64],
  window_1: [F64],
  window_2: [F64],
  window_3: [F64],
) -> Room {
  Room {
    own: sizes_of(own),
    shared: sizes_of(shared),
    window_0: window_0.size,
    window_1: window_1.size,
    window_2: window_2.size,
    window_3: window_3.size,
  }
}

// Returns how many cells a grid or a window has, or -1 if the core has no such thing.
internal spec fn Room.size(self, home: Home) -> Int {
  match home {
    :scratch | :stage => -1
    :own(grid) => @own.get(grid) else -1
    :shared(grid) => @shared.get(grid) else -1
    :window_0 => @window_0
    :window_1 => @window_1
    :window_2 => @window_2
    :window_3 => @window_3
  }
}

// Its numbers are too small to overflow, as they are for any grid that fits in memory.
internal spec fn Step.is_modest(self) -> Bool {
  @at.abs() <= 1 << 60
    and @across.abs() <= 1 << 53
    and @along.abs() <= 1 << 55
    and @ahead.abs() <= 1 << 57
}

// Throughout the patch, the step stays inside its home, and doesn't write to one that's shared.
internal spec fn Step.fits(self, patch: Patch, scratch: Int, room: Room) -> Bool {
  size = if @home is :stage { scratch } else { room.size(@home) }
  @is_modest()
    and if @home is :scratch {
      @across == 1 and @along == 0 and 0 <= @at <= scratch - lane_count
    } else if @action is :nothing {
      size >= 0 and patch.turns.high < lane_count
    } else {
      (not @is_store() or @home is not :shared(_)) and every seat: Seat {
        if patch.has(seat) { 0 <= @cell(seat) < size }
      }
    }
}

// So many lanes of the step, from `at`, are among the cells.
spec fn Step.has_cells(self, at: Int, lanes: Int, cells: Int) -> Bool {
  @is_modest()
    and at.abs() <= 1 << 62
    and 1 <= lanes <= lane_count
    and (@action is :nothing or (0 <= at < cells and 0 <= at + (lanes - 1) * @across < cells))
}

// It only needs the ordinals if there are any searches.
internal simd fn run_patch(
  body: [Step],
  patch: Patch,
  ordinals: Ordinals?,
  edit searches: [Search<lane_count>],
  edit scratch: [F64],
  edit own: [List<F64>],
  shared: [List<F64>],
  edit window_0: [F64],
  edit window_1: [F64],
  edit window_2: [F64],
  edit window_3: [F64],
) {
  spec room = Room.of(old own, shared, old window_0, old window_1, old window_2, old window_3)

  proved require patch.is_valid() and every step in body { step.fits(patch, scratch.size, room) }
  proved require can_search(patch, ordinals) and are_in_scratch(searches, scratch.size)
  claim never panics
  claim are_in_scratch(searches, scratch.size)
  claim sizes_of(own) == sizes_of(old own)

  var spare: Vector = [0.0; lane_count]
  lanes = patch.lanes.width()
  for turn in patch.turns.low..=patch.turns.high {
    invariant sizes_of(own) == sizes_of(old own) and are_in_scratch(searches, scratch.size)

    var accumulator: Vector = [0.0; lane_count]
    for step in body {
      invariant sizes_of(own) == sizes_of(old own)

      proof step_has_cells(step, patch, turn, scratch.size, room)
      at = step.at + turn * step.along
      first = at + patch.lanes.low * step.across
      match step.home {
        :scratch if step.action is :gather(extreme) =>
          gather(extreme, lanes, accumulator, edit spare, edit scratch[at..at + lane_count])
        // Idle lanes do no harm to the rest of the scratch, so it's always used whole.
        :scratch => run_step(step, at, lane_count, edit accumulator, edit spare, edit scratch)
        :stage => run_step(step, first, lanes, edit accumulator, edit spare, edit scratch)
        :own(grid) => run_step(step, first, lanes, edit accumulator, edit spare, edit own[grid])
        :shared(grid) => run_read(step, first, lanes, edit accumulator, edit spare, shared[grid])
        :window_0 => run_step(step, first, lanes, edit accumulator, edit spare, edit window_0)
        :window_1 => run_step(step, first, lanes, edit accumulator, edit spare, edit window_1)
        :window_2 => run_step(step, first, lanes, edit accumulator, edit spare, edit window_2)
        :window_3 => run_step(step, first, lanes, edit accumulator, edit spare, edit window_3)
      }
    }

    if ordinals is some(known) {
      for edit search in searches { search.look(scratch, lanes, known, turn - patch.turns.low) }
    }
  }
}

inline fn run_step(
  step: Step,
  at: Int,
  lanes: Int,
  edit accumulator: Vector,
  edit spare: Vector,
  edit cells: [F64],
) {
  proved require step.has_cells(at, lanes, cells.size)
  claim never panics

  if not step.is_store() {
    run_read(step, at, lanes, edit accumulator, edit spare, cells)
    return
  }

  fetch_ahead(step, at, cells)
  if step.action is :store_result {
    for lane in 0..lane_count { accumulator[lane] = with_standard_nan(accumulator[lane]) }
  }

  if is_whole_vector(step, lanes) {
    store(accumulator, edit cells[at..at + lane_count])
  } else {
    store(accumulator, edit spare)
    for lane in 0..lanes { cells[at + lane * step.across] = spare[lane] }
  }
}

inline fn run_read(
  step: Step,
  at: Int,
  lanes: Int,
  edit accumulator: Vector,
  edit spare: Vector,
  cells: [F64],
) {
  proved require step.has_cells(at, lanes, cells.size) and not step.is_store()
  claim never panics

  fetch_ahead(step, at, cells)
  if step.action is :nothing { return }

  if is_whole_vector(step, lanes) {
    combine(step.action, edit accumulator, cells[at..at + lane_count])
  } else {
    for lane in 0..lanes { spare[lane] = cells[at + lane * step.across] }
    combine(step.action, edit accumulator, spare)
  }
}

// `&` takes one branch where `and` takes two. It also moves the loop that gathers cells, which is
// sensitive to that: with `and`, bench/velocity.stet took 30% longer for three components.
inline fn is_whole_vector(step: Step, lanes: Int) -> Bool {
  (lanes == lane_count) & (step.across == 1)
}

// The accumulator's idle lanes hold values that no iteration gave, so they have to be left out.
inline fn gather(
  extreme: Extreme,
  lanes: Int,
  accumulator: Vector,
  edit spare: Vector,
  edit kept: [F64],
) {
  proved require 1 <= lanes <= lane_count and kept.size == lane_count
  claim never panics
  claim every lane in 0..lane_count {
    was = (old kept)[lane]
    identical(kept[lane], if lane < lanes { extreme.pick(was, accumulator[lane]) } else { was })
  }

  store(accumulator, edit spare)
  for lane in 0..lanes { kept[lane] = extreme.pick(kept[lane], spare[lane]) }
}

inline fn fetch_ahead(step: Step, at: Int, cells: [F64]) {
  if step.ahead == 0 { return }

  from = at + step.ahead
  if step.across == 1 {
    for i in 0..lane_count by cells_per_line { cells.prefetch(from + i) }
  } else {
    for i in 0..lane_count * step.across by cells_per_line { cells.prefetch(from + i) }
  }
}

inline fn store(accumulator: Vector, edit operand: [F64]) {
  require operand.size == lane_count

  for lane in 0..lane_count { operand[lane] = accumulator[lane] }
}

inline fn combine(action: Action, edit accumulator: Vector, operand: [F64]) {
  require operand.size == lane_count

  match action {
    :load => each_lane(edit accumulator, operand, (_, b) => b)
    :store_copy | :store_result | :gather(_) | :nothing => panic("only a read is combined")
    :add => each_lane(edit accumulator, operand, (a, b) => a + b)
    :subtract => each_lane(edit accumulator, operand, (a, b) => a - b)
    :multiply => each_lane(edit accumulator, operand, (a, b) => a * b)
    :divide => each_lane(edit accumulator, operand, (a, b) => a / b)
    :min => each_lane(edit accumulator, operand, (a, b) => min(a, b))
    :max => each_lane(edit accumulator, operand, (a, b) => max(a, b))
    :load_negated => each_lane(edit accumulator, operand, (_, b) => -b)
    :load_abs => each_lane(edit accumulator, operand, (_, b) => b.abs())
    :load_sqrt => each_lane(edit accumulator, operand, (_, b) => b.sqrt())
  }
}

inline fn each_lane(edit accumulator: Vector, operand: [F64], f: fn(F64, F64) -> F64) {
  require operand.size == lane_count

  for lane in 0..lane_count { accumulator[lane] = f(accumulator[lane], operand[lane]) }
}

proof fn step_has_cells(step: Step, patch: Patch, turn: Int, scratch: Int, room: Room) {
  spec size = if step.home is :stage { scratch } else { room.size(step.home) }
  spec first = step.at + turn * step.along + patch.lanes.low * step.across

  require patch.is_valid(), step.fits(patch, scratch, room), patch.turns.has(turn), size <= 1 << 56

  claim (turn * step.along).abs() <= 1 << 61 and (patch.lanes.low * step.across).abs() <= 1 << 59
  claim step.home is :scratch
    or (size >= 0 and step.has_cells(first, patch.lanes.high - patch.lanes.low + 1, size))

  prove patch.has(Seat { lane: patch.lanes.low, turn })
    and patch.has(Seat { lane: patch.lanes.high, turn })
}
