// A loop's body, ready for one core to run on its lanes.

import ./bands { Window }
import ./batch { Batch, Log }
import ./instruction { Address }
import ./lanes { Home, Patch, Step, cells_per_line, lane_count, run_patch }
import ./linear { Span }
import ./program { Program }
import ./route { Route }
import ./schedule { copy_corner, corner_of }
import ./stage { Stage, max_halo, pitch, stage_turns }
import ./transpose { side }

// A turn takes about as long as a read from memory does, but the processor queues its prefetches.
const turns_ahead = 4

// The scratch has a copy for each lane of each constant and register, and the stage's blocks.
// `addresses` has those of the steps that use a cell, counted from the start of the step's home.
internal type Body {
  internal readonly counts: List<Int>,
  steps: List<Step> = [],
  addresses: List<(Size, Address)> = [],
  scratch: List<F64> = [],
  stage: Stage = Stage {},
  staged_steps: List<Step> = [],
}

// Returns the body for a core that owns all the grids.
internal fn Body.new(program: Program, route: Route) -> Body {
  var body = Body { counts: List.filled(program.counters.size, 0) }
  var registers = Map<Size, Size>(), streams = Set<(Size, List<Int>, Int)>()
  for i, instruction in program.body {
    operation = instruction.operation
    var step = Step { operation, home: :scratch, at: body.scratch.size, across: 1, along: 0 }
    match instruction.operand {
      :cell(address) => {
        body.addresses.push((i, address))
        step.home = :own(address.grid)
        (step.across, step.along) = route.strides(address.cell)

        // Neighbors in a row come in the same lines, so only the first of them is fetched ahead.
        stream = (address.grid, address.cell.steps, address.cell.start / lane_count)
        if 0 < step.across <= cells_per_line and streams.add(stream) {
          step.ahead = turns_ahead * step.along
        }
      }
      :constant(number) => body.scratch.grow_by(lane_count, number)
      :register(number) => {
        step.at = registers.get_or_insert(number, body.scratch.size)
        if step.at == body.scratch.size { body.scratch.grow_by(lane_count, 0.0) }
      }
    }

    body.steps.push(step)
  }

  if route.wavefront is not none { body.stage = Stage(program, body.steps, edit body.scratch) }
  body
}

// Returns the body for one of several tasks that run side by side.
internal fn Body.for_task(self, windows: [Window], task: Int) -> Body {
  homes: [Home; 4] = [:window_0, :window_1, :window_2, :window_3]
  var body = copy self
  for edit (step, address) in body.addresses {
    if windows.find_where(window => window.grid == address.grid) is some(i) {
      body.steps[step].home = homes[i]
      address.cell.start -= windows[i].start + task * windows[i].size
    } else {
      body.steps[step].home = :shared(address.grid)
    }
  }

  body
}

// Puts the first lane of the first turn at the box's first iteration.
internal fn Body.move_to(edit self, box: [Span]) {
  claim @counts == corner_of(box)

  copy_corner(box, edit @counts)
  for (step, address) in @addresses { @steps[step].at = address.cell.at(@counts) }
}

// Runs a patch, on the stage as far as it can. A core has either its own grids, or shared ones and
// the four windows.
internal fn Body.run(
  edit self,
  patch: Patch,
  edit own: [List<F64>],
  shared: [List<F64>],
  edit a: [F64],
  edit b: [F64],
  edit c: [F64],
  edit d: [F64],
) -> ProofOnly<Log> {
  claim @counts == old @counts and result.batches == [Batch { counts: @counts, patch }]

  // A block's corners may be cells that no step uses. If the first lane is running, and is further
  // ahead of the last than a halo is wide, they at least lie between cells that are used.
  can_stage = not @stage.loads.is_empty() and patch.lanes.low == 0 and patch.lanes.high >= max_halo
  var turns = patch.turns
  while can_stage and turns.width() >= side {
    last = min(turns.low + stage_turns - 1, turns.high)
    part = Patch { ..patch, turns: Span { low: turns.low, high: last } }
    for move in @stage.loads {
      step = @steps[move.step]
      cells: [F64] = match step.home {
        :own(grid) => own[grid][..]
        :shared(grid) => shared[grid][..]
        :window_0 => a[..]
        :window_1 => b[..]
        :window_2 => c[..]
        :window_3 => d[..]
        :scratch | :stage => panic("only grids are staged")
      }

      move.load(step, part, cells, edit @scratch)
    }

    @restage(turns.low)
    run_patch(@staged_steps, part, edit @scratch, edit own, shared, edit a, edit b, edit c, edit d)
    for move in @stage.saves {
      step = @steps[move.step]
      edit cells = match step.home {
        :own(grid) => own[grid][..]
        :window_0 => a[..]
        :window_1 => b[..]
        :window_2 => c[..]
        :window_3 => d[..]
        :scratch | :stage | :shared(_) => panic("only grids that are written are saved")
      }

      move.save(step, part, @scratch, edit cells)
    }

    turns.low = last + 1
  }

  if turns.width() > 0 {
    rest = Patch { ..patch, turns }
    run_patch(@steps, rest, edit @scratch, edit own, shared, edit a, edit b, edit c, edit d)
  }

  proof_only(Log { batches: [Batch { counts: @counts, patch }] })
}

// Sets up the steps for blocks that begin at the given turn.
fn Body.restage(edit self, turn: Int) {
  @staged_steps.clear()
  @staged_steps.extend(@steps)
  for (i, place) in @stage.places {
    @staged_steps[i] = Step {
      ..@steps[i],
      home: :stage,
      at: place - turn * pitch,
      across: 1,
      along: pitch,
    }
  }

  // There are too many rows for the processor to follow, so each turn prefetches one of them.
  first_row = turn / stage_turns * stage_turns % lane_count
  for move in @stage.loads {
    step = @steps[move.step]
    at = move.in_grid(step, turn).at + (first_row + move.more_lanes / 2 - turn) * step.across
    @staged_steps.push(Step {
      operation: none,
      home: step.home,
      at,
      across: 1,
      along: step.across,
      ahead: stage_turns + side,
    })
  }
}
