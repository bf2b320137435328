// A loop's body, ready for one core to run on its lanes.

import ./bands { Window }
import ./batch { Batch, Log }
import ./instruction { Address }
import ./lanes { Home, Patch, Step, cells_per_line, lane_count, run_patch }
import ./linear { Span }
import ./program { Program }
import ./route { Route }
import ./schedule { copy_corner, corner_of }
import ./stage { Block, block_size, max_halo, pitch, stage_turns }
import ./transpose { Rows, side }

// A turn takes about as long as a read from memory does, but the processor queues its prefetches.
const turns_ahead = 4

// The scratch has a copy for each lane of each constant and register, and the stage's blocks.
// `addresses` has those of the steps that use a cell, counted from the start of the step's home.
internal type Body {
  internal readonly counts: List<Int>,
  steps: List<Step> = [],
  addresses: List<Address?> = [],
  scratch: List<F64> = [],
  blocks: List<Block> = [],
  staged_steps: List<Step> = [],
}

// Returns the body for a core that owns all the grids.
internal fn Body.new(program: Program, route: Route) -> Body {
  var body = Body { counts: List.filled(program.counters.size, 0) }
  var registers = Map<Size, Size>(), streams = Set<(Size, List<Int>, Int)>()
  for instruction in program.body {
    operation = instruction.operation
    var step = Step { operation, home: :scratch, at: body.scratch.size, across: 1, along: 0 }
    match instruction.operand {
      :cell(address) => {
        step.home = :own(address.grid)
        (step.across, step.along) = route.strides(address.cell)

        // Neighbors in a row come in the same lines, so only the first of them is fetched ahead.
        stream = (address.grid, address.cell.steps, address.cell.start / lane_count)
        if 0 < step.across <= cells_per_line and streams.add(stream) {
          step.ahead = turns_ahead * step.along
        }
      }
      :constant(number) => body.scratch.grow_by(lane_count, number)
      :register(number) => {
        step.at = registers.get_or_insert(number, body.scratch.size)
        if step.at == body.scratch.size { body.scratch.grow_by(lane_count, 0.0) }
      }
    }

    body.steps.push(step)
    body.addresses.push(if instruction.operand is :cell(address) { address } else { none })
  }

  if route.wavefront is not none {
    body.blocks = stage_blocks(body.addresses, body.steps, edit body.scratch)
  }

  body
}

// Stages each step whose rows allow it, and adds room for the blocks to the scratch.
fn stage_blocks(addresses: [Address?], steps: [Step], edit scratch: List<F64>) -> List<Block> {
  var blocks = List<Block>()
  for leader, step in steps {
    if step.along != 1 { continue }

    blocks.push(Block.led_by(leader, addresses, step.across, scratch.size) else continue)
    scratch.grow_by(block_size, 0.0)
  }

  blocks
}

// Returns the body for one of several tasks that run side by side.
internal fn Body.for_task(self, windows: [Window], task: Int) -> Body {
  homes: [Home; 4] = [:window_0, :window_1, :window_2, :window_3]
  var body = copy self
  for step, edit slot in body.addresses {
    edit address = slot else continue
    if windows.find_where(window => window.grid == address.grid) is some(i) {
      body.steps[step].home = homes[i]
      address.cell.start -= windows[i].start + task * windows[i].size
    } else {
      body.steps[step].home = :shared(address.grid)
    }
  }

  body
}

// Puts the first lane of the first turn at the box's first iteration.
internal fn Body.move_to(edit self, box: [Span]) {
  claim @counts == corner_of(box)

  copy_corner(box, edit @counts)
  for step, slot in @addresses {
    if slot is some(address) { @steps[step].at = address.cell.at(@counts) }
  }
}

// Runs a patch, on the stage as far as it can. A core has either its own grids, or shared ones and
// the four windows.
internal fn Body.run(
  edit self,
  patch: Patch,
  edit own: [List<F64>],
  shared: [List<F64>],
  edit a: [F64],
  edit b: [F64],
  edit c: [F64],
  edit d: [F64],
) -> ProofOnly<Log> {
  claim @counts == old @counts and result.batches == [Batch { counts: @counts, patch }]

  // A block's corners may be cells that no step uses. If the first lane is running, and is further
  // ahead of the last than a halo is wide, they at least lie between cells that are used.
  can_stage = not @blocks.is_empty() and patch.lanes.low == 0 and patch.lanes.high >= max_halo
  var turns = patch.turns
  while can_stage and turns.width() >= side {
    last = min(turns.low + stage_turns - 1, turns.high)
    part = Patch { ..patch, turns: Span { low: turns.low, high: last } }
    load_blocks(@blocks, @steps, part, edit @scratch, own, shared, a, b, c, d)
    restage(@blocks, @steps, turns.low, edit @staged_steps)
    staged = Patch { ..patch, turns: Span { low: 0, high: last - turns.low } }
    run_patch(
      @staged_steps,
      staged,
      edit @scratch,
      edit own,
      shared,
      edit a,
      edit b,
      edit c,
      edit d,
    )
    save_blocks(@blocks, @steps, part, @scratch, edit own, edit a, edit b, edit c, edit d)
    turns.low = last + 1
  }

  if turns.width() > 0 {
    rest = Patch { ..patch, turns }
    run_patch(@steps, rest, edit @scratch, edit own, shared, edit a, edit b, edit c, edit d)
  }

  proof_only(Log { batches: [Batch { counts: @counts, patch }] })
}

// Where a step's cells are in its grid, from the first lane of a turn.
fn rows_of(step: Step, turn: Int) -> Rows { Rows { at: step.at + turn, pitch: step.across } }

fn load_blocks(
  blocks: [Block],
  steps: [Step],
  patch: Patch,
  edit scratch: [F64],
  own: [List<F64>],
  shared: [List<F64>],
  a: [F64],
  b: [F64],
  c: [F64],
  d: [F64],
) {
  for block in blocks {
    step = steps[block.leader]
    cells: [F64] = match step.home {
      :own(grid) => own[grid][..]
      :shared(grid) => shared[grid][..]
      :window_0 => a[..]
      :window_1 => b[..]
      :window_2 => c[..]
      :window_3 => d[..]
      :scratch | :stage => panic("only grids are staged")
    }

    block.load(
      rows_of(step, patch.turns.low),
      patch.lanes.width(),
      patch.turns.width(),
      cells,
      edit scratch,
    )
  }
}

fn save_blocks(
  blocks: [Block],
  steps: [Step],
  patch: Patch,
  scratch: [F64],
  edit own: [List<F64>],
  edit a: [F64],
  edit b: [F64],
  edit c: [F64],
  edit d: [F64],
) {
  for block in blocks {
    for member in block.members {
      step = steps[member.step]
      if step.operation is not some(:store) { continue }

      edit cells = match step.home {
        :own(grid) => own[grid][..]
        :window_0 => a[..]
        :window_1 => b[..]
        :window_2 => c[..]
        :window_3 => d[..]
        :scratch | :stage | :shared(_) => panic("only grids that are written are saved")
      }

      block.save(
        member,
        rows_of(step, patch.turns.low),
        patch.lanes.width(),
        patch.turns.width(),
        scratch,
        edit cells,
      )
    }
  }
}

// Sets up the steps for blocks that begin at the given turn, which becomes their turn 0.
fn restage(blocks: [Block], steps: [Step], turn: Int, edit staged: List<Step>) {
  staged.clear()
  for step in steps {
    staged.push(Step { ..step, at: step.at + turn * step.along })
  }

  for block in blocks {
    for member in block.members {
      staged[member.step] = Step {
        ..steps[member.step],
        home: :stage,
        at: block.place_of(member),
        across: 1,
        along: pitch,
      }
    }
  }

  // There are too many rows for the processor to follow, so each turn prefetches one of them.
  first_row = turn / stage_turns * stage_turns % lane_count
  for block in blocks {
    step = steps[block.leader]
    staged.push(Step {
      operation: none,
      home: step.home,
      at: step.at + turn + block.turns.low + (first_row + block.more_lanes / 2) * step.across,
      across: 1,
      along: step.across,
      ahead: stage_turns + side,
    })
  }
}
