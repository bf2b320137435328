// A wavefront's lanes are in different rows, so each operand would be gathered a cell at a time.
// It's several times faster to copy a block of the grid to the scratch, transposed so that a turn's
// lanes lie side by side, run some turns there, and copy back what they wrote.

import ./lanes { Patch, Step, lane_count }
import ./linear { Span, nearest_quotient }
import ./program { Program }
import ./transpose { Rows, transpose }

// The most turns that are run on one copy. The block, the lines that it came from and the next ones
// all have to fit the first-level cache.
internal const stage_turns = 16

// The most lanes or turns that a block has beyond those that are run, for their neighbors.
internal const max_halo = 8

// How far apart a block's turns are in the scratch.
internal const pitch = lane_count + max_halo

const block_size = pitch * (stage_turns + max_halo)

// `places` says where each staged step's operand is in the scratch, for the first lane and turn.
internal data Stage {
  places: List<(Size, Size)> = [],
  loads: List<Move> = [],
  saves: List<Move> = [],
}

// A copy between `place` in the scratch and the cells that begin `shift` from a step's operand.
internal data Move {
  step: Size,
  shift: Int = 0,
  place: Size,
  more_lanes: Int = 0,
  more_turns: Int = 0,
}

internal fn Move.in_grid(self, step: Step, turn: Int) -> Rows {
  Rows { at: step.at + turn + @shift, pitch: step.across }
}

internal fn Move.load(self, step: Step, patch: Patch, cells: [F64], edit scratch: [F64]) {
  (source, target) = (@in_grid(step, patch.turns.low), Rows { at: @place, pitch })
  (rows, columns) = (patch.lanes.width() + @more_lanes, patch.turns.width() + @more_turns)
  transpose(cells, source, edit scratch, target, rows, columns)
}

internal fn Move.save(self, step: Step, patch: Patch, scratch: [F64], edit cells: [F64]) {
  (source, target) = (Rows { at: @place, pitch }, @in_grid(step, patch.turns.low))
  transpose(scratch, source, edit cells, target, patch.turns.width(), patch.lanes.width())
}

// A step, and how many lanes and turns its operand is from the first of its block's.
type Member { step: Size, lane: Int, turn: Int }

// Stages each grid whose rows allow it, and adds room for the blocks to the scratch.
internal fn Stage.new(program: Program, body: [Step], edit scratch: List<F64>) -> Stage {
  var by_grid = Map<Size, List<(Int, Size)>>(), layouts = Set<(Size, List<Int>)>()
  for i, instruction in program.body {
    :cell(address) = instruction.operand else continue
    by_grid.get_or_insert(address.grid, []).push((address.cell.start, i))
    layouts.add((address.grid, address.cell.steps))
  }

  var stage = Stage {}
  for grid, starts in by_grid {
    // A cell mustn't be in the scratch twice, or there for one step and in the grid for another.
    first = body[starts[0].1]
    if layouts.count(((other, _)) => other == grid) > 1 { continue }
    if first.along != 1 or first.across < stage_turns + max_halo { continue }

    blocks = blocks_of(starts.sorted(), first.across) else continue
    for members in blocks {
      stage.add_block(members, body, scratch.size)
      scratch.grow_by(block_size, 0.0)
    }
  }

  stage
}

// Groups steps by their sorted addresses. Returns none if two are too far apart to share a block,
// and yet near enough to share a cell.
fn blocks_of(starts: [(Int, Size)], across: Int) -> List<List<Member>>? {
  var blocks = List<List<Member>>(), first = 0
  for i, (start, step) in starts {
    if i == 0 or start - starts[i - 1].0 >= lane_count * across {
      blocks.push([])
      first = start
    }

    lane = nearest_quotient(start - first, across)
    blocks[blocks.size - 1].push(Member { step, lane, turn: start - first - lane * across })
  }

  fits = blocks.all(members => {
    (lanes, turns) = extent_of(members)
    max(lanes.width(), turns.width()) - 1 <= max_halo
  })

  if fits { blocks } else { none }
}

fn extent_of(members: [Member]) -> (Span, Span) {
  var lanes = Span { low: 0, high: 0 }, turns = Span { low: 0, high: 0 }
  for member in members {
    (lanes, turns) = (lanes.including(member.lane), turns.including(member.turn))
  }

  (lanes, turns)
}

fn Stage.add_block(edit self, members: [Member], body: [Step], start: Size) {
  (lanes, turns) = extent_of(members)
  @loads.push(Move {
    step: members[0].step,
    shift: turns.low,
    place: start,
    more_lanes: lanes.width() - 1,
    more_turns: turns.width() - 1,
  })

  for member in members {
    place = start + (member.turn - turns.low) * pitch + member.lane
    @places.push((member.step, place))
    if body[member.step].operation is some(:store) {
      @saves.push(Move { step: member.step, place })
    }
  }
}
