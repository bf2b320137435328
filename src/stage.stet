// The *stage* is the part of the scratch that holds a body's panels. This copies a patch's cells to
// and from it, and points the steps at the copies.

import ./instruction { Address }
import ./lanes { Patch, Room, Seat, Step, lane_count, sizes_of }
import ./linear { Span, most_cells }
import ./panel { Panel, max_halo, panel_size, pitch, stage_turns }
import ./transpose { Rows, side }

internal spec fn is_panel_of(panel: Panel, addresses: [Address?], steps: [Step]) -> Bool {
  steps.get(panel.leader) is some(leader)
    and leader.along == 1
    and panel.describes(addresses, leader.across)
}

// Stages each step whose rows allow it, and adds room for the panels to the scratch.
internal fn stage_panels(
  addresses: [Address?],
  steps: [Step],
  edit scratch: List<F64>,
) -> List<Panel> {
  claim scratch.size == old scratch.size + result.size * panel_size

  // Each panel has a part of the scratch to itself.
  claim every i, panel in result {
    panel.start == old scratch.size + i * panel_size and is_panel_of(panel, addresses, steps)
  }

  var panels = List<Panel>()
  for leader, step in steps {
    if step.along != 1 { continue }

    panels.push(Panel.led_by(leader, addresses, step.across, scratch.size) else continue)
    scratch.grow_by(panel_size, 0.0)
  }

  panels
}

// The step is one of the body's own, and fits the patch.
internal spec fn is_ready(step: Step, patch: Patch, scratch: Int, room: Room) -> Bool {
  step.action is not :nothing
    and step.home is not :stage
    and room.size(step.home) <= most_cells
    and step.fits(patch, scratch, room)
}

// The panel's cells for the patch, halo and all, are inside the leader's home.
internal spec fn holds_patch(
  panel: Panel,
  steps: [Step],
  patch: Patch,
  scratch: Int,
  room: Room,
) -> Bool {
  panel.is_valid()
    and panel.start + panel_size <= scratch
    and steps.get(panel.leader) is some(leader)
    and leader.along == 1
    and leader.across >= stage_turns + max_halo
    and leader.at + patch.turns.low + panel.turns.low >= 0
    and leader.at
        + (patch.lanes.high + panel.more_lanes) * leader.across
        + patch.turns.high
        + panel.turns.high
      < room.size(leader.home)
    and every member in panel.members {
      steps.get(member.step) is some(step)
        and step.home == leader.home
        and step.along == 1
        and step.across == leader.across
    }
}

// The patch has the lanes and the turns to be run on one copy of each panel.
spec fn is_one_copy(patch: Patch) -> Bool {
  patch.is_valid()
    and patch.lanes.low == 0
    and patch.lanes.high >= max_halo
    and patch.turns.high <= 1 << 57
    and side <= patch.turns.high - patch.turns.low + 1 <= stage_turns
}

spec fn can_be_staged(
  panels: [Panel],
  steps: [Step],
  patch: Patch,
  scratch: Int,
  room: Room,
) -> Bool {
  is_one_copy(patch)
    and (every step in steps { is_ready(step, patch, scratch, room) })
    and every panel in panels { holds_patch(panel, steps, patch, scratch, room) }
}

internal fn from_turn_0(patch: Patch) -> Patch {
  Patch { ..patch, turns: Span { low: 0, high: patch.turns.high - patch.turns.low } }
}

// Where a step's cells are in its grid, from the first lane of a turn.
fn rows_of(step: Step, turn: Int) -> Rows { Rows { at: step.at + turn, pitch: step.across } }

internal fn load_panels(
  panels: [Panel],
  steps: [Step],
  patch: Patch,
  edit scratch: [F64],
  own: [List<F64>],
  shared: [List<F64>],
  window_0: [F64],
  window_1: [F64],
  window_2: [F64],
  window_3: [F64],
) {
  proved require can_be_staged(
    panels,
    steps,
    patch,
    scratch.size,
    Room.of(own, shared, window_0, window_1, window_2, window_3),
  )
  claim never panics

  for panel in panels {
    step = steps[panel.leader]
    cells: [F64] = match step.home {
      :own(grid) => own[grid][..]
      :shared(grid) => shared[grid][..]
      :window_0 => window_0[..]
      :window_1 => window_1[..]
      :window_2 => window_2[..]
      :window_3 => window_3[..]
      :scratch | :stage => panic("only grids are staged")
    }

    panel.load(
      rows_of(step, patch.turns.low),
      patch.lanes.width(),
      patch.turns.width(),
      cells,
      edit scratch,
    )
  }
}

// Each of the panels' stores fits the patch. None is to a shared grid, so the room needs none.
spec fn can_be_saved(
  panels: [Panel],
  steps: [Step],
  patch: Patch,
  scratch: Int,
  room: Room,
) -> Bool {
  is_one_copy(patch) and every panel in panels {
    panel.is_valid() and panel.start + panel_size <= scratch and every member in panel.members {
      steps.get(member.step) is some(step)
        and step.along == 1
        and step.across >= stage_turns + max_halo
        and (not step.is_store() or is_ready(step, patch, scratch, room))
    }
  }
}

internal fn save_panels(
  panels: [Panel],
  steps: [Step],
  patch: Patch,
  scratch: [F64],
  edit own: [List<F64>],
  edit window_0: [F64],
  edit window_1: [F64],
  edit window_2: [F64],
  edit window_3: [F64],
) {
  proved require can_be_saved(
    panels,
    steps,
    patch,
    scratch.size,
    Room.of(own, [], window_0, window_1, window_2, window_3),
  )
  claim never panics
  claim sizes_of(own) == sizes_of(old own)

  for panel in panels {
    for member in panel.members {
      step = steps[member.step]
      prove patch.has(Seat { lane: 0, turn: patch.turns.low })
        and patch.has(Seat { lane: patch.lanes.high, turn: patch.turns.high })
      if not step.is_store() { continue }

      edit cells = match step.home {
        :own(grid) => own[grid][..]
        :window_0 => window_0[..]
        :window_1 => window_1[..]
        :window_2 => window_2[..]
        :window_3 => window_3[..]
        :scratch | :stage | :shared(_) => panic("only grids that are written are saved")
      }

      panel.save(
        member,
        rows_of(step, patch.turns.low),
        patch.lanes.width(),
        patch.turns.width(),
        scratch,
        edit cells,
      )
    }
  }
}

// Sets up the steps for the panels that hold window_0 patch, whose first turn becomes their turn 0.
internal fn restage(
  panels: [Panel],
  steps: [Step],
  patch: Patch,
  edit staged: List<Step>,
  scratch: ProofOnly<Size>,
  room: ProofOnly<Room>,
) {
  proved require can_be_staged(panels, steps, patch, scratch, room)
  claim never panics
  claim every step in staged { step.fits(from_turn_0(patch), scratch, room) }

  // Each step keeps its action, and its operand or that operand's slot in a panel. The steps
  // that follow them only prefetch.
  claim staged.size >= steps.size and every i, step in staged {
    if i < steps.size {
      stands_for(step, i, steps, panels, patch.turns.low)
    } else {
      step.action is :nothing
    }
  }

  turn = patch.turns.low
  staged.clear()
  for i, step in steps {
    invariant staged.size == i
      and every done in staged { done.fits(from_turn_0(patch), scratch, room) }

    proof step_can_start_over(step, patch, scratch, room)
    staged.push(Step { ..step, at: step.at + turn * step.along })
  }

  for panel in panels {
    for member in panel.members {
      staged[member.step] = Step {
        ..steps[member.step],
        home: :stage,
        at: panel.slot_of(member),
        across: 1,
        along: pitch,
      }
    }
  }

  // There are too many rows for the processor to follow, so each turn prefetches one of them.
  first_row = turn / stage_turns * stage_turns % lane_count
  for panel in panels {
    invariant every step in staged { step.fits(from_turn_0(patch), scratch, room) }

    step = steps[panel.leader]
    staged.push(Step {
      action: :nothing,
      home: step.home,
      at: step.at + turn + panel.turns.low + (first_row + panel.more_lanes / 2) * step.across,
      across: 1,
      along: step.across,
      ahead: stage_turns + side,
    })
  }
}

spec fn stands_for(staged: Step, i: Int, steps: [Step], panels: [Panel], turn: Int) -> Bool {
  step = steps.get(i) else return false
  staged.action == step.action
    and if staged.home is :stage {
      any panel in panels {
        any member in panel.members {
          member.step == i and every seat: Seat { staged.cell(seat) == panel.slot_at(member, seat) }
        }
      }
    } else {
      staged.home == step.home and every seat: Seat {
        staged.cell(seat) == step.cell(Seat { ..seat, turn: turn + seat.turn })
      }
    }
}

proof fn step_can_start_over(step: Step, patch: Patch, scratch: Int, room: Room) {
  spec at = step.at + patch.turns.low * step.along

  require patch.is_valid(), patch.lanes.low == 0, is_ready(step, patch, scratch, room)

  claim at.abs() <= 1 << 60 and Step { ..step, at }.fits(from_turn_0(patch), scratch, room)

  prove every seat: Seat {
    if from_turn_0(patch).has(seat) {
      step.home is :scratch
        or 0 <= at + seat.lane * step.across + seat.turn * step.along < room.size(step.home)
    }
  } by {
    prove patch.has(Seat { lane: seat.lane, turn: seat.turn + patch.turns.low })
  }
}
