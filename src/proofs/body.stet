// Why a body that stays in its box stays inside its grids, on the stage and off it.

part of body

spec fn Setup.is_valid(self, scratch: Int) -> Bool {
  @route.is_valid()
    and @addresses.size == @steps.size
    and (every i, step in @steps { is_step_of(step, @addresses[i], @route, scratch) })
    and (every entry in @addresses {
      if entry is some(address) { is_modest(address.cell.steps, @route.clashes.trips) }
    })
    and every i, one in @steps {
      every j, other in @steps {
        if @addresses[i] is some(a) and @addresses[j] is some(b) and a.grid == b.grid {
          one.home == other.home
        }
      }
    }
}

spec fn Setup.has_steps(self, steps: [Step]) -> Bool {
  steps.size == @steps.size and every i, step in steps {
    step == Step { ..@steps[i], at: step.at }
      and (step.home is not :scratch or step.at == @steps[i].at)
  }
}

spec fn Setup.can_stage(self, panels: [Panel], scratch: Int) -> Bool {
  every panel in panels {
    @route.wavefront is not none
      and is_panel_of(panel, @addresses, @steps)
      and panel.start + panel_size <= scratch
  }
}

proof fn step_reaches_seat(body: Body, i: Int, seat: Seat, box: [Span], room: Room) {
  spec route = body.setup.route
  spec point = Point { at: iteration_at(seat, body.counts, route) }

  require body.is_at_counts(), body.setup.stays_in(box, room), 0 <= i < body.steps.size
  require 0 <= seat.lane < lane_count, is_inside(point.at, box)

  claim body.steps[i].home is :scratch
    or 0 <= body.steps[i].cell(seat) < room.size(body.steps[i].home) <= most_cells
}

proof fn step_fits(body: Body, i: Int, patch: Patch, box: [Span], room: Room) {
  spec step = body.steps[i]

  require body.can_run(patch, box, room), 0 <= i < body.steps.size, body.scratch.size <= most_cells

  claim is_ready(step, patch, body.scratch.size, room)

  prove every seat: Seat {
    if patch.has(seat) {
      step.home is :scratch or 0 <= step.cell(seat) < room.size(step.home)
    }
  } by {
    step_reaches_seat(body, i, seat, box, room)
  }
}

proof fn steps_fit(body: Body, patch: Patch, box: [Span], room: Room) {
  require body.can_run(patch, box, room), body.scratch.size <= most_cells
  claim every step in body.steps { is_ready(step, patch, body.scratch.size, room) }
  claim patch.turns.high <= 1 << 57

  prove every i in 0..body.steps.size {
    is_ready(body.steps[i], patch, body.scratch.size, room)
  } by {
    step_fits(body, i, patch, box, room)
  }

  prove patch.has(Seat { lane: patch.lanes.low, turn: patch.turns.high })
}

// The first lane was in the box a halo's width of turns ago, and the last still will be as many
// turns on.
proof fn halo_is_in_box(body: Body, patch: Patch, box: [Span], room: Room) {
  spec route = body.setup.route

  require body.can_run(patch, box, room), route.wavefront is not none
  require patch.lanes.low == 0, patch.lanes.high >= max_halo

  claim is_inside(
    iteration_at(Seat { lane: 0, turn: patch.turns.low - max_halo }, body.counts, route),
    box,
  )
  claim is_inside(
    iteration_at(
      Seat { lane: patch.lanes.high, turn: patch.turns.high + max_halo },
      body.counts,
      route,
    ),
    box,
  )

  prove is_inside(iteration_at(Seat { lane: 0, turn: patch.turns.high }, body.counts, route), box)
  prove is_inside(
    iteration_at(Seat { lane: patch.lanes.high, turn: patch.turns.low }, body.counts, route),
    box,
  )
}

proof fn panel_fits(body: Body, panel: Panel, patch: Patch, box: [Span], room: Room) {
  require body.can_run(patch, box, room), body.panels.has(panel)
  require patch.lanes.low == 0, patch.lanes.high >= max_halo
  claim holds_patch(panel, body.steps, patch, body.scratch.size, room)

  leader = body.steps[panel.leader]
  prove every member in panel.members {
    body.steps.get(member.step) is some(step)
      and step.home == leader.home
      and step.along == 1
      and step.across == leader.across
      and step.at == leader.at + member.lane * leader.across + member.turn
  }

  halo_is_in_box(body, patch, box, room)
  last = Seat { lane: patch.lanes.high, turn: patch.turns.high + max_halo }
  step_reaches_seat(
    body,
    panel.leader,
    Seat { lane: 0, turn: patch.turns.low - max_halo },
    box,
    room,
  )
  step_reaches_seat(body, panel.leader, last, box, room)
  if panel.members.first_where(member => member.lane == panel.more_lanes) is some(lowest) {
    step_reaches_seat(body, lowest.step, last, box, room)
  }
}

proof fn panels_fit(body: Body, patch: Patch, box: [Span], room: Room) {
  require body.can_run(patch, box, room), patch.lanes.low == 0, patch.lanes.high >= max_halo
  claim every panel in body.panels {
    holds_patch(panel, body.steps, patch, body.scratch.size, room)
  }

  prove every panel in body.panels {
    holds_patch(panel, body.steps, patch, body.scratch.size, room)
  } by {
    panel_fits(body, panel, patch, box, room)
  }
}
