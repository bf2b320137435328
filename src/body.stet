// A loop's body, ready for one core to run on its lanes.

part task, proofs/body

import ./bands { Window }
import ./batch { Batch, Log, iteration_at }
import ./instruction { Address }
import ./lanes { Home, Patch, Room, Seat, Step, lane_count, run_patch, sizes_of }
import ./layout { Layout }
import ./linear { Point, Span, is_inside, is_iteration, is_modest, most_cells, value_at }
import ./link { address_of, is_step_of, link_steps }
import ./numbering { Numbering, has_iterations, is_numbering_of, ordinals_of }
import ./panel { Panel, panel_size, max_halo, stage_turns }
import ./peak { Gathered }
import ./program { Program }
import ./route { Route }
import ./schedule { copy_corner, corner_of }
import ./stage {
  from_turn_0, holds_patch, is_panel_of, is_ready, load_panels, restage, save_panels, stage_panels,
}
import ./transpose { side }

// `addresses` has those of the steps that use a cell, counted from the start of the step's home.
// The scratch has the layout's slots, and then the stage's panels. Only the layout's searches need
// the iterations' `numbering`.
internal type Body {
  internal readonly counts: List<Int>,
  steps: List<Step>,
  addresses: List<Address?>,
  layout: Layout<lane_count>,
  numbering: Numbering?,
  scratch: List<F64>,
  panels: List<Panel>,
  staged_steps: List<Step> = [],
  internal readonly setup: ProofOnly<Setup>,
}
  claim @setup.addresses == @addresses
    and @setup.is_valid(@scratch.size)
    and @setup.has_steps(@steps)
  claim @counts.size == @setup.route.clashes.trips.size and @setup.can_stage(@panels, @scratch.size)
  claim @layout.fits(@scratch.size) and is_numbering_of(@numbering, @setup.route)

// What stays the same as a body moves from box to box: all but where its steps are in their homes.
internal spec data Setup { route: Route, addresses: List<Address?>, steps: List<Step> }

// In each of the box's iterations, every operand is inside its home, and no shared one is written.
internal spec fn Setup.stays_in(self, box: [Span], room: Room) -> Bool {
  every i, step in @steps {
    if @addresses.get(i) is some(some(address)) {
      room.size(step.home) <= most_cells
        and (not step.is_store() or step.home is not :shared(_))
        and every point: Point {
          if is_inside(point.at, box) {
            0 <= value_at(address.cell, point.at) < room.size(step.home)
          }
        }
    }
  }
}

// Each address is that of one of the route's uses, in a grid that the core owns.
internal spec fn Setup.owns_all(self) -> Bool {
  every i, step in @steps {
    if @addresses.get(i) is some(some(address)) {
      step.home == :own(address.grid) and any use in @route.clashes.uses {
        use.grid == address.grid and use.cell == address.cell and use.is_write == step.is_store()
      }
    }
  }
}

// Each step is at its operand for the iteration with the body's counts.
internal spec fn Body.is_at_counts(self) -> Bool {
  every i, step in @steps {
    if @addresses.get(i) is some(some(address)) { step.at == value_at(address.cell, @counts) }
  }
}

// Returns the body for a core that owns all the grids.
internal fn Body.new(program: Program, route: Route) -> Body {
  proved require route.is_valid() and route.clashes.describes(program)
  proved require every use in route.clashes.uses { is_modest(use.cell.steps, route.clashes.trips) }
  claim result.setup.route == route and result.setup.owns_all()

  // It has the program's instructions.
  claim result.setup.steps.size == program.body.size and every i, instruction in program.body {
    result.setup.steps[i].action.operation() == instruction.operation
      and result.setup.addresses.get(i) == some(address_of(instruction))
  }

  addresses = program.body.map(instruction => address_of(instruction))
  var layout = Layout<lane_count> {}, scratch = List<F64>()
  steps = link_steps(program.body, route, edit layout, edit scratch)
  numbering = if layout.searches.is_empty() { none } else { Numbering(route) }
  panels: List<Panel> = if route.wavefront is none {
    []
  } else {
    stage_panels(addresses, steps, edit scratch)
  }

  setup: ProofOnly<Setup> = proof_only(Setup { route, addresses, steps })
  Body {
    counts: List.filled(program.counters.size, 0),
    steps,
    addresses,
    layout,
    numbering,
    scratch,
    panels,
    setup,
  }
}

// Puts the first lane of the first turn at the box's first iteration.
internal fn Body.move_to(edit self, box: [Span], room: ProofOnly<Room>) {
  proved require @setup.route.has_box(box) and @setup.stays_in(box, room)
  claim never panics
  claim @counts == corner_of(box) and @is_at_counts()

  copy_corner(box, edit @counts)
  prove is_inside(Point { at: @counts }.at, box)
    and is_iteration(Point { at: @counts }.at, @setup.route.clashes.trips)
  for i, entry in @addresses {
    invariant @setup.has_steps(@steps) and every done in 0..i {
      if @addresses[done] is some(address) { @steps[done].at == value_at(address.cell, @counts) }
    }

    if entry is some(address) { @steps[i].at = address.cell.at(@counts) }
  }
}

// The body is at the start of a box that it stays in, and the patch has only that box's iterations.
internal spec fn Body.can_run(self, patch: Patch, box: [Span], room: Room) -> Bool {
  @is_at_counts()
    and @counts == corner_of(box)
    and @setup.route.has_box(box)
    and @setup.stays_in(box, room)
    and patch.is_valid()
    and every seat: Seat {
      if patch.has(seat) { is_inside(iteration_at(seat, @counts, @setup.route), box) }
    }
}

// Runs a patch, on the stage as far as it can. A core has either its own grids, or shared ones and
// the four windows.
internal fn Body.run(
  edit self,
  patch: Patch,
  box: ProofOnly<List<Span>>,
  edit own: [List<F64>],
  shared: [List<F64>],
  edit window_0: [F64],
  edit window_1: [F64],
  edit window_2: [F64],
  edit window_3: [F64],
) -> ProofOnly<Log> {
  spec room = Room.of(old own, shared, old window_0, old window_1, old window_2, old window_3)

  proved require @can_run(patch, box, room)
  claim never panics
  claim sizes_of(own) == sizes_of(old own) and @is_at_counts()
  claim @counts == old @counts and result.amounts_to(Batch { counts: @counts, patch }, @setup.route)

  proof steps_fit(self, patch, box, room)
  prove has_iterations(patch, @counts, @setup.route)

  // A panel's corners may be cells that no step uses. If the first lane is running, and is further
  // ahead of the last than a halo is wide, they at least lie between cells that are used.
  can_stage = not @panels.is_empty() and patch.lanes.low == 0 and patch.lanes.high >= max_halo
  proof if can_stage { panels_fit(self, patch, box, room) }

  var turns = patch.turns
  spec var log = Log {}
  while can_stage and turns.width() >= side {
    invariant turns.high == patch.turns.high and patch.turns.low <= turns.low <= turns.high + 1
    invariant log.amounts_to(
      Batch {
        counts: @counts,
        patch: Patch { ..patch, turns: Span { low: patch.turns.low, high: turns.low - 1 } },
      },
      @setup.route,
    )
    invariant sizes_of(own) == sizes_of(old own) and @scratch.size == old @scratch.size

    last = min(turns.low + stage_turns - 1, turns.high)
    part = Patch { ..patch, turns: Span { low: turns.low, high: last } }
    load_panels(
      @panels,
      @steps,
      part,
      edit @scratch,
      own,
      shared,
      window_0,
      window_1,
      window_2,
      window_3,
    )
    restage(@panels, @steps, part, edit @staged_steps, proof_only(@scratch.size), proof_only(room))
    run_patch(
      @staged_steps,
      from_turn_0(part),
      ordinals_of(part, @numbering, @counts, proof_only(@setup.route)),
      edit @layout.searches,
      edit @scratch,
      edit own,
      shared,
      edit window_0,
      edit window_1,
      edit window_2,
      edit window_3,
    )
    save_panels(
      @panels,
      @steps,
      part,
      @scratch,
      edit own,
      edit window_0,
      edit window_1,
      edit window_2,
      edit window_3,
    )
    spec log = log.then(Log { batches: [Batch { counts: @counts, patch: part }] })
    turns.low = last + 1
  }

  if turns.width() > 0 {
    rest = Patch { ..patch, turns }
    run_patch(
      @steps,
      rest,
      ordinals_of(rest, @numbering, @counts, proof_only(@setup.route)),
      edit @layout.searches,
      edit @scratch,
      edit own,
      shared,
      edit window_0,
      edit window_1,
      edit window_2,
      edit window_3,
    )
    spec log = log.then(Log { batches: [Batch { counts: @counts, patch: rest }] })
  }

  proof_only(log)
}

// Adds what the lanes have gathered for the body's peaks.
internal fn Body.report(self, edit gathered: Gathered) {
  claim never panics

  @layout.report(@scratch, edit gathered)
}
