// Gives one of several tasks a body of its own, whose steps use that task's windows. It's a part of
// body.stet because it sets a Body's private fields.

part of body

// Returns the body for one of several tasks that run side by side.
internal fn Body.for_task(self, windows: [Window], task: Int) -> Body {
  proved require @setup.owns_all() and windows.size <= 4
  proved require every window in windows { 0 <= task * window.size <= most_cells }
  proved require every use in @setup.route.clashes.uses { use.cell.start >= 0 }
  claim never panics
  claim result.setup.route == @setup.route and result.setup.is_task_of(@setup, windows, task)

  var steps = @steps, addresses = @addresses
  for i, entry in @addresses {
    invariant steps.size == @steps.size and addresses.size == @steps.size
    invariant every j in 0..steps.size {
      if j < i and @addresses[j] is some(was) {
        steps[j] == Step { ..@steps[j], home: home_of(was.grid, windows) }
          and addresses[j] is some(now)
          and is_in_window(now, was, windows, task)
      } else {
        steps[j] == @steps[j] and addresses[j] == @addresses[j]
      }
    }

    address = entry else continue
    steps[i].home = find_home(address.grid, windows)
    if windows.find_where(window => window.grid == address.grid) is some(at)
        and edit addresses[i] is some(moved) {
      moved.cell.start -= windows[at].start + task * windows[at].size
    }
  }

  setup: ProofOnly<Setup> = proof_only(Setup { route: @setup.route, addresses, steps })
  proof task_keeps_panels(setup, @setup, windows, task, @panels, @scratch.size)
  Body {
    counts: @counts,
    steps,
    addresses,
    layout: @layout,
    numbering: @numbering,
    scratch: @scratch,
    panels: @panels,
    setup,
  }
}

// A task has the grids that are written in its windows, and shares the others.
fn find_home(grid: Size, windows: [Window]) -> Home {
  claim result == home_of(grid, windows)

  match windows.find_where(window => window.grid == grid) {
    none => :shared(grid)
    some(0) => :window_0
    some(1) => :window_1
    some(2) => :window_2
    some(_) => :window_3
  }
}

internal spec fn home_of(grid: Size, windows: [Window]) -> Home {
  at = windows.find_where(window => window.grid == grid) else return :shared(grid)
  if at == 0 {
    :window_0
  } else if at == 1 {
    :window_1
  } else if at == 2 {
    :window_2
  } else {
    :window_3
  }
}

// The steps are the same, but have their homes and addresses for the task.
internal spec fn Setup.is_task_of(self, whole: Setup, windows: [Window], task: Int) -> Bool {
  @steps.size == whole.steps.size
    and @addresses.size == whole.addresses.size
    and every i, step in @steps {
      if whole.addresses.get(i) is some(some(was)) {
        step == Step { ..whole.steps[i], home: home_of(was.grid, windows), at: step.at }
          and @addresses[i] is some(now)
          and is_in_window(now, was, windows, task)
      } else {
        step == whole.steps[i] and @addresses.get(i) == whole.addresses.get(i)
      }
    }
}

// The address is the same cell, counted from the start of the task's window if its grid has one.
internal spec fn is_in_window(now: Address, was: Address, windows: [Window], task: Int) -> Bool {
  now.grid == was.grid
    and now.cell.steps == was.cell.steps
    and now.cell.start == was.cell.start - offset_of(was.grid, windows, task)
}

internal spec fn offset_of(grid: Int, windows: [Window], task: Int) -> Int {
  at = windows.find_where(window => window.grid == grid) else return 0
  windows[at].start + task * windows[at].size
}

// A grid's addresses all move by the same amount, so they stay as far apart as they were.
proof fn task_keeps_panels(
  setup: Setup,
  whole: Setup,
  windows: [Window],
  task: Int,
  panels: [Panel],
  scratch: Int,
) {
  require whole.is_valid(scratch), whole.can_stage(panels, scratch)
  require setup.route == whole.route, setup.is_task_of(whole, windows, task)
  claim setup.is_valid(scratch) and setup.can_stage(panels, scratch)
}
