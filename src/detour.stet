// A short loop at the end of an order, such as one over a velocity's components, suits the cache.
// But it leaves lanes idle and rows short, so the machine looks for a *detour*: other levels that
// end in long loops, and keep every clash in order.

part of route

// A loop is short if it can't fill more than half of the lanes.
const short_trips = lane_count / 2

// Looking for a detour takes about as long as finding four routes, and may gain nothing. So a run
// has to take twice that.
const detour_effort = 8.0

// Times are only estimated, so a detour has to get below this share of the direct route's.
const detour_share = 0.8

// With no route, the levels' iterations run one at a time.
data Detour { levels: List<Level>, route: Route? }

// Returns the fastest safe detour, if any is expected to beat the program's direct route.
fn find_detour(
  program: Program,
  clashes: Clashes,
  direct: read Route?,
  thresholds: Thresholds,
) -> Detour? {
  proved require is_complete(program.levels, clashes.trips.size) and not clashes.trips.has(0)
  claim terminates
  claim if result is some(detour) { detour.is_sound(program.levels, clashes) }

  if program.levels.last_items(2).all(level => clashes.trips[level.counter] > short_trips) {
    return none
  }

  direct_time = time_of(direct, program.levels, clashes)
  if not is_worth_routing(program, thresholds, detour_effort / direct_time) { return none }

  var best: Detour? = none, time_to_beat = detour_share * direct_time
  for levels in detours(program.levels, clashes.trips, thresholds.run) {
    route = direct_route(clashes, levels, thresholds)
    time = time_of(route, levels, clashes)
    if time < time_to_beat and can_replace(program.levels, levels, clashes) {
      (best, time_to_beat) = (Detour { levels, route }, time)
    }
  }

  best
}

// Returns levels that end in runs of the longest loop, in the two longest as a wavefront needs, and
// in the order that the counters were declared, which is how a nest was written. Of loops that fill
// the lanes, the innermost counts as the longest.
fn detours(levels: [Level], trips: [Size], run: Int) -> List<List<Level>> {
  proved require is_complete(levels, trips.size)
  claim every each in result { is_complete(each, trips.size) }

  loops = plain_loops(levels)
  [.., second, longest] = loops.sorted_by(counter => min(trips[counter], lane_count)) else return []
  var both = copy levels
  for counter in loops {
    invariant is_complete(both, trips.size)

    if counter == second or counter == longest { both = moved_in(both, counter, run) }
  }

  [moved_in(uncut(levels), longest, run), uncut(both), untiled(written_order(trips.size))]
}

// Has a loop hand out a run of trips at a time, and go through those inside all the other loops.
fn moved_in(levels: [Level], counter: Size, run: Int) -> List<Level> {
  claim every loops: Size {
    if is_complete(levels, loops) and counter < loops { is_complete(result, loops) }
  }

  (plain, runs) = (Level { counter, step: 1 }, Level { counter, step: max(run, 2) })
  levels.map(level => if level == plain { runs } else { level }) + [plain]
}

fn uncut(levels: [Level]) -> List<Level> {
  claim every loops: Size {
    if is_complete(levels, loops) { is_complete(result, loops) }
  }

  untiled(plain_loops(levels))
}

// Whether no clash goes forward in the loop that settles its order in the levels, and backward in
// the one that settles it in the others.
fn can_replace(levels: [Level], others: [Level], clashes: Clashes) -> Bool {
  proved require is_complete(levels, clashes.trips.size) and is_complete(others, clashes.trips.size)
  proved require not clashes.trips.has(0)
  claim if result { orders_clashes_as(others, levels, clashes) }

  for i, level in levels {
    for j, other in others {
      invariant every done in 0..j { never_cross(levels, i, others, done, clashes) }

      (forward, backward) = (level.counter, other.counter)
      if forward == backward or min(clashes.trips[forward], clashes.trips[backward]) == 1 {
        continue
      }

      fixed = plain_loops(levels[..i]) + plain_loops(others[..j])
      if fixed.has(forward) or fixed.has(backward) { continue }
      if not clashes.never_goes_back(forward, backward, 1, fixed) { return false }
    }
  }

  proof uncrossed_levels_agree(levels, others, clashes)
  true
}
