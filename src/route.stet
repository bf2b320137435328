// Decides how the machine spreads a program's iterations over vector lanes. It only changes the
// order of iterations that don't clash, so the cells get the bits that the bytecode asks for.

import ./clash { Clashes }
import ./lanes { lane_count }
import ./program { Program }
import ./schedule { Level }

// The sizes at which each way of running starts to pay. Tests lower them, to try it on small nests.
internal data Thresholds {
  // Looking for clashes takes as long as this many iterations, for each store and each loop.
  iterations: Int = 128,
  lanes: Int = 8,
}

// The loop over `lanes` runs inside the levels, with a trip in each lane.
internal data Route { levels: List<Level>, lanes: Size }

// Returns none if the iterations have to run one at a time, or that would be as fast.
internal fn choose_route(program: Program, thresholds: Thresholds) -> Route? {
  if not is_worth_routing(program, thresholds) or carries_register(program) { return none }

  clashes = Clashes(program)
  levels = program.levels.filter(level => clashes.trips[level.counter] > 1)
  counter = (try levels.last()).counter
  outer = levels[..levels.size - 1]
  if longest_run(counter, outer, clashes.trips) < thresholds.lanes { return none }
  if not clashes.allows_lanes(counter, lane_count) { return none }

  Route { levels: outer, lanes: counter }
}

fn is_worth_routing(program: Program, thresholds: Thresholds) -> Bool {
  stores = program.body.count(each => each.operation is :store and each.operand is :cell(_))
  var iterations = 1
  for counter in program.counters { iterations *= counter.trips }
  iterations > 0 and iterations >= i128(stores) * program.counters.size * thresholds.iterations
}

// Whether an iteration reads a register before it writes it, and so sees what the last one left.
fn carries_register(program: Program) -> Bool {
  var written = Set<Size>()
  for instruction in program.body {
    :register(number) = instruction.operand else continue
    if instruction.operation is :store { written.add(number) }
    if not written.has(number) { return true }
  }

  false
}

// Returns the most trips that a loop makes in one of the pieces that the levels cut.
fn longest_run(counter: Size, levels: [Level], trips: [Size]) -> Int {
  var longest: Int = trips[counter]
  for level in levels {
    if level.counter == counter { longest = min(longest, level.step) }
  }

  longest
}
