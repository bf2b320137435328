// A plan mustn't cost a sweep the fast way that it has as written. Times would vary from run to
// run, so these tests look at the machine's choices.

import random
import ./bytecode
import ./cache { Cache }
import ./grid { Grid }
import ./nest { Nest }
import ./plan { Plan, as_written }
import ./value { Value }

// How many iterations share the decoding of an instruction, and how many share the start of a row,
// up to a vector's worth.
data Pace { lanes: Int, row: Int, has_cores: Bool }

fn pace_of(code: [u8]) -> Pace {
  var program = bytecode.decode(code)
  route = reorder_and_route(edit program, Thresholds {}) else {
    (last, trips) = (program.levels.size - 1, program.trips())
    row = longest_run(program.levels[last].counter, program.levels[..last], trips)
    return Pace { lanes: 1, row: min(row, lane_count), has_cores: false }
  }

  lanes = min(longest_run(route.lanes, route.inner, program.trips()), lane_count)
  Pace { lanes, row: lanes, has_cores: route.bands is not none }
}

test "smoothing a velocity fills the lanes and the cores, though its plan ends in a short loop" {
  (components, score) = each((2, 84_026_067), (3, 139_967_916), (8, 419_690_109))
  v = Grid("v", [2160, 4320, components])
  var nest = Nest()
  c = nest.add_loop("c", 0, components)
  y = nest.add_loop("y", 1, 2160)
  x = nest.add_loop("x", 1, 4320)
  sum = v.at([y, x.shift(-1), c]).plus(v.at([y.shift(-1), x, c]))
  nest.assign(v, [y, x, c], sum.times(Value.constant(0.5)))

  plan = Plan(nest, Cache())
  expect plan.order == ["y", "x", "c"] and plan.score == score
  expect components != 2 or plan.written_score == 112_103_811
  expect pace_of(as_written(nest)) == Pace { lanes: 64, row: 64, has_cores: true }
  expect pace_of(plan.bytecode()) == pace_of(as_written(nest))
}

// Makes up a sweep in place, with one or two short loops around up to three long ones. In the grid,
// the short extents come last, or just before the last.
fn random_field(seed: u64) -> Nest {
  var rng = random.new(seed), nest = Nest()
  short = List.filled_by(rng.between(1, 2), _ => rng.between(2, 3))
  long = List.filled_by(rng.between(1, 3), _ => rng.between(3000, 4000))
  components = List.filled_by(short.size, i => nest.add_loop("c{i}", 0, short[i]))
  cell = List.filled_by(long.size, i => nest.add_loop("x{i}", 1, long[i] - 1))

  at = long.size - Int(rng.chance(0.2))
  v = Grid("v", long[..at] + short + long[at..])
  var sum = Value.constant(0.0)
  for _ in 0..rng.between(1, 4) {
    near = cell.map(counter => counter.shift([-1, 0, 0, 1][rng.below(4)]))
    sum = sum.plus(v.at(near[..at] + (copy components) + near[at..]))
  }

  nest.assign(v, cell[..at] + components + cell[at..], sum)
  nest
}

test "no sweep with short loops loses lanes, cores or long rows by its plan" {
  set_time_limit(120s)
  var kinds = Set<Int>()
  for seed in 0..300 {
    nest = random_field(u64(seed))
    (written, planned) = (pace_of(as_written(nest)), pace_of(Plan(nest, Cache()).bytecode()))
    expect planned.lanes >= written.lanes and planned.row >= written.row
    expect planned.has_cores or not written.has_cores
    kinds.add(written.lanes)
  }

  expect kinds == Set.of([1, lane_count])
}
