// Works out which iterations must precede others.
//
// For two accesses, the unknowns are the counts of an earlier iteration, followed by the distance
// in each loop to a later one. The accesses touch the same cell when all their subscripts are
// equal.

part proofs/dependence

import ./elimination { with_consequences }
import ./linear { Linear, Point, Span, dot, is_inside, is_iteration, value_at }
import ./nest { Access, Nest, is_conflict, meet }
import ./pair { Pair, is_in_order }
import ./schedule { whole_box }
import ./solver { Constraint, has_no_solution, satisfies, solves }

// How a loop's counter changes from the earlier iteration to the later one.
pub table Direction | symbol: Str {
  up                | "<"
  same              | "="
  down              | ">"
}

pub type Hazard = read_after_write | write_after_read | write_after_write

// The access `source` may touch a cell that `sink` touches in a later iteration. There's one
// direction for each loop, in the order that the loops were added. If there's no example, the
// dependence may not be real, but couldn't be ruled out.
pub data Dependence {
  hazard: Hazard,
  source: Text,
  sink: Text,
  directions: List<Direction>,
  example: Example?,
}

// The counters' values in two iterations that do touch the same cell.
pub data Example { earlier: List<Int>, later: List<Int> }

// The directions are those in which the pair's counts move, for as many loops as they cover.
internal spec fn describe(directions: [Direction], pair: Pair) -> Bool {
  directions.size <= pair.earlier.size
    and directions.size <= pair.later.size
    and every i in 0..directions.size {
      directions[i] == direction_of(pair.earlier[i], pair.later[i])
    }
}

internal spec fn direction_of(from: Int, to: Int) -> Direction {
  if from < to { :up } else if from == to { :same } else { :down }
}

internal spec fn covers(dependences: [Dependence], pair: Pair) -> Bool {
  any dependence in dependences { describe(dependence.directions, pair) }
}

// Accesses within one iteration aren't listed, since no schedule changes their order.
internal fn find_dependences(nest: Nest) -> List<Dependence> {
  // No conflict is missed.
  claim every pair: Pair {
    if is_conflict(pair, nest.accesses, nest.trips()) { covers(result, pair) }
  }

  var found = List<Dependence>()
  for i, source in nest.accesses {
    for sink in nest.accesses {
      invariant every done in 0..i {
        every other in nest.accesses { covers_all(found, nest.accesses[done], other, nest.trips()) }
      }

      found.append(dependences_between(nest, source, sink))
    }
  }

  found
}

fn dependences_between(nest: Nest, source: Access, sink: Access) -> List<Dependence> {
  claim covers_all(result, source, sink, nest.trips())

  if source.grid != sink.grid { return [] }
  hazard = hazard_between(source.is_write, sink.is_write) else return []

  trips = nest.trips()
  constraints = with_consequences(meeting_constraints(source, sink, trips), unknowns(trips, []))
  var found = List<Dependence>()
  plausible = plausible_directions(constraints, trips)
  for i, directions in plausible {
    invariant every pair: Pair {
      if is_solution(pair, constraints, trips) {
        every done in 0..i {
          if describe(plausible[done], pair) { covers(found, pair) }
        }
      }
    }

    example: Example? = match solver.solve(constraints, unknowns(trips, directions)) {
      :impossible => continue
      :undecided => none
      :found(point) => example_at(nest, point)
    }

    found.push(Dependence { hazard, source: source.text, sink: sink.text, directions, example })
  }

  found
}

internal table hazard_between(source_writes: Bool, sink_writes: Bool) -> Hazard? {
  true  | true  => :write_after_write
  true  | false => :read_after_write
  false | true  => :write_after_read
  false | false => none
}

// Says that the two accesses have equal subscripts, and that the later iteration exists.
internal fn meeting_constraints(source: Access, sink: Access, trips: [Size]) -> List<Constraint> {
  require source.subscripts.size == sink.subscripts.size
  require every subscript in source.subscripts { subscript.steps.size == trips.size }
  claim every pair: Pair {
    if is_in_order(pair, trips) and meet(source, sink, pair) { is_solution(pair, result, trips) }
  }

  equations = List.filled_by(source.subscripts.size, i => {
    equal_subscripts(source.subscripts[i], sink.subscripts[i])
  })

  equations + List.filled_by(trips.size, i => stays_in_loop(i, trips))
}

// source(counts) - sink(counts + distances) = 0
fn equal_subscripts(source: Linear, sink: Linear) -> Constraint {
  require source.steps.size == sink.steps.size
  claim every pair: Pair {
    if pair.earlier.size == source.steps.size
        and pair.later.size == source.steps.size
        and value_at(source, pair.earlier) == value_at(sink, pair.later) {
      satisfies(unknowns_of(pair), result)
    }
  }

  of_counts = List.filled_by(source.steps.size, i => source.steps[i] - sink.steps[i])
  steps = of_counts + sink.steps.map(step => -step)
  prove every pair: Pair {
    if pair.earlier.size == source.steps.size and pair.later.size == source.steps.size {
      dot(steps, unknowns_of(pair), steps.size)
        == dot(source.steps, pair.earlier, source.steps.size)
          - dot(sink.steps, pair.later, source.steps.size)
    }
  } by {
    difference_of_sums(steps, source.steps, sink.steps, pair, source.steps.size)
  }

  Constraint.equation(Linear { start: source.start - sink.start, steps })
}

// 0 <= count + distance < trips, for one loop.
fn stays_in_loop(counter: Size, trips: [Size]) -> Constraint {
  claim every pair: Pair {
    if is_in_order(pair, trips) { satisfies(unknowns_of(pair), result) }
  }

  picked = List.filled_by(trips.size, i => Int(i == counter))
  prove every pair: Pair {
    if is_in_order(pair, trips) and counter < trips.size {
      dot(picked + picked, unknowns_of(pair), 2 * trips.size) == pair.later[counter]
    }
  } by {
    picks_later_count(picked, counter, pair, trips.size)
  }

  Constraint {
    sum: Linear { start: 0, steps: picked + picked },
    allowed: Span { low: 0, high: trips[counter] - 1 },
  }
}

// Chooses directions a loop at a time, so that a quick test can drop all that begin the same way.
fn plausible_directions(constraints: [Constraint], trips: [Size]) -> List<List<Direction>> {
  claim every pair: Pair {
    if is_solution(pair, constraints, trips) { has_description(result, pair, trips.size) }
  }

  var prefixes: List<List<Direction>> = [[]]
  for depth in 0..trips.size {
    invariant every pair: Pair {
      if is_solution(pair, constraints, trips) { has_description(prefixes, pair, depth) }
    }

    var longer = List<List<Direction>>()
    for i, prefix in prefixes {
      invariant every pair: Pair {
        if is_solution(pair, constraints, trips) {
          every done in 0..i {
            if prefixes[done].size == depth and describe(prefixes[done], pair) {
              has_description(longer, pair, depth + 1)
            }
          }
        }
      }

      longer.append(extensions(prefix, constraints, trips))
    }

    prefixes = longer
  }

  prefixes.filter(directions => directions.has(:up))
}

// Returns the prefix with each direction that the next loop might have.
fn extensions(
  prefix: [Direction],
  constraints: [Constraint],
  trips: [Size],
) -> List<List<Direction>> {
  claim every pair: Pair {
    if is_solution(pair, constraints, trips)
        and prefix.size < trips.size
        and describe(prefix, pair) {
      has_description(result, pair, prefix.size + 1)
    }
  }

  var longer: List<List<Direction>> = [prefix + [:up], prefix + [:same]]

  // The first counter that differs has to go up, or the later iteration wouldn't be later.
  if prefix.has(:up) { longer.push(prefix + [:down]) }
  prove every pair: Pair {
    if is_solution(pair, constraints, trips)
        and prefix.size < trips.size
        and describe(prefix, pair) {
      has_description(longer, pair, prefix.size + 1)
    }
  }

  longer.filter(directions => not solver.is_ruled_out(constraints, unknowns(trips, directions)))
}

// Returns the range of each unknown. A loop that has no direction yet may move either way.
internal fn unknowns(trips: [Size], directions: [Direction]) -> List<Span> {
  claim every pair: Pair {
    if is_in_order(pair, trips) and describe(directions, pair) {
      is_inside(unknowns_of(pair), result)
    }
  }

  whole_box(trips) + List.filled_by(trips.size, i => distances(trips[i], directions.get(i)))
}

fn distances(trips: Size, direction: Direction?) -> Span {
  match direction {
    none => Span { low: 1 - trips, high: trips - 1 }
    some(:up) => Span { low: 1, high: trips - 1 }
    some(:same) => Span { low: 0, high: 0 }
    some(:down) => Span { low: 1 - trips, high: -1 }
  }
}

internal fn example_at(nest: Nest, point: [Int]) -> Example {
  loops = nest.loops.size
  earlier = List.filled_by(loops, i => nest.loops[i].first + point[i])
  Example { earlier, later: List.filled_by(loops, i => earlier[i] + point[loops + i]) }
}
