// Works out which iterations must precede others.
//
// For two accesses, the unknowns are the counts of an earlier iteration, followed by the distance
// in each loop to a later one. The accesses touch the same cell when all their subscripts are
// equal.

import ./elimination { with_consequences }
import ./linear { Linear, Span }
import ./nest { Access, Nest }
import ./schedule { whole_box }
import ./solver { Constraint }

// How a loop's counter changes from the earlier iteration to the later one.
pub table Direction | symbol: Str {
  up                | "<"
  same              | "="
  down              | ">"
}

pub type Hazard = read_after_write | write_after_read | write_after_write

// The access `source` may touch a cell that `sink` touches in a later iteration. There's one
// direction for each loop, in the order that the loops were added. If there's no example, the
// dependence may not be real, but couldn't be ruled out.
pub data Dependence {
  hazard: Hazard,
  source: Text,
  sink: Text,
  directions: List<Direction>,
  example: Example?,
}

// The counters' values in two iterations that do touch the same cell.
pub data Example { earlier: List<Int>, later: List<Int> }

// Accesses within one iteration aren't listed, since no schedule changes their order.
internal fn find_dependences(nest: Nest) -> List<Dependence> {
  var found = List<Dependence>()
  for source in nest.accesses {
    for sink in nest.accesses { found.append(dependences_between(nest, source, sink)) }
  }

  found
}

fn dependences_between(nest: Nest, source: Access, sink: Access) -> List<Dependence> {
  if source.grid != sink.grid { return [] }
  hazard = hazard_between(source.is_write, sink.is_write) else return []

  trips = nest.trips()
  constraints = with_consequences(meeting_constraints(source, sink, trips), unknowns(trips, []))
  var found = List<Dependence>()
  for directions in plausible_directions(constraints, trips) {
    example: Example? = match solver.solve(constraints, unknowns(trips, directions)) {
      :impossible => continue
      :undecided => none
      :found(point) => example_at(nest, point)
    }

    found.push(Dependence { hazard, source: source.text, sink: sink.text, directions, example })
  }

  found
}

table hazard_between(source_writes: Bool, sink_writes: Bool) -> Hazard? {
  true  | true  => :write_after_write
  true  | false => :read_after_write
  false | true  => :write_after_read
  false | false => none
}

// Says that the two accesses have equal subscripts, and that the later iteration exists.
fn meeting_constraints(source: Access, sink: Access, trips: [Size]) -> List<Constraint> {
  equations = List.filled_by(source.subscripts.size, i => {
    equal_subscripts(source.subscripts[i], sink.subscripts[i])
  })

  equations + List.filled_by(trips.size, i => stays_in_loop(i, trips))
}

// source(counts) - sink(counts + distances) = 0
fn equal_subscripts(source: Linear, sink: Linear) -> Constraint {
  of_counts = List.filled_by(source.steps.size, i => source.steps[i] - sink.steps[i])
  steps = of_counts + sink.steps.map(step => -step)
  Constraint.equation(Linear { start: source.start - sink.start, steps })
}

// 0 <= count + distance < trips, for one loop.
fn stays_in_loop(counter: Size, trips: [Size]) -> Constraint {
  picked = List.filled_by(trips.size, i => Int(i == counter))
  Constraint {
    sum: Linear { start: 0, steps: picked + picked },
    allowed: Span { low: 0, high: trips[counter] - 1 },
  }
}

// Chooses directions a loop at a time, so that a quick test can drop all that begin the same way.
fn plausible_directions(constraints: [Constraint], trips: [Size]) -> List<List<Direction>> {
  var prefixes: List<List<Direction>> = [[]]
  for _ in trips {
    var longer = List<List<Direction>>()
    for prefix in prefixes {
      for direction in Direction.all {
        // The first counter that differs has to go up, or the later iteration wouldn't be later.
        if direction is :down and not prefix.has(:up) { continue }

        directions = prefix + [direction]
        if not solver.is_ruled_out(constraints, unknowns(trips, directions)) {
          longer.push(directions)
        }
      }
    }

    prefixes = longer
  }

  prefixes.filter(directions => directions.has(:up))
}

// Returns the range of each unknown. A loop that has no direction yet may move either way.
fn unknowns(trips: [Size], directions: [Direction]) -> List<Span> {
  whole_box(trips) + List.filled_by(trips.size, i => distances(trips[i], directions.get(i)))
}

fn distances(trips: Size, direction: Direction?) -> Span {
  match direction {
    none => Span { low: 1 - trips, high: trips - 1 }
    some(:up) => Span { low: 1, high: trips - 1 }
    some(:same) => Span { low: 0, high: 0 }
    some(:down) => Span { low: 1 - trips, high: -1 }
  }
}

fn example_at(nest: Nest, point: [Int]) -> Example {
  loops = nest.loops.size
  earlier = List.filled_by(loops, i => nest.loops[i].first + point[i])
  Example { earlier, later: List.filled_by(loops, i => earlier[i] + point[loops + i]) }
}
