// Looks for two iterations that some tiles really run in the wrong order. The legality test only
// goes by directions, so it also rejects tiles that do no harm.
//
// The unknowns are those of a dependence, followed by the number of the earlier iteration's tile in
// each loop.

import ./dependence {
  Dependence, Direction, Example, example_at, hazard_between, meeting_constraints, unknowns,
}
import ./elimination { with_consequences }
import ./linear { Linear, Span }
import ./nest { Access, Nest, is_conflict, trips_of }
import ./pair { Pair }
import ./schedule { whole_box }
import ./solver { Constraint, solve }

// The example's iterations touch one cell, which one of them writes, and the later one is in a tile
// that runs first. A tile has `sides` trips of the loops in the order.
internal spec fn is_reversal(example: Example, nest: Nest, order: [Size], sides: [Size]) -> Bool {
  any pair: Pair {
    is_conflict(pair, nest.accesses, trips_of(nest.loops))
      and is_a_tile_behind(pair, order, sides)
      and every i, each in nest.loops {
        example.earlier.get(i) == each.first + pair.earlier[i]
          and example.later.get(i) == each.first + pair.later[i]
      }
  }
}

spec fn is_a_tile_behind(pair: Pair, order: [Size], sides: [Size]) -> Bool {
  any depth in 0..order.size {
    tile_of(pair.later, order, sides, depth) < tile_of(pair.earlier, order, sides, depth)
      and every outer in 0..depth {
        tile_of(pair.later, order, sides, outer) == tile_of(pair.earlier, order, sides, outer)
      }
  }
}

spec fn tile_of(counts: [Int], order: [Size], sides: [Size], depth: Int) -> Int {
  (counts.get(order.get(depth) else 0) else 0) / max(sides.get(depth) else 1, 1)
}

// Returns two of the dependence's iterations that the tiles reverse, if the search finds any.
internal fn find_reversal(
  nest: Nest,
  dependence: Dependence,
  order: [Size],
  sides: [Size],
) -> Example? {
  claim if result is some(example) { is_reversal(example, nest, order, sides) }

  if dependence.example is none { return none }

  // Odd names can give two accesses one spelling.
  for source in nest.accesses {
    if source.text != dependence.source { continue }

    for sink in nest.accesses {
      if sink.text == dependence.sink
          and sink.grid == source.grid
          and hazard_between(source.is_write, sink.is_write) == dependence.hazard
          and search(source, sink, dependence.directions, nest.trips(), order, sides)
            is some(point) {
        return checked_example(nest, source, sink, point, order, sides)
      }
    }
  }

  none
}

// Tries each loop as the outermost one in which the two iterations have different tiles.
fn search(
  source: Access,
  sink: Access,
  directions: [Direction],
  trips: [Size],
  order: [Size],
  sides: [Size],
) -> List<Int>? {
  apart = unknowns(trips, directions)
  var constraints = with_consequences(meeting_constraints(source, sink, trips), apart)
  for edit constraint in constraints { constraint.sum.steps.grow_by(trips.size, 0) }

  var tiles = List.filled(trips.size, Size(1))
  for depth, counter in order {
    side = sides[depth]
    tiles[counter] = trips[counter].ceil_div(side)
    (inside, before) = (Span { low: 0, high: side - 1 }, Span { low: -trips[counter], high: -1 })

    // How many trips each iteration is from the start of the earlier one's tile.
    var earlier = Linear { start: 0, steps: List.filled(3 * trips.size, 0) }
    (earlier.steps[counter], earlier.steps[2 * trips.size + counter]) = (1, -side)
    var later = copy earlier
    later.steps[trips.size + counter] = 1

    constraints.push(Constraint { sum: earlier, allowed: inside })
    if directions[counter] is :down {
      parted = (copy constraints) + [Constraint { sum: later, allowed: before }]
      if solve(parted, (copy apart) + whole_box(tiles)) is :found(point) { return point }
    }

    constraints.push(Constraint { sum: later, allowed: inside })
  }

  none
}

// The search isn't proved, so its answer is checked before a modeler is warned of it.
fn checked_example(
  nest: Nest,
  source: Access,
  sink: Access,
  point: [Int],
  order: [Size],
  sides: [Size],
) -> Example {
  proved require nest.accesses.has(source) and nest.accesses.has(sink)
  proved require source.grid == sink.grid and (source.is_write or sink.is_write)
  claim is_reversal(result, nest, order, sides)

  trips = nest.trips()
  earlier = point[..trips.size]
  later = List.filled_by(trips.size, i => point[i] + point[trips.size + i])
  is_real = trips.size.all_below(i => 0 <= earlier[i] < trips[i] and 0 <= later[i] < trips[i])
    and earlier < later
    and source.subscripts.map(sum => sum.at(earlier)) == sink.subscripts.map(sum => sum.at(later))
    and is_behind(earlier, later, order, sides)
  if not is_real { panic("the solver's answer meets its constraints") }

  prove is_conflict(Pair { earlier, later }, nest.accesses, trips_of(nest.loops))
  example_at(nest, point)
}

fn is_behind(earlier: [Int], later: [Int], order: [Size], sides: [Size]) -> Bool {
  claim if result { is_a_tile_behind(Pair { earlier, later }, order, sides) }

  for depth, counter in order {
    (first, second) = (earlier[counter] / sides[depth], later[counter] / sides[depth])
    if first != second { return second < first }
  }

  false
}
