// The order in which a nest's iterations run.
//
// A schedule is a list of levels, outermost first. The iterations start as one box. Each level cuts
// the box that it's given along one loop, and hands the pieces in turn to the next level. So a
// level with a step of 1 is a plain loop, and one with a larger step is a loop over tiles.

import ./linear { Span }
import ./nest { Pair }

internal data Level { counter: Size, step: Int } where step >= 1

// Returns the schedule that runs the loops in the given order, with no tiles.
internal fn untiled(order: [Size]) -> List<Level> {
  claim result.size == order.size
  claim every i, level in result { level.counter == order[i] and level.step == 1 }

  order.map(counter => Level { counter, step: 1 })
}

// Returns the box of all the iterations of loops that make the given numbers of trips.
internal fn whole_box(trips: [Size]) -> List<Span> {
  trips.map(count => Span { low: 0, high: count - 1 })
}

// The earlier iteration is never behind the later one at any level, up to one that parts them.
internal spec fn stays_ahead(pair: Pair, levels: [Level]) -> Bool {
  level = levels.first() else return true
  earlier = pair.earlier.get(level.counter) else return false
  later = pair.later.get(level.counter) else return false
  earlier <= later and ((earlier < later and level.step == 1) or stays_ahead(pair, levels[1..]))
}

// Visits the pieces that the levels cut the box into, in order, and leaves the box as it was.
internal fn each_piece(levels: [Level], edit box: [Span], visit: fn([Span])) {
  claim terminates

  [level, ..] = levels else return visit(box)

  whole = box[level.counter]
  var low = whole.low
  while low <= whole.high {
    // The last piece is cut short at the edge of the box.
    high = min(low + level.step - 1, whole.high)
    box[level.counter] = Span { low, high }

    // allow(deep-input): reading bytecode limits the number of levels.
    each_piece(levels[1..], edit box, visit)
    low = high + 1
  }

  box[level.counter] = whole
}
