// The order in which a nest's iterations run.
//
// A schedule is a list of levels, outermost first. The iterations start as one box. Each level cuts
// the box that it's given along one loop, and hands the pieces in turn to the next level. So a
// level with a step of 1 is a plain loop, and one with a larger step is a loop over tiles.

part proofs/schedule

import ./linear { Point, Span, is_inside }
import ./nest { Pair }

internal data Level { counter: Size, step: Int } where step >= 1

// One of the levels steps the counter by 1, so that it has a single value in each of their pieces.
internal spec fn pins(levels: [Level], counter: Int) -> Bool {
  any level in levels { level.counter == counter and level.step == 1 }
}

// The levels only cut loops that exist, and never one that's already pinned.
internal spec fn is_nested(levels: [Level], loops: Int) -> Bool {
  every j, inner in levels {
    inner.counter < loops
      and every i in 0..j { levels[i].counter != inner.counter or levels[i].step > 1 }
  }
}

// Each counter's last level has a step of 1, so each piece is a single iteration.
internal spec fn is_complete(levels: [Level], loops: Int) -> Bool {
  is_nested(levels, loops) and every counter in 0..loops { pins(levels, counter) }
}

// Returns the schedule that runs the loops in the given order, with no tiles.
internal fn untiled(order: [Size]) -> List<Level> {
  claim result.size == order.size
  claim every i, level in result { level.counter == order[i] and level.step == 1 }

  order.map(counter => Level { counter, step: 1 })
}

// Returns the box of all the iterations of loops that make the given numbers of trips.
internal fn whole_box(trips: [Size]) -> List<Span> {
  trips.map(count => Span { low: 0, high: count - 1 })
}

// The earlier iteration is never behind the later one at any level, up to one that parts them.
internal spec fn stays_ahead(pair: Pair, levels: [Level]) -> Bool {
  level = levels.first() else return true
  earlier = pair.earlier.get(level.counter) else return false
  later = pair.later.get(level.counter) else return false
  earlier <= later and ((earlier < later and level.step == 1) or stays_ahead(pair, levels[1..]))
}

// The pieces that have been visited, in order. Only proofs keep this.
internal spec data Visits { pieces: List<List<Span>> }

internal spec fn times_visited(point: [Int], pieces: [List<Span>]) -> Int {
  pieces.count(piece => is_inside(point, piece))
}

// Some piece that holds the later iteration comes before one that holds the earlier.
internal spec fn is_reversed(pair: Pair, pieces: [List<Span>]) -> Bool {
  last = pieces.last() else return false
  before = pieces[..pieces.size - 1]
  is_reversed(pair, before)
    or (is_inside(pair.earlier, last) and times_visited(pair.later, before) > 0)
}

// Visits the pieces that the levels cut the box into, in order, and leaves the box as it was.
internal fn each_piece(levels: [Level], edit box: [Span], visit: fn([Span])) -> ProofOnly<Visits> {
  claim terminates
  claim box == old box

  // Each iteration is in exactly one piece, and nothing else is in any.
  claim every point: Point {
    times_visited(point.at, result.pieces) == if is_inside(point.at, box) { 1 } else { 0 }
  }

  claim every pair: Pair {
    if stays_ahead(pair, levels) { not is_reversed(pair, result.pieces) }
  }

  [level, ..] = levels else {
    visit(box)
    return proof_only(Visits { pieces: [box] })
  }

  whole = box[level.counter]
  var low = whole.low
  spec var visits = Visits { pieces: [] }
  while low <= whole.high {
    invariant low >= whole.low and box == (old box).with_item_at(level.counter, box[level.counter])
    invariant every point: Point {
      times_visited(point.at, visits.pieces)
        == if is_inside(point.at, old box) and point.at[level.counter] < low { 1 } else { 0 }
    }

    invariant every pair: Pair {
      if stays_ahead(pair, levels) { not is_reversed(pair, visits.pieces) }
    }

    // The last piece is cut short at the edge of the box.
    high = min(low + level.step - 1, whole.high)
    box[level.counter] = Span { low, high }

    // allow(deep-input): reading bytecode limits the number of levels.
    inner = each_piece(levels[1..], edit box, visit)

    prove every pair: Pair {
      if stays_ahead(pair, levels) { not is_reversed(pair, visits.pieces + inner.pieces) }
    } by {
      reversal_needs_both(pair, inner.pieces)
      reversal_in_join(pair, visits.pieces, inner.pieces)
    }

    spec visits = Visits { pieces: visits.pieces + inner.pieces }
    low = high + 1
  }

  box[level.counter] = whole
  proof_only(visits)
}
