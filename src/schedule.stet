// The order in which a nest's iterations run.
//
// A schedule is a list of levels, outermost first. The iterations start as one box. Each level cuts
// the box that it's given along one loop, and hands the pieces in turn to the next level. So a
// level with a step of 1 is a plain loop, and one with a larger step is a loop over tiles.

must only panic explicitly

part proofs/schedule

import ./linear { Span, is_inside }
import ./pair { Pair }

internal data Level { counter: Size, step: Int } where step >= 1

// One of the levels steps the counter by 1, so that it has a single value in each of their pieces.
internal spec fn pins(levels: [Level], counter: Int) -> Bool {
  any level in levels { level.counter == counter and level.step == 1 }
}

// The levels only cut loops that exist, and never one that's already pinned.
internal spec fn is_nested(levels: [Level], loops: Int) -> Bool {
  every j, inner in levels {
    inner.counter < loops
      and every i in 0..j { levels[i].counter != inner.counter or levels[i].step > 1 }
  }
}

// Each counter's last level has a step of 1, so each piece is a single iteration.
internal spec fn is_complete(levels: [Level], loops: Int) -> Bool {
  is_nested(levels, loops) and every counter in 0..loops { pins(levels, counter) }
}

// The counters of the plain loops, from the outermost in.
internal spec fn loop_order(levels: [Level]) -> [Size] {
  levels.filter(level => level.step == 1).map(level => level.counter)
}

// The order has each of so many loops once.
internal spec fn is_order(order: [Size], loops: Int) -> Bool {
  order.size == loops
    and (every j in 0..order.size {
      order[j] < loops and every i in 0..j { order[i] != order[j] }
    })
    and every counter in 0..loops {
      any each in order { each == counter }
    }
}

// Returns the schedule that runs the loops in the given order, with no tiles.
internal fn untiled(order: [Size]) -> List<Level> {
  claim result.size == order.size
  claim every i, level in result { level.counter == order[i] and level.step == 1 }
  claim loop_order(result) == order

  order.map(counter => Level { counter, step: 1 })
}

// Returns the box of all the iterations of loops that make the given numbers of trips.
internal fn whole_box(trips: [Size]) -> List<Span> {
  claim corner_of(result) == origin(trips.size)
  claim result.size == trips.size
    and every i, span in result { span.low == 0 and span.high == trips[i] - 1 }

  trips.map(count => Span { low: 0, high: count - 1 })
}

// Sets the counts to those of a box's first iteration.
internal fn copy_corner(box: [Span], edit counts: [Int]) {
  require counts.size == box.size
  claim counts == corner_of(box)

  for i, span in box { counts[i] = span.low }
}

// The earlier iteration is never behind the later one at any level, up to one that parts them.
internal spec fn stays_ahead(pair: Pair, levels: [Level]) -> Bool {
  level = levels.first() else return true
  earlier = pair.earlier.get(level.counter) else return false
  later = pair.later.get(level.counter) else return false
  earlier <= later and ((earlier < later and level.step == 1) or stays_ahead(pair, levels[1..]))
}

// Where a pair's earlier iteration comes, beside the later one. They may be in the same piece.
internal spec type Standing = ahead | together | behind

// The order that the levels give two iterations of a box, whose lowest counts are `corner`.
internal spec fn standing(pair: Pair, levels: [Level], corner: [Int]) -> Standing {
  level = levels.first() else return :together
  earlier = pair.earlier.get(level.counter) else return :together
  later = pair.later.get(level.counter) else return :together
  low = corner.get(level.counter) else return :together
  start = piece_start(earlier, low, level.step)
  if start == piece_start(later, low, level.step) {
    standing(pair, levels[1..], corner.with_item_at(level.counter, start))
  } else if earlier < later {
    :ahead
  } else {
    :behind
  }
}

internal spec fn corner_of(box: [Span]) -> [Int] { box.map(span => span.low) }

internal spec fn origin(loops: Int) -> [Int] { range_list(0, loops).map(_ => 0) }

// Where the piece that has this count begins, if pieces of `step` are cut from `low`.
internal spec fn piece_start(count: Int, low: Int, step: Int) -> Int {
  if step <= 1 { count } else { count - (count - low).floor_mod(step) }
}

// The pieces that have been visited, in order. Only proofs keep this.
internal spec data Visits { pieces: List<List<Span>> }

internal spec fn times_visited(point: [Int], pieces: [List<Span>]) -> Int {
  pieces.count(piece => is_inside(point, piece))
}

// Some piece that holds the later iteration comes before one that holds the earlier.
internal spec fn is_reversed(pair: Pair, pieces: [List<Span>]) -> Bool {
  last = pieces.last() else return false
  before = pieces[..pieces.size - 1]
  is_reversed(pair, before)
    or (is_inside(pair.earlier, last) and times_visited(pair.later, before) > 0)
}
