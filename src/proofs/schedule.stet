// How the order of visits follows from the order within each part of them.

part of schedule

internal proof fn reversal_needs_both(pair: Pair, pieces: [List<Span>]) {
  claim if is_reversed(pair, pieces) {
    times_visited(pair.earlier, pieces) > 0 and times_visited(pair.later, pieces) > 0
  }

  if pieces.size > 0 { reversal_needs_both(pair, pieces[..pieces.size - 1]) }
}

internal proof fn reversal_in_join(pair: Pair, first: [List<Span>], second: [List<Span>]) {
  claim if is_reversed(pair, first + second) {
    is_reversed(pair, first)
      or is_reversed(pair, second)
      or (times_visited(pair.later, first) > 0 and times_visited(pair.earlier, second) > 0)
  }

  if second.size > 0 { reversal_in_join(pair, first, second[..second.size - 1]) }
}

// The legality test's condition is enough, wherever the tiles' edges fall.
internal proof fn staying_ahead_is_not_behind(pair: Pair, levels: [Level], corner: [Int]) {
  claim if stays_ahead(pair, levels) { standing(pair, levels, corner) is not :behind }
}

internal proof fn stays_ahead_in_outer_levels(pair: Pair, levels: [Level], count: Int) {
  require 0 <= count <= levels.size
  claim if stays_ahead(pair, levels) { stays_ahead(pair, levels[..count]) }

  if count > 0 { stays_ahead_in_outer_levels(pair, levels[1..], count - 1) }
}

// The pair and the corner have a count for each loop that the levels cut.
internal spec fn can_compare(pair: Pair, levels: [Level], corner: [Int]) -> Bool {
  pair.earlier.size == corner.size
    and pair.later.size == corner.size
    and every level in levels { level.counter < corner.size }
}

// Once the outer levels have parted two iterations, the inner ones don't matter.
internal proof fn outer_levels_decide(pair: Pair, levels: [Level], corner: [Int], count: Int) {
  spec outer = standing(pair, levels[..count], corner)

  require can_compare(pair, levels, corner), 0 <= count <= levels.size

  claim outer is :together or outer == standing(pair, levels, corner)

  if count > 0 {
    outer_levels_decide(pair, levels[1..], next_corner(pair, levels[0], corner), count - 1)
  }
}

// If the outer levels don't part two iterations, then plain loops inside them do as they would
// alone.
internal proof fn plain_loops_decide(
  pair: Pair,
  levels: [Level],
  corner: [Int],
  count: Int,
  other: [Int],
) {
  require can_compare(pair, levels, corner), 0 <= count <= levels.size, other.size == corner.size
  require every i in count..levels.size { levels[i].step == 1 }
  claim if standing(pair, levels[..count], corner) is :together {
    standing(pair, levels, corner) == standing(pair, levels[count..], other)
  }

  decreases levels.size

  if count > 0 {
    plain_loops_decide(pair, levels[1..], next_corner(pair, levels[0], corner), count - 1, other)
  } else if levels.size > 0 {
    plain_loops_decide(
      pair,
      levels[1..],
      next_corner(pair, levels[0], corner),
      0,
      next_corner(pair, levels[0], other),
    )
  }
}

spec fn next_corner(pair: Pair, level: Level, corner: [Int]) -> [Int] {
  count = pair.earlier.get(level.counter) else return corner
  low = corner.get(level.counter) else return corner
  corner.with_item_at(level.counter, piece_start(count, low, level.step))
}

// Levels only part two iterations the way that one of their counters goes, and always do if
// that counter is pinned.
internal proof fn standing_follows_counts(pair: Pair, levels: [Level], corner: [Int]) {
  require can_compare(pair, levels, corner)
  claim match standing(pair, levels, corner) {
    :ahead => any level in levels { pair.distance(level.counter) > 0 }
    :behind => any level in levels { pair.distance(level.counter) < 0 }
    :together => every level in levels { level.step > 1 or pair.distance(level.counter) == 0 }
  }

  if levels.size > 0 {
    standing_follows_counts(pair, levels[1..], next_corner(pair, levels[0], corner))
  }
}

// The levels that cut a loop in which the two iterations differ.
internal spec fn moving(pair: Pair, levels: [Level]) -> [Level] {
  level = levels.first() else return []
  rest = moving(pair, levels[1..])
  if pair.distance(level.counter) == 0 { rest } else { [level] + rest }
}

// A loop in which two iterations don't differ can be cut anywhere, and in any way.
internal proof fn only_moving_levels_matter(
  pair: Pair,
  a: [Level],
  a_corner: [Int],
  b: [Level],
  b_corner: [Int],
) {
  require can_compare(pair, a, a_corner), can_compare(pair, b, b_corner)
  require moving(pair, a) == moving(pair, b)
  require every i in 0..a_corner.size { pair.distance(i) == 0 or a_corner[i] == b_corner[i] }
  claim standing(pair, a, a_corner) == standing(pair, b, b_corner)
  decreases a.size + b.size

  if a.size > 0 and pair.distance(a[0].counter) == 0 {
    only_moving_levels_matter(pair, a[1..], next_corner(pair, a[0], a_corner), b, b_corner)
  } else if b.size > 0 and pair.distance(b[0].counter) == 0 {
    only_moving_levels_matter(pair, a, a_corner, b[1..], next_corner(pair, b[0], b_corner))
  } else if a.size > 0 and b.size > 0 {
    only_moving_levels_matter(
      pair,
      a[1..],
      next_corner(pair, a[0], a_corner),
      b[1..],
      next_corner(pair, b[0], b_corner),
    )
  }
}

// Two schedules move alike if they only differ at places where neither moves.
internal proof fn moving_alike(pair: Pair, a: [Level], b: [Level]) {
  require a.size <= b.size
  require every i, level in b {
    if pair.distance(level.counter) == 0 {
      i >= a.size or a[i].counter == level.counter
    } else {
      i < a.size and a[i] == level
    }
  }

  claim moving(pair, a) == moving(pair, b)
  decreases b.size

  if b.size > 0 { moving_alike(pair, a[min(a.size, 1)..], b[1..]) }
}

internal proof fn moving_past(pair: Pair, levels: [Level], count: Int) {
  require 0 <= count <= levels.size, every i in 0..count { pair.distance(levels[i].counter) == 0 }
  claim moving(pair, levels[count..]) == moving(pair, levels)

  if count > 0 { moving_past(pair, levels[1..], count - 1) }
}

// The two iterations share each plain loop outside the level at this depth.
internal spec fn is_first_to_move(pair: Pair, levels: [Level], depth: Int) -> Bool {
  every i, level in levels {
    i >= depth or level.step > 1 or pair.distance(level.counter) == 0
  }
}

// The level that parts two iterations does so the way that its counter goes.
internal proof fn one_level_decides(pair: Pair, levels: [Level], corner: [Int]) {
  spec order = standing(pair, levels, corner)

  require can_compare(pair, levels, corner)

  claim order is :together or any depth in 0..levels.size {
    distance = pair.distance(levels[depth].counter)
    is_first_to_move(pair, levels, depth)
      and if order is :ahead { distance > 0 } else { distance < 0 }
  }

  decreases levels.size

  if levels.size > 0 {
    one_level_decides(pair, levels[1..], next_corner(pair, levels[0], corner))
  }
}
