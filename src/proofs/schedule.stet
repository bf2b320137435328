// How the order of visits follows from the order within each part of them.

part of schedule

internal proof fn reversal_needs_both(pair: Pair, pieces: [List<Span>]) {
  claim if is_reversed(pair, pieces) {
    times_visited(pair.earlier, pieces) > 0 and times_visited(pair.later, pieces) > 0
  }

  if pieces.size > 0 { reversal_needs_both(pair, pieces[..pieces.size - 1]) }
}

internal proof fn reversal_in_join(pair: Pair, first: [List<Span>], second: [List<Span>]) {
  claim if is_reversed(pair, first + second) {
    is_reversed(pair, first)
      or is_reversed(pair, second)
      or (times_visited(pair.later, first) > 0 and times_visited(pair.earlier, second) > 0)
  }

  if second.size > 0 { reversal_in_join(pair, first, second[..second.size - 1]) }
}

// The legality test's condition is enough, wherever the tiles' edges fall.
internal proof fn staying_ahead_is_not_behind(pair: Pair, levels: [Level], corner: [Int]) {
  claim if stays_ahead(pair, levels) { standing(pair, levels, corner) is not :behind }
}

internal proof fn stays_ahead_in_outer_levels(pair: Pair, levels: [Level], count: Int) {
  require 0 <= count <= levels.size
  claim if stays_ahead(pair, levels) { stays_ahead(pair, levels[..count]) }

  if count > 0 { stays_ahead_in_outer_levels(pair, levels[1..], count - 1) }
}
