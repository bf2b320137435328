// The pieces of a box as a list, why a walk goes through just that list, and what's true of it.

part of walk

spec fn head(span: Span, step: Int) -> Span {
  if step < 1 or span.low + step > span.high {
    span
  } else {
    Span { low: span.low, high: span.low + step - 1 }
  }
}

// The first level's first part comes first, as the other levels cut it, and then the rest.
spec fn pieces(levels: [Level], box: [Span]) -> [List<Span>] {
  decreases (levels.size, length_to_cut(levels, box))

  level = levels.first() else return [box]
  span = box.get(level.counter) else return []
  part = head(span, level.step)
  pieces(levels[1..], box.with_item_at(level.counter, part))
    + if part.high < span.high {
      pieces(levels, box.with_item_at(level.counter, Span { low: part.high + 1, high: span.high }))
    } else {
      []
    }
}

spec fn length_to_cut(levels: [Level], box: [Span]) -> Int {
  level = levels.first() else return 0
  span = box.get(level.counter) else return 0
  max(span.high - span.low, 0)
}

spec fn is_midway(levels: [Level], wholes: [Span], piece: [Span]) -> Bool {
  can_cut(levels, piece)
    and wholes.size <= levels.size
    and every span in wholes { 0 <= span.low <= span.high }
}

// The pieces that are still to be cut from the wholes, once this piece is done.
spec fn later_pieces(levels: [Level], wholes: [Span], piece: [Span]) -> [List<Span>] {
  whole = wholes.last() else return []
  depth = wholes.size - 1
  level = levels.get(depth) else return []
  span = piece.get(level.counter) else return []
  outer = later_pieces(levels, wholes[..depth], piece.with_item_at(level.counter, whole))
  if span.high >= whole.high { return outer }

  rest = Span { low: span.high + 1, high: whole.high }
  pieces(levels[depth..], piece.with_item_at(level.counter, rest)) + outer
}

// This piece, as the remaining levels cut it, and those after it.
spec fn pieces_from(levels: [Level], wholes: [Span], piece: [Span]) -> [List<Span>] {
  pieces(levels[min(wholes.size, levels.size)..], piece) + later_pieces(levels, wholes, piece)
}

spec fn has_empty_span(box: [Span]) -> Bool {
  any span in box { span.low > span.high }
}

spec fn Course.all(self) -> [List<Span>] {
  if has_empty_span(@box) { [] } else { pieces(@levels, @box) }
}

spec fn still_to_come(
  levels: [Level],
  wholes: [Span],
  piece: [Span],
  progress: Progress,
) -> [List<Span>] {
  match progress {
    :fresh => pieces_from(levels, wholes, piece)
    :midway => later_pieces(levels, wholes, piece)
    :finished => []
  }
}

// The box's first part and the rest of it, along the first level's loop.
spec fn front(level: Level, box: [Span]) -> [Span] {
  span = box.get(level.counter) else return box
  box.with_item_at(level.counter, head(span, level.step))
}

spec fn has_back(level: Level, box: [Span]) -> Bool {
  box.get(level.counter) is some(span) and head(span, level.step).high < span.high
}

spec fn back(level: Level, box: [Span]) -> [Span] {
  if not has_back(level, box) { return box }
  span = box[level.counter]
  box.with_item_at(level.counter, Span { low: head(span, level.step).high + 1, high: span.high })
}

proof fn pieces_split(levels: [Level], box: [Span]) {
  spec level = levels[0]

  require can_cut(levels, box), levels.size > 0

  claim can_cut(levels[1..], front(level, box)) and can_cut(levels, back(level, box))
  claim if has_back(level, box) {
    length_to_cut(levels, back(level, box)) < length_to_cut(levels, box)
  }

  claim pieces(levels, box)
    == pieces(levels[1..], front(level, box))
      + if has_back(level, box) { pieces(levels, back(level, box)) } else { [] }
}

proof fn pieces_are_parts(levels: [Level], box: [Span]) {
  require can_cut(levels, box)
  claim every piece in pieces(levels, box) { is_piece(piece, levels, box) }
  decreases (levels.size, length_to_cut(levels, box))

  if levels.first() is some(level) {
    pieces_split(levels, box)
    pieces_are_parts(levels[1..], front(level, box))
    if has_back(level, box) { pieces_are_parts(levels, back(level, box)) }
  }
}

proof fn pieces_cover(point: [Int], levels: [Level], box: [Span]) {
  require can_cut(levels, box)
  claim times_visited(point, pieces(levels, box)) == if is_inside(point, box) { 1 } else { 0 }
  decreases (levels.size, length_to_cut(levels, box))

  if levels.first() is some(level) {
    pieces_cover(point, levels[1..], front(level, box))
    if has_back(level, box) { pieces_cover(point, levels, back(level, box)) }
  }
}

// How a pair stands in a box follows from how it stands in the front or the back.
proof fn standing_splits(pair: Pair, levels: [Level], box: [Span]) {
  spec level = levels[0]
  spec order = standing(pair, levels, corner_of(box))

  require can_cut(levels, box), levels.size > 0

  claim if is_inside(pair.earlier, front(level, box)) and is_inside(pair.later, front(level, box)) {
    order == standing(pair, levels[1..], corner_of(front(level, box)))
  }

  claim order == standing(pair, levels, corner_of(back(level, box)))
  claim if has_back(level, box)
      and is_inside(pair.later, front(level, box))
      and is_inside(pair.earlier, back(level, box)) {
    order is :behind
  }

  low = box[level.counter].low
  prove corner_of(front(level, box)) == corner_of(box).with_item_at(level.counter, low)
  if level.counter < pair.earlier.size and level.counter < pair.later.size {
    starts_repeat(pair.earlier[level.counter], low, level.step)
    starts_repeat(pair.later[level.counter], low, level.step)
    start = piece_start(pair.earlier[level.counter], low, level.step)
    prove corner_of(back(level, box)).with_item_at(level.counter, start)
      == corner_of(box).with_item_at(level.counter, start)
  }
}

proof fn starts_repeat(count: Int, low: Int, step: Int) {
  require step >= 1
  claim piece_start(count, low + step, step) == piece_start(count, low, step)
  claim (piece_start(count, low, step) == low) == (low <= count < low + step)
}

proof fn pieces_keep_order(pair: Pair, levels: [Level], box: [Span]) {
  require can_cut(levels, box)
  claim standing(pair, levels, corner_of(box)) is :behind
    or not is_reversed(pair, pieces(levels, box))
  decreases (levels.size, length_to_cut(levels, box))

  if levels.first() is some(level) {
    standing_splits(pair, levels, box)
    first = pieces(levels[1..], front(level, box))
    pieces_keep_order(pair, levels[1..], front(level, box))
    pieces_cover(pair.earlier, levels[1..], front(level, box))
    pieces_cover(pair.later, levels[1..], front(level, box))
    reversal_needs_both(pair, first)
    if has_back(level, box) {
      pieces_keep_order(pair, levels, back(level, box))
      pieces_cover(pair.earlier, levels, back(level, box))
      reversal_in_join(pair, first, pieces(levels, back(level, box)))
    }
  }
}

proof fn together_in_piece(pair: Pair, levels: [Level], box: [Span]) {
  require can_cut(levels, box)
  claim every piece in pieces(levels, box) {
    if is_inside(pair.earlier, piece) and is_inside(pair.later, piece) {
      standing(pair, levels, corner_of(box)) is :together
    }
  }

  decreases (levels.size, length_to_cut(levels, box))

  if levels.first() is some(level) {
    pieces_split(levels, box)
    standing_splits(pair, levels, box)
    pieces_are_parts(levels[1..], front(level, box))
    together_in_piece(pair, levels[1..], front(level, box))
    if has_back(level, box) { together_in_piece(pair, levels, back(level, box)) }
  }
}

proof fn reversal_stays(pair: Pair, first: [List<Span>], second: [List<Span>]) {
  claim if is_reversed(pair, first) { is_reversed(pair, first + second) }

  if second.size > 0 { reversal_stays(pair, first, second[..second.size - 1]) }
}
