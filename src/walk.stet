// Steps through the pieces that a schedule cuts a box into, as an odometer does.

must only panic explicitly

part proofs/walk

import ./linear { Point, Span, is_inside }
import ./pair { Pair }
import ./schedule {
  Level, corner_of, is_reversed, pins, piece_start, standing, times_visited, reversal_in_join,
  reversal_needs_both,
}

// `wholes` has, for each level that has cut the current piece, the span that it was given.
internal type Walk {
  levels: [Level],
  internal readonly piece: List<Span>,
  wholes: List<Span> = [],
  progress: Progress,
  internal readonly course: ProofOnly<Course>,
}
  claim @course.levels == @levels and can_cut(@levels, @course.box) != has_empty_span(@course.box)
  claim @progress is :finished
    or (can_cut(@levels, @course.box) and is_midway(@levels, @wholes, @piece))
  claim @course.visited + still_to_come(@levels, @wholes, @piece, @progress) == @course.all()

type Progress = fresh | midway | finished

// What a walk was asked to cut, and the pieces that it has given so far.
internal spec data Course { levels: List<Level>, box: List<Span>, visited: List<List<Span>> }

internal spec fn Course.times(self, point: [Int]) -> Int { times_visited(point, @visited) }

internal spec fn Course.pieces_left(self) -> Int { @all().size - @visited.size }

// The box isn't empty, and has each loop that the levels cut.
internal spec fn can_cut(levels: [Level], box: [Span]) -> Bool {
  (every level in levels { level.counter < box.size })
    and every span in box { 0 <= span.low <= span.high }
}

// The piece is a part of the box that isn't empty. It's no longer in any loop than a level's step
// there, and has all of each loop that no level cuts.
internal spec fn is_piece(piece: [Span], levels: [Level], box: [Span]) -> Bool {
  piece.size == box.size and every i in 0..box.size {
    box[i].low <= piece[i].low <= piece[i].high <= box[i].high
      and (if pins(levels, i) { piece[i].low == piece[i].high })
      and (piece[i] == box[i] or any level in levels { level.counter == i })
      and every level in levels {
        level.counter != i or piece[i].high - piece[i].low < level.step
      }
  }
}

internal fn Walk.new(levels: [Level], take box: List<Span>) -> Walk {
  proved require (every level in levels { level.counter < box.size })
    and every span in box { span.low >= 0 }
  claim result.course == Course { levels, box, visited: [] }

  // The outer loops of an empty box may be very long, so it's caught here.
  progress: Progress = if box.any(span => span.low > span.high) { :finished } else { :fresh }
  Walk { levels, progress, course: proof_only(Course { levels, box, visited: [] }), piece: box }
}

// Moves to the next piece, or returns false if there are no more.
internal fn Walk.next(edit self) -> Bool {
  spec was = old @course

  claim terminates
  claim @course == if result { Course { ..was, visited: was.visited + [@piece] } } else { was }
  claim @course.pieces_left() >= 0
  claim if result { is_piece(@piece, was.levels, was.box) }

  // No iteration is in two pieces, and by the end each has been in one.
  claim every point: Point {
    if result {
      not is_inside(point.at, @piece) or was.times(point.at) == 0
    } else {
      was.times(point.at) == if is_inside(point.at, was.box) { 1 } else { 0 }
    }
  }

  // The pieces come in the order that the levels give their iterations.
  claim every pair: Pair {
    if result and is_inside(pair.earlier, @piece) {
      order = standing(pair, was.levels, corner_of(was.box))
      (order is :behind or was.times(pair.later) == 0)
        and (order is :together or not is_inside(pair.later, @piece))
    }
  }

  spec all = @course.all()
  prove every point: Point {
    times_visited(point.at, all) == if is_inside(point.at, @course.box) { 1 } else { 0 }
  } by {
    pieces_cover(point.at, @levels, @course.box)
  }

  if @progress is :finished { return false }
  if @progress is :midway and not move_on(@levels, edit @wholes, edit @piece) {
    @progress = :finished
    return false
  }

  cut_first(@levels, edit @wholes, edit @piece)
  @progress = :midway

  proof pieces_are_parts(@levels, @course.box)
  spec rest = later_pieces(@levels, @wholes, @piece)
  prove all == @course.visited + [@piece] + rest
  prove all[@course.visited.size] == @piece
  prove every pair: Pair {
    if is_inside(pair.earlier, @piece) {
      order = standing(pair, @levels, corner_of(@course.box))
      (order is :behind or @course.times(pair.later) == 0)
        and (order is :together or not is_inside(pair.later, @piece))
    }
  } by {
    pieces_keep_order(pair, @levels, @course.box)
    together_in_piece(pair, @levels, @course.box)
    reversal_stays(pair, @course.visited + [@piece], rest)
  }

  @course = proof_only(Course { ..@course, visited: @course.visited + [@piece] })
  true
}

// Has each level that hasn't cut the piece yet take the first of its parts.
inline fn cut_first(levels: [Level], edit wholes: List<Span>, edit piece: [Span]) {
  spec all = pieces_from(levels, old wholes, old piece)

  proved require is_midway(levels, wholes, piece)
  claim is_midway(levels, wholes, piece) and all == [piece] + later_pieces(levels, wholes, piece)

  while levels.get(wholes.size) is some(level) {
    invariant is_midway(levels, wholes, piece) and all == pieces_from(levels, wholes, piece)
    decreases levels.size - wholes.size

    whole = piece[level.counter]
    wholes.push(whole)
    piece[level.counter] = first_part(whole, level.step)
  }
}

// Backs out to the innermost level that has some of its span left, and makes that the piece.
// Returns false if none has.
inline fn move_on(levels: [Level], edit wholes: List<Span>, edit piece: [Span]) -> Bool {
  spec all = later_pieces(levels, old wholes, old piece)

  proved require is_midway(levels, wholes, piece)
  claim is_midway(levels, wholes, piece)
  claim if result {
    all == pieces_from(levels, wholes, piece)
  } else {
    all.is_empty() and wholes.is_empty()
  }

  while wholes.last() is some(whole) {
    invariant is_midway(levels, wholes, piece) and all == later_pieces(levels, wholes, piece)
    decreases wholes.size

    level = levels[wholes.size - 1]
    done = piece[level.counter].high
    if done < whole.high {
      piece[level.counter] = first_part(Span { low: done + 1, high: whole.high }, level.step)
      return true
    }

    piece[level.counter] = whole
    wholes.truncate(wholes.size - 1)
  }

  false
}

// The last part of a span is cut short at its edge.
fn first_part(span: Span, step: Int) -> Span {
  proved require 0 <= span.low <= span.high, step >= 1
  claim result == head(span, step)

  Span { low: span.low, high: span.low + min(step - 1, span.high - span.low) }
}
