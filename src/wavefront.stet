// Runs a sweep in which each cell needs its neighbors' new values, so that no loop is free. Each
// lane takes a row, and stays far enough behind the lane before it that those values are ready.

import ./bands { Round, Shift }
import ./lanes { Patch, Seat, lane_count }
import ./linear { Span }

// Each lag takes a search to try. This one serves a stencil that reaches seven cells diagonally.
internal const longest_lag = 8

// In turn t, lane k makes trip `t - k * lag` of the loop over `columns`, if there is one.
internal data Wavefront { columns: Size, lag: Int } where 1 <= lag <= longest_lag

internal fn Wavefront.turns(self, rows: Int, columns: Int) -> Int { columns + (rows - 1) * @lag }

// Returns the longest patch that begins at a turn, and doesn't go beyond the last. The lanes start
// one by one, and then finish one by one.
internal fn Wavefront.patch_from(
  self,
  turn: Int,
  last_turn: Int,
  rows: Int,
  columns: Int,
) -> Patch {
  proved require 0 <= turn <= last_turn < columns + (rows - 1) * @lag and rows >= 1 and columns >= 1
  claim turn == result.turns.low <= result.turns.high <= last_turn
  claim result.lanes.low >= 0 and result.lanes.high < rows

  // In each of its turns, it has just those lanes that have a trip to make.
  claim every seat: Seat {
    if result.turns.has(seat.turn) {
      result.lanes.has(seat.lane)
        == (0 <= seat.lane < rows and 0 <= seat.turn - seat.lane * @lag < columns)
    }
  }

  low = max(turn - columns + 1, 0).ceil_div(@lag)
  high = min(turn / @lag, rows - 1)

  // The lanes stay the same until the first of them finishes, or another starts.
  var until = min(columns - 1 + low * @lag, last_turn)
  if high < rows - 1 { until = min(until, (high + 1) * @lag - 1) }

  Patch { lanes: Span { low, high }, turns: Span { low: turn, high: until } }
}

// Shares a sweep among cores. Each band of `lane_count` rows takes `stretch` turns in one round of
// every `gap`, and stays `band_lag` turns behind the band above it, as each lane does behind the
// last.
internal data Relay { bands: Int, gap: Int, turns: Int, band_lag: Int, stretch: Int }
  where bands >= 1, gap >= 1, turns >= 1, band_lag >= 1, stretch >= 1

internal fn Wavefront.relay(self, bands: Int, gap: Int, columns: Int, stretch: Int) -> Relay {
  Relay { bands, gap, turns: @turns(lane_count, columns), band_lag: lane_count * @lag, stretch }
}

internal spec fn Relay.has(self, shift: Shift) -> Bool {
  0 <= shift.band < @bands and 0 <= shift.turn < @turns
}

// Which stretch a turn is in, if the stretches are counted from when the first band begins.
spec fn Relay.stretch_of(self, shift: Shift) -> Int {
  (shift.turn + shift.band * @band_lag).floor_div(@stretch)
}

// The round in which a band takes a turn.
internal spec fn Relay.time_of(self, shift: Shift) -> Int { shift.band + @gap * @stretch_of(shift) }

internal fn Relay.rounds(self) -> Int {
  claim every shift: Shift {
    if @has(shift) { 0 <= @time_of(shift) < result }
  }

  stretches = ((@bands - 1) * @band_lag + @turns).ceil_div(@stretch)

  @bands + @gap * stretches
}

// Returns none if no band has any turns in the round.
internal fn Relay.round(self, time: Int) -> Round? {
  proved require time >= 0
  claim if result is some(round) {
    round.turns is not none and round.is_modest() and round.is_among(@bands, @gap)
  }

  claim every shift: Shift {
    if @has(shift) {
      (result is some(round) and round.has(shift, @gap)) == (@time_of(shift) == time)
    }
  }

  // Of two bands in a round, the lower has had one stretch fewer, and lags too.
  behind = @stretch + @gap * @band_lag
  top = time % @gap
  start = time / @gap * @stretch - top * @band_lag
  finished = max((start - @turns).floor_div(behind) + 1, 0)
  started = min((start + @stretch).ceil_div(behind), (@bands - top).ceil_div(@gap))
  prove every shift: Shift {
    if @has(shift) {
      (@time_of(shift) == time)
        == (shift.band % @gap == top
          and finished <= shift.band / @gap < started
          and start <= shift.turn + shift.band / @gap * behind < start + @stretch)
    }
  } by {
    due_at(self, shift, time)
    between_first_and_last(self, shift, start, behind)
  }

  if started <= finished { return none }

  low = start - finished * behind
  round = Round {
    first: top + finished * @gap,
    count: started - finished,
    turns: Span { low, high: low + @stretch - 1 },
    behind,
  }

  prove top + (started - 1) * @gap < @bands
  prove every shift: Shift {
    if @has(shift) { round.has(shift, @gap) == (@time_of(shift) == time) }
  } by {
    round_has_places(round, shift, @gap, top, finished)
  }

  round
}

// A band that has a turn in the round has started, and hasn't finished.
proof fn between_first_and_last(relay: Relay, shift: Shift, start: Int, behind: Int) {
  spec place = shift.band / relay.gap

  require relay.has(shift), behind >= 1

  claim place < (relay.bands - shift.band % relay.gap).ceil_div(relay.gap)
  claim if start <= shift.turn + place * behind { (start - relay.turns).floor_div(behind) < place }
  claim if shift.turn + place * behind < start + relay.stretch {
    place < (start + relay.stretch).ceil_div(behind)
  }
}

proof fn round_has_places(round: Round, shift: Shift, gap: Int, top: Int, finished: Int) {
  spec task = shift.band / gap - finished

  require 0 <= top < gap, shift.band >= 0, round.first == top + finished * gap

  claim round.has(shift, gap)
    == (shift.band % gap == top
      and 0 <= task < round.count
      and if round.turns is some(span) { span.has(shift.turn + task * round.behind) })

  if shift.band % gap == top { prove round.task_of(shift.band, gap) == task }
}

proof fn due_at(relay: Relay, shift: Shift, time: Int) {
  spec top = time % relay.gap
  spec place = shift.band / relay.gap
  spec start = time / relay.gap * relay.stretch - top * relay.band_lag

  require relay.has(shift), time >= 0

  claim (relay.time_of(shift) == time)
    == (shift.band % relay.gap == top
      and start
        <= shift.turn + place * (relay.stretch + relay.gap * relay.band_lag)
        < start + relay.stretch)

  prove relay.time_of(shift)
    == shift.band % relay.gap + relay.gap * (place + relay.stretch_of(shift))
}

// A lower band takes a turn after the bands above it have taken theirs, once their lag is allowed
// for.
internal proof fn relay_keeps_order(relay: Relay, first: Shift, second: Shift) {
  require first.band <= second.band
  require first.turn + first.band * relay.band_lag <= second.turn + second.band * relay.band_lag
  claim relay.time_of(first) + second.band - first.band <= relay.time_of(second)
}
