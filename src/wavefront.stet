// Runs a sweep in which each cell needs its neighbors' new values, so that no loop is free. Each
// lane takes a row, and stays far enough behind the lane before it that those values are ready.

import ./bands { Round }
import ./lanes { Patch, lane_count }
import ./linear { Span }

// In turn t, lane k makes trip `t - k * lag` of the loop over `columns`, if there is one.
internal data Wavefront { columns: Size, lag: Int } where lag >= 1

internal fn Wavefront.turns(self, rows: Int, columns: Int) -> Int { columns + (rows - 1) * @lag }

// Visits the turns of some rows in order, or just those that are `within` a span. The lanes start
// one by one, and then finish one by one.
internal fn Wavefront.each_patch(self, rows: Int, columns: Int, within: Span?, visit: fn(Patch)) {
  var turn = 0, last_turn = @turns(rows, columns) - 1
  if within is some(span) {
    (turn, last_turn) = (max(span.low, 0), min(span.high, last_turn))
  }

  while turn <= last_turn {
    low = max(turn - columns + 1, 0).ceil_div(@lag)
    high = min(turn / @lag, rows - 1)

    // The lanes stay the same until the first of them finishes, or another starts.
    var until = min(columns - 1 + low * @lag, last_turn)
    if high < rows - 1 { until = min(until, (high + 1) * @lag - 1) }

    visit(Patch { lanes: Span { low, high }, turns: Span { low: turn, high: until } })
    turn = until + 1
  }
}

// Shares a sweep among cores. Each band of `lane_count` rows takes `stretch` turns in one round of
// every `gap`, and stays behind the band above it as each lane does behind the last.
internal fn Wavefront.each_round(
  self,
  bands: Int,
  gap: Int,
  columns: Int,
  stretch: Int,
  visit: fn(Round),
) {
  (turns, band_lag) = (@turns(lane_count, columns), lane_count * @lag)

  // Of two bands in a round, the lower has had one stretch fewer, and lags too.
  behind = stretch + gap * band_lag
  for time in 0..bands + gap * ((bands - 1) * band_lag + turns).ceil_div(stretch) {
    top = time % gap
    start = time / gap * stretch - top * band_lag
    finished = max((start - turns).floor_div(behind) + 1, 0)
    started = min((start + stretch).ceil_div(behind), (bands - top).ceil_div(gap))
    if started <= finished { continue }

    low = start - finished * behind
    visit(Round {
      first: top + finished * gap,
      count: started - finished,
      turns: Span { low, high: low + stretch - 1 },
      behind,
    })
  }
}
