// Runs a sweep in which each cell needs its neighbors' new values, so that no loop is free. Each
// lane takes a row, and stays far enough behind the lane before it that those values are ready.

import ./lanes { Patch }
import ./linear { Span }

// In turn t, lane k makes trip `t - k * lag` of the loop over `columns`, if there is one.
internal data Wavefront { columns: Size, lag: Int }

// Visits the turns of some rows in order. The lanes start one by one, and then finish one by one.
internal fn Wavefront.each_patch(self, rows: Int, columns: Int, visit: fn(Patch)) {
  last_turn = columns - 1 + (rows - 1) * @lag
  var turn = 0
  while turn <= last_turn {
    low = max(turn - columns + 1, 0).ceil_div(@lag)
    high = min(turn / @lag, rows - 1)

    // The lanes stay the same until the first of them finishes, or another starts.
    var until = columns - 1 + low * @lag
    if high < rows - 1 { until = min(until, (high + 1) * @lag - 1) }

    visit(Patch { lanes: Span { low, high }, turns: Span { low: turn, high: until } })
    turn = until + 1
  }
}
