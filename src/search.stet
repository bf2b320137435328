// Finds which of a vector's iterations gives a peak its best value, for the peak's place.

import ./lanes { lane_count }
import ./peak { Extreme, Find, Peak, nowhere }

// The ordinals of a patch's iterations. That of its first lane in its first turn is `first`.
internal data Ordinals { first: Int, across: Int, along: Int }

// A peak with a place has each turn store its values `at` a vector of the scratch, as in a
// register. The search looks there after each, and keeps the best find of each lane.
internal data Search {
  peak: Peak,
  at: Size,
  values: [F64; lane_count],
  ordinals: [Size; lane_count],
}

internal fn Search.new(take peak: Peak, at: Size) -> Search {
  Search { at, values: [peak.extreme.start; lane_count], ordinals: [nowhere; lane_count], peak }
}

// Looks at the values that so many lanes gave in one turn of a patch. The other lanes were idle.
internal simd fn Search.look(edit self, scratch: [F64], lanes: Int, ordinals: Ordinals, turn: Int) {
  given = scratch[@at..@at + lanes]
  first = ordinals.first + turn * ordinals.along
  extreme = @peak.extreme
  for lane in 0..lanes {
    find = Find { value: given[lane], ordinal: first + lane * ordinals.across }
    best = extreme.better(@find_of(lane), find)
    (@values[lane], @ordinals[lane]) = (best.value, best.ordinal)
  }
}

inline fn Search.find_of(self, lane: Int) -> Find {
  Find { value: @values[lane], ordinal: @ordinals[lane] }
}

internal fn Search.best(self) -> Find {
  var best = @find_of(0)
  for lane in 1..lane_count { best = @peak.extreme.better(best, @find_of(lane)) }
  best
}
