// Finds which of a vector's iterations gives a peak its best value, for the peak's place.

import ./lanes { Patch, Seat, lane_count }
import ./peak { Extreme, Find, Peak, nowhere }

// The ordinals of a patch's iterations. That of its first lane in its first turn is `first`.
internal data Ordinals { first: Size, across: Int, along: Int }

// The ordinal that's so many lanes and turns from the first.
internal spec fn Ordinals.at(self, lane: Int, turn: Int) -> Int {
  @first + turn * @along + lane * @across
}

internal spec fn Ordinals.of(self, seat: Seat, patch: Patch) -> Int {
  @at(seat.lane - patch.lanes.low, seat.turn - patch.turns.low)
}

// In so many lanes and turns from the first, each ordinal is a Size.
internal spec fn Ordinals.fit(self, lanes: Int, turns: Int) -> Bool {
  every seat: Seat {
    if 0 <= seat.lane < lanes and 0 <= seat.turn < turns {
      0 <= @at(seat.lane, seat.turn) <= Size.largest()
    }
  }
}

internal spec fn can_search(patch: Patch, ordinals: Ordinals?) -> Bool {
  if ordinals is some(known) {
    known.fit(patch.lanes.high - patch.lanes.low + 1, patch.turns.high - patch.turns.low + 1)
  }
}

// A peak with a place has each turn store its values `at` a vector of the scratch, as in a
// register. The search looks there after each, and keeps the best find of each lane.
internal data Search {
  peak: Peak,
  at: Size,
  values: [F64; lane_count],
  ordinals: [Size; lane_count],
}

internal spec fn are_in_scratch(searches: [Search], scratch: Int) -> Bool {
  every search in searches { search.at + lane_count <= scratch }
}

internal fn Search.new(take peak: Peak, at: Size) -> Search {
  Search { at, values: [peak.extreme.start; lane_count], ordinals: [nowhere; lane_count], peak }
}

// Looks at the values that so many lanes gave in one turn of a patch. The other lanes were idle.
internal simd fn Search.look(edit self, scratch: [F64], lanes: Int, ordinals: Ordinals, turn: Int) {
  proved require 1 <= lanes <= lane_count and @at + lane_count <= scratch.size
  proved require turn >= 0 and ordinals.fit(lanes, turn + 1)
  claim never panics
  claim @peak == old @peak and @at == old @at
  claim every lane in 0..lane_count {
    was = (old self).find_of(lane)
    if lane < lanes {
      every find: Find {
        if identical(find.value, scratch[@at + lane]) and find.ordinal == ordinals.at(lane, turn) {
          identical(@find_of(lane), @peak.extreme.better(was, find))
        }
      }
    } else {
      identical(@find_of(lane), was)
    }
  }

  prove every lane in 0..lanes { 0 <= ordinals.at(lane, turn) <= Size.largest() }

  prove 0 <= ordinals.at(0, turn) <= Size.largest()
  given = scratch[@at..@at + lanes]
  first = ordinals.first + turn * ordinals.along
  extreme = @peak.extreme
  for lane in 0..lanes {
    find = Find { value: given[lane], ordinal: first + lane * ordinals.across }
    best = extreme.better(@find_of(lane), find)
    (@values[lane], @ordinals[lane]) = (best.value, best.ordinal)
  }
}

inline fn Search.find_of(self, lane: Int) -> Find {
  Find { value: @values[lane], ordinal: @ordinals[lane] }
}

internal fn Search.best(self) -> Find {
  claim any lane in 0..lane_count { identical(result, @find_of(lane)) }
  claim every lane in 0..lane_count {
    identical(@peak.extreme.better(result, @find_of(lane)), result)
  }

  var best = @find_of(0)
  for lane in 1..lane_count {
    invariant every done in 0..lane { identical(@peak.extreme.better(best, @find_of(done)), best) }

    best = @peak.extreme.better(best, @find_of(lane))
  }

  best
}
