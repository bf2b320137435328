// Finds which iteration gives a peak its best value, for the peak's place.

import ./lanes { Patch, Seat, lane_count }
import ./peak { Extreme, Find, Peak, nowhere }

// The ordinals of a patch's iterations. That of its first lane in its first turn is `first`.
internal data Ordinals { first: Size, across: Int, along: Int }

// The ordinal that's so many lanes and turns from the first.
internal spec fn Ordinals.at(self, lane: Int, turn: Int) -> Int {
  @first + turn * @along + lane * @across
}

internal spec fn Ordinals.of(self, seat: Seat, patch: Patch) -> Int {
  @at(seat.lane - patch.lanes.low, seat.turn - patch.turns.low)
}

// In so many lanes and turns from the first, each ordinal is a Size.
internal spec fn Ordinals.fit(self, lanes: Int, turns: Int) -> Bool {
  every seat: Seat {
    if 0 <= seat.lane < lanes and 0 <= seat.turn < turns {
      0 <= @at(seat.lane, seat.turn) <= Size.largest()
    }
  }
}

internal spec fn can_search(patch: Patch, ordinals: Ordinals?) -> Bool {
  if ordinals is some(known) {
    known.fit(patch.lanes.high - patch.lanes.low + 1, patch.turns.high - patch.turns.low + 1)
  }
}

// A peak with a place has each turn store its values `at` a slot of the scratch, as in a register.
// The search looks there after each, and keeps the best find of each of `width` lanes.
internal data Search<width> { peak: Peak, at: Size, values: [F64; width], ordinals: [Size; width] }

internal spec fn are_in_scratch<width>(searches: [Search<width>], scratch: Int) -> Bool {
  every search in searches { search.at + width <= scratch }
}

internal fn Search.new(take peak: Peak, at: Size) -> Search<width> {
  Search { at, values: [peak.extreme.start; width], ordinals: [nowhere; width], peak }
}

// Looks at the values that so many lanes gave in one turn of a patch. The other lanes were idle.
internal simd fn Search.look(edit self, scratch: [F64], lanes: Int, ordinals: Ordinals, turn: Int) {
  proved require 1 <= lanes <= width and @at + width <= scratch.size
  proved require turn >= 0 and ordinals.fit(lanes, turn + 1)
  claim never panics
  claim @peak == old @peak and @at == old @at
  claim every lane in 0..width {
    was = (old self).find_of(lane)
    if lane < lanes {
      every find: Find {
        if identical(find.value, scratch[@at + lane]) and find.ordinal == ordinals.at(lane, turn) {
          identical(@find_of(lane), @peak.extreme.better(was, find))
        }
      }
    } else {
      identical(@find_of(lane), was)
    }
  }

  prove every lane in 0..lanes { 0 <= ordinals.at(lane, turn) <= Size.largest() }

  prove 0 <= ordinals.at(0, turn) <= Size.largest()
  given = scratch[@at..@at + lanes]
  first = ordinals.first + turn * ordinals.along
  extreme = @peak.extreme
  for lane in 0..lanes {
    find = Find { value: given[lane], ordinal: first + lane * ordinals.across }
    best = extreme.better(@find_of(lane), find)
    (@values[lane], @ordinals[lane]) = (best.value, best.ordinal)
  }
}

// The same, for an iteration that ran singly. `look` is `simd`, so it can't be inlined.
internal inline fn Search.look_at_one(edit self, scratch: [F64], ordinal: Size) {
  best = @peak.extreme.better(@find_of(0), Find { value: scratch[@at], ordinal })
  (@values[0], @ordinals[0]) = (best.value, best.ordinal)
}

inline fn Search.find_of(self, lane: Int) -> Find {
  Find { value: @values[lane], ordinal: @ordinals[lane] }
}

internal fn Search.best(self) -> Find {
  claim any lane in 0..width { identical(result, @find_of(lane)) }
  claim every lane in 0..width {
    identical(@peak.extreme.better(result, @find_of(lane)), result)
  }

  var best = @find_of(0)
  for lane in 1..width {
    invariant every done in 0..lane { identical(@peak.extreme.better(best, @find_of(done)), best) }

    best = @peak.extreme.better(best, @find_of(lane))
  }

  best
}
