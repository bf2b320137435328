// Two iterations, for the claims about which runs first. None of this is built.

import ./linear { is_iteration }

// Two iterations, each given as the number of trips that every loop has made before it.
internal spec data Pair { earlier: List<Int>, later: List<Int> }

// How many trips of a loop the later iteration is beyond the earlier one.
internal spec fn Pair.distance(self, counter: Int) -> Int {
  if 0 <= counter < min(@earlier.size, @later.size) {
    @later[counter] - @earlier[counter]
  } else {
    0
  }
}

// The two iterations are in the same trip of each of these loops.
internal spec fn Pair.shares(self, counters: [Size]) -> Bool {
  every counter in counters { @distance(counter) == 0 }
}

internal spec fn Pair.flipped(self) -> Pair { Pair { earlier: @later, later: @earlier } }

// Both iterations exist, and the loops as written reach the earlier one first.
internal spec fn is_in_order(pair: Pair, trips: [Size]) -> Bool {
  is_iteration(pair.earlier, trips) and is_iteration(pair.later, trips) and any i in 0..trips.size {
    pair.earlier[i] < pair.later[i]
      and every outer in 0..i { pair.earlier[outer] == pair.later[outer] }
  }
}
