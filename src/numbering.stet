// Gives each lane of each turn the ordinal of the iteration that it runs, for the peaks' places.

import ./batch { iteration_at, seat_has_its_iteration }
import ./lanes { Patch, Seat, lane_count }
import ./linear { Linear, Point, is_iteration, value_at }
import ./ordinal { is_numbering, numbering_of, ordinal_of }
import ./route { Route }
import ./search { Ordinals, can_search }

// The sum that gives an iteration's ordinal, and how far it moves with each lane and each turn.
internal data Numbering { sum: Linear, across: Int, along: Int }

// Unless this is opaque, the proof of `run_tasks` takes minutes, and so does a caller's `stet add`.
internal spec fn is_numbering_of(numbering: Numbering?, route: Route) -> Bool {
  opaque

  if numbering is some(known) {
    is_numbering(known.sum, route.clashes.trips)
      and known.across == route.across(known.sum)
      and known.along == route.along(known.sum)
  }
}

// The counts are an iteration of the nest, and so is each seat of the patch.
internal spec fn has_iterations(patch: Patch, counts: [Int], route: Route) -> Bool {
  route.is_valid()
    and patch.is_valid()
    and is_iteration(counts, route.clashes.trips)
    and every seat: Seat {
      if patch.has(seat) {
        is_iteration(iteration_at(seat, counts, route), route.clashes.trips)
      }
    }
}

internal fn Numbering.new(route: Route) -> Numbering {
  claim is_numbering_of(result, route)

  sum = numbering_of(route.clashes.trips)
  (across, along) = route.strides(sum)
  Numbering { sum, across, along }
}

// Returns the ordinals of a patch, if lane 0 of turn 0 is at the counts.
internal inline fn ordinals_of(
  patch: Patch,
  numbering: Numbering?,
  counts: [Int],
  route: ProofOnly<Route>,
) -> Ordinals? {
  proved require is_numbering_of(numbering, route) and has_iterations(patch, counts, route)
  claim never panics
  claim (result is none) == (numbering is none) and can_search(patch, result)

  // Each lane of each turn gets the ordinal of the iteration that it runs.
  claim every seat: Seat {
    if result is some(ordinals) and patch.has(seat) {
      ordinals.of(seat, patch) == ordinal_of(iteration_at(seat, counts, route), route.clashes.trips)
    }
  }

  known = try numbering
  spec first = Seat { lane: patch.lanes.low, turn: patch.turns.low }
  proof seat_is_numbered(known, first, counts, route)

  // In turn 0, the patch's first lane may be outside the nest, so this sum is taken in 128 bits.
  moved = i128(patch.lanes.low) * known.across + i128(patch.turns.low) * known.along
  ordinals = Ordinals {
    first: Size(moved + known.sum.at(counts)),
    across: known.across,
    along: known.along,
  }

  proof patch_is_numbered(ordinals, known, patch, counts, route)
  ordinals
}

spec fn Numbering.at(self, seat: Seat, counts: [Int]) -> Int {
  value_at(@sum, counts) + seat.lane * @across + seat.turn * @along
}

// The numbering's strides lead to a seat's ordinal, as an address's lead to its cell.
proof fn seat_is_numbered(numbering: Numbering, seat: Seat, counts: [Int], route: Route) {
  spec point = Point { at: iteration_at(seat, counts, route) }

  require is_numbering_of(numbering, route), route.is_valid(), 0 <= seat.lane < lane_count
  require is_iteration(counts, route.clashes.trips), is_iteration(point.at, route.clashes.trips)

  claim numbering.at(seat, counts) == ordinal_of(point.at, route.clashes.trips)
  claim 0 <= numbering.at(seat, counts) < Size.largest()

  seat_has_its_iteration(seat, counts, route, numbering.sum)
}

proof fn patch_is_numbered(
  ordinals: Ordinals,
  numbering: Numbering,
  patch: Patch,
  counts: [Int],
  route: Route,
) {
  require is_numbering_of(numbering, route), has_iterations(patch, counts, route)
  require ordinals.across == numbering.across, ordinals.along == numbering.along
  require ordinals.first
    == numbering.at(Seat { lane: patch.lanes.low, turn: patch.turns.low }, counts)
  claim can_search(patch, ordinals)
  claim every seat: Seat {
    if patch.has(seat) {
      ordinals.of(seat, patch) == ordinal_of(iteration_at(seat, counts, route), route.clashes.trips)
    }
  } by {
    seat_is_numbered(numbering, seat, counts, route)
  }

  prove every seat: Seat {
    if 0 <= seat.lane <= patch.lanes.high - patch.lanes.low
        and 0 <= seat.turn <= patch.turns.high - patch.turns.low {
      0 <= ordinals.at(seat.lane, seat.turn) <= Size.largest()
    }
  } by {
    moved = Seat { lane: patch.lanes.low + seat.lane, turn: patch.turns.low + seat.turn }
    seat_is_numbered(numbering, moved, counts, route)
  }
}
