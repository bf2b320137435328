// The pass itself, from a nest to bytecode.

import ./bytecode { can_be_read, max_levels, program_bytes }
import ./cache { Cache }
import ./dependence { Dependence, Example, find_dependences }
import ./explain
import ./legality { is_legal, keeps_order }
import ./nest { Nest, is_conflict, trips_of }
import ./order { choose_order, written_order }
import ./pair { Pair, is_in_order }
import ./problem { Problem }
import ./program { Program }
import ./reversal { find_reversal, is_reversal }
import ./schedule {
  Level, is_complete, loop_order, origin, pins, standing, standing_follows_counts,
  staying_ahead_is_not_behind, stays_ahead, untiled,
}
import ./stride { Stride, score, strides }
import ./tiling { choose_tiling, cuts_into, fits_cache }

// How to run a nest, and why. An order names the loops from the outermost in.
pub type Plan {
  pub readonly dependences: List<Dependence>,
  pub readonly order: List<Text>,
  pub readonly score: i128,
  pub readonly written_score: i128,
  // Every order that scores better than the chosen one, best first.
  pub readonly rejected: List<RejectedOrder>,
  // A tile's number of trips in each loop of `order`, or none if the loops aren't cut.
  pub readonly tile: List<Size>?,
  pub readonly rejected_tile: RejectedTile?,
  program: Program,
}

// An order that would be faster, and a dependence that it would break if it's real.
pub data RejectedOrder { order: List<Text>, score: i128, dependence: Dependence }

// A tile that would save more cache misses, and a dependence that it wasn't proved to keep. If
// these tiles are known to reverse two iterations that have that dependence, `reversed` has them.
pub data RejectedTile { tile: List<Size>, dependence: Dependence, reversed: Example? = none }

// The rejection has the order's names and score, and a dependence that it may break.
spec fn reports(
  rejected: RejectedOrder,
  order: [Size],
  nest: Nest,
  loops: [Stride],
  dependences: [Dependence],
) -> Bool {
  rejected.order == nest.names(order)
    and rejected.score == score(order, loops)
    and dependences.has(rejected.dependence)
    and not keeps_order(untiled(order), rejected.dependence.directions)
}

// All the orders are scored, and n loops have n! of them. So a nest that's deeper than `max_loops`
// is refused, where it could otherwise use up the memory.
pub fn Plan.new(nest: Nest, cache: Cache, max_loops: Int = 8) -> Plan fails Problem {
  spec loops = strides(nest, cache)
  spec written = written_order(nest.loops.size)

  claim fails == (nest.loops.size > max_loops)

  // The levels end each counter with a plain loop, and the plan reports those loops' order and
  // score.
  claim if succeeds {
    chosen = loop_order(result.program.levels)
    is_complete(result.program.levels, nest.loops.size)
      and is_permutation(chosen, written)
      and result.order == nest.names(chosen)
      and result.score == score(chosen, loops)
      and result.written_score == score(written, loops)
      and result.score <= result.written_score
  }

  // Every order that scores better is illegal, and is reported with its score.
  claim if succeeds {
    every order: List<Size> {
      if is_permutation(order, written) and score(order, loops) < result.score {
        not is_legal(untiled(order), result.dependences) and any rejected in result.rejected {
          reports(rejected, order, nest, loops, result.dependences)
        }
      }
    }
  }

  // No other order is reported, and the best comes first.
  claim if succeeds {
    every i, rejected in result.rejected {
      rejected.score < result.score
        and (i == 0 or result.rejected[i - 1].score <= rejected.score)
        and any order: List<Size> {
          is_permutation(order, written)
            and reports(rejected, order, nest, loops, result.dependences)
        }
    }
  }

  // The levels cut the nest into the tile that's reported, if any, and that fits in the cache.
  claim if succeeds {
    levels = result.program.levels
    if result.tile is some(sides) {
      any tile: List<Size> {
        cuts_into(levels, tile, nest.trips())
          and sides == loop_order(levels).map(i => tile.get(i) else 0)
          and fits_cache(nest, tile, cache)
      }
    } else {
      every level in levels { level.step == 1 }
    }
  }

  // Two iterations that rejected tiles are said to reverse share a cell, and would be reversed.
  claim if succeeds {
    if result.rejected_tile is some(rejected) and rejected.reversed is some(example) {
      is_reversal(example, nest, loop_order(result.program.levels), rejected.tile)
    }
  }

  // A write never changes order with another access to its cell.
  claim if succeeds {
    every pair: Pair {
      if is_conflict(pair, nest.accesses, nest.trips()) { stays_ahead(pair, result.program.levels) }
    }
  }

  // That holds of the addresses in the body that runs, and they stay inside their grids.
  claim if succeeds { result.program.is_faithful_to(nest) }

  claim if succeeds and 2 * nest.loops.size <= max_levels { can_be_read(result.program) }

  if nest.loops.size > max_loops { fail :too_many_loops(max_loops) }

  dependences = find_dependences(nest)
  costs = strides(nest, cache)
  choice = choose_order(costs, dependences)
  rejected = choice.refused.map(refusal => RejectedOrder {
    order: nest.names(refusal.order),
    score: refusal.score,
    dependence: dependences[refusal.dependence],
  })

  prove every i, refusal in choice.refused {
    reports(rejected[i], refusal.order, nest, costs, dependences)
  }

  tiling = choose_tiling(nest, cache, choice.order, dependences)
  rejected_tile = tiling.refused.map(refusal => {
    (sides, dependence) = (choice.order.map(i => refusal.tile[i]), dependences[refusal.dependence])
    reversed = find_reversal(nest, dependence, choice.order, sides)
    RejectedTile { tile: sides, dependence, reversed }
  })

  proof if tiling.levels == untiled(written) { written_levels_are_safe(nest, tiling.levels) }
  Plan {
    dependences,
    order: nest.names(choice.order),
    score: score(choice.order, costs),
    written_score: score(written_order(costs.size), costs),
    rejected,
    tile: tiling.tile.map(tile => choice.order.map(i => tile[i])),
    rejected_tile,
    program: safe_program(nest, tiling.levels),
  }
}

pub fn Plan.bytecode(self) -> List<u8> { bytecode.encode(@program) }

// The machine accepts a plan's bytecode, and reads it as a program that's faithful to the nest.
pub proof fn bytecode_is_faithful(nest: Nest, cache: Cache, max_loops: Int) {
  require 2 * nest.loops.size <= max_levels
  claim if Plan.new(nest, cache, max_loops) returns plan {
    if plan.bytecode() returns code { bytecode.decode(code).is_faithful_to(nest) }
  }

  claim if as_written(nest) returns code { bytecode.decode(code).is_faithful_to(nest) }
}

// Says what was chosen, and why each faster order was rejected.
pub fn Plan.explanation(self) -> Text {
  explain.explain(self, @program.counters.map(counter => counter.name), @program.grids)
}

// Returns bytecode that runs the loops in the order that they were added, with no tiles.
pub fn as_written(nest: Nest) -> List<u8> {
  claim any program: Program {
    result == program_bytes(program)
      and program.is_faithful_to(nest)
      and (can_be_read(program) or nest.loops.size > max_levels)
  }

  levels = untiled(written_order(nest.loops.size))
  proof written_levels_are_safe(nest, levels)
  bytecode.encode(safe_program(nest, levels))
}

fn safe_program(nest: Nest, levels: [Level]) -> Program {
  proved require is_complete(levels, nest.loops.size)
  proved require every pair: Pair {
    if is_conflict(pair, nest.accesses, nest.trips()) { stays_ahead(pair, levels) }
  }

  claim result.levels == levels and result.is_faithful_to(nest)

  prove every pair: Pair {
    if is_in_order(pair, nest.trips()) and stays_ahead(pair, levels) {
      standing(pair, levels, origin(nest.loops.size)) is :ahead
    }
  } by {
    staying_ahead_is_not_behind(pair, levels, origin(nest.loops.size))
    standing_follows_counts(pair, levels, origin(nest.loops.size))
  }

  Program(nest, levels)
}

proof fn written_levels_are_safe(nest: Nest, levels: [Level]) {
  require levels.size == nest.loops.size,
    every i, level in levels { level.counter == i and level.step == 1 }
  claim is_complete(levels, nest.loops.size)
  claim every pair: Pair {
    if is_in_order(pair, trips_of(nest.loops)) { stays_ahead(pair, levels) }
  }

  prove every pair: Pair {
    if is_in_order(pair, trips_of(nest.loops)) { stays_ahead(pair, levels) }
  } by {
    written_order_is_safe(pair, levels, 0)
  }
}

proof fn written_order_is_safe(pair: Pair, levels: [Level], from: Int) {
  require pair.earlier.size == levels.size, pair.later.size == levels.size, 0 <= from <= levels.size
  require every i, level in levels { level.counter == i and level.step == 1 }
  require any i in from..levels.size {
    pair.earlier[i] < pair.later[i]
      and every outer in 0..i { pair.earlier[outer] == pair.later[outer] }
  }

  claim stays_ahead(pair, levels[from..])
  decreases levels.size - from

  if pair.earlier[from] == pair.later[from] { written_order_is_safe(pair, levels, from + 1) }
}
