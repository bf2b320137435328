// The pass itself, from a nest to bytecode.

import ./bytecode
import ./cache { Cache }
import ./dependence { Dependence, find_dependences }
import ./explain
import ./nest { Nest, Pair, is_conflict, is_in_order }
import ./order { choose_order, written_order }
import ./problem { Problem }
import ./program { Program }
import ./schedule { Level, stays_ahead, untiled }
import ./stride { score, strides }
import ./tiling { choose_tiling }

// How to run a nest, and why. An order names the loops from the outermost in.
pub type Plan {
  pub readonly dependences: List<Dependence>,
  pub readonly order: List<Text>,
  pub readonly score: i128,
  pub readonly written_score: i128,
  // Every order that scores better than the chosen one, best first.
  pub readonly rejected: List<RejectedOrder>,
  // A tile's number of trips in each loop of `order`, or none if the loops aren't cut.
  pub readonly tile: List<Size>?,
  pub readonly rejected_tile: RejectedTile?,
  program: Program,
}

// An order that would be faster, and a dependence that it would break.
pub data RejectedOrder { order: List<Text>, score: i128, dependence: Dependence }

// A tile that would save more cache misses, and a dependence that it would break.
pub data RejectedTile { tile: List<Size>, dependence: Dependence }

// All the orders are scored, and n loops have n! of them. So a nest that's deeper than `max_loops`
// is refused, where it could otherwise use up the memory.
pub fn Plan.new(nest: Nest, cache: Cache, max_loops: Int = 8) -> Plan fails Problem {
  // A write never changes order with another access to its cell.
  claim if succeeds {
    every pair: Pair {
      if is_conflict(pair, nest.accesses, nest.trips()) { stays_ahead(pair, result.program.levels) }
    }
  }

  if nest.loops.size > max_loops { fail :too_many_loops(max_loops) }

  dependences = find_dependences(nest)
  loops = strides(nest, cache)
  choice = choose_order(loops, dependences)
  rejected = choice.refused.map(refusal => RejectedOrder {
    order: nest.names(refusal.order),
    score: refusal.score,
    dependence: dependences[refusal.dependence],
  })

  tiling = choose_tiling(nest, cache, choice.order, dependences)
  rejected_tile = tiling.refused.map(((tile, dependence)) => RejectedTile {
    tile: choice.order.map(i => tile[i]),
    dependence: dependences[dependence],
  })

  spec written = untiled(written_order(loops.size))
  prove every pair: Pair {
    if is_in_order(pair, nest.trips()) { stays_ahead(pair, written) }
  } by {
    written_order_is_safe(pair, written, 0)
  }

  Plan {
    dependences,
    order: nest.names(choice.order),
    score: score(choice.order, loops),
    written_score: score(written_order(loops.size), loops),
    rejected,
    tile: tiling.tile.map(tile => choice.order.map(i => tile[i])),
    rejected_tile,
    program: Program(nest, tiling.levels),
  }
}

pub fn Plan.bytecode(self) -> List<u8> { bytecode.encode(@program) }

// Says what was chosen, and why each faster order was rejected.
pub fn Plan.explanation(self) -> Text {
  explain.explain(self, @program.counters.map(counter => counter.name))
}

// Returns bytecode that runs the loops in the order that they were added, with no tiles.
pub fn as_written(nest: Nest) -> List<u8> {
  bytecode.encode(Program(nest, untiled(written_order(nest.loops.size))))
}

proof fn written_order_is_safe(pair: Pair, levels: [Level], from: Int) {
  require pair.earlier.size == levels.size, pair.later.size == levels.size, 0 <= from <= levels.size
  require every i, level in levels { level.counter == i and level.step == 1 }
  require any i in from..levels.size {
    pair.earlier[i] < pair.later[i]
      and every outer in 0..i { pair.earlier[outer] == pair.later[outer] }
  }

  claim stays_ahead(pair, levels[from..])
  decreases levels.size - from

  if pair.earlier[from] == pair.later[from] { written_order_is_safe(pair, levels, from + 1) }
}
