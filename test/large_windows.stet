// Counts the misses of two sliding windows in the default cache, which is too slow for `stet test`.
// The rows of the narrow one stay in the cache while they're needed, and those of the wide one
// don't.

import loopnest { Cache, Grid, Nest, Plan, each_touch }
import lru { Lru }

fn window(columns: Int, is_in_place: Bool) -> Plan {
  (a, b) = (Grid("a", [216, columns]), Grid("b", [200, columns]))
  var nest = Nest()
  y = nest.add_loop("y", 0, 200)
  row = y.plus(nest.add_loop("j", 0, 16))
  x = nest.add_loop("x", 0, columns)
  (upper, lower) = (a.at([row, x]), a.at([row.shift(1), x]))
  if is_in_place {
    nest.assign(a, [row, x], upper.plus(lower))
  } else {
    nest.assign(b, [y, x], b.at([y, x]).plus(upper).minus(lower))
  }

  Plan(nest, Cache())
}

fn misses(plan: Plan) -> Int {
  cache = Cache()
  var held = Lru<(u8, Int), Bool>.new(cache.lines, cache.lines), count = 0
  each_touch(plan.bytecode(), touch => {
    line = (touch.grid[0], touch.cell / cache.cells_per_line)
    if held.get(line) is none {
      count += 1
      _ = held.put(line, true, 1)
    }
  })

  Console.print("{plan.explanation()}\nThat has {count.with_commas()} misses.")
  count
}

fn main() -> u8 {
  (narrow, wide) = (window(2000, true), window(4320, false))
  if misses(narrow) == 54_000 and wide.tile is not none and misses(wide) <= 1_080_000 {
    0
  } else {
    1
  }
}
