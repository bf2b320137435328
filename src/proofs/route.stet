// Why each change that a route makes to a program's levels keeps its clashes in order.

part of route

spec fn order_of(pair: Pair, levels: [Level], clashes: Clashes) -> Standing {
  standing(pair, levels, origin(clashes.trips.size))
}

// The levels cut and pin just those loops that make more than one trip, and none makes none.
spec fn is_busy(levels: [Level], trips: [Size]) -> Bool {
  is_nested(levels, trips.size)
    and (every level in levels { trips[level.counter] > 1 })
    and every counter, count in trips { count == 1 or (count > 1 and pins(levels, counter)) }
}

// The route has its lanes, and no bands yet.
spec fn is_sound_start(route: Route, clashes: Clashes, levels: [Level]) -> Bool {
  route.clashes == clashes and route.bands is none and route.is_valid() and every pair: Pair {
    if must_lead(pair, levels, clashes) { route.keeps_in_box(pair) }
  }
}

spec fn is_as_safe(route: Route, start: Route) -> Bool {
  route.clashes == start.clashes and every pair: Pair {
    if start.clashes.has(pair) and start.keeps(pair) { route.keeps(pair) }
  }
}

spec fn lists_plain_loops(loops: [Size], levels: [Level]) -> Bool {
  (every counter in loops { pins(levels, counter) })
    and (every level in levels { level.step > 1 or loops.has(level.counter) })
    and (has_no_repeat(loops) or not never_repins(levels))
}

spec fn has_no_repeat(loops: [Size]) -> Bool {
  every j in 0..loops.size {
    every i in 0..j { loops[i] != loops[j] }
  }
}

spec fn never_repins(levels: [Level]) -> Bool {
  every j in 0..levels.size {
    every i in 0..j { levels[i].counter != levels[j].counter or levels[i].step > 1 }
  }
}

// The levels are the same but for the steps of one loop's, whose last may be left off the end.
spec fn is_recut(recut: [Level], levels: [Level], counter: Int) -> Bool {
  recut.size <= levels.size and every i, level in levels {
    if level.counter == counter {
      i >= recut.size or recut[i].counter == counter
    } else {
      i < recut.size and recut[i] == level
    }
  }
}

// None of the first few loops goes forward while one inside it goes back.
spec fn never_zigzags(pair: Pair, loops: [Size], count: Int) -> Bool {
  every j in 0..loops.size {
    every i in 0..min(j, count) { pair.distance(loops[i]) <= 0 or pair.distance(loops[j]) >= 0 }
  }
}

proof fn idle_levels_never_move(pair: Pair, levels: [Level], trips: [Size]) {
  require is_iteration(pair.earlier, trips), is_iteration(pair.later, trips)
  require every level in levels { level.counter < trips.size }
  claim moving(pair, levels.filter(each => trips[each.counter] > 1)) == moving(pair, levels)

  if levels.size > 0 { idle_levels_never_move(pair, levels[1..], trips) }
}

// Either the levels outside the loop part the two iterations, or they share its trip.
proof fn free_loop_can_be_recut(
  pair: Pair,
  levels: [Level],
  recut: [Level],
  start: Int,
  loops: Int,
) {
  spec counter = levels[start].counter

  require pair.earlier.size == loops, pair.later.size == loops, is_nested(levels, loops)
  require 0 <= start < levels.size, is_recut(recut, levels, counter)
  require every i in 0..start { levels[i].counter != counter }
  require pair.distance(counter) == 0
    or any level in levels[..start] { level.step == 1 and pair.distance(level.counter) != 0 }

  claim standing(pair, recut, origin(loops)) == standing(pair, levels, origin(loops))

  if pair.distance(counter) == 0 {
    moving_alike(pair, recut, levels)
    only_moving_levels_matter(pair, recut, origin(loops), levels, origin(loops))
  } else {
    standing_follows_counts(pair, levels[..start], origin(loops))
    outer_levels_decide(pair, levels, origin(loops), start)
    outer_levels_decide(pair, recut, origin(loops), start)
  }
}

// Two iterations in one piece of all but the last one or two levels differ only in those loops.
proof fn innermost_loops_decide(pair: Pair, levels: [Level], count: Int, clashes: Clashes) {
  spec outer = order_of(pair, levels[..count], clashes)
  spec first = pair.distance(levels[count].counter)
  spec last = pair.distance(levels[levels.size - 1].counter)

  require is_busy(levels, clashes.trips), must_lead(pair, levels, clashes)
  require 0 <= count < levels.size <= count + 2, levels[count].step == 1 or count == levels.size - 1

  claim outer is not :behind
  claim if outer is :together { first > 0 or (first == 0 and last > 0) }
  claim if outer is :together {
    every level in levels[..count] { level.step > 1 or pair.distance(level.counter) == 0 }
  }

  corner = origin(clashes.trips.size)
  outer_levels_decide(pair, levels, corner, count)
  plain_loops_decide(pair, levels, corner, count, corner)
  standing_follows_counts(pair, levels[..count], corner)
}

// A clash that goes the same way in all the tiled loops has the same order in any schedule of them.
proof fn tiles_can_go(
  clashes: Clashes,
  levels: [Level],
  start: Int,
  fixed: [Size],
  loops: [Size],
  plain: [Level],
) {
  require is_busy(levels, clashes.trips), 0 <= start <= levels.size
  require every i in 0..start { levels[i].step == 1 }
  require lists_plain_loops(fixed, levels[..start]), lists_plain_loops(loops, levels[start..])
  require plain.size == start + loops.size, plain[..start] == levels[..start]
  require every i in 0..loops.size {
    plain[start + i].counter == loops[i] and plain[start + i].step == 1
  }

  require every pair: Pair {
    if clashes.has(pair) and pair.shares(fixed) { never_zigzags(pair, loops, loops.size) }
  }

  claim is_busy(plain, clashes.trips) and orders_clashes_as(plain, levels, clashes)

  prove every level in levels { level.step > 1 or pins(plain, level.counter) }
  prove every j in start..plain.size {
    pins(levels[start..], plain[j].counter) and loops[j - start] == plain[j].counter
  }

  corner = origin(clashes.trips.size)
  prove every pair: Pair {
    if must_lead(pair, levels, clashes) { must_lead(pair, plain, clashes) }
  } by {
    outer_levels_decide(pair, levels, corner, start)
    outer_levels_decide(pair, plain, corner, start)
    standing_follows_counts(pair, levels[..start], corner)
    clash_is_mutual(clashes, pair, fixed)
    prove never_zigzags(pair, loops, loops.size)
      and never_zigzags(pair.flipped(), loops, loops.size)
    standing_follows_counts(pair, levels, corner)
    standing_follows_counts(pair, plain, corner)
    prove any counter in loops { pair.distance(counter) > 0 }
    prove every counter in loops { pair.distance(counter) >= 0 }
  }
}

// Plain loops that begin the inner levels do the same as outer loops.
proof fn outer_loops_can_be_split_off(route: Route, start: Route) {
  spec depth = route.outer.size

  require start.is_valid(), start.bands is none, route.clashes == start.clashes
  require route.lanes == start.lanes, route.wavefront == start.wavefront
  require depth <= start.inner.size, route.inner == start.inner[depth..]
  require every i in 0..depth {
    start.inner[i].counter == route.outer[i] and start.inner[i].step == 1
  }

  require route.bands is some(bands)
    and (route.stretch is not none or every pair: Pair {
      if route.clashes.has(pair) and pair.shares(route.outer) { pair.distance(bands.counter) == 0 }
    })

  claim is_as_safe(route, start)
  claim every level in start.inner { route.outer.has(level.counter) or route.inner.has(level) }

  corner = origin(route.clashes.trips.size)
  prove every pair: Pair {
    if start.clashes.has(pair) and start.keeps(pair) { route.keeps(pair) }
  } by {
    outer_levels_decide(pair, start.inner, corner, depth)
    standing_follows_counts(pair, start.inner[..depth], corner)
    moving_past(pair, start.inner, depth)
    only_moving_levels_matter(pair, route.inner, corner, start.inner, corner)
  }
}

// Its levels keep the clashes in the order that the others give them, and so does any route.
spec fn Detour.is_sound(self, others: [Level], clashes: Clashes) -> Bool {
  is_complete(@levels, clashes.trips.size)
    and orders_clashes_as(@levels, others, clashes)
    and if @route is some(route) {
      route.is_valid() and route.clashes == clashes and keeps_clashes(route, @levels)
    }
}

// No clash is put in order by the one level, and reversed by the other.
spec fn never_cross(levels: [Level], i: Int, others: [Level], j: Int, clashes: Clashes) -> Bool {
  level = levels.get(i) else return true
  other = others.get(j) else return true
  every pair: Pair {
    if clashes.has(pair)
        and is_first_to_move(pair, levels, i)
        and is_first_to_move(pair, others, j) {
      pair.distance(level.counter) <= 0 or pair.distance(other.counter) >= 0
    }
  }
}

proof fn uncrossed_levels_agree(levels: [Level], others: [Level], clashes: Clashes) {
  require is_complete(levels, clashes.trips.size), is_complete(others, clashes.trips.size)
  require every i in 0..levels.size {
    every j in 0..others.size { never_cross(levels, i, others, j, clashes) }
  }

  claim orders_clashes_as(others, levels, clashes)

  corner = origin(clashes.trips.size)
  prove every pair: Pair {
    if must_lead(pair, levels, clashes) { must_lead(pair, others, clashes) }
  } by {
    prove standing(pair, others, corner) is not :together by {
      standing_follows_counts(pair, levels, corner)
      standing_follows_counts(pair, others, corner)
      prove every level in levels { pins(others, level.counter) }
    }

    // Otherwise, the level that decides in each would cross the one that decides in the other.
    prove standing(pair, others, corner) is not :behind by {
      one_level_decides(pair, levels, corner)
      one_level_decides(pair, others, corner)
    }
  }
}
