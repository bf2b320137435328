// Cuts the innermost loops of an order into tiles that fit the cache.

import ./cache { Cache }
import ./dependence { Dependence }
import ./footprint { Footprint, Lines }
import ./instruction { Address }
import ./legality { find_broken, keeps_all }
import ./linear { Point }
import ./nest { Nest, is_address_of, trips_of }
import ./schedule { Level, is_complete, is_order, loop_order, untiled }
import ./trial { try_uncut }

// A tile is its number of trips in each loop, and `misses` is the estimate for each iteration.
// `refused` is the best tile that wasn't legal, if it would have beaten the chosen schedule.
internal data Tiling { levels: List<Level>, tile: List<Size>?, misses: F64, refused: TileRefusal? }

// A tile that would save misses, and the index of a dependence that it may break.
internal data TileRefusal { tile: List<Size>, misses: F64, dependence: Size }

// The levels end each counter with a plain loop, and have those in the given order.
internal spec fn follows(levels: [Level], order: [Size]) -> Bool {
  is_complete(levels, order.size) and levels.size <= 2 * order.size and loop_order(levels) == order
}

// If there's a tile, the levels cut the nest into it, and it fits. Otherwise they're all plain.
internal spec fn Tiling.is_sound(self, nest: Nest, cache: Cache) -> Bool {
  if @tile is some(tile) {
    cuts_into(@levels, tile, trips_of(nest.loops)) and fits_cache(nest, tile, cache)
  } else {
    every level in @levels { level.step == 1 }
  }
}

// The outer levels cut each loop into the tile's trips of it, unless that's all of them, and the
// other levels are plain loops inside the tile.
internal spec fn cuts_into(levels: [Level], tile: [Size], trips: [Size]) -> Bool {
  tile.size == trips.size and any depth in 0..=levels.size {
    (every i, level in levels {
      if i < depth { tile.get(level.counter) == level.step } else { level.step == 1 }
    })
      and every counter, side in tile {
        side == trips[counter] or any i in 0..depth { levels[i].counter == counter }
      }
  }
}

// Wherever the tile lies, the cache has room for every line that the body touches in it.
internal spec fn fits_cache(nest: Nest, tile: [Size], cache: Cache) -> Bool {
  every corner: Point {
    any lines: Lines {
      lines.all.size <= cache.lines and holds_body(lines, nest, tile, corner.at, cache)
    }
  }
}

spec fn holds_body(lines: Lines, nest: Nest, tile: [Size], corner: [Int], cache: Cache) -> Bool {
  every instruction in nest.body {
    if instruction.operand is :cell(address) {
      lines.hold(address, tile, corner, cache.cells_per_line)
    }
  }
}

// Misses are only estimated, and tiles interrupt the processor's prefetching. So a tiling has to
// get the misses below this share of the best so far.
const worthwhile_share = 0.9

fn is_worthwhile(misses: F64, rival: F64) -> Bool { misses < worthwhile_share * rival }

internal fn choose_tiling(
  nest: Nest,
  cache: Cache,
  order: [Size],
  dependences: [Dependence],
) -> Tiling {
  proved require is_order(order, nest.loops.size)
  claim result.levels == untiled(order) or keeps_all(result.levels, dependences)
  claim follows(result.levels, order)
  claim result.is_sound(nest, cache)

  var best = Tiling { levels: untiled(order), tile: none, misses: 0.0, refused: none }
  if nest.is_empty() { return best }

  model = Model { trips: nest.trips(), footprint: Footprint(nest, cache.cells_per_line), cache }
  best.misses = model.misses(best.levels)
  trial = try_uncut(nest, cache, model.footprint, best.levels)

  // The loops from `start` inward are tiled together, and those outside them are left alone.
  for start in reverse 0..order.size {
    invariant follows(best.levels, order) and best.is_sound(nest, cache)

    tile = model.grow_tile(order[start..]) else break
    proof footprint_has_body(model.footprint, nest, tile, cache)
    levels = tiled(order, start, tile, model.trips)
    misses = model.misses(levels)
    if not is_worthwhile(misses, best.misses) { continue }
    if trial is some(uncut) and not is_worthwhile(misses, uncut.misses) {
      if uncut.beats(levels, misses, nest, cache) { continue }
    }

    if find_broken(levels, dependences) is some(dependence) {
      if best.refused is some(earlier) and earlier.misses <= misses { continue }
      best.refused = TileRefusal { tile, misses, dependence }
    } else {
      (best.levels, best.tile, best.misses) = (levels, tile, misses)
    }
  }

  if best.refused is some(refusal) and not is_worthwhile(refusal.misses, best.misses) {
    best.refused = none
  }

  best
}

// Inside a tile, the loops keep their order. One that fits in the tile whole isn't cut.
fn tiled(order: [Size], start: Size, tile: [Size], trips: [Size]) -> List<Level> {
  proved require is_order(order, trips.size)
    and start <= order.size
    and is_tile_of(tile, order[start..], trips)
  claim follows(result, order) and cuts_into(result, tile, trips)

  cut = order[start..].filter(counter => tile[counter] < trips[counter])
  over_tiles = cut.map(counter => Level { counter, step: tile[counter] })
  prove every level in over_tiles { level.step > 1 and order[start..].has(level.counter) }
  proof tiles_keep_order(order, start, untiled(order[..start]), over_tiles, untiled(order[start..]))
  spec depth = start + over_tiles.size
  levels = untiled(order[..start]) + over_tiles + untiled(order[start..])
  prove every i, level in levels {
    if i < depth { tile.get(level.counter) == level.step } else { level.step == 1 }
  }

  prove every counter, side in tile {
    side == trips[counter] or any i in 0..depth { levels[i].counter == counter }
  }

  levels
}

// The tile has at least two trips of each of the loops that has two, and one trip of the others.
spec fn is_tile_of(tile: [Size], loops: [Size], trips: [Size]) -> Bool {
  tile.size == trips.size and every counter, side in tile {
    if loops.has(counter) { min(2, trips[counter]) <= side <= trips[counter] } else { side == 1 }
  }
}

proof fn tiles_keep_order(
  order: [Size],
  start: Int,
  outer: [Level],
  over_tiles: [Level],
  inner: [Level],
) {
  spec levels = outer + over_tiles + inner

  require is_order(order, order.size), 0 <= start <= order.size, over_tiles.size <= order.size
  require outer == untiled(order[..start]), inner == untiled(order[start..])
  require every level in over_tiles { level.step > 1 and order[start..].has(level.counter) }

  claim follows(levels, order)

  prove loop_order(over_tiles).is_empty()
}

proof fn footprint_has_body(footprint: Footprint, nest: Nest, tile: [Size], cache: Cache) {
  require footprint.cells_per_line == cache.cells_per_line, footprint.is_within(tile, cache.lines)
  require every access in nest.accesses {
    any address: Address {
      is_address_of(address, access, nest.grids, nest.loops.size) and footprint.has(address)
    }
  }

  claim fits_cache(nest, tile, cache)
}

// How a nest uses a cache that keeps its most recently used lines.
type Model { trips: List<Size>, footprint: Footprint, cache: Cache }

fn Model.fits(self, tile: [Size]) -> Bool {
  claim if result { @footprint.is_within(tile, @cache.lines) }

  @footprint.lines(tile) <= @cache.lines
}

fn Model.lines_per_iteration(self, tile: [Size]) -> F64 {
  var lines = F64(@footprint.lines(tile))
  for trips in tile { lines /= F64(trips) }
  lines
}

// Estimates the misses per iteration. Once a level's pieces fit in the cache, each finds what it
// shares with the one before, so the box that they were cut from misses each of its lines once.
fn Model.misses(self, levels: [Level]) -> F64 {
  var box = @trips
  for level in levels {
    var piece = box
    piece[level.counter] = min(level.step, box[level.counter])
    if @fits(piece) { break }
    box = piece
  }

  @lines_per_iteration(box)
}

// Starts with two trips of each of the loops, and keeps doubling the side that saves the most, or
// the innermost of those that tie. Returns none if even the first tile doesn't fit.
fn Model.grow_tile(self, loops: [Size]) -> List<Size>? {
  proved require not @trips.has(0)
  claim terminates
  claim if result is some(tile) {
    is_tile_of(tile, loops, @trips) and @footprint.is_within(tile, @cache.lines)
  }

  var tile = List.filled(@trips.size, Size(1))
  for i, counter in loops {
    invariant is_tile_of(tile, loops[..i], @trips)

    tile = @doubled(tile, counter)
  }

  if not @fits(tile) { return none }

  loop {
    invariant is_tile_of(tile, loops, @trips) and @footprint.is_within(tile, @cache.lines)
    decreases @trips.sum() - tile.sum()

    larger = loops.reversed().map(counter => @doubled(tile, counter))
    fitting = larger.filter(each => each != tile and @fits(each))
    tile = fitting.min_by(each => @lines_per_iteration(each)) else return tile
  }
}

fn Model.doubled(self, tile: [Size], counter: Size) -> List<Size> {
  var larger = copy tile
  larger[counter] = min(2 * tile[counter], @trips[counter])
  larger
}
