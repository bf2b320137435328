// Tries a few trips of one of a schedule's loops in a simulated cache. A trip may find the lines
// that it needs although the last one's didn't all fit, as when a window slides down a grid, and
// the rows that were dropped are those that it has left behind.

import lru { Lru }
import ./cache { Cache }
import ./footprint { Footprint }
import ./instruction { Address }
import ./linear { Span }
import ./nest { Nest }
import ./schedule { Level, copy_corner, is_nested, whole_box }
import ./walk { Walk }

// No trial simulates more touches than this, whatever the cache's size. Each takes about 20 ns, and
// doing without a trial only costs precision.
const max_touches = 8_000_000

// A trip that touches more than this many caches' worth of lines is taken to leave none for the
// next.
const hopeless_overflow = 3

// Many nests get a trial uncut, so that has to be quick. One of tiles covers more, but is rare.
const uncut_effort = 128
const tiled_effort = 2048

// The misses per iteration in a trial of the uncut loop at a depth.
internal type Trial { depth: Size, internal readonly misses: F64 }

// The estimate has a trip that overflows the cache leave nothing for the next, which may be far
// from true if it nearly fits. So this tries the outermost such loop, if there is one.
internal fn try_uncut(nest: Nest, cache: Cache, footprint: Footprint, levels: [Level]) -> Trial? {
  proved require is_nested(levels, nest.loops.size)

  var trip = nest.trips()
  for depth, level in levels {
    if trip[level.counter] == 1 { continue }

    trip[level.counter] = 1
    lines = footprint.lines(trip)
    if lines <= cache.lines { break }
    if lines > hopeless_overflow * cache.lines { continue }
    if tried_misses(nest, cache, levels, depth, uncut_effort) is some(misses) {
      return Trial { depth, misses }
    }
  }

  none
}

// Whether some tiles would save nothing. Their estimate errs on the high side, so they only lose
// after a trial of their own, if they can have one.
internal fn Trial.beats(self, levels: [Level], estimate: F64, nest: Nest, cache: Cache) -> Bool {
  proved require is_nested(levels, nest.loops.size)

  depth = levels[..@depth].find_where(level => level.step > 1) else @depth
  (tried_misses(nest, cache, levels, depth, tiled_effort) else estimate) >= @misses
}

// Returns the misses per iteration, going by a few of the pieces that the level at a depth cuts.
// Returns none if even two would take more than `effort` touches for each of the cache's lines.
fn tried_misses(nest: Nest, cache: Cache, levels: [Level], depth: Size, effort: Int) -> F64? {
  proved require is_nested(levels, nest.loops.size)

  var simulation = Simulation(nest, cache, levels[levels.size - 1].counter)

  // Accesses that move apart often meet at the start of a loop or in its middle, so the trial is a
  // third of the way in.
  var box = whole_box(nest.trips())
  for outer in levels[..depth] { box = piece_of(box, outer, pieces_in(box, outer) / 3) }

  level = levels[depth]
  pieces = pieces_in(box, level)
  start = pieces / 3
  first = piece_of(box, level, start)
  budget = min(cache.lines, max_touches / effort) * effort
  affordable = budget / simulation.addresses.size / simulation.visits(first)
  if affordable < 2 { return none }

  // A line may serve as many pieces as it has cells, but that needn't be waited for if it's lost.
  count = min(min(affordable, 1 + cache.cells_per_line), pieces - start)
  cold = simulation.misses(levels, first)
  var warm = 0, iterations = 0
  for number in start + 1..start + count {
    piece = piece_of(box, level, number)
    warm += simulation.misses(levels, piece)
    iterations += volume(piece)
    if warm >= cold { break }
  }

  rest = F64(volume(box) - volume(first)) * F64(warm) / F64(iterations)
  (F64(cold) + rest) / F64(volume(box))
}

fn pieces_in(box: [Span], level: Level) -> Int { box[level.counter].width().ceil_div(level.step) }

// The level has to be the first that cuts its loop.
fn piece_of(box: [Span], level: Level, number: Size) -> List<Span> {
  var piece = copy box
  edit span = piece[level.counter]
  span = Span { low: number * level.step, high: min((number + 1) * level.step - 1, span.high) }
  piece
}

fn volume(box: [Span]) -> Int {
  var product = 1
  for span in box { product *= span.width() }
  product
}

// In `leap` trips of the innermost loop no address skips a line, so those between are left out.
type Simulation {
  addresses: List<Address>,
  innermost: Size,
  leap: Int,
  cells_per_line: Size,
  held: Lru<(Size, Int), Bool>,
}

fn Simulation.new(nest: Nest, cache: Cache, innermost: Size) -> Simulation {
  addresses = Set.of(nest.accesses.map(access => nest.address(access))).keys()
  var fastest = 1
  for address in addresses { fastest = max(fastest, address.cell.steps[innermost].abs()) }

  Simulation {
    addresses,
    innermost,
    leap: max(cache.cells_per_line / fastest, 1),
    cells_per_line: cache.cells_per_line,
    held: Lru(cache.lines, cache.lines),
  }
}

// Returns about how many of a box's iterations are simulated.
fn Simulation.visits(self, box: [Span]) -> Int {
  row = box[@innermost].width()
  volume(box) / row * (1 + (row - 1).ceil_div(@leap))
}

fn Simulation.misses(edit self, levels: [Level], box: [Span]) -> Int {
  proved require is_nested(levels, box.size) and every span in box { span.low >= 0 }

  var walk = Walk(levels[..levels.size - 1], box), counts = List.filled(box.size, 0), misses = 0
  while walk.next() {
    decreases walk.course.pieces_left()

    copy_corner(walk.piece, edit counts)
    row = walk.piece[@innermost]
    for trip in row.low..row.high + @leap by @leap {
      counts[@innermost] = min(trip, row.high)
      for address in @addresses {
        line = (address.grid, address.cell.at(counts) / @cells_per_line)
        if @held.get(line) is none {
          misses += 1
          _ = @held.put(line, true, 1)
        }
      }
    }
  }

  misses
}
