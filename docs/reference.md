# The calls and their rules
[README.md](../README.md) has a first example, the words that this page uses, and the limits.

## The calls
| Call | What it does |
|-|-|
| `Grid(name, extents)` | Describes an array of 64-bit floats, stored row by row. With no extents, it's one cell. |
| `nest.add_loop(name, from, to)` | Adds `for name in from..to` inside the loops so far, and returns its counter as a `Sum`. |
| `shift`, `plus`, `minus`, `times`, `Sum.fixed(n)` | Make subscripts. To count down or by twos, write `Sum.fixed(n).minus(x)` or `x.times(2)`. |
| `grid.at(subscripts)`, `Value.constant(n)` | Start a formula. A `Value` has `plus`, `minus`, `times`, `divided_by`, `min`, `max`, `negated`, `abs` and `sqrt`. |
| `nest.assign(grid, subscripts, value)` | Adds a statement to the innermost loop. It fails if a subscript would ever leave its grid. |
| `nest.add_temporary(name, value)` | Adds a statement that names a value, and returns it as a `Value` for the later formulas of the same iteration. |
| `nest.keep_highest(grid, subscripts, value, place)`, `keep_lowest` | Add a statement that keeps a value's peak in one cell, whose subscripts are fixed. The place is optional, and says where the peak was found. |
| `Cache(bytes, line_bytes)` | Describes the cache. The defaults are 256 KiB and 64 bytes. |
| `Plan(nest, cache)` | Chooses the order and the tiles. It scores all n! orders, so it refuses more than 8 loops unless you raise `max_loops`. |
| `plan.bytecode()`, `as_written(nest)` | Return the bytecode, of the plan or of the loops as you wrote them. |
| `plan.explanation()` | Puts the plan into words. The same facts are in its fields: `dependences`, `order`, `score`, `written_score`, `rejected`, `tile` and `rejected_tile`. |
| `Machine(grids)`, `cells(grid)`, `run(code)` | Hold the cells, which start at 0, and run bytecode on them. Several nests can share one machine. |
| `listing(code)`, `each_touch(code, visit)` | Show bytecode as text, and visit its reads and writes in order, as for a cache simulator. |

Every failure is a `Problem`, which prints as a sentence. Running out of memory isn't one: a `Machine` whose grids don't fit stops the program.

## Temporaries and peaks
A value that's kept in a one-cell grid makes every iteration depend on the last, which forbids every swap and tile. A temporary or a peak doesn't, and an explanation that blames a grid with no extents ends by saying so.

```stet
(h, m, highest) = (Grid("h", [2160, 4320]), Grid("m", [2160, 4320]), Grid("highest", []))
var nest = Nest()
x = nest.add_loop("x", 0, 4319)
y = nest.add_loop("y", 0, 2160)
outflow = nest.add_temporary("q", m.at([y, x.shift(1)]).minus(m.at([y, x])))
nest.assign(h, [y, x], h.at([y, x]).minus(outflow))
nest.keep_highest(highest, [], h.at([y, x]))
```
**A temporary** is worked out at its place in each iteration, and keeps its value for the rest of that iteration, even if the cells that it came from are overwritten. It's known by its name, which a nest has to be given once, and before any use.

**A peak's** formula is worked out at its place too, and the values are gathered aside. After the last iteration, the cell becomes the highest (or lowest) of those and of what it held. So it carries on from run to run, and since cells start at 0, you may want to set it to an infinity first. A nest with no iterations leaves it untouched.
- +0 is higher than -0. If any of the values is NaN, the cell becomes the NaN whose bits are `0x7ff8000000000000`.
- Peaks of one kind may share a cell, but a highest and a lowest can't. The cell's subscripts can't have a counter.
- A nest can't read or assign any cell of a grid that holds one of its peaks.

The cells that these formulas read count as any reads do, even if a temporary is never used. A temporary and a peak's cell add no dependence, no score and nothing to a tile's size. A listing shows them as `temporary q` and `highest s[0]`. `each_touch` shows no temporary, and after the last iteration it has a read and then a write of each peak's cell, in the order that the cells were first named. Their `counts` are the loops' whole numbers of trips.

### Where a peak was found
Give a peak a **place**, which is a grid with one extent, and a cell for each of the nest's loops. With no loops, that extent is 0. With this as the last line above, `found` gets the highest wave's x and y:

```stet
found = Grid("found", [2])
nest.keep_highest(highest, [], h.at([y, x]), place: found)
```
When a run beats what the peak's cell held, the place gets the counters of the iteration that gave the new peak. They're the counters' own values, as the nearest floats, in the order that the loops were added. Otherwise the place is left untouched, so it carries on from run to run.
- Equalling isn't beating. If several iterations give the new peak, the place names the first in the loops as you wrote them, whatever the plan, the tiles or the number of cores.
- +0 is higher than -0. A NaN beats every number, and nothing beats a NaN, so the place shows where a model blew up.
- A nest can't use a place's grid in any other way, and a peak that has a place shares its cell with no other peak.

A place adds no dependence, no score and nothing to a tile's size. A listing shows it as `highest s[0], place found = [x + 1, y]`, where 1 and 0 are the loops' `from`, since a listing's counters start at 0. After all the peaks' cells, `each_touch` shows a read and then a write of each cell of each place, in the order that the places were named, and with the same `counts`. It doesn't run the nest, so it shows them whether or not the peak would be beaten.

## How a plan is chosen
**Dependences.** For each write and each access to the same grid, the planner asks in which directions the counters can differ between two iterations that touch one cell. It uses elimination, Banerjee's bounds and the GCD test, and then halves the ranges until it finds two such iterations or rules them all out. If that takes too long, it assumes that the dependence is real, and says that it's unsure. That can cost a safe swap in a large grid that's flattened by hand, as in `sea[6000*y + x] = sea[12000*y + 2*x]`, so give each dimension its own subscript.

**The stride score** is the total cost of every step that a counter takes in the whole run, and lower is better. A step costs the sum of the jumps that it causes, one for each different read and write in the body. Two reads that always touch the same cell count as one, however their subscripts are spelled, and so do two writes. A jump of up to a cache line costs its length in cells, and a longer one costs a line, plus 1 for each doubling beyond that.

**Tiles.** The planner tries tiling the innermost two loops, then three, and so on. Each tile grows until doubling any side might overflow the cache. It keeps a legal tiling if that's expected to save a tenth of the misses. Legality goes by a dependence's directions alone, so tiles are rejected even if its iterations are too far apart for them to matter. The explanation only says that they could reverse two iterations if a search finds two that they do, and those are in `rejected_tile.reversed`. Otherwise, as when the dependence is only assumed, it says that the tiles weren't proved to keep them in order.

**Misses** are estimated from the lines that each trip of a loop touches. If a trip overflows the cache, but at most threefold, the next may still find the rows that it needs, as in a window that slides down a grid. So a few trips are then tried in a simulated cache, and tiles that save nothing there are dropped. Tiles can still add misses, or be left out where they'd help:
- The cache is taken to be fully associative, and to drop its least recently used line. So conflicts between rows whose length is a power of two aren't seen.
- A line may be counted many times if two loops move along one subscript, as in `a[x + y][x]`, or if accesses that move differently overlap. A nest can then seem too large to try, and good tiles can seem useless.
- A trial sees only a few trips, a third of the way in, and they may not be like the rest. It's skipped if two trips would take over 128 touches for each line of the cache, or 8 million in all, as with a very long formula or a cache of many tens of megabytes.
