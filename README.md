# loopnest
Write your grid loops in the order of your equations. This package works out which iterations must precede others, swaps the loops into the best order that keeps them so, cuts them into tiles that fit the cache, and emits bytecode for a small machine that comes with it. If a faster order would change your results, it shows you why.

Add it to a Stet program with `stet add DIR waves/loopnest`, where DIR is this folder.

```stet
import waves/loopnest { Cache, Grid, Machine, Nest, Plan, Value }

fn main() {
  sea = Grid("sea", [2000, 2000])

  // for x in 1..2000 { for y in 0..2000 { sea[y][x] = sea[y][x - 1] + 1 } }
  var nest = Nest()
  x = nest.add_loop("x", 1, 2000)
  y = nest.add_loop("y", 0, 2000)
  nest.assign(sea, [y, x], sea.at([y, x.shift(-1)]).plus(Value.constant(1.0)))

  plan = Plan(nest, Cache())
  Console.print(plan.explanation())

  var machine = Machine([sea])
  machine.cells(sea)[0] = 0.5
  machine.run(plan.bytecode())
  Console.print("The first row ends with {machine.cells(sea)[1999]}.")
}
```
```text
Chose the order y, x (stride score 8,051,970) over x, y (stride score 119,884,026).
No legal tiles were found that would save cache misses.
The first row ends with 1999.5.
```
If y stopped at 1999 and the statement read `sea[y + 1][x - 1]`, the swap would be wrong, and you'd be told:
```text
Rejected the order y, x (stride score 8,047,944):
  Iteration (x=1, y=1) writes sea[y][x],
  and then (x=2, y=0) reads that cell as sea[y + 1][x - 1].
  The second has a lower y, so this order would run it first.
```
demo/main.stet is a small tsunami model, with tiles and a bytecode listing. To see it, run `stet build demo/main.stet -o tmp/demo && tmp/demo`.

## The calls
| Call | What it does |
|-|-|
| `Grid(name, extents)` | Describes an array of 64-bit floats, stored row by row. With no extents, it's one cell. |
| `nest.add_loop(name, from, to)` | Adds `for name in from..to` inside the loops so far, and returns its counter as a `Sum`. |
| `shift`, `plus`, `minus`, `times`, `Sum.fixed(n)` | Make subscripts. To count down or by twos, write `Sum.fixed(n).minus(x)` or `x.times(2)`. |
| `grid.at(subscripts)`, `Value.constant(n)` | Start a formula. A `Value` has `plus`, `minus`, `times`, `divided_by`, `min`, `max`, `negated`, `abs` and `sqrt`. |
| `nest.assign(grid, subscripts, value)` | Adds a statement to the innermost loop. It fails if a subscript would ever leave its grid. |
| `nest.add_temporary(name, value)` | Adds a statement that names a value, and returns it as a `Value` for the later formulas of the same iteration. |
| `nest.keep_highest(grid, subscripts, value, place)`, `keep_lowest` | Add a statement that keeps a value's peak in one cell, whose subscripts are fixed. The place is optional, and says where the peak was found. |
| `Cache(bytes, line_bytes)` | Describes the cache. The defaults are 256 KiB and 64 bytes. |
| `Plan(nest, cache)` | Runs the pass. It scores all n! orders, so it refuses more than 8 loops unless you raise `max_loops`. |
| `plan.bytecode()`, `as_written(nest)` | Return the bytecode, with or without the pass. |
| `plan.explanation()` | Puts the plan into words. The same facts are in its fields: `dependences`, `order`, `score`, `written_score`, `rejected`, `tile` and `rejected_tile`. |
| `Machine(grids)`, `cells(grid)`, `run(code)` | Hold the cells, which start at 0, and run bytecode on them. Several nests can share one machine. |
| `listing(code)`, `each_touch(code, visit)` | Show bytecode as text, and visit its reads and writes in order, as for a cache simulator. |

Every failure is a `Problem`, which prints as a sentence. Running out of memory isn't one: a `Machine` whose grids don't fit stops the program.

## Temporaries and peaks
A value that's kept in a one-cell grid makes every iteration depend on the last, which forbids every swap and tile. A temporary or a peak doesn't, and an explanation that blames a grid with no extents ends by saying so.

```stet
(h, m, highest) = (Grid("h", [2160, 4320]), Grid("m", [2160, 4320]), Grid("highest", []))
var nest = Nest()
x = nest.add_loop("x", 0, 4319)
y = nest.add_loop("y", 0, 2160)
outflow = nest.add_temporary("q", m.at([y, x.shift(1)]).minus(m.at([y, x])))
nest.assign(h, [y, x], h.at([y, x]).minus(outflow))
nest.keep_highest(highest, [], h.at([y, x]))
```
**A temporary** is worked out at its place in each iteration, and keeps its value for the rest of that iteration, even if the cells that it came from are overwritten. It's known by its name, which a nest has to be given once, and before any use.

**A peak's** formula is worked out at its place too, and the values are gathered aside. After the last iteration, the cell becomes the highest (or lowest) of those and of what it held. So it carries on from run to run, and since cells start at 0, you may want to set it to an infinity first. A nest with no iterations leaves it untouched.
- +0 is higher than -0. If any of the values is NaN, the cell becomes the NaN whose bits are `0x7ff8000000000000`.
- Peaks of one kind may share a cell, but a highest and a lowest can't. The cell's subscripts can't have a counter.
- A nest can't read or assign any cell of a grid that holds one of its peaks.

The cells that these formulas read count as any reads do, even if a temporary is never used. A temporary and a peak's cell add no dependence, no score and nothing to a tile's size. A listing shows them as `temporary q` and `highest s[0]`. `each_touch` shows no temporary, and after the last iteration it has a read and then a write of each peak's cell, in the order that the cells were first named. Their `counts` are the loops' whole numbers of trips.

### Where a peak was found
Give a peak a **place**, which is a grid with one extent, and a cell for each of the nest's loops. With no loops, that extent is 0. With this as the last line above, `found` gets the highest wave's x and y:

```stet
found = Grid("found", [2])
nest.keep_highest(highest, [], h.at([y, x]), place: found)
```
When a run beats what the peak's cell held, the place gets the counters of the iteration that gave the new peak. They're the counters' own values, as the nearest floats, in the order that the loops were added. Otherwise the place is left untouched, so it carries on from run to run.
- Equalling isn't beating. If several iterations give the new peak, the place names the first in the loops as you wrote them, whatever the plan, the tiles or the number of cores.
- +0 is higher than -0. A NaN beats every number, and nothing beats a NaN, so the place shows where a model blew up.
- A nest can't use a place's grid in any other way, and a peak that has a place shares its cell with no other peak.

A place adds no dependence, no score and nothing to a tile's size. A listing shows it as `highest s[0], place found = [x + 1, y]`, where 1 and 0 are the loops' `from`, since a listing's counters start at 0. After all the peaks' cells, `each_touch` shows a read and then a write of each cell of each place, in the order that the places were named, and with the same `counts`. It doesn't run the nest, so it shows them whether or not the peak would be beaten.

## Limits
- Every statement is in the innermost loop, and no bound depends on a counter. So a time step with several sweeps is several nests, and triangular bounds can't be written.
- So that addresses fit in 64 bits, a grid has at most 2^56 cells and a nest at most 2^56 iterations. The machine refuses bytecode whose loops are more than 1024 deep.
- A `Value` that's used twice is copied, so a formula that builds on itself can fill the memory: 20 of Newton's steps took 1.2 GB. Giving each step a temporary avoids that.
- Many assignments to one grid are slow to plan: 441 took about a second, and 2,601 took 44 s and 2.1 GB.

## How it decides
**Dependences.** For each write and each access to the same grid, it asks in which directions the counters can differ between two iterations that touch one cell. It uses elimination, Banerjee's bounds and the GCD test, and then halves the ranges until it finds two such iterations or rules them all out. If that takes too long, it assumes that the dependence is real, and says that it's unsure. That can cost a safe swap in a large grid that's flattened by hand, as in `sea[6000*y + x] = sea[12000*y + 2*x]`, so give each dimension its own subscript.

**The stride score** is the total cost of every step that a counter takes in the whole run, and lower is better. A step costs the sum of the jumps that it causes, one for each different read and write in the body. Two reads that always touch the same cell count as one, however their subscripts are spelled, and so do two writes. A jump of up to a cache line costs its length in cells, and a longer one costs a line, plus 1 for each doubling beyond that.

**Tiles.** It tries tiling the innermost two loops, then three, and so on. Each tile grows until doubling any side might overflow the cache. It keeps a legal tiling if that's expected to save a tenth of the misses. Legality goes by a dependence's directions alone, so tiles are rejected even if its iterations are too far apart for them to matter. The explanation only says that they could reverse two iterations if a search finds two that they do, and those are in `rejected_tile.reversed`. Otherwise, as when the dependence is only assumed, it says that the tiles weren't proved to keep them in order.

**Misses** are estimated from the lines that each trip of a loop touches. If a trip overflows the cache, but at most threefold, the next may still find the rows that it needs, as in a window that slides down a grid. So a few trips are then tried in a simulated cache, and tiles that save nothing there are dropped. Tiles can still add misses, or be left out where they'd help:
- The cache is taken to be fully associative, and to drop its least recently used line. So conflicts between rows whose length is a power of two aren't seen.
- A line may be counted many times if two loops move along one subscript, as in `a[x + y][x]`, or if accesses that move differently overlap. A nest can then seem too large to try, and good tiles can seem useless.
- A trial sees only a few trips, a third of the way in, and they may not be like the rest. It's skipped if two trips would take over 128 touches for each line of the cache, or 8 million in all, as with a very long formula or a cache of many tens of megabytes.

## The bytecode
It begins with `LOOP` and the byte 1, and has these instructions in this order. Numbers are LEB128, and a name is its length and its UTF-8.

| Opcode | Operands | Meaning |
|-|-|-|
| 1 | name, rank, extents | Declares the next grid. |
| 2 | name, trips | Declares the next counter, whose range is `0..trips`. A loop's `from` is folded into the addresses. |
| 3 | counter, step | Cuts the counter's range into pieces of `step`, the last of which may be short, and runs all that follows once for each, with that piece as the range. A counter's last loop has a step of 1. |
| 0x10, 0x11 | operand | `load` sets the accumulator, and `store` writes it. |
| 0x12 to 0x17 | operand | `add`, `subtract`, `multiply`, `divide`, `min` and `max`, with the accumulator on the left. |
| 0x18 to 0x1a | operand | `load_negated`, `load_abs` and `load_sqrt`. |
| 0 | | Ends all the loops. |

An operand is the byte 0 and a cell (a grid, a signed start, and a signed factor for each counter), 1 and a constant (a little-endian float), 2 and a register's number, 3 and the name of a temporary, which is a register too, or 4 (highest) or 5 (lowest) and a peak (a grid, and a position among its cells). With 6 (highest) or 7 (lowest), the peak is followed by its place (a grid that has a cell for each counter, and each counter's signed `from`). The accumulator is 0 at the start of each iteration, and the registers at the start of a run.

Whenever an operation gives a NaN, it's the one whose bits are `0x7ff8000000000000`. That includes `load_negated` and `load_abs`. A plain copy, by `load` and `store`, keeps a cell's bits, even through a register.

A peak can only be stored to, which gathers the accumulator aside. After the last iteration, each different peak reads and then writes its cell, in the order that the body first names them. Then, in the same order, each that beat its cell fills its place, if it has one. Of the iterations that tie, it takes the one with the lowest counts, compared in the order that the counters were declared.

## The machine
The machine leaves the cells as they'd be if it had run the bytecode's iterations one at a time, in order. To get there sooner, it tests the bytecode's own addresses for iterations that touch one cell, and changes the order of the others.
- **Vectors.** It runs each instruction for 64 trips of a loop at once. If several loops allow that, it takes the one that's cheapest to read, and lengthens that loop's tiles to at least 1024 trips.
- **Wavefronts.** If each cell needs its neighbors' new values, it runs 64 rows at once, each a little behind the one above.
- **Short loops.** If either of the last two loops makes 32 trips or fewer, as over a velocity's components, it tries the longer loops inside, and the order that you wrote. It takes one of those if that's safe, and is expected to save a fifth of the time.
- **Cores.** It cuts a large nest into bands for all the cores, if the nest writes at most four grids and each band has its own part of them. `STET_CORES` limits the cores, and the results are the same on any number.

Temporaries, peaks and places get in the way of none of that. Each lane has its own copy of them, and the peaks of the lanes and cores are combined at the end. For a place, a value is kept along with its iteration's number in the written order, which settles ties. The grids of peaks and places don't count among the four.

A small nest runs one iteration at a time, at about 2 ns an instruction. So does one in which none of that is safe, such as a sum into a single cell.

## Speed
These are from a shared server with four cores, where times vary by a third from run to run. bench/waves.stet is a wave model, which takes about 0.5 s in all, or 1.2 s on one core. Its peak memory is that of its grids.

| Nest | Each run |
|-|-:|
| Two flows, 2160 × 4320 | 8 ms |
| The surface and its highest wave, 2160 × 4320 | 7 ms |
| Smoothing in place, 2160 × 4320 | 8 ms |
| Seven-point stencil, 60 × 700 × 900 | 26 ms |
| Sums of 3 × 3 blocks, 3000 × 6000 | 8 ms |
| Transpose, 5000 × 5000 | 18 ms |

bench/peaks.stet times a height sweep of 2160 × 4320, which takes about 5 ms with its outflow inline, and up to a tenth longer with a temporary and a peak. A place for that peak adds about 40%.

bench/velocity.stet smooths a velocity of 2160 × 4320 in place, whose plan ends in the loop over its components. With two, three or eight of them, it takes the same time as planned as it does as written. The machine's choice is an estimate that doesn't know the number of cores, so some sweeps with 8 to 32 components are still up to twice as slow in one order as in another.

bench/main.stet compares nests with and without the pass. Where a loop's trips are independent, the machine's choice of a loop for its vectors does what a swap would, so on this machine the pass gains most where they aren't. Each plan took about 0.1 ms, or 1 ms if the nest was tried in the simulated cache, or 10 ms if its tiles were too. A nest of 8 loops with 40,319 rejected orders took 300 ms. bench/odd.stet times tiny and awkward nests. The time to build and plan a nest grows as the square of its body: 2,500 different reads took 60 ms, 10,000 took 1 s, and 40,000 took 18 s.

| Nest | As written | As planned |
|-|-:|-:|
| Stencil in place, 8000 × 8000 | 570 ms | 50 ms |
| Stencil, 8000 × 8000 | 30 ms | 27 ms |
| Stencil, 400 × 400 × 400 | 28 ms | 27 ms |
| Matrix product, 1000 × 1000 | 300 ms | 290 ms |
| Transpose, 8000 × 8000 | 60 ms | 60 ms |

## What's proved
These hold for every nest, every cache and any bytes given as bytecode, in every call that returns. The rules' numbers are those in NOTES.md.

The proofs are mostly about which iterations run, in what order and on which cells. That a whole run leaves the right numbers in your grids is only tested.

**The plan** (`Plan.new`)
- Each of your loops is in the plan, with a step of 1 inside any tiles. They're in the order that it reports, with the score that it reports (rule 1).
- If two iterations touch one cell, and either writes it, the plan's loops and tiles run them in the order that you wrote (rule 2).
- Every order with a better score is in `rejected`, with its score and one of the plan's dependences that it wasn't proved to keep. No other order is there, and the best comes first (rules 3 and 4). That those dependences are real is only tested, so it isn't proved that you get the best safe order.
- If it reports a tile, its loops cut the nest into that tile, and wherever the tile lies, it touches no more lines than the cache has (rule 5). That takes each grid to begin at the start of a line. It's about the plan's tiles, which the machine may lengthen or drop.
- No subscript leaves its extent, and no address leaves its grid (rule 6).
- The two iterations in `rejected_tile.reversed` touch one cell, which one of them writes, and those tiles would run the later one first (rule 9). That's checked on every call, and a wrong answer from the search would panic.

**Temporaries and peaks** (`Nest`, and src/peak.stet)
- A nest's bytecode sets each temporary once in an iteration, and before anything reads it (part of rule 2).
- A nest never reads or assigns a grid that holds one of its peaks, and a statement that's refused changes nothing.
- If there are any iterations, a peak's cell is inside its grid (rule 6). If there are none, the step that writes the peaks' cells changes nothing.
- The choice of the higher or lower of two values follows the rules for zeros and NaN, and gives the same value in any order and any grouping. A vector's idle lanes add nothing to a peak, and a core's results are combined with the rest by that same choice (part of rule 7).

**Places** (`Nest`, src/peak.stet, src/ordinal.stet and src/search.stet)
- A place has a cell for each loop (rule 6). A nest uses a place's grid in no other way, though bytecode from elsewhere may.
- Iterations are numbered in the written order, and a number leads back to its iteration. In vectors and wavefronts, the number that's worked out for each lane is that of its iteration, and idle lanes aren't searched.
- The choice between two numbered values keeps a value with its own number, takes the lower number in a tie, and comes out the same in any order and any grouping (part of rule 8). It keeps the value that it would with no numbers (part of rule 8).
- A value beats a peak just when it changes the peak, by the rules for zeros and NaN. Filling a place changes no other grid (part of rule 8).

**The bytecode**
- For a nest of up to 512 loops, the bytes from `plan.bytecode()` and `as_written` are accepted. They read back as a program that has the nest's statements and keeps rules 2 and 6. Writing such a program as bytes and reading it back changes nothing.
- Reading bytecode never panics, whatever the bytes. In any that's accepted, each counter has a loop with a step of 1, and no address, peak or place ever leaves its grid.

**The machine** (`Machine.run_program`, which is all of `Machine.run` after the bytes are read)
- Each iteration is scheduled exactly once, ragged edges included, whether that's one at a time, in vectors, in a wavefront or on several cores (rule 1).
- If two iterations touch one cell, and either writes it, those accesses are scheduled in the bytecode's order (rule 2).
- The cell that's worked out for each read and write is the one that its address gives in that iteration. No access lands outside its grid, or outside the part that its core was given (rule 6).
- A wavefront may work on a copy of a small block of a grid. While it does, accesses meet in the copy just when they would in the grid, and no cell is used both in the copy and in the grid. Copying in or out moves the right cells, and overwrites no others in the grid.
- A run never goes on forever, and a caller can prove that with `claim terminates`. That doesn't rule out a panic. A run is refused only if the bytes are, or the machine lacks one of their grids, and then no cell has changed.
- `each_touch` schedules each iteration exactly once too, in the bytecode's order.

"Scheduled" means entered in a log, which the proofs keep beside each call that does the work: `run_row` and `search_row` in src/singly.stet, `run_patch`, and the visit in `each_iteration`. That those calls match the log, and are handed the cells that were worked out, is only tested. With one of them doubled, or `run_patch` handed no instructions, the claims still hold.

## What's only tested
Random nests are compared with a plain model that runs the loops as written, lists every conflict and tries every order. Random bytecode is compared with a plain interpreter, and five scripts check large grids on real cores.
- That the cells get the model's bits (rule 2). That checks the arithmetic, the constants and the registers, including one that's carried from one iteration to the next. It also checks that a wavefront copies every block in and every write out, and that each core is handed its own part of a grid.
- That each lane and core has its own temporaries, and that a peak's cell ends as the highest or lowest of all its values (rules 2 and 7). Also that a nest refuses a counter in a peak's cell, and a highest and a lowest in one.
- That a place ends with the first iteration that gave its peak, and changes no other cell (rule 8). Also that a nest refuses to share the cell of a peak that has a place.
- That a plan which ends in a short loop doesn't cost a sweep its lanes, its cores or its long rows.
- That temporaries, peaks and places cost the machine none of its fast ways, and that a place doesn't change the plan.
- That the NaN of a peak or an operation has the bits above, however the nest is run, and that a copy keeps any NaN's. Stet and its proofs treat all NaNs as one, so test/nan_bits.sh checks that from C, and is skipped if there's no C compiler.
- That a nest accepts your statements, and records the subscripts and formulas that you wrote. The proofs begin with what it recorded.
- That the score is the one described above, since the claims use the same function as the code.
- That the dependences and their examples are real, so that safe orders aren't rejected. In small nests they all are. In large ones with tangled subscripts, about 3% of the dependences are assumed.
- That the bytes are those described above, that `plan.bytecode()` has the plan's own order and tiles, and that `Machine.run` runs the program that it read.
- That `each_touch` reports each iteration's reads and writes, and then those of the peaks and places.
- That an explanation only warns of a reversal when the plan has one, that an explanation's advice is on the right grids, and that the machine takes its fast ways where it can.
- That tiles save misses in some sample nests, and add none in 400 sliding windows. "How it decides" says where the estimate can be wrong.

## What's checked as it runs
Outside the reader and the code that runs the iterations, most sums and indexes keep their guards, which would panic and never wrap. The tests try the largest nests for that. A score could still outgrow its 128 bits, but only with cache lines of many terabytes and hundreds of thousands of different accesses. `stet add` counts those guards, along with some that the claims rule out, and a caller's `stet build -v` lists five loops that only the claims prove to end.

slow/caller.sh adds the package to a new program, and checks that `stet check -v` lists none of the package's guards there, and that the program can prove that a run ends. The gate doesn't run it, so run it after a change to the machine, the bytecode or the trace.
