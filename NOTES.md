# Notes

## Open questions about the spec
None.

## Rules that must always hold
1. Every iteration that I wrote runs exactly once, even where a tile is cut short by the edge of the grid.
2. A write never changes order with another access that might touch the same cell, so my grids end up with the same bits as if the loops had run as written, NaNs included, with any tiles and on any number of cores.
3. No order that was proved legal has a better stride score than the one I get.
4. Every order with a better score is reported to me, with a dependence that it would break, or with one that couldn't be ruled out.
5. A tile fits in the cache that I described.
6. No access lands outside its grid.
7. A peak's cell ends as exactly the highest or lowest of what it held and every iteration's value, with the same bits in any order, with any tiles and on any number of cores.
8. An iteration sees only its own temporaries, and my grids end with the same bits as if the loops had run as written.
9. When a run beats a peak, its place names an iteration that really gave the new value.
10. Giving a peak a place changes no cell outside that place.
11. When an explanation says that tiles could reverse two iterations, those tiles really do.

## Other rules
- Of orders with equal scores, the written one wins, and then the one that's first by the loops' written positions.
- An access that's spelled in several ways is named by one of them in dependences and explanations.
- Floats are never regrouped, so a sum into one cell keeps its order even where a swap would only change its last bits.
- Grids and counters are known by name. Grids with different names never share cells, and two with one name must have one shape.
- A loop whose `to` isn't above its `from` makes no trips. Its nest does nothing, and its subscripts aren't checked against their grids.
- A call that fails changes nothing, in a nest or in a machine.
- `min` and `max` give NaN if either side is NaN.
- A listing shows the constant -0 as `-0`, and never shows two different numbers alike.
- A sweep whose chosen order ends in a short loop should run about as fast as it does as written, or faster.
- So that addresses fit in 64 bits, a grid has at most 2^56 cells and a nest at most 2^56 iterations. The machine refuses bytecode whose loops are more than 1024 deep.

### Temporaries and peaks
- A temporary is worked out at its place in each iteration, and keeps its value for the later formulas of that iteration, even if the cells that it came from are overwritten.
- Temporaries are known by name, apart from grids and counters. A nest refuses a name that it already has, and the use of one that it hasn't yet been given.
- A peak's formula is worked out at its place in each iteration, but its cell only changes after the last. A nest with no iterations leaves the cell untouched.
- For a peak, +0 is higher than -0, and any NaN, even in the cell, makes the cell the one NaN that README.md gives.
- Peaks of one kind may share a cell, unless either has a place. A nest refuses a highest and a lowest in one cell, a counter in a peak's subscripts, and any read or assignment in a grid that holds one of its peaks. Of two statements that clash, the second is refused, and the refusal names the temporary or the grid.
- A counter is refused in a peak's subscripts even if its loop makes one trip or none. One that cancels out, as in `x - x`, leaves a fixed number.
- The cells that these formulas read count as any reads do, even if a temporary is never used. A temporary and a peak's cell add no dependence, no score and nothing to a tile's size, and don't cost the machine its vectors, wavefronts or cores.
- The trace shows no temporary. After the last iteration, it has a read and then a write of each peak's cell, in the order that the cells were first named, and their `counts` are the loops' whole numbers of trips.
- An explanation that shows a dependence on a grid with no extents ends with a line that suggests a temporary or a peak, once for each such grid, in the order first shown.

### Places
- A place is a grid with one extent, and a cell for each of the nest's loops. With no loops, that extent is 0.
- When a run beats what a peak's cell held, its place gets the counters of the first iteration, as written, that gave the new peak. They're the counters' own values, as the nearest floats, in the order that the loops were added. Otherwise the place is left untouched.
- Equalling isn't beating. +0 is higher than -0, a NaN beats every number for a highest and a lowest alike, and nothing beats a NaN.
- A nest refuses a place of the wrong shape, even if it has no iterations. It also refuses any other use of a place's grid, and any other peak in the cell of one that has a place. Of two statements that clash, the second is refused, and the refusal names the grid.
- A place adds no dependence, no score and nothing to a tile's size, and doesn't cost the machine its vectors, wavefronts or cores.
- The listing shows a place beside its peak. After all the peaks' cells, the trace has a read and then a write of each cell of each place, a cell at a time, with places in the order named and the same `counts` as the peaks'. It doesn't run the nest, so it shows them whether or not the peak would be beaten.

### Settled by the owner
- Nests are perfect, with fixed bounds: every statement is in the innermost loop, and no bound depends on a counter. A time step with several sweeps is several nests, and triangular bounds can't be written.
- The stride score is the one that README.md defines.
- Tiles are a means to fewer cache misses, so a nest is left uncut when no legal tiling is expected to save any.
- A tile's legality goes by directions alone. That rejects some tiles that would do no harm, as in `sea[y][x + 500] = sea[y + 1][x]`, and the explanation then says that they weren't proved safe.
- The search for a dependence has a fixed budget, and what it can't rule out is assumed.
- Only the cells matter to the machine. It reorders iterations that don't conflict, and may lengthen or drop tiles, so rule 5 is about the plan and its bytecode. `each_touch` shows the bytecode's own order.
- In a nest with no iterations, a peak's cell isn't checked against its grid, like every other subscript there. The other refusals still apply.
- If several iterations of one run give the new peak, "the first one found" is the first in the loops as written, and not in the order that the plan or the machine runs them.
