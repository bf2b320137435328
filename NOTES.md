# Notes

## Open questions about the spec
None.

## Rules that must always hold
1. Every iteration that I wrote runs exactly once, even where a tile is cut short by the edge of the grid.
2. My grids end with the same bits as if the loops had run as written, NaNs and peaks included, in any order, with any tiles and on any number of cores. So a write never changes order with another access that might touch the same cell, and an iteration sees only its own temporaries.
3. No order that was proved legal has a better stride score than the one I get.
4. Every order with a better score is reported to me, with a dependence that it would break, or with one that couldn't be ruled out.
5. A plan's tile fits in the cache that I described.
6. No access lands outside its grid.
7. A peak's cell ends as exactly the highest or lowest of what it held and every iteration's value.
8. When a run beats a peak, its place names an iteration that really gave the new value. Giving a peak a place changes no cell outside that place.
9. When an explanation says that tiles could reverse two iterations, those tiles really do.

## Other rules
- Of orders with equal scores, the written one wins, and then the one that's first by the loops' written positions.
- An access that's spelled in several ways is named by one of them in dependences and explanations.
- Floats are never regrouped, so a sum into one cell keeps its order even where a swap would only change its last bits.
- Grids, counters and temporaries are each known by name, apart from the other two kinds. Grids with different names never share cells, and two with one name must have one shape.
- A loop whose `to` isn't above its `from` makes no trips. Its nest does nothing, and no subscript is checked against its grid, even a peak's. The other refusals still apply, such as that of a place of the wrong shape.
- A call that fails changes nothing, in a nest or in a machine. Of two statements that clash, the second is refused, and the refusal names the temporary or the grid.
- `min` and `max` give NaN if either side is NaN.
- A listing shows the constant -0 as `-0`, and never shows two different numbers alike.
- A sweep whose chosen order ends in a short loop should run about as fast as it does as written, or faster.
- A counter is refused in a peak's subscripts even if its loop makes one trip or none. One that cancels out, as in `x - x`, leaves a fixed number.
- An explanation suggests a temporary or a peak once for each grid with no extents that it blames, in the order first shown.
