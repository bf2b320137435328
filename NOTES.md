# Notes

## Open questions about the spec
- **Which nests?** The spec doesn't say. I took perfect nests with fixed bounds: every statement is in the innermost loop, and no bound depends on a counter. A time step with several sweeps is several nests. Triangular bounds can't be written.
- **What is the stride score?** The spec doesn't define it, so README.md does.
- **Must every nest be tiled?** I took it that tiles are a means to fewer cache misses. A nest is left uncut when no legal tiling is expected to save any.
- **Should a tile's legality take distances into account?** It goes by directions alone, which is safe but rejects some tiles that would do no harm, as in `sea[y][x + 500] = sea[y + 1][x]`. The explanation then says that they weren't proved safe. Using distances would allow them.
- **How hard should it try to rule out a dependence?** The search has a fixed budget, and what it can't rule out is assumed. A larger budget or an exact test would allow more swaps, and take longer to plan.
- **Must the machine keep the bytecode's order?** I took it that only the cells matter. It reorders iterations that don't conflict, and may lengthen or drop tiles, so rule 5 is about the plan and its bytecode. `each_touch` shows the bytecode's own order.

## Rules that must always hold
1. Every iteration that I wrote runs exactly once, even where a tile is cut short by the edge of the grid.
2. A write never changes order with another access that might touch the same cell, so my grids end up with the same bits as if the loops had run as written.
3. No order that was proved legal has a better stride score than the one I get.
4. Every order with a better score is reported to me, with a dependence that it would break, or with one that couldn't be ruled out.
5. A tile fits in the cache that I described.
6. No access lands outside its grid.

## Other rules
- Of orders with equal scores, the written one wins, and then the one that's first by the loops' written positions.
- An access that's spelled in several ways is named by one of them in dependences and explanations.
- Floats are never regrouped, so a sum into one cell keeps its order even where a swap would only change its last bits.
- Grids and counters are known by name. Grids with different names never share cells, and two with one name must have one shape.
- A loop whose `to` isn't above its `from` makes no trips. Its nest does nothing, and its subscripts aren't checked against their grids.
- A call that fails changes nothing, in a nest or in a machine.
- `min` and `max` give NaN if either side is NaN.
- So that addresses fit in 64 bits, a grid has at most 2^56 cells and a nest at most 2^56 iterations. The machine refuses bytecode whose loops are more than 1024 deep.
