# Notes

## Open questions about the spec
- **Which nests?** The spec doesn't say. I took perfect nests with fixed bounds: every statement is in the innermost loop, and no bound depends on a counter. A time step with several sweeps is several nests. Triangular bounds can't be written.
- **What is the stride score?** The spec doesn't define it, so README.md does.
- **Must every nest be tiled?** I took it that tiles are a means to fewer cache misses. A nest is left uncut when no legal tiling is expected to save any.

## Rules that must always hold
1. Every iteration that I wrote runs exactly once, even where a tile is cut short by the edge of the grid.
2. A write never changes order with another access that might touch the same cell, so my grids end up with the same bits as if the loops had run as written.
3. No order that was proved legal has a better stride score than the one I get.
4. Every order with a better score is reported to me, with a dependence that it would break.
5. A tile fits in the cache that I described.
6. No access lands outside its grid.

## Other rules
