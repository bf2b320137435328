# loopnest
Swaps and tiles nested loops so that large grids are walked in memory order, without changing their results.
