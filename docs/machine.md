# The machine
The machine leaves the cells as they'd be if it had run the bytecode's iterations one at a time, in order. To get there sooner, it tests the bytecode's own addresses for iterations that touch one cell, and changes the order of the others.
- **Vectors.** It runs each instruction for 64 trips of a loop at once. Those make a *vector*, and each trip has one *lane* of it. If several loops allow that, it takes the one that's cheapest to read, and lengthens that loop's tiles to at least 1024 trips.
- **Wavefronts.** If each cell needs its neighbors' new values, it runs 64 rows at once, each a little behind the one above.
- **Short loops.** If either of the last two loops makes 32 trips or fewer, as over a velocity's components, it tries the longer loops inside, and the order that you wrote. It takes one of those if that's safe, and is expected to save a fifth of the time.
- **Cores.** It cuts a large nest into *bands*, which are runs of one loop's trips, and shares them among the cores. It does that if the nest writes at most four grids and each band has its own part of them. `STET_CORES` limits the cores, and the results are the same on any number.

Temporaries, peaks and places get in the way of none of that. Each lane has its own copy of them, and the peaks of the lanes and cores are combined at the end. For a place, a value is kept along with its iteration's number in the written order, which settles ties. The grids of peaks and places don't count among the four.

A small nest runs one iteration at a time, at about 2 ns an instruction. So does one in which none of that is safe, such as a sum into a single cell.

## Speed
These are from a shared server with four cores, where times vary by a third from run to run. bench/waves.stet is a wave model, which takes about 0.5 s in all, or 1.2 s on one core. Its peak memory is that of its grids.

| Nest | Each run |
|-|-:|
| Two flows, 2160 × 4320 | 8 ms |
| The surface and its highest wave, 2160 × 4320 | 7 ms |
| Smoothing in place, 2160 × 4320 | 8 ms |
| Seven-point stencil, 60 × 700 × 900 | 26 ms |
| Sums of 3 × 3 blocks, 3000 × 6000 | 8 ms |
| Transpose, 5000 × 5000 | 18 ms |

bench/peaks.stet times a height sweep of 2160 × 4320, which takes about 5 ms with its outflow inline, and up to a tenth longer with a temporary and a peak. A place for that peak adds about 40%.

bench/velocity.stet smooths a velocity of 2160 × 4320 in place, whose plan ends in the loop over its components. With two, three or eight of them, it takes the same time as planned as it does as written. The machine's choice is an estimate that doesn't know the number of cores, so some sweeps with 8 to 32 components are still up to twice as slow in one order as in another.

bench/main.stet compares nests as written and as planned. Where a loop's trips are independent, the machine's choice of a loop for its vectors does what a swap would, so on this machine a plan gains most where they aren't. Each plan took about 0.1 ms, or 1 ms if the nest was tried in the simulated cache, or 10 ms if its tiles were too. A nest of 8 loops with 40,319 rejected orders took 300 ms. bench/odd.stet times tiny and awkward nests. The time to build and plan a nest grows as the square of its body: 2,500 different reads took 60 ms, 10,000 took 1 s, and 40,000 took 18 s.

| Nest | As written | As planned |
|-|-:|-:|
| Stencil in place, 8000 × 8000 | 570 ms | 50 ms |
| Stencil, 8000 × 8000 | 30 ms | 27 ms |
| Stencil, 400 × 400 × 400 | 28 ms | 27 ms |
| Matrix product, 1000 × 1000 | 300 ms | 290 ms |
| Transpose, 8000 × 8000 | 60 ms | 60 ms |

## Where the code is
Each file in src/ begins by saying what it's for.

| Job | Start with |
|-|-|
| Recording and checking a nest | nest.stet |
| Planning | plan.stet, which uses dependence.stet, order.stet and tiling.stet |
| Writing and reading bytecode | bytecode.stet |
| Choosing how to run it | machine.stet and route.stet |
| Running one iteration at a time | singly.stet |
| Running in lanes and on cores | sweep.stet, which leads to round.stet, block.stet, body.stet and lanes.stet |
| What those two runners share | action.stet, layout.stet and search.stet |
