# Reviews

## 2027-01-08, at 51fdb22
I found two small bugs. No run gave a wrong number, peak or place, or panicked.

### Bugs
**1. A NaN from `max` has different bits as planned and as written.**
- Input: a is 5 × 1000 and all 1.1, but a[0][0] is the NaN `0x7ff8000000000000`. For x in 1..1000, for y in 1..5: `a[y][x] = max(a[y][x], a[y - 1][x - 1])`. Run `as_written(nest)` and `Plan(nest, Cache()).bytecode()`, each from those cells, and read the results from C, as test/nan_bits.sh does.
- Right answer: the same bits from both, by rules 2 and 8 in NOTES.md, which make no exception for NaNs.
- What it did, on x86-64 with AVX-512: a[1][1] is `0xffffffffffffffff` as written, and `0x7ff999999999999a` as planned. Four cells differ. Stet code can't tell NaNs apart, but a host that compares or checksums its grids can.

**2. A listing shows the constant -0 as 0.**
- Input: a has no extents, and a nest with no loops assigns it `Value.constant(1.0).divided_by(Value.constant(-0.0))`. Call `listing(as_written(nest))`.
- Right answer: a line that shows the sign, since the listing is the bytecode as text, and the sign changes results here.
- What it did: it printed `divide 0`. The whole listing is that of the nest with +0, though one leaves -Infinity in a and the other Infinity.

### For the owner to decide
README.md or NOTES.md allows each of these, but a user could be hurt by it. Misses are counted from `each_touch`, in a simulated cache of the default size that's fully associative and drops its least recently used line.
- **Tiles can add misses.** a is 216 × 2000. For y in 0..200, j in 0..16, x in 0..2000: `a[y + j][x] = a[y + j][x] + a[y + j + 1][x]`. The plan keeps the order and cuts tiles of 2 by 16 by 512, which take the misses from 54,000 to 450,000.
- **Tiles that would help can be missed.** a is 6480 × 4320 and b is 2160 × 4320. For y in 0..2160, x in 0..4320: `b[y][x] = a[x + y][x]`. There's no dependence, and the plan says "No legal tiles were found that would save cache misses." Tiles of 80 by 80, made by hand, take the misses from 10,497,600 to 2,434,860.
- **The best score can be slower.** a is 2,000,000 × 4. For x in 1..4, y in 1..2000000: `a[y][x] = (a[y][x - 1] + a[y - 1][x]) * 0.5` takes 29 ms as written, and 57 ms as planned.
- **Many assignments are slow to plan.** README.md only times reads, and gives 60 ms for 2,500. With grids of 1000 × 1000, and x and y in 25..975, the 2,601 statements `a[y + j][x + i] = a[y + j][x + i] + b[y][x]`, one for each i and j from -25 to 25, took 49 s and 2.2 GB. The plan holds 10 million dependences.
- **A grid that's flattened by hand can lose a plainly safe swap.** For x in 0..2160, y in 0..2160: `s[4320*y + x] = s[4320*(2159 - y) + x + 2160]` copies the right half of a grid to its left. Four dependences are assumed, and said to be unsure, so y, x is rejected. With two subscripts, there are none and it's chosen.
- **Rows whose length is a power of two are slow, even in tiles.** A planned transpose takes 26 ms at 4096 × 4096, and 6 ms at 4100 × 4100.
- **A machine that doesn't fit in memory ends the caller's program.** `Machine([Grid("big", [1 << 28, 1 << 20])])` exits with 102, and `catch` gets no `Problem`.

### What I tried
All of it went through the public calls, in optimized builds.
- 20,000 random nests of up to 5 loops and about a million iterations, as written and as planned, against a plain model of my own. They had ragged tiles, reversed and skewed subscripts, sweeps in place, up to six grids, temporaries, peaks and places, with many ties, both zeros, infinities and NaNs. Every cell agreed, counting all NaNs as one.
- 2,800 small nests against a search of every pair of iterations and every order. The chosen order, its score and the rejected orders agreed, and every example was a real conflict.
- 19,000 nests of up to 2^55 iterations, which were planned, explained and listed, and 3,000 smaller ones in the simulated cache.
- 600,000 random statements, most of them refused. No refusal changed the bytecode or a later call.
- A million damaged copies of one nest's bytecode, of which 140,000 were accepted, run and traced.
- Nests of 8 loops, odd names, the demo, the benchmarks and slow/caller.sh.

I didn't try the score that outgrows 128 bits, which needs cache lines of terabytes.

## 2027-01-08, second review, at cee87a0
I looked where the review above didn't, and found one small bug, in an explanation. No run gave a wrong number, peak, place or trace, or panicked. The code hasn't changed since that review, so its two bugs still stand.

### Bugs
**1. An explanation says that harmless tiles could reverse two iterations.**
- Input: a is 4320 × 4320. For y in 0..4320, x in 0..4320: `a[y][x] = a[x][y]`, which makes a grid symmetric. Call `Plan(nest, Cache()).explanation()`.
- Right answer: that the tiles weren't proved safe. NOTES.md says that some tiles "that would do no harm" are rejected, "and the explanation then says that they weren't proved safe". These do none. They reverse none of the 9,329,040 pairs of iterations that share a cell, and bytecode with them, made by hand, leaves the same cells.
- What it did: it printed `Rejected tiles of 64 y by 128 x:`, showed (y=0, x=1) and (y=1, x=0), and ended with `A tile's edge between two such iterations could reverse them.` So a modeler is told of a danger that isn't there. Of 3,151 small random nests that got that sentence, 113 had harmless tiles.

### For the owner to decide
README.md or NOTES.md allows each of these, or says nothing of it, but a user could be hurt by it.
- **The pass can make an ordinary sweep nine times slower.** The review above saw twice. v is 2160 × 4320 × 2, a velocity with two components. For c in 0..2, y in 1..2160, x in 1..4320: `v[y][x][c] = (v[y][x - 1][c] + v[y - 1][x][c]) * 0.5` takes 27 ms as written, and 260 ms in the chosen order y, x, c. On one core, it's 55 ms and 250 ms. The explanation only says that the score is better. Of 1,018 random stencils that the pass changed, ten took about 6 to 15 times as long, and all ten had a loop of 10 trips or fewer.
- **A `Value` that's used twice is copied, so a short formula can fill the memory.** Start with `v = a[x]`, and repeat Newton's step `v = (v + a[x] / v) * 0.5` in the caller, with no temporaries. With 20 steps, building and planning took 2.4 s and 1.2 GB, and gave 30 MB of bytecode. With 22, it took 4.8 GB. README.md doesn't warn of that, or say that a temporary avoids it.
- **Going by directions alone costs the nest in bug 1 its tiles.** It takes about 210 ms as planned, and 120 ms with the tiles that were rejected.

### What I tried
All of it went through the public calls, and most of it from C, in optimized builds.
- 40,000 random programs written straight as bytecode, of 3,000 to 1.5 million iterations, against an interpreter that I wrote from README.md. They had tiles within tiles, loops in any order, overlapping rows, far neighbors, grids declared twice, carried registers, and shared peaks and places. The cells included signaling and negative NaNs, subnormals and both zeros. Every cell agreed on 1, 3 and 4 cores and without AVX-512, counting all NaNs as one.
- 76,000 small nests whose whole traces, as written and as planned, matched my own model, including the peaks and places at the end and the tiles that the explanation names. All 23,000 rejected orders with an example were true to their words.
- The ticket's promise to nests with no place, against cec8fe7. For 20,000 nests, the bytecode, listing and explanation were identical, and 16 timed sweeps were mostly within 7%.
- Places whose counters are beyond 2^53, formulas of 14,641 terms, 5,000 peaks or temporaries in a nest, stencils blocked by hand into 7 loops, and 10 loops with `max_loops` raised.
- 16 machines at once, in tasks and inside a parallel loop, a `--dev` build, and 300,000 runs on one machine, whose memory didn't grow.
- README.md's first example, in a new program that adds the package.

I didn't try a build for JavaScript, WebAssembly or arm64.
