# Reviews

## 2027-01-08, at 51fdb22
I found two small bugs. No run gave a wrong number, peak or place, or panicked.

### Bugs
**1. A NaN from `max` has different bits as planned and as written.**
- Input: a is 5 × 1000 and all 1.1, but a[0][0] is the NaN `0x7ff8000000000000`. For x in 1..1000, for y in 1..5: `a[y][x] = max(a[y][x], a[y - 1][x - 1])`. Run `as_written(nest)` and `Plan(nest, Cache()).bytecode()`, each from those cells, and read the results from C, as test/nan_bits.sh does.
- Right answer: the same bits from both, by rules 2 and 8 in NOTES.md, which make no exception for NaNs.
- What it did, on x86-64 with AVX-512: a[1][1] is `0xffffffffffffffff` as written, and `0x7ff999999999999a` as planned. Four cells differ. Stet code can't tell NaNs apart, but a host that compares or checksums its grids can.

**2. A listing shows the constant -0 as 0.**
- Input: a has no extents, and a nest with no loops assigns it `Value.constant(1.0).divided_by(Value.constant(-0.0))`. Call `listing(as_written(nest))`.
- Right answer: a line that shows the sign, since the listing is the bytecode as text, and the sign changes results here.
- What it did: it printed `divide 0`. The whole listing is that of the nest with +0, though one leaves -Infinity in a and the other Infinity.

### For the owner to decide
README.md or NOTES.md allows each of these, but a user could be hurt by it. Misses are counted from `each_touch`, in a simulated cache of the default size that's fully associative and drops its least recently used line.
- **Tiles can add misses.** a is 216 × 2000. For y in 0..200, j in 0..16, x in 0..2000: `a[y + j][x] = a[y + j][x] + a[y + j + 1][x]`. The plan keeps the order and cuts tiles of 2 by 16 by 512, which take the misses from 54,000 to 450,000.
- **Tiles that would help can be missed.** a is 6480 × 4320 and b is 2160 × 4320. For y in 0..2160, x in 0..4320: `b[y][x] = a[x + y][x]`. There's no dependence, and the plan says "No legal tiles were found that would save cache misses." Tiles of 80 by 80, made by hand, take the misses from 10,497,600 to 2,434,860.
- **The best score can be slower.** a is 2,000,000 × 4. For x in 1..4, y in 1..2000000: `a[y][x] = (a[y][x - 1] + a[y - 1][x]) * 0.5` takes 29 ms as written, and 57 ms as planned.
- **Many assignments are slow to plan.** README.md only times reads, and gives 60 ms for 2,500. With grids of 1000 × 1000, and x and y in 25..975, the 2,601 statements `a[y + j][x + i] = a[y + j][x + i] + b[y][x]`, one for each i and j from -25 to 25, took 49 s and 2.2 GB. The plan holds 10 million dependences.
- **A grid that's flattened by hand can lose a plainly safe swap.** For x in 0..2160, y in 0..2160: `s[4320*y + x] = s[4320*(2159 - y) + x + 2160]` copies the right half of a grid to its left. Four dependences are assumed, and said to be unsure, so y, x is rejected. With two subscripts, there are none and it's chosen.
- **Rows whose length is a power of two are slow, even in tiles.** A planned transpose takes 26 ms at 4096 × 4096, and 6 ms at 4100 × 4100.
- **A machine that doesn't fit in memory ends the caller's program.** `Machine([Grid("big", [1 << 28, 1 << 20])])` exits with 102, and `catch` gets no `Problem`.

### What I tried
All of it went through the public calls, in optimized builds.
- 20,000 random nests of up to 5 loops and about a million iterations, as written and as planned, against a plain model of my own. They had ragged tiles, reversed and skewed subscripts, sweeps in place, up to six grids, temporaries, peaks and places, with many ties, both zeros, infinities and NaNs. Every cell agreed, counting all NaNs as one.
- 2,800 small nests against a search of every pair of iterations and every order. The chosen order, its score and the rejected orders agreed, and every example was a real conflict.
- 19,000 nests of up to 2^55 iterations, which were planned, explained and listed, and 3,000 smaller ones in the simulated cache.
- 600,000 random statements, most of them refused. No refusal changed the bytecode or a later call.
- A million damaged copies of one nest's bytecode, of which 140,000 were accepted, run and traced.
- Nests of 8 loops, odd names, the demo, the benchmarks and slow/caller.sh.

I didn't try the score that outgrows 128 bits, which needs cache lines of terabytes.
