# loopnest
Loops that follow an equation often jump around a large grid, which wastes the processor's cache. This package lets you keep writing them that way. It swaps your loops into the best order that it can show is safe, cuts them into pieces that fit the cache, and runs them. Your grids end with the same bits as if the loops had run as you wrote them. If a faster order might change your results, it tells you why.

## Plan and run a nest
A *nest* is some loops, one inside another, with statements in the innermost. An *iteration* is one pass through those statements. You describe a nest through calls and make a `Plan` for it. The plan gives you *bytecode*, which is a list of instructions for the small `Machine` that comes with the package and holds your grids' cells.

Add the package to a Stet program with `stet add DIR waves/loopnest`, where DIR is this folder. Then put this in src/main.stet, and use `stet run`.

```stet
import waves/loopnest { Cache, Grid, Machine, Nest, Plan, Value }

fn main() {
  sea = Grid("sea", [2000, 2000])

  // for x in 1..2000 { for y in 0..2000 { sea[y][x] = sea[y][x - 1] + 1 } }
  var nest = Nest()
  x = nest.add_loop("x", 1, 2000)
  y = nest.add_loop("y", 0, 2000)
  nest.assign(sea, [y, x], sea.at([y, x.shift(-1)]).plus(Value.constant(1.0)))

  plan = Plan(nest, Cache())
  Console.print(plan.explanation())

  var machine = Machine([sea])
  machine.cells(sea)[0] = 0.5
  machine.run(plan.bytecode())
  Console.print("The first row ends with {machine.cells(sea)[1999]}.")
}
```
It prints this:
```text
Chose the order y, x (stride score 8,051,970) over x, y (stride score 119,884,026).
No legal tiles were found that would save cache misses.
The first row ends with 1999.5.
```
Each loop stops before its upper bound, and `Cache()` describes a cache of 256 KiB, which is filled in *lines* of 64 bytes. The *stride score* measures how much an order jumps around in memory, so lower is better. A *tile* is a small box of iterations that's finished before the next begins, so that its cells stay in the cache.

If two iterations touch one cell and either writes it, they have to keep their order. That's a *dependence*, and an order or a tile is *legal* if it keeps every one. If y stopped at 1999 and the statement read `sea[y + 1][x - 1]`, the swap wouldn't be legal, and you'd be told:
```text
Rejected the order y, x (stride score 8,047,944):
  Iteration (x=1, y=1) writes sea[y][x],
  and then (x=2, y=0) reads that cell as sea[y + 1][x - 1].
  The second has a lower y, so this order would run it first.
```

Besides assigning to cells, a nest can name a value for the rest of an iteration, which is a *temporary*. It can keep the highest or lowest of a value in one cell, which is a *peak*, and record where that was found in a small grid, which is the peak's *place*. None of those adds a dependence.

demo/main.stet is a small tsunami model, with tiles and a listing of its bytecode. To see it, run `stet build demo/main.stet -o tmp/demo && tmp/demo`. [docs/reference.md](docs/reference.md) has all the calls.

## What's proved
Stet's compiler proves the following for every nest, every cache and any bytes given as bytecode, in every call that returns. The proofs are mostly about which iterations run, in what order and on which cells. **That a whole run leaves the right numbers in your grids is only tested.** The rules' numbers are those in [NOTES.md](NOTES.md).

### The plan
- Each of your loops is in the plan, with a step of 1 inside any tiles. They're in the order that it reports, with the score that it reports (rule 1).
- If two iterations touch one cell, and either writes it, the plan runs them in the order that you wrote (rule 2).
- Every order with a better score is reported as rejected, with its score and a dependence that it wasn't proved to keep. No other order is reported, and the best comes first (rules 3 and 4).
- If the plan reports a tile, it cuts the nest into that tile, which never touches more lines than the cache has (rule 5). That takes each grid to begin at the start of a cache line. The machine may lengthen or drop the plan's tiles.
- No subscript leaves its grid (rule 6).

Rule 9 is checked on every call. Before a plan names two iterations that some tiles would reverse, it checks that they do, and panics if they don't.

### Temporaries, peaks and places
- A statement that's refused changes nothing.
- An iteration sets each temporary once, and before anything reads it (part of rule 2).
- A nest never reads or assigns a grid that holds one of its peaks, and has no other use for a place's grid.
- A place has a cell for each loop, and if there are any iterations, a peak's cell is inside its grid (rule 6). If there are none, the step that writes the peaks changes nothing.
- Choosing the higher or lower of two values follows the rules for zeros and NaN, and comes out the same in any order and any grouping (part of rule 7).
- For a place, that choice keeps each value with its own iteration, prefers the first as written in a tie, and picks the same value as it would with no place. A value beats a peak just when it changes the peak, and filling a place changes no other grid (parts of rule 8).

### The bytecode
- For a nest of up to 512 loops, its bytecode is accepted, whether it's planned or as written. It reads back with the nest's statements, and keeps their dependences in order and their accesses inside the grids (rules 2 and 6).
- Reading bytecode never panics, whatever the bytes. In any that's accepted, each counter has a loop with a step of 1, and no access, peak or place leaves its grid.

### The machine
Where it's safe, the machine uses several cores, and runs up to 64 iterations side by side on each. Each of those 64 positions is a *lane*.
- Each iteration is scheduled exactly once, even where a tile is cut short by an edge, and however lanes and cores are used (rule 1).
- If two iterations touch one cell, and either writes it, those accesses are scheduled in the bytecode's order (rule 2).
- The cell that's worked out for each read and write is the one that the bytecode names. It's inside its grid, and inside the part that its core was given (rule 6).
- A lane that has no iteration adds nothing to a peak or a place. Each other lane is matched with its own iteration for a place.
- When the machine works on a copy of a small part of a grid, two accesses share a cell in the copy just when they would in the grid, and no cell is used in both. Copying in or out moves the right cells, and overwrites no others in the grid.
- A run never goes on forever, and your program can prove that with `claim terminates`. That doesn't rule out a panic.
- A run is refused only if the bytes are, or if the machine lacks one of their grids, and then no cell has changed.
- `each_touch`, which lists a run's reads and writes without making them, also schedules each iteration exactly once, in the bytecode's order.

"Scheduled" means entered in a log that the proofs keep beside the calls that do the work. That those calls match the log, and are handed the cells that were worked out, is only tested.

## What's only tested
Random nests are compared with a plain model that runs the loops as written and tries every order. Random bytecode is compared with a plain interpreter, and scripts check large grids on real cores. Those and other tests are all that show the following.
- The cells get the model's bits (rule 2). That covers the arithmetic, each lane's own temporaries, each core's part of a grid, and whether every copy that's needed is made.
- A peak ends as the highest or lowest of all its values (rule 7). Its place ends with the first iteration that gave that value, and changes no other cell (rule 8).
- A nest accepts the statements that it should, refuses the others, and records what you wrote. The proofs begin with what it recorded.
- The dependences and their examples are real, so you get the best safe order. In small nests they all are. In large ones with tangled subscripts, about 3% are assumed because they couldn't be ruled out.
- The score is the one that docs/reference.md defines. The proofs use the same function for it as the code does.
- Tiles save cache misses in some sample nests, and add none in 400 windows that slide down a grid.
- An explanation only warns of a reversal when the plan has one, and its advice names the right grids.
- The bytes are those that docs/bytecode.md describes, and have the plan's own order and tiles. The machine runs the program that it read, and `each_touch` reports its reads and writes.
- Every NaN from a peak or an operation has the same bits, and a plain copy keeps any NaN's. Stet treats all NaNs as one, so that's checked from C, if there's a C compiler.
- The machine uses its lanes and cores where it can, even with temporaries, peaks and places, or a plan that ends in a short loop. A place doesn't change the plan.

Outside the bytecode's reader and the code that runs the iterations, most sums and indexes are checked as they run. One that went wrong would panic, and never wrap around. The tests try the largest nests for that. `stet add` counts those checks as "unproved guards", along with some that the proofs rule out. Your program's `stet build -v` also lists five of the package's loops, which only the proofs show to end.

## Limits
- Every statement is in the innermost loop, and no bound depends on a counter. So a time step with several sweeps is several nests, and triangular bounds can't be written.
- A plan scores every order of the loops, so it refuses more than 8 loops unless you raise `max_loops`.
- So that addresses fit in 64 bits, a grid has at most 2^56 cells and a nest at most 2^56 iterations. The machine refuses bytecode whose loops are more than 1024 deep.
- A `Value` that's used twice is copied, so a formula that builds on itself can fill the memory: 20 of Newton's steps took 1.2 GB. Giving each step a temporary avoids that.
- Many assignments to one grid are slow to plan: 441 took about a second, and 2,601 took 44 s and 2.1 GB.
- A `Machine` whose grids don't fit in memory stops the program, with no failure for you to catch.
- A score could outgrow its 128 bits and panic, but only with cache lines of many terabytes and hundreds of thousands of different accesses.

## Where to read more
- [docs/reference.md](docs/reference.md) has the calls, the rules for temporaries, peaks and places, and how a plan is chosen.
- [docs/bytecode.md](docs/bytecode.md) has the bytecode's format, and the bits of a NaN.
- [docs/machine.md](docs/machine.md) says how the machine works, how fast it is, and where its code is.

## Changing the package
A change has to pass `stet prove --thorough`, and then `stet test --thorough --scripts`. After a change to the machine, the bytecode or `each_touch`, run slow/caller.sh too. It adds the package to a new program, and checks that `stet check -v` lists none of the package's guards there, and that the program can prove that a run ends.
