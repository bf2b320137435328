#!/bin/sh
# Checks what a program that adds this package is shown: no unproved guard of the package's, and a
# proof that running bytecode ends. A caller searches for that proof afresh, with fewer assumptions
# than the package's own proofs get, which can take a minute. Run this from the project's top.
set -eu

package=$PWD
caller=$(mktemp -d)
trap 'rm -rf "$caller"' EXIT
cd "$caller"
stet new . tool empty >/dev/null
stet add "$package" waves/loopnest >/dev/null

cat >src/main.stet <<'END'
import waves/loopnest { Cache, Grid, Machine, Nest, Plan, Value, each_touch, listing }

fn run(edit machine: Machine, code: [u8]) {
  claim terminates

  machine.run(code)
}

fn main() {
  (sea, peak, low, place) = (Grid("sea", [4]), Grid("peak", []), Grid("low", []), Grid("at", [1]))
  var nest = Nest(), machine = Machine([sea, peak, low, place]), writes = 0
  x = nest.add_loop("x", 1, 4)
  west = nest.add_temporary("west", sea.at([x.shift(-1)]))
  nest.assign(sea, [x], west.plus(Value.constant(1.0)))
  nest.keep_highest(peak, [], west)
  nest.keep_lowest(low, [], west, place)

  code = Plan(nest, Cache()).bytecode()
  machine.cells(sea).fill(0.5)
  run(edit machine, code)
  each_touch(code, touch => if touch.is_write { writes += 1 })
  Console.print("{listing(code)}\n{writes} writes left {machine.cells(sea)}")
}
END

stet check -v >check.txt 2>&1 || { cat check.txt; exit 1; }
if grep '^deps/.*unproved' check.txt; then exit 1; fi
stet prove --thorough
