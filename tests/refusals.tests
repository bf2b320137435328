import loopnest { Cache, Grid, Machine, Nest }
import ./samples { refusal_of }

test "a second loop can't have the same counter" {
  var nest = Nest()
  _ = nest.add_loop("x", 0, 4)
  expect refusal_of(() => { _ = nest.add_loop("x", 0, 4) }) == "two loops both have the counter x"
}

test "a machine can't have two shapes for one grid" {
  expect refusal_of(() => { _ = Machine([Grid("a", [4]), Grid("a", [2, 2])]) })
    == "two grids of different shapes are both named a"
}

test "a cache's lines can't split a cell" {
  expect refusal_of(() => { _ = Cache(64, 12) })
    == "a cache of 64 bytes can't hold 8-byte cells in lines of 12"
}
