test "a problem's message names what to change" {
  expect "{Problem.outside_grid("sea[x + 1]", 10)}"
    == "sea[x + 1] leaves its grid: a subscript reaches 10"
  expect "{Problem.too_many_loops(8)}" == "the nest has more loops than max_loops, which is 8"
}
