test "sums print as they would be written" {
  x = Sum.of_counter("x")
  y = Sum.of_counter("y")
  expect "{x.times(2).plus(y).shift(-1)}" == "2*x + y - 1"
  expect "{Sum.fixed(9).minus(x).minus(y.times(3))}" == "-x - 3*y + 9"
  expect "{Sum.fixed(0)}" == "0"
  expect "{Sum.fixed(Int.min_value())}" == "-9223372036854775808"
}

test "like terms are merged, and dropped when they cancel" {
  x = Sum.of_counter("x")
  expect x.plus(x) == x.times(2)
  expect x.shift(4).minus(x) == Sum.fixed(4)
  expect x.shift(4).times(0) == Sum.fixed(0)
}

test "a number that overflows is refused" {
  x = Sum.of_counter("x")
  expect x.times(1 << 62).times(2) fails :subscript_overflow
  expect x.shift(Int.max_value()).shift(1) fails :subscript_overflow
}
