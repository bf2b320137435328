test jump_cost {
  0, 8    => 0
  1, 8    => 1
  8, 8    => 8
  15, 8   => 8
  16, 8   => 9
  1000, 8 => 14
}

test "an inner loop's cost is paid in every trip of the outer one" {
  loops = [Stride { trips: 10, cost: 14 }, Stride { trips: 100, cost: 1 }]
  expect score([0, 1], loops) == 9 * 14 + 10 * 99 * 1
  expect score([1, 0], loops) == 99 * 1 + 100 * 9 * 14
}
