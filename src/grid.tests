test "a grid is stored row by row" {
  grid = Grid("depth", [2, 3, 5])
  expect grid.size == 30
  expect [grid.stride(0), grid.stride(1), grid.stride(2)] == [15, 5, 1]
}

test "a grid may be one cell, or none" {
  expect Grid("total", []).size == 1
  expect Grid("dry", [4, 0]).size == 0
}

test "a shape that no machine could hold is refused" {
  expect Grid("depth", [3, -1]) fails :negative_extent("depth")
  expect Grid("depth", [1 << 28, 1 << 28]).size == 1 << 56
  expect Grid("depth", [1 << 28, (1 << 28) + 1]) fails :grid_too_large("depth")
  expect Grid("depth", [0, 1 << 40, 1 << 40]) fails :grid_too_large("depth")
}
