import ./grid { Grid }
import ./sum { Sum }

// The footprint of a tile of 10 rows of 16 cells, for sea[0][y][x] = sea[layer][y + dy][x + dx].
fn lines_with_read(layer: Int, dy: Int, dx: Int) -> i128 {
  sea = Grid("sea", [2, 1000, 1000])
  var nest = Nest()
  y = nest.add_loop("y", 1, 500)
  x = nest.add_loop("x", 1, 500)
  nest.assign(sea, [Sum.fixed(0), y, x], sea.at([Sum.fixed(layer), y.shift(dy), x.shift(dx)]))
  Footprint(nest, 8).lines([10, 16])
}

test lines_with_read {
  0, 0, 0   => 30
  0, -1, 0  => 33
  0, 1, -1  => 33
  0, 0, 2   => 40
  0, 400, 0 => 60
  1, 0, 0   => 60
}

test "a column takes a line for each cell" {
  (sea, copied) = (Grid("sea", [100, 100]), Grid("copied", [100, 100]))
  var nest = Nest()
  y = nest.add_loop("y", 0, 100)
  x = nest.add_loop("x", 0, 100)
  nest.assign(copied, [y, x], sea.at([x, y]))
  expect Footprint(nest, 8).lines([1, 64]) == 9 + 64
}
