import ./schedule { untiled, whole_box }

fn corners(levels: [Level], trips: [Size]) -> List<List<Int>> {
  var walk = Walk(levels, whole_box(trips)), visited = List<List<Int>>()
  while walk.next() { visited.push(walk.piece.map(span => span.low)) }
  expect not walk.next()
  visited
}

test "loops run in the order of their levels" {
  expect corners(untiled([1, 0]), [2, 2]) == [[0, 0], [1, 0], [0, 1], [1, 1]]
}

test "a tile is finished before the next, and the last is ragged" {
  expect corners([Level { counter: 1, step: 2 }] + untiled([0, 1]), [2, 3])
    == [[0, 0], [0, 1], [1, 0], [1, 1], [0, 2], [1, 2]]
}

test "every iteration is visited once, whatever the size of the tiles" {
  (rows, columns) = (each(0..6), each(0..6))
  tiles = [Level { counter: 0, step: each(1..7) }, Level { counter: 1, step: each(1..7) }]
  visited = corners(tiles + untiled([0, 1]), [rows, columns])
  expected: List<List<Int>> = List.filled_by(rows * columns, i => [i / columns, i % columns])
  expect visited.sorted() == expected
}
