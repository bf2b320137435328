import ./schedule { untiled }
import ./value { Value }

fn tiled_halving() -> Program {
  depth = Grid("depth", [3, 5])
  var nest = Nest()
  x = nest.add_loop("x", 1, 4)
  y = nest.add_loop("y", 0, 2)
  nest.assign(depth, [y, x], depth.at([y.shift(1), x]).times(Value.constant(0.5)))
  Program(nest, [Level { counter: 0, step: 2 }] + untiled([1, 0]))
}

test "a listing shows the loops and the flat addresses" {
  expect tiled_halving().listing() == """
    grid depth[3][5]
    counter x in 0..3
    counter y in 0..2
    loop x in tiles of 2
      loop y
        loop x
          load depth[x + 5*y + 6]
          multiply 0.5
          store depth[x + 5*y + 1]
    end
    """
}

fn rows_of(program: Program) -> List<Text> {
  var rows = List<Text>()
  var walk = program.rows()
  while walk.next() {
    rows.push("{program.row_length(walk.piece)} from {walk.piece.map(span => span.low)}")
  }

  rows
}

test "a row is one run of the innermost loop" {
  expect rows_of(tiled_halving())
    == ["2 from [0, 0]", "2 from [0, 1]", "1 from [2, 0]", "1 from [2, 1]"]
}

test "a nest with no loops runs once, and one with an empty loop never" {
  var nest = Nest()
  expect rows_of(Program(nest, [])) == ["1 from []"]
  _ = nest.add_loop("x", 0, 1 << 50)
  _ = nest.add_loop("y", 0, 0)
  expect rows_of(Program(nest, untiled([0, 1]))).is_empty()
}
