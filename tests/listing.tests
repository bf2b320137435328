import loopnest { Grid, Machine, Nest, Value, as_written, listing }

fn assigning(value: Value) -> List<u8> {
  var nest = Nest()
  nest.assign(Grid("a", []), [], value)
  as_written(nest)
}

test "a listing shows the sign of a zero, which changes the result" {
  (zero, line, quotient) =
    each((-0.0, "divide -0", -F64.infinity()), (0.0, "divide 0", F64.infinity()))
  code = assigning(Value.constant(1.0).divided_by(Value.constant(zero)))
  var machine = Machine([Grid("a", [])])
  machine.run(code)
  expect machine.cells(Grid("a", [])) == [quotient]
  expect listing(code) == "grid a\nload 1\n{line}\nstore a[0]\nend"
}
