fn Value.lines(self) -> List<Text> {
  @code.map(instruction => match instruction.operand {
    :cell(reference) => "{instruction.operation.name} {reference}"
    :constant(number) => "{instruction.operation.name} {number}"
    :register(:numbered(number)) => "{instruction.operation.name} r{number}"
    :register(:named(name)) => "{instruction.operation.name} {name}"
    :peak(_) => panic("a formula has no peaks")
  })
}

test "a chain of plain operands needs no register" {
  x = Sum.of_counter("x")
  depth = Grid("depth", [9])
  mean = depth.at([x]).plus(depth.at([x.shift(1)])).divided_by(Value.constant(2.0))
  expect mean.lines() == ["load depth[x]", "add depth[x + 1]", "divide 2"]
}

test "a formula on the right waits in a register that the left doesn't use" {
  left = Value.constant(1.0).plus(Value.constant(2.0)).sqrt()
  expect left.minus(Value.constant(3.0).negated()).lines()
    == ["load_negated 3", "store r1", "load 1", "add 2", "store r0", "load_sqrt r0", "subtract r1"]
}
