import loopnest { Grid, Machine, Nest, Value, as_written, listing }

fn assigning(value: Value) -> List<u8> {
  var nest = Nest()
  nest.assign(Grid("a", []), [], value)
  as_written(nest)
}

test "a listing shows the sign of a zero, which changes the result" {
  (zero, line, quotient) =
    each((-0.0, "divide -0", -F64.infinity()), (0.0, "divide 0", F64.infinity()))
  code = assigning(Value.constant(1.0).divided_by(Value.constant(zero)))
  var machine = Machine([Grid("a", [])])
  machine.run(code)
  expect machine.cells(Grid("a", [])) == [quotient]
  expect listing(code) == "grid a\nload 1\n{line}\nstore a[0]\nend"
}

// Returns the number that a reader would take a constant's listing to mean.
fn read_back(number: F64) -> F64? {
  text = listing(assigning(Value.constant(number)))
  shown = try text.lines()[1].strip_prefix("load ")
  shown.to_float() else shown.to_inf_or_nan()
}

// The zeros, the infinities and the powers of two have a fraction of 0.
test "every constant reads back from its listing, so no two are listed alike" (drawn: u64) {
  all_ones: u64 = (1 << 52) - 1
  sign: u64 = each(0, 1)
  exponent: u64 = each(0, 1, 1023, 2046, 2047, drawn % 2048)
  fraction: u64 = each(0, 1, all_ones, drawn & all_ones)
  number = F64.from_bits((sign << 63) | (exponent << 52) | fraction)
  expect read_back(number)?.bits() == number.bits()
}
