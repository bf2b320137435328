import ./nest { Nest }
import ./schedule { untiled }
import ./sum { Sum }
import ./trace { each_touch }
import ./value { Value }

// h[2 - x] = 2 / sqrt(h[x]), for x in 0..3, in tiles of 2.
fn sample() -> Program {
  h = Grid("h", [3])
  var nest = Nest()
  x = nest.add_loop("x", 0, 3)
  nest.assign(h, [Sum.fixed(2).minus(x)], Value.constant(2.0).divided_by(h.at([x]).sqrt()))
  Program(nest, [Level { counter: 0, step: 2 }] + untiled([0]))
}

fn refusal(code: [u8]) -> Text {
  _ = decode(code) catch e {
    return if e is :bad_bytecode(_, reason) { reason } else { "{e}" }
  }

  "accepted"
}

fn refusal_with(code: [u8], at: Size, byte: u8) -> Text {
  var changed = copy code
  changed[at] = byte
  refusal(changed)
}

const sample_code: List<u8> = [
  'L', 'O', 'O', 'P', 1,
  1, 1, 'h', 1, 3,                     // 5: grid h[3]
  2, 1, 'x', 3,                        // 10: counter x in 0..3
  3, 0, 2,                             // 14: loop x in tiles of 2
  3, 0, 1,                             // 17: loop x
  0x1a, 0, 0, 0, 1,                    // 20: load_sqrt h[x]
  0x11, 2, 0,                          // 25: store r0
  0x10, 1, 0, 0, 0, 0, 0, 0, 0, 0x40,  // 28: load 2
  0x15, 2, 0,                          // 38: divide r0
  0x11, 0, 0, 2, 0x7f,                 // 41: store h[-x + 2]
  0,
]

test "a program has the bytes that docs/bytecode.md describes, and reads back" {
  expect encode(sample()) == sample_code
  expect decode(sample_code) == sample()
}

test "a temporary has the bytes that docs/bytecode.md describes, and reads back" {
  var nest = Nest()
  _ = nest.add_temporary("q", Value.constant(2.0))
  code: List<u8> = [
    'L', 'O', 'O', 'P', 1,
    0x10, 1, 0, 0, 0, 0, 0, 0, 0, 0x40,  // load 2
    0x11, 3, 1, 'q',                     // store temporary q
    0,
  ]

  expect encode(Program(nest, [])) == code and decode(code) == Program(nest, [])
}

const peak_code: List<u8> = [
  'L', 'O', 'O', 'P', 1,
  1, 1, 's', 1, 2,  // 5: grid s[2]
  0x11, 4, 0, 1,    // 10: store highest s[1]
  0x11, 5, 0, 0,    // 14: store lowest s[0]
  0,
]

test "peaks have the bytes that docs/bytecode.md describes, and read back" {
  expect listing(peak_code) == "grid s[2]\nstore highest s[1]\nstore lowest s[0]\nend"
  expect encode(decode(peak_code)) == peak_code
  expect decode(peak_code[..each(0..peak_code.size)]) fails :bad_bytecode(_, _)
}

const place_code: List<u8> = [
  'L', 'O', 'O', 'P', 1,
  1, 1, 's', 1, 2,         // 5: grid s[2]
  1, 1, 'p', 1, 1,         // 10: grid p[1]
  1, 1, 'r', 1, 1,         // 15: grid r[1]
  2, 1, 'x', 3,            // 20: counter x in 0..3
  3, 0, 1,                 // 24: loop x
  0x11, 6, 0, 1, 2, 0x7e,  // 27: store highest s[1], place r = [x - 2]
  0x11, 7, 0, 0, 1, 0,     // 33: store lowest s[0], place p = [x]
  0,
]

test "places have the bytes that docs/bytecode.md describes, and read back" {
  expect listing(place_code).lines()[5..7]
    == ["  store highest s[1], place r = [x - 2]", "  store lowest s[0], place p = [x]"]
  expect encode(decode(place_code)) == place_code
  expect decode(place_code[..each(0..place_code.size)]) fails :bad_bytecode(_, _)
}

test "the trace has the places after all the peaks, in the order named" {
  var seen = List<Text>()
  each_touch(place_code, touch => seen.push("{touch.grid}{touch.cell} {touch.is_write}"))
  expect seen == ["s1", "s0", "r0", "p0"].flat_map(cell => ["{cell} false", "{cell} true"])
}

test refusal_with {
  sample_code, 4, 2     => "it doesn't begin with LOOP and version 1"
  sample_code, 7, 0xff  => "a name isn't UTF-8"
  sample_code, 9, 2     => "an address leaves its grid"
  sample_code, 13, 4    => "an address leaves its grid"
  sample_code, 44, 1    => "an address leaves its grid"
  sample_code, 15, 1    => "a loop's counter isn't declared"
  sample_code, 16, 0    => "a loop's step is 0"
  sample_code, 16, 1    => "a loop is inside one that already steps its counter by 1"
  sample_code, 19, 2    => "a counter has no loop that steps it by 1"
  sample_code, 20, 1    => "an opcode is unknown or out of place"
  sample_code, 21, 8    => "an operand's tag is unknown"
  sample_code, 22, 1    => "an address's grid isn't declared"
  sample_code, 28, 0x11 => "it stores to a constant"
  sample_code, 41, 0    => "bytes follow its end"
  peak_code, 10, 0x10   => "it reads a peak"
  peak_code, 12, 1      => "a peak's grid isn't declared"
  peak_code, 13, 2      => "a peak is outside its grid"
  place_code, 27, 0x10  => "it reads a peak"
  place_code, 30, 2     => "a peak is outside its grid"
  place_code, 31, 3     => "a place's grid isn't declared"
  place_code, 31, 0     => "a place doesn't have one cell for each counter"
  place_code, 19, 0     => "a place doesn't have one cell for each counter"
}

test "a number or a grid that's too large is refused" {
  expect refusal(sample_code[..9] + List.filled(11, u8(0xff))) == "a number is too large"
  extent: List<u8> = [0x80, 0x80, 0x80, 0x80, 0x01]
  expect refusal(sample_code[..8] + [3] + extent + extent + [2])
    == "the grid h has more than 2^56 cells"
}

test "bytecode that's cut short is refused" {
  expect decode(sample_code[..each(0..sample_code.size)]) fails :bad_bytecode(_, _)
}

test "no change to one byte makes the reader panic" {
  for at in 0..sample_code.size {
    for byte in 0..256 {
      expect not refusal_with(sample_code, at, u8(byte)).is_empty()
    }
  }
}

test "loops can't be deep enough to overflow the stack" {
  var program = sample()
  program.levels = List.filled(max_levels - 1, Level { counter: 0, step: 2 }) + untiled([0])
  expect refusal(encode(program)) == "accepted"
  program.levels.insert(0, Level { counter: 0, step: 2 })
  expect refusal(encode(program)) == "its loops are more than 1024 deep"
}

test "the count of iterations has to fit" {
  var program = sample()
  program.counters = List.filled(2, Counter { name: "x", trips: 1 << 40 })
  expect refusal(encode(program)) == "it has more than 2^56 iterations"
}
