// The claims allow a step to go unstaged, which would only be slow, so these say which are staged.

import ./linear { Linear }

// Addresses in rows of 100 cells, each so many rows and columns from a cell in the middle.
fn addresses_at(offsets: [(Int, Int)]) -> List<Address?> {
  offsets.map(((row, column)) => some(Address {
    grid: 1,
    cell: Linear { start: 50_050 + 100 * row + column, steps: [100, 1] },
  }))
}

fn leaders(addresses: [Address?]) -> List<Size> {
  List
    .filled_by(addresses.size, i => Size(i))
    .filter(i => Panel.led_by(i, addresses, 100, 0) is not none)
}

test "a stencil is one panel, which the first use of its lowest address leads" {
  addresses = addresses_at([(0, 0), (-1, 0), (0, -1), (0, 1), (1, 0), (-1, 0)])
  expect leaders(addresses) == [1]
  panel = Panel.led_by(1, addresses, 100, 0) else panic("it leads")
  expect panel.members.map(member => (member.lane, member.turn))
    == [(1, 0), (0, 0), (1, -1), (1, 1), (2, 0), (0, 0)]
}

fn leaders_with(row: Int, column: Int) -> List<Size> {
  leaders(addresses_at([(0, 0), (row, column)]))
}

test leaders_with {
  8, 8  => [0]
  9, 0  => []
  0, 9  => []
  72, 0 => []
  73, 0 => [0, 1]
}

test "a grid that's walked in two ways isn't staged" {
  turned = Address { grid: 1, cell: Linear { start: 0, steps: [1, 100] } }
  expect leaders(addresses_at([(0, 0)]) + [some(turned)]).is_empty()
}
