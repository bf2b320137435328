// The name and shape of an array of floats. The cells themselves live in a machine.

import ./problem { Problem }
import ./sum { Sum }
import ./value { Value }

// Cells are stored row by row, so neighbors in the last subscript are neighbors in memory. A grid
// with no extents is a single cell.
pub type Grid { pub readonly name: Text, pub readonly extents: List<Size>, pub readonly size: Size }

pub Grid is Equal

pub fn Grid.new(name: Str, extents: [Int]) -> Grid fails Problem {
  if extents.any(extent => extent < 0) { fail :negative_extent(name) }

  size = size_of_product(extents) else fail :grid_too_large(name)
  Grid { name, extents: extents.map(extent => Size(extent)), size }
}

// Reads a cell, as a part of a formula.
pub fn Grid.at(self, subscripts: [Sum]) -> Value { Value.cell(self, subscripts) }

// Multiplies counts that aren't negative. Returns none if those that aren't 0 come to more than a
// Size holds, so that any part of an accepted product fits too.
internal fn size_of_product(counts: [Int]) -> Size? {
  var product: Size = 1
  for count in counts {
    if count > 0 { product = try Size.of(try product.checked_mul(count)) }
  }

  if counts.has(0) { 0 } else { product }
}

// Returns how many cells apart two neighbors are in the given dimension.
internal fn Grid.stride(self, dimension: Size) -> Int {
  var cells = 1
  for extent in @extents[dimension + 1..] { cells *= extent }
  cells
}
