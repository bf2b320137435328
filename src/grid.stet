// The name and shape of an array of floats. The cells themselves live in a machine.

import ./problem { Problem }
import ./sum { Sum }
import ./value { Value }

// Cells are stored row by row, so neighbors in the last subscript are neighbors in memory. A grid
// with no extents is a single cell.
pub type Grid { pub readonly name: Text, pub readonly extents: List<Size>, pub readonly size: Size }
  claim @size == cells_from(@extents, 0) and fits_in_size(@extents)

pub Grid is Equal

pub fn Grid.new(name: Str, extents: [Int]) -> Grid fails Problem {
  claim succeeds == (fits_in_size(extents) and every extent in extents { extent >= 0 })
  claim if succeeds { result.name == name and result.extents == extents }

  if extents.any(extent => extent < 0) { fail :negative_extent(name) }

  size = size_of_product(extents) else fail :grid_too_large(name)
  Grid { name, extents: extents.map(extent => Size(extent)), size }
}

internal spec fn has_distinct_names(grids: [Grid]) -> Bool {
  every j, grid in grids {
    every i in 0..j { grids[i].name != grid.name }
  }
}

// The product of the counts from one of them on.
internal spec fn cells_from(counts: [Int], first: Int) -> Int {
  decreases counts.size - first

  count = counts.get(first) else return 1
  count * cells_from(counts, first + 1)
}

// The product of the first n counts, leaving out those that are 0.
spec fn nonzero_product(counts: [Int], n: Int) -> Int {
  claim result >= 1

  count = counts.get(n - 1) else return 1
  nonzero_product(counts, n - 1) * max(count, 1)
}

internal spec fn fits_in_size(counts: [Int]) -> Bool {
  nonzero_product(counts, counts.size) <= Size.largest()
}

// Reads a cell, as a part of a formula.
pub fn Grid.at(self, subscripts: [Sum]) -> Value { Value.cell(self, subscripts) }

// Multiplies counts that aren't negative. Returns none if those that aren't 0 come to more than a
// Size holds, so that any part of an accepted product fits too.
internal fn size_of_product(counts: [Int]) -> Size? {
  proved require every count in counts { count >= 0 }
  claim (result is not none) == fits_in_size(counts)
  claim if result is some(size) { size == cells_from(counts, 0) }

  prove every n in 0..=counts.size {
    nonzero_product(counts, n) <= nonzero_product(counts, counts.size)
  } by {
    product_only_grows(counts, n, counts.size)
  }

  var product: Size = 1
  for i, count in counts {
    invariant product == nonzero_product(counts, i)
    invariant cells_from(counts, 0)
      == if counts[..i].has(0) { 0 } else { product * cells_from(counts, i) }

    prove nonzero_product(counts, i + 1) == product * max(count, 1)
    if count > 0 { product = try Size.of(try product.checked_mul(count)) }
  }

  if counts.has(0) { 0 } else { product }
}

proof fn product_only_grows(counts: [Int], n: Int, more: Int) {
  require 0 <= n <= more <= counts.size
  claim nonzero_product(counts, n) <= nonzero_product(counts, more)

  if n < more { product_only_grows(counts, n, more - 1) }
}

// Returns how many cells apart two neighbors are in the given dimension.
internal fn Grid.stride(self, dimension: Size) -> Int {
  claim result == cells_from(@extents, dimension + 1)

  var cells = 1
  for i in dimension + 1..@extents.size {
    invariant cells * cells_from(@extents, i) == cells_from(@extents, dimension + 1)

    cells *= @extents[i]
  }

  cells
}
