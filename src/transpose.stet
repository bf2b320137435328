// Copies a block of cells, with its rows as columns.

internal const side = 8

// Rows that begin `pitch` cells apart, from `at`.
internal data Rows { at: Int, pitch: Int }

internal simd fn transpose(
  from: [F64],
  source: Rows,
  edit to: [F64],
  target: Rows,
  rows: Int,
  columns: Int,
) {
  require rows >= side, columns >= side

  // Where the squares don't divide the block, the last one overlaps the one before.
  for i in 0..rows by side {
    row = min(i, rows - side)
    for j in 0..columns by side {
      column = min(j, columns - side)
      var square = [[0.0; side]; side], turned = [[0.0; side]; side]
      for k in 0..side {
        at = source.at + (row + k) * source.pitch + column
        cells = from[at..at + side]
        for m in 0..side { square[k][m] = cells[m] }
      }

      for k in 0..side {
        for m in 0..side { turned[k][m] = square[m][k] }
      }

      for k in 0..side {
        at = target.at + (column + k) * target.pitch + row
        edit cells = to[at..at + side]
        for m in 0..side { cells[m] = turned[k][m] }
      }
    }
  }
}
