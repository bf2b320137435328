// Copies a rectangle of cells, with its rows as columns.

internal const side = 8

// Rows that begin `pitch` cells apart, from `at`.
internal data Rows { at: Int, pitch: Int }

// So many rows, each of that length, are among the cells and don't overlap.
internal spec fn Rows.fit(self, count: Int, length: Int, cells: Int) -> Bool {
  @at >= 0 and @pitch >= length and @at + (count - 1) * @pitch + length <= cells
}

// The row and the column that a cell would be in.
internal spec fn Rows.row_of(self, cell: Int) -> Int { (cell - @at).floor_div(max(@pitch, 1)) }
internal spec fn Rows.column_of(self, cell: Int) -> Int { cell - @at - @row_of(cell) * @pitch }

// The cell is in one of the first so many rows, within that length.
internal spec fn Rows.has(self, cell: Int, count: Int, length: Int) -> Bool {
  0 <= @row_of(cell) < count and @column_of(cell) < length
}

// A cell of the target has the source's cell whose row is its column, and whose column is its row.
internal spec fn is_copied(cell: Int, from: [F64], source: Rows, to: [F64], target: Rows) -> Bool {
  identical(
    to.get(cell),
    from.get(source.at + target.column_of(cell) * source.pitch + target.row_of(cell)),
  )
}

internal simd fn transpose(
  from: [F64],
  source: Rows,
  edit to: [F64],
  target: Rows,
  rows: Int,
  columns: Int,
) {
  require rows >= side, columns >= side
  proved require source.fit(rows, columns, from.size) and target.fit(columns, rows, to.size)
  claim never panics
  claim every cell in 0..to.size {
    if target.has(cell, columns, rows) {
      is_copied(cell, from, source, to, target)
    } else {
      identical(to[cell], (old to)[cell])
    }
  }

  // Where the squares don't divide the rectangle, the last one overlaps the one before.
  for i in 0..rows by side {
    // The source's first i rows have become the target's first i columns.
    invariant every cell in 0..to.size {
      if target.has(cell, columns, i) {
        is_copied(cell, from, source, to, target)
      } else {
        identical(to[cell], (old to)[cell])
      }
    }

    row = min(i, rows - side)
    for j in 0..columns by side {
      invariant every cell in 0..to.size {
        if target.has(cell, columns, i) or target.has(cell, j, row + side) {
          is_copied(cell, from, source, to, target)
        } else {
          identical(to[cell], (old to)[cell])
        }
      }

      column = min(j, columns - side)
      transpose_square(from, source, edit to, target, row, column)
    }
  }
}

inline fn transpose_square(
  from: [F64],
  source: Rows,
  edit to: [F64],
  target: Rows,
  row: Int,
  column: Int,
) {
  proved require row >= 0 and column >= 0
  proved require source.fit(row + side, column + side, from.size)
    and target.fit(column + side, row + side, to.size)
  claim never panics
  claim every cell in 0..to.size {
    if column <= target.row_of(cell) < column + side
        and row <= target.column_of(cell) < row + side {
      is_copied(cell, from, source, to, target)
    } else {
      identical(to[cell], (old to)[cell])
    }
  }

  var square = [[0.0; side]; side], turned = [[0.0; side]; side]
  for k in 0..side {
    invariant every done in 0..k {
      every m in 0..side {
        identical(
          from.get(source.at + (row + done) * source.pitch + column + m),
          some(square[done][m]),
        )
      }
    }

    at = source.at + (row + k) * source.pitch + column
    cells = from[at..at + side]
    for m in 0..side { square[k][m] = cells[m] }
  }

  for k in 0..side {
    invariant every done in 0..k {
      every m in 0..side { identical(turned[done][m], square[m][done]) }
    }

    for m in 0..side { turned[k][m] = square[m][k] }
  }

  for k in 0..side {
    invariant every cell in 0..to.size {
      (down, along) = (target.row_of(cell) - column, target.column_of(cell) - row)
      identical(
        to[cell],
        if 0 <= down < k and 0 <= along < side { turned[down][along] } else { (old to)[cell] },
      )
    }

    at = target.at + (column + k) * target.pitch + row

    edit cells = to[at..at + side]
    for m in 0..side { cells[m] = turned[k][m] }
  }
}
