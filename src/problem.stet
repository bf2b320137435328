// The ways in which a caller's grids, loops or bytecode can be refused.

pub type Problem = negative_extent(Text) | grid_too_large(Text) | subscript_overflow

pub Problem is Shown {
  fn text(self) -> Text {
    match self {
      :negative_extent(grid) => "the grid {grid} has a negative extent"
      :grid_too_large(grid) => "the grid {grid} has more than 2^56 cells"
      :subscript_overflow => "a number in a subscript doesn't fit in 64 bits"
    }
  }
}
