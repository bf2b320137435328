// The ways in which a caller's grids, loops or bytecode can be refused.

pub type Problem =
  | negative_extent(grid: Text)
  | grid_too_large(grid: Text)
  | grid_mismatch(grid: Text)
  | unknown_grid(grid: Text)
  | duplicate_counter(counter: Text)
  | unknown_counter(counter: Text)
  | loop_after_statement(counter: Text)
  | duplicate_temporary(temporary: Text)
  | unknown_temporary(temporary: Text)
  | counter_in_peak(cell: Text)
  | opposite_peaks(cell: Text)
  | peak_grid_used(grid: Text)
  | peak_cell_shared(cell: Text)
  | wrong_place_shape(grid: Text, loops: Size)
  | place_grid_used(grid: Text)
  | too_many_iterations
  | subscript_overflow
  | wrong_rank(access: Text)
  | outside_grid(access: Text, subscript: Int)
  | bad_cache(bytes: Int, line_bytes: Int)
  | too_many_loops(max_loops: Int)
  | bad_bytecode(offset: Size, reason: Text)

pub Problem is Shown {
  fn text(self) -> Text {
    match self {
      :negative_extent(grid) => "the grid {grid} has a negative extent"
      :grid_too_large(grid) => "the grid {grid} has more than 2^56 cells"
      :grid_mismatch(grid) => "two grids of different shapes are both named {grid}"
      :unknown_grid(grid) => "the machine has no grid named {grid}"
      :duplicate_counter(counter) => "two loops both have the counter {counter}"
      :unknown_counter(counter) => "no loop of this nest has the counter {counter}"
      :loop_after_statement(counter) => "the loop over {counter} has to come before any statement"
      :duplicate_temporary(temporary) => "the nest already has a temporary named {temporary}"
      :unknown_temporary(temporary) =>
        "no earlier statement of this nest gives the temporary {temporary}"
      :counter_in_peak(cell) => "{cell} can't hold a peak, since it has a counter in a subscript"
      :opposite_peaks(cell) => "{cell} can't hold both a highest and a lowest value"
      :peak_grid_used(grid) =>
        "a nest can't both keep a peak in the grid {grid} and read or assign its cells"
      :peak_cell_shared(cell) => "{cell} can't hold two peaks if either has a place"
      :wrong_place_shape(grid, loops) =>
        "to be a place, the grid {grid} needs one extent of {loops}, with a cell for each loop"
      :place_grid_used(grid) =>
        "a nest can't use the grid {grid} both as a place and in another way"
      :too_many_iterations => "the nest has more than 2^56 iterations"
      :subscript_overflow => "a number in a subscript doesn't fit in 64 bits"
      :wrong_rank(access) => "{access} doesn't have one subscript for each extent of its grid"
      :outside_grid(access, subscript) =>
        "{access} leaves its grid: a subscript reaches {subscript}"
      :bad_cache(bytes, line_bytes) =>
        "a cache of {bytes} bytes can't hold 8-byte cells in lines of {line_bytes}"
      :too_many_loops(max_loops) => "the nest has more loops than max_loops, which is {max_loops}"
      :bad_bytecode(offset, reason) => "the bytecode is refused at byte {offset}: {reason}"
    }
  }
}
