// The cache that a plan is made for.

import ./problem { Problem }

const cell_bytes = 8

pub type Cache { pub readonly lines: Size, pub readonly cells_per_line: Size }
  where lines >= 1, cells_per_line >= 1

// The default is a small second-level cache. Tiles for a first-level one have such short rows that
// they can be slower than no tiles at all.
pub fn Cache.new(bytes: Int = 256 * 1024, line_bytes: Int = 64) -> Cache fails Problem {
  if not cell_bytes <= line_bytes <= bytes <= Size.largest() or line_bytes % cell_bytes != 0 {
    fail :bad_cache(bytes, line_bytes)
  }

  Cache { lines: bytes / line_bytes, cells_per_line: line_bytes / cell_bytes }
}
