// Why an address stays inside its grid, and is only another's if all their subscripts are equal.

part of nest

// The cells that the later subscripts add are fewer than one step of an earlier one moves.
proof fn rest_is_inside(
  subscripts: [Linear],
  extents: [Size],
  trips: [Size],
  point: Point,
  n: Int,
) {
  spec rest = position(subscripts, extents, point.at, extents.size)
    - position(subscripts, extents, point.at, n)

  require are_inside(subscripts, extents, trips),
    is_iteration(point.at, trips),
    0 <= n <= extents.size

  claim 0 <= rest < cells_from(extents, n)

  decreases extents.size - n

  if n < extents.size { rest_is_inside(subscripts, extents, trips, point, n + 1) }
}

proof fn equal_cells_have_equal_subscripts(
  source: [Linear],
  sink: [Linear],
  extents: [Size],
  trips: [Size],
  earlier: Point,
  later: Point,
  n: Int,
) {
  require are_inside(source, extents, trips), are_inside(sink, extents, trips)
  require is_iteration(earlier.at, trips), is_iteration(later.at, trips), 0 <= n <= extents.size
  require position(source, extents, earlier.at, extents.size)
    == position(sink, extents, later.at, extents.size)
  claim position(source, extents, earlier.at, n) == position(sink, extents, later.at, n)
  claim every i in 0..n {
    value_at(source[i], earlier.at) == value_at(sink[i], later.at)
  }

  if n > 0 {
    equal_cells_have_equal_subscripts(source, sink, extents, trips, earlier, later, n - 1)
    rest_is_inside(source, extents, trips, earlier, n)
    rest_is_inside(sink, extents, trips, later, n)
    prove value_at(source[n - 1], earlier.at) == value_at(sink[n - 1], later.at)
  }
}

internal proof fn address_is_inside(nest: Nest, address: Address, access: Access) {
  require nest.accesses.has(access), is_address_of(address, access, nest.grids, nest.loops.size)
  claim address.is_inside(trips_of(nest.loops), nest.grids.map(grid => grid.size))

  prove every point: Point {
    if is_iteration(point.at, trips_of(nest.loops)) {
      0 <= value_at(address.cell, point.at) < nest.grids[access.grid].size
    }
  } by {
    rest_is_inside(
      access.subscripts,
      nest.grids[access.grid].extents,
      trips_of(nest.loops),
      point,
      0,
    )
  }
}

// Two addresses that are one cell are those of accesses that meet.
internal proof fn addresses_meet(
  nest: Nest,
  a: Address,
  source: Access,
  b: Address,
  sink: Access,
  pair: Pair,
) {
  require nest.accesses.has(source), is_address_of(a, source, nest.grids, nest.loops.size)
  require nest.accesses.has(sink), is_address_of(b, sink, nest.grids, nest.loops.size)
  require is_iteration(pair.earlier, trips_of(nest.loops)),
    is_iteration(pair.later, trips_of(nest.loops))
  require nest.grids[a.grid].name == nest.grids[b.grid].name
  require value_at(a.cell, pair.earlier) == value_at(b.cell, pair.later)
  claim meet(source, sink, pair)

  extents = nest.grids[a.grid].extents
  (earlier, later) = (Point { at: pair.earlier }, Point { at: pair.later })
  equal_cells_have_equal_subscripts(
    source.subscripts,
    sink.subscripts,
    extents,
    trips_of(nest.loops),
    earlier,
    later,
    extents.size,
  )
}

// An address starts at its cell in the first iteration.
proof fn start_is_inside(cell: Linear, subscripts: [Linear], grid: Grid, trips: [Size]) {
  require are_inside(subscripts, grid.extents, trips), is_position_of(cell, subscripts, grid)
  claim trips.has(0) or 0 <= cell.start < grid.size

  if not trips.has(0) {
    first = Point { at: trips.map(_ => 0) }
    rest_is_inside(subscripts, grid.extents, trips, first, 0)
  }
}

// No formula or assignment can use a grid that's recorded as a place, so only a peak could.
proof fn place_is_unused(nest: Nest, place: Int) {
  require any kept in nest.peaks { kept.peak.uses_grid(place) }
  require every each in nest.body {
    each.operand is not :peak(_) or not uses_grid(each.operand, place)
  }

  claim every each in nest.body { not uses_grid(each.operand, place) }
}
