test "ordinals count the iterations in the order that the loops were written" {
  trips: List<Size> = [each(1, 2), each(1, 3), each(1, 4)]
  var ordinal = 0
  for x in 0..trips[0] {
    for y in 0..trips[1] {
      for z in 0..trips[2] {
        expect numbering_of(trips).at([x, y, z]) == ordinal
        expect counts_at(ordinal, trips) == [x, y, z]
        ordinal += 1
      }
    }
  }
}

test "a nest with no loops has one iteration, and the largest has 2^56" {
  expect numbering_of([]).at([]) == 0 and counts_at(0, []).is_empty()

  (trips, last): (List<Size>, List<Int>) = ([1 << 20, 1 << 36], [(1 << 20) - 1, (1 << 36) - 1])
  expect numbering_of(trips).at(last) == (1 << 56) - 1 and counts_at((1 << 56) - 1, trips) == last
}
