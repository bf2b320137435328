test "each row makes each of its trips once, in order" {
  (rows, columns, lag) = (each(1..6), each(3..9), each(1..4))
  var trips = List.filled(rows, List<Int>())
  Wavefront { columns: 0, lag }.each_patch(rows, columns, patch => {
    for turn in patch.turns.low..=patch.turns.high {
      for lane in patch.lanes.low..=patch.lanes.high { trips[lane].push(turn - lane * lag) }
    }
  })

  expect trips == List.filled(rows, List.filled_by(columns, i => i))
}
