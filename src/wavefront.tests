test "each row makes each of its trips once, in order" {
  (rows, columns, lag) = (each(1..6), each(3..9), each(1..4))
  var trips = List.filled(rows, List<Int>())
  wavefront = Wavefront { columns: 0, lag }
  var next = 0
  while next < wavefront.turns(rows, columns) {
    patch = wavefront.patch_from(next, wavefront.turns(rows, columns) - 1, rows, columns)
    next = patch.turns.high + 1
    for turn in patch.turns.low..=patch.turns.high {
      for lane in patch.lanes.low..=patch.lanes.high { trips[lane].push(turn - lane * lag) }
    }
  }

  expect trips == List.filled(rows, List.filled_by(columns, i => i))
}

test "each band takes each of its turns once, and stays behind the band above" {
  (bands, gap, columns, stretch) = (each(1, 2, 7), each(1, 2, 3), each(9, 700), each(1, 50, 1000))
  wavefront = Wavefront { columns: 0, lag: each(1, 3) }
  turns = wavefront.turns(lane_count, columns)
  var done = List.filled(bands, 0)
  relay = wavefront.relay(bands, gap, columns, stretch)
  for time in 0..relay.rounds() {
    round = relay.round(time) else continue
    before = copy done
    for task in 0..round.count {
      band = round.first + task * gap
      span = round.turns_of(task) else panic("a wavefront's round has turns")
      expect max(span.low, 0) == done[band]
      done[band] = min(span.high + 1, turns)
      expect band == 0 or before[band - 1] >= min(done[band] + lane_count * wavefront.lag, turns)
    }
  }

  expect done == List.filled(bands, turns)
}
