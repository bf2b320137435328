// An iteration's ordinal is how many others come before it in the loops as written. So one number
// names an iteration, and says which of two is the first, whatever order they run in.

import ./linear { Linear }

// Returns the sum that gives an iteration's ordinal from its counts.
internal fn numbering_of(trips: [Size]) -> Linear {
  var steps = List.filled(trips.size, 0), iterations: Size = 1
  for i in reverse 0..trips.size {
    steps[i] = iterations
    iterations *= trips[i]
  }

  Linear { start: 0, steps }
}

// Returns the counts of the iteration that has this ordinal.
internal fn counts_at(ordinal: Int, trips: [Size]) -> List<Int> {
  var counts = List<Int>(), rest = ordinal
  for step in numbering_of(trips).steps {
    counts.push(rest / step)
    rest %= step
  }

  counts
}
