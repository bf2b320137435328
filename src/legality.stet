// Decides whether a schedule keeps the order that a dependence needs.

import ./dependence { Dependence, Direction, covers, describe }
import ./pair { Pair }
import ./schedule { Level, stays_ahead }

// Returns true if two iterations that differ in these directions are sure to stay in order.
internal fn keeps_order(levels: [Level], directions: [Direction]) -> Bool {
  claim if result {
    every pair: Pair {
      if describe(directions, pair) { stays_ahead(pair, levels) }
    }
  }

  for i, level in levels {
    invariant every pair: Pair {
      if describe(directions, pair) and stays_ahead(pair, levels[i..]) { stays_ahead(pair, levels) }
    }

    match directions[level.counter] {
      :down => return false
      // A loop over tiles settles nothing, since both iterations may be in the same tile.
      :up => if level.step == 1 { return true }
      :same => {}
    }
  }

  false
}

// The schedule was proved to keep every one of the dependences.
internal spec fn is_legal(levels: [Level], dependences: [Dependence]) -> Bool {
  every dependence in dependences { keeps_order(levels, dependence.directions) }
}

// The schedule keeps every pair of iterations that the dependences describe.
internal spec fn keeps_all(levels: [Level], dependences: [Dependence]) -> Bool {
  every pair: Pair {
    if covers(dependences, pair) { stays_ahead(pair, levels) }
  }
}

// Returns a dependence that the schedule may break, or none if it's legal. One that has an example
// makes the better explanation.
internal fn find_broken(levels: [Level], dependences: [Dependence]) -> Size? {
  claim (result is none) == is_legal(levels, dependences)
  claim if result is some(i) {
    i < dependences.size and not keeps_order(levels, dependences[i].directions)
  }

  claim if result is none { keeps_all(levels, dependences) }

  var doubtful: Size? = none
  for i, dependence in dependences {
    if keeps_order(levels, dependence.directions) { continue }
    if dependence.example is not none { return i }
    if doubtful is none { doubtful = i }
  }

  doubtful
}
