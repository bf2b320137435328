// Decides whether a schedule keeps the order that a dependence needs.

import ./dependence { Dependence, Direction }
import ./schedule { Level }

// Returns true if two iterations that differ in these directions are sure to stay in order.
internal fn keeps_order(levels: [Level], directions: [Direction]) -> Bool {
  for level in levels {
    match directions[level.counter] {
      :down => return false
      // A loop over tiles settles nothing, since both iterations may be in the same tile.
      :up => if level.step == 1 { return true }
      :same => {}
    }
  }

  false
}

// Returns a dependence that the schedule may break, or none if it's legal. One that has an example
// makes the better explanation.
internal fn find_broken(levels: [Level], dependences: [Dependence]) -> Size? {
  var doubtful: Size? = none
  for i, dependence in dependences {
    if keeps_order(levels, dependence.directions) { continue }
    if dependence.example is not none { return i }
    if doubtful is none { doubtful = i }
  }

  doubtful
}
