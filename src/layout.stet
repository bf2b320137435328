// A runner keeps every operand that isn't a grid's cell in a list of its own, the *scratch*. Each
// has a *slot* there, with a cell for each lane. Iterations that run singly have one lane.

must only panic explicitly

import ./instruction { Address, Operand, Register }
import ./peak { Find, Gathered, Peak }
import ./search { Search, are_in_scratch }

// Where the slots of a body's registers and peaks begin, for `width` lanes. A peak with a place is
// in `searches`, and not in `peaks`.
internal data Layout<width> {
  registers: Map<Register, Size> = Map(),
  peaks: List<(Peak, Size)> = [],
  searches: List<Search<width>> = [],
}

internal spec fn Layout.fits(self, scratch: Int) -> Bool {
  (every _, at in @registers { at + width <= scratch })
    and (every (_, at) in @peaks { at + width <= scratch })
    and are_in_scratch(@searches, scratch)
}

// Returns where an operand's slot begins, and adds it to the scratch if it's new.
internal fn Layout.add(edit self, operand: Operand<Address>, edit scratch: List<F64>) -> Size {
  proved require operand is not :cell(_) and @fits(scratch.size)
  claim @fits(scratch.size) and result + width <= scratch.size and scratch.size >= old scratch.size

  at = scratch.size
  var start = 0.0
  if operand is :constant(number) {
    start = number
  } else if operand is :register(register) {
    slot = @registers.get_or_insert(register, at)
    if slot != at { return slot }
  } else if operand is :peak(peak) {
    if peak.place is none {
      @peaks.push((peak, at))
      start = peak.extreme.start
    } else {
      @searches.push(Search<width>.new(peak, at))
    }
  }

  scratch.grow_by(width, start)
  at
}

// Adds what the lanes have gathered for the peaks.
internal fn Layout.report(self, scratch: [F64], edit gathered: Gathered) {
  proved require @fits(scratch.size)
  claim never panics

  for (peak, at) in @peaks {
    var extreme = peak.extreme.start
    for value in scratch[at..at + width] { extreme = peak.extreme.pick(extreme, value) }
    gathered.add(peak, Find { value: extreme })
  }

  for search in @searches { gathered.add(search.peak, search.best()) }
}
