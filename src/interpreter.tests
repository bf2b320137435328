// A plain interpreter of programs, for machine.tests to compare the machine with.

import ./instruction { Register }
import ./linear { Span }
import ./peak { Peak, Place }
import ./program { Program }
import ./schedule { Level, whole_box }

// Cuts a box as docs/bytecode.md says that bytecode does, without the machine's own walk.
fn each_piece(levels: [Level], edit box: [Span], visit: fn([Span])) {
  [level, ..] = levels else return visit(box)
  whole = box[level.counter]
  for low in whole.low..=whole.high by level.step {
    box[level.counter] = Span { low, high: min(low + level.step - 1, whole.high) }
    each_piece(levels[1..], edit box, visit)
  }

  box[level.counter] = whole
}

// Runs one iteration at a time, and knows grids by name.
internal fn run_plainly(program: Program, edit grids: Map<Text, List<F64>>) {
  var box = whole_box(program.trips()), registers = Map<Register, F64>()
  var given = Map<Peak, List<(List<Int>, F64)>>()
  each_piece(program.levels, edit box, point => {
    counts = point.map(span => span.low)
    var total = 0.0
    for instruction in program.body {
      var value = match instruction.operand {
        :cell(address) => grids[program.grids[address.grid].name][address.cell.at(counts)]
        :constant(number) => number
        :register(register) => registers.get(register) else 0.0
        :peak(_) => 0.0
      }

      total = match instruction.operation {
        :load => value
        :store => total
        :add => total + value
        :subtract => total - value
        :multiply => total * value
        :divide => total / value
        :min => min(total, value)
        :max => max(total, value)
        :load_negated => -value
        :load_abs => value.abs()
        :load_sqrt => value.sqrt()
      }

      if instruction.operation is not :store { continue }
      match instruction.operand {
        :cell(address) => grids[program.grids[address.grid].name][address.cell.at(counts)] = total
        :constant(_) => panic("bytecode can't store to a constant")
        :register(register) => registers[register] = total
        :peak(peak) => given.get_or_insert(peak, []).push((counts, total))
      }
    }
  })

  var found = List<(Place, List<Int>)>()
  for peak, values in given {
    edit cell = grids[program.grids[peak.grid].name][peak.cell]
    held = cell.bits()
    all = values.map(((_, value)) => value) + [cell]
    cell = if all.any(value => value.is_nan()) {
      F64.nan()
    } else {
      ranks = all.map(value => value.ordered_bits()).sorted()
      F64.from_ordered_bits(if peak.extreme is :highest { ranks[ranks.size - 1] } else { ranks[0] })
    }

    if peak.place is some(place) and cell.bits() != held {
      givers = values.filter(((_, value)) => value.bits() == cell.bits())
      found.push((place, givers.map(((counts, _)) => counts).sorted()[0]))
    }
  }

  for (place, counts) in found {
    for i, count in counts {
      grids[program.grids[place.grid].name][i] = F64(place.firsts[i] + count)
    }
  }
}
