// Reports what bytecode would read and write, without needing the cells.

must only panic explicitly

import ./bytecode
import ./linear { Linear }
import ./problem { Problem }
import ./program { Program }

// One read or write. `counts` says how many trips each loop has made before this iteration, in the
// order that the loops were added, and `cell` is a position in `Machine.cells`. The cells of peaks,
// and then of their places, are touched after the last iteration, when each loop has made all of
// its trips.
pub data Touch { counts: [Int], grid: Str, cell: Int, is_write: Bool }

// An instruction that uses a cell, with the name of its grid.
type Probe { grid: Str, cell: read Linear, is_write: Bool }

pub fn each_touch(code: [u8], visit: fn(Touch)) fails Problem {
  program = bytecode.decode(code)
  probes = probes_of(program)
  _ = program.each_iteration(
    counts => for probe in probes {
      visit(Touch {
        counts,
        grid: probe.grid,
        cell: probe.cell.at(counts),
        is_write: probe.is_write,
      })
    }
  )

  trips = program.counters.map(counter => Int(counter.trips))
  for (grid, cell) in peak_cells(program) + place_cells(program) {
    for is_write in [false, true] { visit(Touch { counts: trips, grid, cell, is_write }) }
  }
}

// If these three are part of `each_touch`, a caller's build can't prove their indexes, as
// slow/caller.sh shows.
fn probes_of(program: Program) -> List<Probe> {
  proved require program.is_valid()

  var probes = List<Probe>()
  for instruction in program.body {
    :cell(address) = instruction.operand else continue
    is_write = instruction.operation is :store
    probes.push(Probe { grid: program.grids[address.grid].name, cell: address.cell, is_write })
  }

  probes
}

fn peak_cells(program: Program) -> List<(Str, Size)> {
  proved require program.is_valid()

  program.peaks_to_settle().map(peak => (program.grids[peak.grid].name[..], peak.cell))
}

fn place_cells(program: Program) -> List<(Str, Size)> {
  proved require program.is_valid()

  var cells = List<(Str, Size)>()
  for peak in program.peaks_to_settle() {
    place = peak.place else continue
    for cell in 0..place.firsts.size { cells.push((program.grids[place.grid].name[..], cell)) }
  }

  cells
}
