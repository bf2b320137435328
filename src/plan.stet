// The pass itself, from a nest to bytecode.

import ./bytecode
import ./dependence { Dependence, find_dependences }
import ./nest { Nest }
import ./program { Program }
import ./schedule { untiled }

// Returns bytecode that runs the loops in the order that they were added, with no tiles.
pub fn as_written(nest: Nest) -> List<u8> {
  bytecode.encode(Program(nest, untiled(List.filled_by(nest.loops.size, i => Size(i)))))
}

// What the pass found out about a nest.
pub type Plan { pub readonly dependences: List<Dependence> }

pub fn Plan.new(nest: Nest) -> Plan { Plan { dependences: find_dependences(nest) } }
