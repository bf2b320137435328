// Swaps and tiles nested loops so that large grids are walked in memory order, without changing
// their results.

pub module

import ./src/bytecode
import ./src/cache
import ./src/dependence
import ./src/grid
import ./src/machine
import ./src/nest
import ./src/plan
import ./src/problem
import ./src/sum
import ./src/trace
import ./src/value

pub type Cache = cache.Cache
pub type Dependence = dependence.Dependence
pub type Direction = dependence.Direction
pub type Example = dependence.Example
pub type Grid = grid.Grid
pub type Hazard = dependence.Hazard
pub type Machine = machine.Machine
pub type Nest = nest.Nest
pub type Plan = plan.Plan
pub type Problem = problem.Problem
pub type RejectedOrder = plan.RejectedOrder
pub type RejectedTile = plan.RejectedTile
pub type Sum = sum.Sum
pub type Touch = trace.Touch
pub type Value = value.Value

// Returns bytecode that runs the loops in the order that they were added, with no tiles.
pub fn as_written(loops: Nest) -> List<u8> { plan.as_written(loops) }

// Returns bytecode as text, with a line for each instruction.
pub fn listing(code: [u8]) -> Text fails Problem { bytecode.listing(code) }

// Visits every read and write that bytecode would make, in order, without running it.
pub fn each_touch(code: [u8], visit: fn(Touch)) fails Problem { trace.each_touch(code, visit) }
