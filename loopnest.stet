// Swaps and tiles nested loops so that large grids are walked in memory order, without changing
// their results.

pub module

import ./src/grid
import ./src/nest
import ./src/problem
import ./src/sum
import ./src/value

pub type Grid = grid.Grid
pub type Nest = nest.Nest
pub type Problem = problem.Problem
pub type Sum = sum.Sum
pub type Value = value.Value
