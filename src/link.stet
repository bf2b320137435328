// Turns a body's instructions into the steps that a route's lanes run.

import ./action { Action }
import ./instruction { Address, Instruction }
import ./lanes { Step, cells_per_line, lane_count }
import ./layout { Layout }
import ./route { Route }

// A turn takes about as long as a read from memory does, but the processor queues its prefetches.
const turns_ahead = 4

// The step is in the scratch, or moves as the route moves its address.
internal spec fn is_step_of(step: Step, address: Address?, route: Route, scratch: Int) -> Bool {
  step.action is not :nothing
    and (step.ahead == 0 or step.ahead == turns_ahead * step.along)
    and if address is some(known) {
      step.home is not :scratch
        and step.home is not :stage
        and step.across == route.across(known.cell)
        and step.along == route.along(known.cell)
    } else {
      step.home is :scratch
        and step.across == 1
        and step.along == 0
        and 0 <= step.at <= scratch - lane_count
    }
}

spec fn is_linked(
  step: Step,
  instruction: Instruction<Address>,
  route: Route,
  scratch: Int,
) -> Bool {
  step.action.operation() == instruction.operation
    and is_step_of(step, address_of(instruction), route, scratch)
    and if instruction.operand is :cell(address) { step.home == :own(address.grid) }
}

internal fn address_of(instruction: Instruction<Address>) -> Address? {
  if instruction.operand is :cell(address) { address } else { none }
}

// Returns a step for each instruction.
internal fn link_steps(
  body: [Instruction<Address>],
  route: Route,
  edit layout: Layout<lane_count>,
  edit scratch: List<F64>,
) -> List<Step> {
  proved require layout.fits(scratch.size)
  claim layout.fits(scratch.size)
  claim result.size == body.size
    and every i, step in result { is_linked(step, body[i], route, scratch.size) }

  var steps = List<Step>(), streams = Set<(Size, List<Int>, Int)>()
  for i, instruction in body {
    invariant steps.size == i
      and every done, step in steps { is_linked(step, body[done], route, scratch.size) }

    action = Action.of(body, i)
    if instruction.operand is :cell(address) {
      (across, along) = route.strides(address.cell)

      // Neighbors in a row come in the same lines, so only the first of them is fetched ahead.
      stream = (address.grid, address.cell.steps, address.cell.start / lane_count)
      is_fetched = 0 < across <= cells_per_line and streams.add(stream)
      ahead = if is_fetched { turns_ahead * along } else { 0 }
      steps.push(Step { action, home: :own(address.grid), at: 0, across, along, ahead })
    } else {
      at = layout.add(instruction.operand, edit scratch)
      steps.push(Step { action, home: :scratch, at, across: 1, along: 0 })
    }
  }

  steps
}
