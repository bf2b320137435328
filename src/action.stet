// What an instruction does when it's run. Bytecode has one `store`, but the runners have three.

must only panic explicitly

import ./instruction { Address, Instruction, Operation }
import ./peak { Extreme }

// The other operations are listed again, so that a runner decodes any action in one jump. A case
// that held an Operation would cost single iterations about 5%.
internal type Action =
  | load
  | add
  | subtract
  | multiply
  | divide
  | min
  | max
  | load_negated
  | load_abs
  | load_sqrt
  // Stores a value that was only loaded, whose bits are kept even if it's a NaN.
  | store_copy
  // Stores what an operation worked out, with any NaN replaced by the standard one.
  | store_result
  // Stores the higher or the lower of the accumulator and what the operand held.
  | gather(Extreme)
  // No instruction has this. It's for a wavefront's extra steps, which only prefetch.
  | nothing

internal fn Action.of(body: [Instruction<Address>], at: Size) -> Action {
  proved require at < body.size
  claim result.operation() == body[at].operation

  match body[at].operation {
    :load => :load
    :add => :add
    :subtract => :subtract
    :multiply => :multiply
    :divide => :divide
    :min => :min
    :max => :max
    :load_negated => :load_negated
    :load_abs => :load_abs
    :load_sqrt => :load_sqrt
    :store => store_of(body, at)
  }
}

fn store_of(body: [Instruction<Address>], at: Size) -> Action {
  proved require at < body.size
  claim result.operation() is some(:store)

  // A peak with a place is stored like a register, and then searched.
  if body[at].operand is :peak(peak) and peak.place is none { return :gather(peak.extreme) }

  source = body[..at].last_where(each => each.operation is not :store) else return :store_copy
  if source.operation is :load { :store_copy } else { :store_result }
}

internal spec fn Action.operation(self) -> Operation? {
  match self {
    :load => :load
    :add => :add
    :subtract => :subtract
    :multiply => :multiply
    :divide => :divide
    :min => :min
    :max => :max
    :load_negated => :load_negated
    :load_abs => :load_abs
    :load_sqrt => :load_sqrt
    :store_copy | :store_result | :gather(_) => :store
    :nothing => none
  }
}
