// A fault is an error that hasn't been reported yet. It travels in its lane, beside the value, and
// only becomes an error if it reaches the formula's result.

import ./graph { Operation }
import ./lanes { Row }

pub type Problem = overflow | division_by_zero | invalid_value

pub type Fault = u8
pub const no_fault: Fault = 0

pub inline fn encode(operation: Operation, problem: Problem) -> Fault {
  claim result != no_fault and decode(result) == (operation, problem)

  u8(1 + Int(operation) * Problem.all.size + Int(problem))
}

pub fn decode(fault: Fault) -> (Operation, Problem) {
  require 1 <= fault <= Operation.all.size * Problem.all.size

  code = Int(fault) - 1
  (Operation.all[code / Problem.all.size], Problem.all[code % Problem.all.size])
}

pub inline fn mark(is_faulty: Bool, fault: Fault) -> Fault {
  if is_faulty { fault } else { no_fault }
}

pub inline fn has_any(found: Row<Fault>) -> Bool {
  claim result == any fault in found { fault != no_fault }

  var all = no_fault
  for fault in found { all |= fault }
  all != no_fault
}
