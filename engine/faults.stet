// A fault is an error that hasn't been reported yet. It travels in its lane, beside the value, and
// only becomes an error if it reaches the formula's result.

import ./graph { Operation }

pub type Problem = overflow | division_by_zero | invalid_value

// A lane's fault is an Int, which is as wide as its value, so one vector covers the same lanes of
// each.
pub const no_fault = 0

pub inline fn encode(operation: Operation, problem: Problem) -> Int {
  claim result != no_fault and decode(result) == (operation, problem)

  1 + Int(operation) * Problem.all.size + Int(problem)
}

pub fn decode(fault: Int) -> (Operation, Problem) {
  (Operation.all[(fault - 1) / Problem.all.size], Problem.all[(fault - 1) % Problem.all.size])
}
