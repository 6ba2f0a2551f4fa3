// What an operation means for one cell, in arithmetic that has no limits. Only claims use it.

import ./graph { Operation }
import ./integers { fits }

pub spec fn fits_narrow(n: Int) -> Bool { -(1 << 31) <= n < 1 << 31 }

// An operation with one operand ignores `b`. It's 0 for a division by zero, and for an operation
// that isn't integer arithmetic.
pub spec fn answer(operation: Operation, a: Int, b: Int) -> Int {
  match operation {
    :add => a + b
    :subtract => a - b
    :multiply => a * b
    :divide if b != 0 => a / b
    :remainder if b != 0 => a % b
    :minimum => min(a, b)
    :maximum => max(a, b)
    :negate => -a
    :absolute => if a < 0 { -a } else { a }
    else => 0
  }
}

pub spec fn is_by_zero(operation: Operation, b: Int) -> Bool {
  operation is :divide | :remainder and b == 0
}

pub spec fn has_answer(operation: Operation, a: Int, b: Int) -> Bool {
  not is_by_zero(operation, b) and fits(answer(operation, a, b))
}

// As `answer`, for a kernel that may have been given its operands in reverse.
pub spec fn answer_for(operation: Operation, held: Int, other: Int, is_reversed: Bool) -> Int {
  if is_reversed { answer(operation, other, held) } else { answer(operation, held, other) }
}
