// Arithmetic on a block of integers whose ranges show that each answer fits in 32 bits. It wraps
// because a lane that already has a fault can hold any number, and mustn't cause a panic.

import ./graph { Operation }
import ./lanes { Row, combine, update }

pub inline fn apply(operation: Operation, edit row: Row<i32>, other: [i32], is_reversed: Bool) {
  match operation {
    :add => combine(edit row, other, (x, y) => x +% y)
    :subtract if is_reversed => combine(edit row, other, (x, y) => y -% x)
    :subtract => combine(edit row, other, (x, y) => x -% y)
    :multiply => combine(edit row, other, (x, y) => x *% y)
    :minimum => combine(edit row, other, (x, y) => min(x, y))
    :maximum => combine(edit row, other, (x, y) => max(x, y))
    else => panic("{operation} has its own kernel")
  }
}

// A lane whose divisor is 0 gets a placeholder. Returns whether there's one that may count.
pub inline fn divide(
  operation: Operation,
  edit row: Row<i32>,
  divisors: [i32],
  is_guarded: Bool,
) -> Bool {
  if operation is :divide {
    combine(edit row, divisors, quotient)
  } else {
    combine(edit row, divisors, (x, y) => x -% quotient(x, y) *% y)
  }

  not is_guarded and has_zero(divisors)
}

pub inline fn apply_unary(operation: Operation, edit row: Row<i32>) {
  if operation is :negate {
    update(edit row, x => 0 -% x)
  } else {
    update(edit row, x => max(x, 0 -% x))
  }
}

// Divides every lane by the same positive number, with no division.
pub inline fn divide_by(operation: Operation, edit row: Row<i32>, divisor: i32, reciprocal: F64) {
  require divisor > 0

  if Int(divisor).is_power_of_two() {
    // A shift rounds down, so a negative number is raised first.
    (bits, raise) = (divisor.trailing_zeros() & 31, divisor - 1)
    divide_with(operation, edit row, divisor, x => (x +% ((x >> 31) & raise)) >> bits)
  } else {
    // It's a little too large, so that a multiple of the divisor is never rounded below its
    // quotient. The excess is far too small to carry any other number to the next one.
    raised = reciprocal * (1.0 + 16.0 * F64.epsilon())
    divide_with(operation, edit row, divisor, x => whole_part(F64(x) * raised))
  }
}

inline fn divide_with(
  operation: Operation,
  edit row: Row<i32>,
  divisor: i32,
  quotient_of: fn(i32) -> i32,
) {
  if operation is :divide {
    update(edit row, quotient_of)
  } else {
    update(edit row, x => x -% quotient_of(x) *% divisor)
  }
}

// A float has room for the quotient of any narrow numbers. It's a placeholder if y is 0.
inline fn quotient(x: i32, y: i32) -> i32 { whole_part(F64(x) / F64(y)) }

inline fn whole_part(x: F64) -> i32 { i32(x.to_int_clamped(i32.min_value(), i32.max_value())) }

inline fn has_zero(numbers: [i32]) -> Bool {
  var least = u32.max_value()
  for lane in 0..lanes.block_size { least = min(least, u32.wrap(numbers[lane])) }
  least == 0
}
