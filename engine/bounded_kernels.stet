// Integer arithmetic on a block whose ranges rule out an overflow. It wraps because a lane that
// already has a fault can hold any number, and mustn't cause a panic.

import cpu/simd512
import ./faults { Fault, mark }
import ./graph { Operation }
import ./lanes { Lanes, map, zip }

pub trait Integer: Plain + Ordered + Addable {
  plus(self, other: Self) -> Self uses nothing
  minus(self, other: Self) -> Self uses nothing
  times(self, other: Self) -> Self uses nothing
}

i32 is Integer {
  inline fn plus(self, other: i32) -> i32 { self +% other }
  inline fn minus(self, other: i32) -> i32 { self -% other }
  inline fn times(self, other: i32) -> i32 { self *% other }
}

Int is Integer {
  inline fn plus(self, other: Int) -> Int { self +% other }
  inline fn minus(self, other: Int) -> Int { self -% other }
  inline fn times(self, other: Int) -> Int { self *% other }
}

// An operation with one operand ignores `b`.
pub simd fn compute<T: Integer>(operation: Operation, a: Lanes<T>, b: Lanes<T>, edit out: [T]) {
  simd512.enable()

  zero: T = 0
  match operation {
    :add => zip(a, b, edit out, (x, y) => x.plus(y))
    :subtract => zip(a, b, edit out, (x, y) => x.minus(y))
    :multiply => zip(a, b, edit out, (x, y) => x.times(y))
    :minimum => zip(a, b, edit out, (x, y) => min(x, y))
    :maximum => zip(a, b, edit out, (x, y) => max(x, y))
    :negate => map(a, edit out, x => zero.minus(x))
    :absolute => map(a, edit out, x => max(x, zero.minus(x)))
    else => panic("{operation} has no bounded kernel")
  }
}

// Divides narrow numbers, whose quotient a float has room for. A lane whose divisor is 0 gets a
// placeholder.
pub simd fn divide(operation: Operation, a: Lanes<i32>, b: Lanes<i32>, edit out: [i32]) {
  simd512.enable()

  if b is :one(divisor) and divisor > 0 and Int(divisor).is_power_of_two() {
    // A shift rounds down, so a negative number is raised first.
    (bits, raise) = (divisor.trailing_zeros() & 31, divisor - 1)
    divide_with(operation, a, divisor, edit out, x => (x +% ((x >> 31) & raise)) >> bits)
  } else if b is :one(divisor) {
    // It's a little too large, so that a multiple of the divisor is never rounded below its
    // quotient. The excess is far too small to carry any other number to the next one.
    reciprocal = (1.0 + 16.0 * F64.epsilon()) / F64(divisor)
    divide_with(operation, a, divisor, edit out, x => whole_part(F64(x) * reciprocal))
  } else if operation is :divide {
    zip(a, b, edit out, (x, y) => whole_part(F64(x) / F64(y)))
  } else {
    zip(a, b, edit out, (x, y) => x -% whole_part(F64(x) / F64(y)) *% y)
  }
}

inline fn divide_with(
  operation: Operation,
  a: Lanes<i32>,
  divisor: i32,
  edit out: [i32],
  quotient: fn(i32) -> i32,
) {
  if operation is :divide {
    map(a, edit out, quotient)
  } else {
    map(a, edit out, x => x -% quotient(x) *% divisor)
  }
}

inline fn whole_part(x: F64) -> i32 { i32(x.to_int_clamped(i32.min_value(), i32.max_value())) }

// Writes the fault of each lane whose divisor is 0, and returns whether there are any.
pub simd fn find_zeros(operation: Operation, divisors: Lanes<i32>, edit out: [Fault]) -> Bool {
  simd512.enable()

  by_zero = faults.encode(operation, :division_by_zero)
  map(divisors, edit out, y => mark(y == 0, by_zero))
  faults.has_any(out)
}
