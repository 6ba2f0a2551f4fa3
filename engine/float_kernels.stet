// Float arithmetic on a block, and conversions to and from integers. A fault is one of IEEE 754's
// exceptions, so a NaN or an infinity that an operation was given isn't one.

import cpu/simd512
import ./faults { Fault, mark }
import ./graph { Operation }
import ./lanes { Row, block_size, combine, fill, flags, update }

// A lane that has a fault is left with a NaN or an infinity.
pub inline fn apply(operation: Operation, edit row: Row<F64>, other: [F64], is_reversed: Bool) {
  match operation {
    :add => combine(edit row, other, (x, y) => x + y)
    :subtract if is_reversed => combine(edit row, other, (x, y) => y - x)
    :subtract => combine(edit row, other, (x, y) => x - y)
    :multiply => combine(edit row, other, (x, y) => x * y)
    :divide => combine(edit row, other, (x, y) => x / y)
    :remainder => combine(edit row, other, (x, y) => x % y)
    :minimum => combine(edit row, other, (x, y) => min(x, y))
    :maximum => combine(edit row, other, (x, y) => max(x, y))
    else => panic("{operation} doesn't combine two floats")
  }
}

pub inline fn apply_unary(operation: Operation, edit row: Row<F64>) {
  match operation {
    :negate => update(edit row, x => -x)
    :absolute => update(edit row, x => x.abs())
    :square_root => update(edit row, x => x.sqrt())
    else => panic("{operation} doesn't change one float")
  }
}

pub inline fn is_all_finite(row: Row<F64>) -> Bool {
  claim result == every i in 0..block_size { row[i].is_finite() }

  flags(lane => if row[lane].is_finite() { 0 } else { -1 }) == 0
}

// A quicker test than `find_faults`, which passes over the NaNs that an operation was given.
pub inline fn may_have_fault(a: Row<F64>, b: [F64], answers: Row<F64>) -> Bool {
  require b.size == block_size

  flags(i => if answers[i].is_finite() | a[i].is_nan() | b[i].is_nan() { 0 } else { -1 }) != 0
}

// Writes each lane's fault, given an operation's answers. One with one operand has to be given it
// as both `a` and `b`.
pub simd fn find_faults(
  operation: Operation,
  a: [F64],
  b: [F64],
  answers: Row<F64>,
  edit out: Row<Fault>,
) {
  require a.size == block_size, b.size == block_size

  simd512.enable()

  invalid = faults.encode(operation, :invalid_value)
  overflow = faults.encode(operation, :overflow)
  by_zero = faults.encode(operation, :division_by_zero)
  fill(edit out, i => {
    (x, y) = (a[i], b[i])
    made_nan = answers[i].is_nan() & (x == x) & (y == y)
    made_infinity = (answers[i].abs() == F64.infinity()) & x.is_finite() & y.is_finite()

    // Division is the only operation that can make an infinity from a zero.
    cause = if y == 0.0 { by_zero } else { overflow }
    mark(made_nan, invalid) | mark(made_infinity, cause)
  })
}

// Rounds toward 0, and returns whether any lane has a fault. Such a lane gets a placeholder.
pub inline fn to_integer(row: Row<F64>, edit out: Row<Int>) -> Bool {
  claim result == any i in 0..block_size { not fits_integer(row[i]) }

  fill(edit out, lane => row[lane].trunc().to_int_clamped())
  flags(lane => if fits_integer(row[lane]) { 0 } else { -1 }) != 0
}

pub simd fn find_conversion_faults(row: Row<F64>, edit out: Row<Fault>) {
  claim every i in 0..block_size { (out[i] == faults.no_fault) == fits_integer(row[i]) }

  simd512.enable()

  invalid = faults.encode(:to_integer, :invalid_value)
  overflow = faults.encode(:to_integer, :overflow)
  fill(
    edit out,
    i => mark(not fits_integer(row[i]), if row[i].is_nan() { invalid } else { overflow }),
  )
}

inline fn fits_integer(x: F64) -> Bool {
  limit = 9_223_372_036_854_775_808.0  // 2^63
  (x >= -limit) & (x < limit)
}
