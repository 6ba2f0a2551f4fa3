// Float arithmetic on a block, and conversions to and from integers. A fault is one of IEEE 754's
// exceptions, so a NaN or an infinity that an operation was given isn't one.

import cpu/simd512
import ./faults { Fault, mark }
import ./graph { Operation }
import ./lanes { Lanes, combine, combine_at, map, transform }

// Writes each lane's answer, and returns false only if none has a fault. An operation with one
// operand ignores `b`.
pub simd fn compute(operation: Operation, a: Lanes<F64>, b: Lanes<F64>, edit out: [F64]) -> Bool {
  simd512.enable()

  flags = match operation {
    :add => combine(a, b, edit out, (x, y) => watch(x + y))
    :subtract => combine(a, b, edit out, (x, y) => watch(x - y))
    :multiply => combine(a, b, edit out, (x, y) => watch(x * y))
    :divide => combine(a, b, edit out, (x, y) => watch(x / y))
    :remainder => combine(a, b, edit out, (x, y) => watch(x % y))
    :minimum => combine(a, b, edit out, (x, y) => (min(x, y), 0))
    :maximum => combine(a, b, edit out, (x, y) => (max(x, y), 0))
    :negate => transform(a, edit out, x => (-x, 0))
    :absolute => transform(a, edit out, x => (x.abs(), 0))
    :square_root => transform(a, edit out, x => watch(x.sqrt()))
    else => panic("{operation} isn't float arithmetic")
  }

  flags != 0
}

inline fn watch(answer: F64) -> (F64, Int) {
  (answer, if answer.is_finite() { 0 } else { -1 })
}

// Writes each lane's fault, given the answers from `compute`, and returns whether there are any.
// An operation with one operand has to be given it as both `a` and `b`.
pub simd fn find_faults(
  operation: Operation,
  a: Lanes<F64>,
  b: Lanes<F64>,
  answers: [F64],
  edit out: [Fault],
) -> Bool {
  require answers.size == out.size

  simd512.enable()

  invalid = faults.encode(operation, :invalid_value)
  overflow = faults.encode(operation, :overflow)
  by_zero = faults.encode(operation, :division_by_zero)
  _ = combine_at(a, b, edit out, (i, x, y) => {
    made_nan = answers[i].is_nan() & (x == x) & (y == y)
    made_infinity = (answers[i].abs() == F64.infinity()) & x.is_finite() & y.is_finite()

    // Division is the only operation that can make an infinity from a zero.
    cause = if y == 0.0 { by_zero } else { overflow }
    (mark(made_nan, invalid) | mark(made_infinity, cause), 0)
  })

  faults.has_any(out)
}

pub simd fn to_float<T: Number>(a: Lanes<T>, edit out: [F64]) {
  simd512.enable()

  map(a, edit out, n => F64(n))
}

// Rounds toward 0, and returns whether any lane has a fault. Such a lane gets a placeholder.
pub simd fn to_integer(a: Lanes<F64>, edit out: [Int]) -> Bool {
  simd512.enable()

  transform(a, edit out, x => (x.trunc().to_int_clamped(), Int(not fits_integer(x)))) != 0
}

pub simd fn find_conversion_faults(a: Lanes<F64>, edit out: [Fault]) {
  simd512.enable()

  invalid = faults.encode(:to_integer, :invalid_value)
  overflow = faults.encode(:to_integer, :overflow)
  map(a, edit out, x => mark(not fits_integer(x), if x.is_nan() { invalid } else { overflow }))
}

inline fn fits_integer(x: F64) -> Bool {
  limit = 9_223_372_036_854_775_808.0  // 2^63
  (x >= -limit) & (x < limit)
}
