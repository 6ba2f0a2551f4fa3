// Integer arithmetic on a block. Faults are rare, so `compute` only notices that there may be one,
// and `find_faults` then says which lanes have them.

import cpu/simd512
import ./faults { Fault, mark }
import ./graph { Operation }
import ./integers
import ./lanes { Lanes, combine, map, transform, zip }

// Writes the answer in each lane that has one, and returns false only if all of them do. An
// operation with one operand ignores `b`.
pub simd fn compute(operation: Operation, a: Lanes<Int>, b: Lanes<Int>, edit out: [Int]) -> Bool {
  simd512.enable()

  if operation is :divide | :remainder and b is :one(divisor) and divisor > 0 {
    if divide_by_one(operation, a, divisor, edit out) { return false }
  }

  // The flags are negative if a lane may have a fault.
  flags = match operation {
    :add => combine(a, b, edit out, (x, y) => (x +% y, integers.sum_overflow(x, y)))
    :subtract => combine(a, b, edit out, (x, y) => (x -% y, integers.difference_overflow(x, y)))
    :multiply => multiply(a, b, edit out)
    :divide => divide(a, b, edit out, integers.narrow_quotient, integers.quotient)
    :remainder => divide(a, b, edit out, integers.narrow_remainder, integers.remainder)
    :minimum => combine(a, b, edit out, (x, y) => (min(x, y), 0))
    :maximum => combine(a, b, edit out, (x, y) => (max(x, y), 0))
    // Only the lowest Int is negative both before and after it's negated.
    :negate => transform(a, edit out, x => (0 -% x, x & (0 -% x)))
    :absolute => transform(a, edit out, x => (max(x, 0 -% x), x & (0 -% x)))
    else => panic("{operation} isn't integer arithmetic")
  }

  flags < 0
}

// Writes each lane's fault, and returns whether there are any.
pub simd fn find_faults(
  operation: Operation,
  a: Lanes<Int>,
  b: Lanes<Int>,
  edit out: [Fault],
) -> Bool {
  simd512.enable()

  overflow = faults.encode(operation, :overflow)
  by_zero = faults.encode(operation, :division_by_zero)
  match operation {
    :add => zip(a, b, edit out, (x, y) => mark(integers.sum_overflow(x, y) < 0, overflow))
    :subtract =>
      zip(a, b, edit out, (x, y) => mark(integers.difference_overflow(x, y) < 0, overflow))
    :multiply => zip(a, b, edit out, (x, y) => mark(integers.product_overflows(x, y), overflow))
    :divide => zip(a, b, edit out, (x, y) => {
      mark(y == 0, by_zero) | mark(integers.quotient_overflows(x, y), overflow)
    })
    :remainder => map(b, edit out, y => mark(y == 0, by_zero))
    :negate | :absolute => map(a, edit out, x => mark(x == Int.min_value(), overflow))
    else => panic("{operation} has no faults")
  }

  faults.has_any(out)
}

// A product can only overflow if its operands have more than 62 bits between them.
inline fn multiply(a: Lanes<Int>, b: Lanes<Int>, edit out: [Int]) -> Int {
  (left_bits, right_bits) = (most_bits(a), most_bits(b))
  if left_bits <= 31 and right_bits <= 31 {
    zip(a, b, edit out, integers.narrow_product)
  } else {
    zip(a, b, edit out, (x, y) => x *% y)
  }

  -Int(left_bits + right_bits > 62)
}

// The least n for which every lane is in -2^n..2^n.
inline fn most_bits(lanes: Lanes<Int>) -> Int {
  var all = 0
  match lanes {
    :many(values) => for n in values { all |= n ^ (n >> 63) }
    :one(n) => all = n ^ (n >> 63)
  }

  u64.wrap(all).bit_width()
}

// Divides every lane by the same number, with no division. Returns false if a quotient was too
// large for that.
inline fn divide_by_one(
  operation: Operation,
  a: Lanes<Int>,
  divisor: Int,
  edit out: [Int],
) -> Bool {
  require divisor > 0

  reciprocal = 1.0 / F64(divisor)
  spread = if operation is :divide {
    transform(a, edit out, x => {
      (quotient, _) = integers.divide_by_reciprocal(x, divisor, reciprocal)
      (quotient, quotient +% integers.reciprocal_limit)
    })
  } else {
    transform(a, edit out, x => {
      (quotient, remainder) = integers.divide_by_reciprocal(x, divisor, reciprocal)
      (remainder, quotient +% integers.reciprocal_limit)
    })
  }

  0 <= spread < 2 * integers.reciprocal_limit
}

// A block is first tried with vectors, and is done again a lane at a time if an operand was too
// large for them.
inline fn divide(
  a: Lanes<Int>,
  b: Lanes<Int>,
  edit out: [Int],
  narrow: fn(Int, Int) -> Int,
  wide: fn(Int, Int) -> Int,
) -> Int {
  // A large operand gives -1 and a zero divisor 1, so that a guarded division still gets vectors.
  flags = combine(a, b, edit out, (x, y) => {
    is_narrow = (offsets(x, y, 1 << 50) & -(1 << 51)) == 0
    (narrow(x, y), if not is_narrow { -1 } else if y == 0 { 1 } else { 0 })
  })

  if flags >= 0 { return -flags }
  combine(
    a,
    b,
    edit out,
    (x, y) => (wide(x, y), -Int((y == 0) | integers.quotient_overflows(x, y))),
  )
}

// This is in 0..2 * limit exactly if both numbers are in -limit..limit, for a power of two.
inline fn offsets(x: Int, y: Int, limit: Int) -> Int { (x +% limit) | (y +% limit) }
