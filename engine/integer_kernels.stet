// Arithmetic on a block of Ints. Faults are rare, so a kernel only notices that there may be one,
// and `find_faults` then says which lanes have them.

import cpu/simd512
import ./faults { Fault, mark }
import ./graph { Operation }
import ./integers
import ./lanes { Row, block_size, combine, fill, flags, update }

// Writes the answer in each lane that has one, and returns false only if all of them do.
pub inline fn apply(
  operation: Operation,
  edit row: Row<Int>,
  other: [Int],
  is_reversed: Bool,
) -> Bool {
  match operation {
    :add => checked(edit row, other, (x, y) => (x +% y, integers.sum_overflow(x, y)))
    :subtract if is_reversed =>
      checked(edit row, other, (x, y) => (y -% x, integers.difference_overflow(y, x)))
    :subtract => checked(edit row, other, (x, y) => (x -% y, integers.difference_overflow(x, y)))
    :minimum => checked(edit row, other, (x, y) => (min(x, y), 0))
    :maximum => checked(edit row, other, (x, y) => (max(x, y), 0))
    :multiply => multiply(edit row, other)
    else => panic("{operation} has its own kernel")
  }
}

// As `apply`. If the division is guarded, a divisor of 0 doesn't count.
pub inline fn divide(
  operation: Operation,
  edit row: Row<Int>,
  divisors: [Int],
  is_guarded: Bool,
) -> Bool {
  // A block is done a lane at a time if an operand is too large for vectors.
  limit = 1 << 50
  is_small = 0 <= flags(lane => (row[lane] +% limit) | (divisors[lane] +% limit)) < 2 * limit
  var overflows = false
  match (operation, is_small) {
    (:divide, true) => combine(edit row, divisors, integers.narrow_quotient)
    (_, true) => combine(edit row, divisors, integers.narrow_remainder)
    (:divide, false) => {
      overflows = checked(
        edit row,
        divisors,
        (x, y) => (integers.quotient(x, y), -Int(integers.quotient_overflows(x, y))),
      )
    }
    (_, false) => combine(edit row, divisors, integers.remainder)
  }

  overflows or (not is_guarded and flags(lane => if divisors[lane] == 0 { -1 } else { 0 }) < 0)
}

// As `apply`, to negate a block or take its absolute value.
pub inline fn apply_unary(operation: Operation, edit row: Row<Int>) -> Bool {
  // Only the lowest Int is negative both before and after it's negated.
  has_fault = flags(lane => row[lane] & (0 -% row[lane])) < 0
  if operation is :negate {
    update(edit row, x => 0 -% x)
  } else {
    update(edit row, x => max(x, 0 -% x))
  }

  has_fault
}

// The ranges rule out an overflow, except in a lane that already has a fault.
pub inline fn bounded_multiply(edit row: Row<Int>, other: [Int]) {
  combine(edit row, other, (x, y) => x *% y)
}

// Divides every lane by the same positive number. It takes no division, unless a quotient is huge.
pub inline fn divide_by(operation: Operation, edit row: Row<Int>, divisor: Int, reciprocal: F64) {
  require divisor > 0

  var answers = [0; block_size]
  spread = if operation is :divide {
    flags(lane => {
      (quotient, _) = integers.divide_by_reciprocal(row[lane], divisor, reciprocal)
      answers[lane] = quotient
      quotient +% integers.reciprocal_limit
    })
  } else {
    flags(lane => {
      (quotient, remainder) = integers.divide_by_reciprocal(row[lane], divisor, reciprocal)
      answers[lane] = remainder
      quotient +% integers.reciprocal_limit
    })
  }

  if 0 <= spread < 2 * integers.reciprocal_limit {
    fill(edit row, lane => answers[lane])
  } else {
    update(edit row, x => if operation is :divide { x / divisor } else { x % divisor })
  }
}

// Writes each lane's fault. An operation with one operand ignores `b`.
pub simd fn find_faults(operation: Operation, a: [Int], b: [Int], edit out: Row<Fault>) {
  require a.size == block_size, b.size == block_size

  simd512.enable()

  overflow = faults.encode(operation, :overflow)
  by_zero = faults.encode(operation, :division_by_zero)
  match operation {
    :add => fill(edit out, i => mark(integers.sum_overflow(a[i], b[i]) < 0, overflow))
    :subtract => fill(edit out, i => mark(integers.difference_overflow(a[i], b[i]) < 0, overflow))
    :multiply => fill(edit out, i => mark(integers.product_overflows(a[i], b[i]), overflow))
    :divide => fill(edit out, i => {
      mark(b[i] == 0, by_zero) | mark(integers.quotient_overflows(a[i], b[i]), overflow)
    })
    :remainder => fill(edit out, i => mark(b[i] == 0, by_zero))
    :negate | :absolute => fill(edit out, i => mark(a[i] == Int.min_value(), overflow))
    else => panic("{operation} has no faults")
  }
}

// `f` returns a lane's answer, and a flag that's negative if it overflowed.
inline fn checked(edit row: Row<Int>, other: [Int], f: fn(Int, Int) -> (Int, Int)) -> Bool {
  var all_flags = 0
  combine(edit row, other, (x, y) => {
    (answer, flag) = f(x, y)
    all_flags |= flag
    answer
  })

  all_flags < 0
}

// A product can only overflow if its operands have more than 62 bits between them.
inline fn multiply(edit row: Row<Int>, other: [Int]) -> Bool {
  (left_bits, right_bits) = (most_bits(lane => row[lane]), most_bits(lane => other[lane]))
  if left_bits <= 31 and right_bits <= 31 {
    combine(edit row, other, integers.narrow_product)
  } else {
    combine(edit row, other, (x, y) => x *% y)
  }

  left_bits + right_bits > 62
}

// The least n for which every lane is in -2^n..2^n.
inline fn most_bits(value: fn(lanes.Lane) -> Int) -> Int {
  u64.wrap(flags(lane => value(lane) ^ (value(lane) >> 63))).bit_width()
}
