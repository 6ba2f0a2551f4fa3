// Arithmetic on a block of Ints. Faults are rare, so a kernel only notices that there may be one,
// and `find_faults` then says which lanes have them.

import cpu/simd512
import ./exact
import ./faults { Fault, mark }
import ./graph { Operation }
import ./integers { fits }
import ./lanes { Row, block_size, combine, fill, flags, update }

// Writes the answer in each lane that has one, and returns false only if all of them do.
pub inline fn apply(
  operation: Operation,
  edit row: Row<Int>,
  other: [Int],
  is_reversed: Bool,
) -> Bool {
  claim every i in 0..block_size {
    answer = exact.answer_for(operation, (old row)[i], other[i], is_reversed)
    if fits(answer) { row[i] == answer } else { result }
  }

  match operation {
    :add => checked(edit row, other, (x, y) => (x +% y, integers.sum_overflow(x, y)))
    :subtract if is_reversed =>
      checked(edit row, other, (x, y) => (y -% x, integers.difference_overflow(y, x)))
    :subtract => checked(edit row, other, (x, y) => (x -% y, integers.difference_overflow(x, y)))
    :minimum => checked(edit row, other, (x, y) => (min(x, y), 0))
    :maximum => checked(edit row, other, (x, y) => (max(x, y), 0))
    :multiply => multiply(edit row, other)
    else => panic("{operation} has its own kernel")
  }
}

// As `apply`. If the division is guarded, a divisor of 0 doesn't count.
pub inline fn divide(
  operation: Operation,
  edit row: Row<Int>,
  divisors: [Int],
  is_guarded: Bool,
) -> Bool {
  // A guard never excuses an overflow.
  claim every i in 0..block_size {
    if operation is :divide | :remainder
        and not exact.has_answer(operation, (old row)[i], divisors[i]) {
      result or (is_guarded and divisors[i] == 0)
    }
  }

  claim every i in 0..block_size {
    (x, y) = ((old row)[i], divisors[i])
    if operation is :divide | :remainder
        and exact.has_answer(operation, x, y)
        and integers.floats_divide_exactly(x, y) {
      row[i] == exact.answer(operation, x, y)
    }
  }

  // A block is done a lane at a time if an operand is too large for vectors.
  var overflows = false
  match (operation, are_small(row, divisors)) {
    (:divide, true) => combine(edit row, divisors, integers.quotient_by_floats)
    (_, true) => combine(edit row, divisors, integers.remainder_by_floats)
    (:divide, false) => overflows = divide_large(edit row, divisors)
    (_, false) => combine(edit row, divisors, integers.remainder)
  }

  overflows or (not is_guarded and has_zero(divisors))
}

inline fn are_small(a: Row<Int>, b: [Int]) -> Bool {
  claim every i in 0..block_size {
    if result {
      -(1 << 50) <= a[i] < 1 << 50 and -(1 << 50) <= b[i] < 1 << 50
    }
  }

  limit = 1 << 50
  0 <= flags(lane => (a[lane] +% limit) | (b[lane] +% limit)) < 2 * limit
}

// Returns whether a lane overflowed.
inline fn divide_large(edit row: Row<Int>, divisors: [Int]) -> Bool {
  claim every i in 0..block_size {
    row[i] == integers.quotient((old row)[i], divisors[i])
      and (result or not integers.quotient_overflows((old row)[i], divisors[i]))
  }

  checked(
    edit row,
    divisors,
    (x, y) => (integers.quotient(x, y), -Int(integers.quotient_overflows(x, y))),
  )
}

// As `apply`, to negate a block or take its absolute value.
pub inline fn apply_unary(operation: Operation, edit row: Row<Int>) -> Bool {
  claim every i in 0..block_size {
    answer = exact.answer(operation, (old row)[i], 0)
    if operation is :negate | :absolute {
      if fits(answer) { row[i] == answer } else { result }
    }
  }

  // Only the lowest Int is negative both before and after it's negated.
  has_fault = flags(lane => row[lane] & (0 -% row[lane])) < 0
  if operation is :negate {
    update(edit row, x => 0 -% x)
  } else {
    update(edit row, x => max(x, 0 -% x))
  }

  has_fault
}

// The ranges rule out an overflow, except in a lane that already has a fault.
pub inline fn bounded_multiply(edit row: Row<Int>, other: [Int]) {
  claim every i in 0..block_size {
    if fits((old row)[i] * other[i]) { row[i] == (old row)[i] * other[i] }
  }

  combine(edit row, other, (x, y) => x *% y)
}

// Divides every lane by the same positive number. It takes no division, unless a quotient is huge.
pub inline fn divide_by(operation: Operation, edit row: Row<Int>, divisor: Int, reciprocal: F64) {
  require divisor > 0
  claim every i in 0..block_size {
    if operation is :divide | :remainder
        and integers.estimates_well((old row)[i], divisor, reciprocal) {
      row[i] == exact.answer(operation, (old row)[i], divisor)
    }
  }

  var answers = [0; block_size]
  spread = if operation is :divide {
    flags(lane => {
      (quotient, _) = integers.divide_by_reciprocal(row[lane], divisor, reciprocal)
      answers[lane] = quotient
      quotient +% integers.reciprocal_limit
    })
  } else {
    flags(lane => {
      (quotient, remainder) = integers.divide_by_reciprocal(row[lane], divisor, reciprocal)
      answers[lane] = remainder
      quotient +% integers.reciprocal_limit
    })
  }

  if 0 <= spread < 2 * integers.reciprocal_limit {
    fill(edit row, lane => answers[lane])
  } else {
    update(edit row, x => if operation is :divide { x / divisor } else { x % divisor })
  }
}

// Writes each lane's fault. An operation with one operand ignores `b`.
pub simd fn find_faults(operation: Operation, a: [Int], b: [Int], edit out: Row<Fault>) {
  require a.size == block_size, b.size == block_size
  claim every i in 0..block_size {
    out[i]
      == if exact.has_answer(operation, a[i], b[i]) {
        faults.no_fault
      } else if exact.is_by_zero(operation, b[i]) {
        faults.encode(operation, :division_by_zero)
      } else {
        faults.encode(operation, :overflow)
      }
  }

  simd512.enable()

  overflow = faults.encode(operation, :overflow)
  by_zero = faults.encode(operation, :division_by_zero)
  match operation {
    :add => fill(edit out, i => mark(integers.sum_overflow(a[i], b[i]) < 0, overflow))
    :subtract => fill(edit out, i => mark(integers.difference_overflow(a[i], b[i]) < 0, overflow))
    :multiply => fill(edit out, i => mark(integers.product_overflows(a[i], b[i]), overflow))
    :divide => fill(edit out, i => {
      mark(b[i] == 0, by_zero) | mark(integers.quotient_overflows(a[i], b[i]), overflow)
    })
    :remainder => fill(edit out, i => mark(b[i] == 0, by_zero))
    :negate | :absolute => fill(edit out, i => mark(a[i] == Int.min_value(), overflow))
    else => panic("{operation} has no faults")
  }
}

// `f` returns a lane's answer, and a flag that's negative if it overflowed.
inline fn checked(edit row: Row<Int>, other: [Int], f: fn(Int, Int) -> (Int, Int)) -> Bool {
  var all_flags = 0
  combine(edit row, other, (x, y) => {
    (answer, flag) = f(x, y)
    all_flags |= flag
    answer
  })

  all_flags < 0
}

// A product can only overflow if its operands have more than 62 bits between them.
inline fn multiply(edit row: Row<Int>, other: [Int]) -> Bool {
  claim every i in 0..block_size {
    if fits((old row)[i] * other[i]) { row[i] == (old row)[i] * other[i] } else { result }
  }

  (left_bits, right_bits) = (most_bits(row), most_bits(other))
  prove every i in 0..block_size {
    if left_bits + right_bits <= 62 { fits(row[i] * other[i]) }
  } by {
    short_product_fits(row[i], other[i], left_bits, right_bits)
  }

  if left_bits <= 31 and right_bits <= 31 {
    combine(edit row, other, integers.narrow_product)
  } else {
    combine(edit row, other, (x, y) => x *% y)
  }

  left_bits + right_bits > 62
}

inline fn has_zero(numbers: [Int]) -> Bool {
  claim result == any i in 0..block_size { numbers[i] == 0 }

  flags(lane => if numbers[lane] == 0 { -1 } else { 0 }) < 0
}

// The least n for which every lane is in -2^n..2^n.
inline fn most_bits(row: [Int]) -> Int {
  claim 0 <= result <= 63 and row.size >= block_size
  claim every i in 0..block_size { -(1 << result) <= row[i] < 1 << result }

  u64.wrap(flags(lane => row[lane] ^ (row[lane] >> 63))).bit_width()
}

proof fn short_product_fits(a: Int, b: Int, a_bits: Int, b_bits: Int) {
  require 0 <= a_bits, 0 <= b_bits, a_bits + b_bits <= 62
  require -(1 << a_bits) <= a < 1 << a_bits, -(1 << b_bits) <= b < 1 << b_bits
  claim fits(a * b)
}
