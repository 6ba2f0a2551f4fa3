// Arithmetic on a block of integers whose ranges show that each answer fits in 32 bits. It wraps
// because a lane that already has a fault can hold any number, and mustn't cause a panic.

import ./exact
import ./graph { Operation }
import ./lanes { Row, block_size, combine, update }

// A lane has to be exact wherever the answer fits in it.
spec fn is_right(lane: Int, answer: Int) -> Bool { lane == answer or not exact.fits_narrow(answer) }

pub inline fn apply(operation: Operation, edit row: Row<i32>, other: [i32], is_reversed: Bool) {
  claim every i in 0..block_size {
    is_right(row[i], exact.answer_for(operation, (old row)[i], other[i], is_reversed))
  }

  match operation {
    :add => combine(edit row, other, (x, y) => x +% y)
    :subtract if is_reversed => combine(edit row, other, (x, y) => y -% x)
    :subtract => combine(edit row, other, (x, y) => x -% y)
    :multiply => combine(edit row, other, (x, y) => x *% y)
    :minimum => combine(edit row, other, (x, y) => min(x, y))
    :maximum => combine(edit row, other, (x, y) => max(x, y))
    else => panic("{operation} has its own kernel")
  }
}

// A lane whose divisor is 0 gets a placeholder. Returns whether there's one that may count.
pub inline fn divide(
  operation: Operation,
  edit row: Row<i32>,
  divisors: [i32],
  is_guarded: Bool,
) -> Bool {
  claim every i in 0..block_size {
    (x, y) = ((old row)[i], divisors[i])
    if operation is :divide | :remainder
        and y != 0
        and x > i32.min_value()
        and multiple_divides_exactly(x, y) {
      row[i] == exact.answer(operation, x, y)
    }
  }

  claim result == (not is_guarded and any i in 0..block_size { divisors[i] == 0 })

  if operation is :divide {
    combine(edit row, divisors, quotient)
  } else {
    combine(edit row, divisors, (x, y) => x -% quotient(x, y) *% y)
  }

  not is_guarded and has_zero(divisors)
}

pub inline fn apply_unary(operation: Operation, edit row: Row<i32>) {
  claim every i in 0..block_size {
    if operation is :negate | :absolute {
      is_right(row[i], exact.answer(operation, (old row)[i], 0))
    }
  }

  if operation is :negate {
    update(edit row, x => 0 -% x)
  } else {
    update(edit row, x => max(x, 0 -% x))
  }
}

// Divides every lane by the same positive number, with no division.
pub inline fn divide_by(operation: Operation, edit row: Row<i32>, divisor: i32, reciprocal: F64) {
  require divisor > 0
  claim every i in 0..block_size {
    if operation is :divide | :remainder and identical(reciprocal, 1.0 / F64(divisor)) {
      row[i] == exact.answer(operation, (old row)[i], divisor)
    }
  }

  if Int(divisor).is_power_of_two() {
    divide_with(operation, edit row, divisor, x => quotient_by_shift(x, divisor))
  } else {
    divide_with(operation, edit row, divisor, x => quotient_by_reciprocal(x, divisor, reciprocal))
  }
}

inline fn divide_with(
  operation: Operation,
  edit row: Row<i32>,
  divisor: i32,
  quotient_of: fn(i32) -> i32,
) {
  if operation is :divide {
    update(edit row, quotient_of)
  } else {
    update(edit row, x => x -% quotient_of(x) *% divisor)
  }
}

// A shift rounds down, so a negative number is raised first.
inline fn quotient_by_shift(x: i32, divisor: i32) -> i32 {
  require divisor > 0
  claim if Int(divisor).is_power_of_two() { result == x / divisor }

  (x +% ((x >> 31) & (divisor - 1))) >> (divisor.trailing_zeros() & 31)
}

// The factor is a little too large, so that a multiple of the divisor is never rounded below its
// quotient. The excess is far too small to carry any other number to the next one.
inline fn quotient_by_reciprocal(x: i32, y: i32, reciprocal: F64) -> i32 {
  claim if y != 0 and identical(reciprocal, 1.0 / F64(y)) and exact.fits_narrow(x / y) {
    result == x / y
  }

  proof if y != 0 { raising_is_enough(x, y, x / y) }
  whole_part(raised_product(x, reciprocal))
}

inline fn raised_product(x: i32, reciprocal: F64) -> F64 {
  F64(x) * (reciprocal * (1.0 + 16.0 * F64.epsilon()))
}

// A float has room for the quotient of any narrow numbers. It's a placeholder if y is 0.
inline fn quotient(x: i32, y: i32) -> i32 {
  tested claim multiple_divides_exactly(x, y)
  claim if y != 0 and x > i32.min_value() and multiple_divides_exactly(x, y) { result == x / y }

  proof if y != 0 and x % y != 0 { fraction_survives(x, y, x / y) }
  whole_part(F64(x) / F64(y))
}

// IEEE 754 promises this, but the prover supposes that any float operation may round.
spec fn multiple_divides_exactly(x: i32, y: i32) -> Bool {
  if y != 0 and x % y == 0 { F64(x) / F64(y) == F64(x / y) }
}

inline fn whole_part(x: F64) -> i32 {
  claim every n: i32 {
    if n >= 0 and F64(n) <= x < F64(n + 1) { result == n }
  }

  claim every n: i32 {
    if n <= 0 and F64(n - 1) < x <= F64(n) { result == n }
  }

  i32(x.to_int_clamped(i32.min_value(), i32.max_value()))
}

inline fn has_zero(numbers: [i32]) -> Bool {
  claim result == any i in 0..block_size { numbers[i] == 0 }

  var least = u32.max_value()
  for lane in 0..block_size { least = min(least, u32.wrap(numbers[lane])) }
  least == 0
}

// In these two, the conditions say that q is x / y.
proof fn raising_is_enough(x: i32, y: i32, q: Int) {
  require y != 0, -(1 << 31) <= q <= 1 << 31
  require if x >= 0 { 0 <= q * y <= x < q * y + Int(y).abs() }
  require if x < 0 { q * y - Int(y).abs() < x <= q * y <= 0 }

  spec product = raised_product(x, 1.0 / F64(y))

  claim if x >= 0 and y > 0 { q >= 0 and F64(q) <= product < F64(q + 1) }
  claim if x < 0 and y < 0 { q >= 0 and F64(q) <= product < F64(q + 1) }
  claim if x >= 0 and y < 0 { q <= 0 and F64(q - 1) < product <= F64(q) }
  claim if x < 0 and y > 0 { q <= 0 and F64(q - 1) < product <= F64(q) }
}

proof fn fraction_survives(x: i32, y: i32, q: Int) {
  require y != 0, -(1 << 31) <= q <= 1 << 31
  require if x >= 0 { 0 <= q * y < x < q * y + Int(y).abs() }
  require if x < 0 { q * y - Int(y).abs() < x < q * y <= 0 }

  spec ratio = F64(x) / F64(y)

  claim if x >= 0 and y > 0 { q >= 0 and F64(q) <= ratio < F64(q + 1) }
  claim if x < 0 and y < 0 { q >= 0 and F64(q) <= ratio < F64(q + 1) }
  claim if x >= 0 and y < 0 { q <= 0 and F64(q - 1) < ratio <= F64(q) }
  claim if x < 0 and y > 0 { q <= 0 and F64(q - 1) < ratio <= F64(q) }
}
