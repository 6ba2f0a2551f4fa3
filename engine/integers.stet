// The rules for one integer cell. Kernels compute every cell, even on the unchosen side of a
// condition, so nothing here may panic. Each operation has a value for any operands, and a rule
// that says whether that value is the true answer.

must not panic

const lowest = Int.min_value()
const highest = Int.max_value()

pub spec fn fits(n: Int) -> Bool { lowest <= n <= highest }

// The sign bit of this says whether the sum overflowed, so a loop can collect many with `|`.
pub inline fn sum_overflow(a: Int, b: Int) -> Int {
  claim (result < 0) == not fits(a + b)
  claim if result >= 0 { a +% b == a + b }

  (a ^ (a +% b)) & (b ^ (a +% b))
}

// As `sum_overflow`, for a - b.
pub inline fn difference_overflow(a: Int, b: Int) -> Int {
  claim (result < 0) == not fits(a - b)
  claim if result >= 0 { a -% b == a - b }

  (a ^ b) & (a ^ (a -% b))
}

pub inline fn product_overflows(a: Int, b: Int) -> Bool {
  claim result == not fits(a * b)

  a.checked_mul(b) is none
}

// Vectors have a quick multiply for 32-bit numbers, and their product always fits.
pub inline fn narrow_product(a: Int, b: Int) -> Int {
  claim if -(1 << 31) <= a < 1 << 31 and -(1 << 31) <= b < 1 << 31 { result == a * b }

  Int(i32.wrap(a)) * Int(i32.wrap(b))
}

pub inline fn quotient_overflows(a: Int, b: Int) -> Bool {
  claim if b != 0 { result == not fits(a / b) }

  (a == lowest) & (b == -1)
}

// The result is a placeholder if there's no quotient.
pub inline fn quotient(a: Int, b: Int) -> Int {
  claim if b != 0 and fits(a / b) { result == a / b }

  if b == 0 or (a == lowest and b == -1) { 0 } else { a / b }
}

// The result is a placeholder if b is 0.
pub inline fn remainder(a: Int, b: Int) -> Int {
  claim if b != 0 { result == a % b }

  if b == 0 or b == -1 { 0 } else { a % b }
}

// Vectors can't divide integers, but they can divide floats. If both operands are within 2^50 of
// zero, rounding can't carry their quotient to the next whole number, so this is exact.
pub inline fn quotient_by_floats(a: Int, b: Int) -> Int {
  tested claim if suit_floats(a, b) { result == a / b }

  integer_by_bits((float_by_bits(a) / float_by_bits(b)).trunc())
}

pub inline fn remainder_by_floats(a: Int, b: Int) -> Int {
  tested claim if suit_floats(a, b) { result == a % b }

  (x, y) = (float_by_bits(a), float_by_bits(b))
  integer_by_bits(x - (x / y).trunc() * y)
}

spec fn suit_floats(a: Int, b: Int) -> Bool {
  b != 0 and -(1 << 50) <= a <= 1 << 50 and -(1 << 50) <= b <= 1 << 50
}

// What those two claims say. The prover can't follow a float that's built from its bits, so a
// kernel's claim has this as a condition.
pub spec fn floats_divide_exactly(a: Int, b: Int) -> Bool {
  if suit_floats(a, b) {
    quotient_by_floats(a, b) == a / b and remainder_by_floats(a, b) == a % b
  }
}

pub const reciprocal_limit = 1 << 48

// Returns the quotient and remainder for a positive b, given 1 / b. They're exact if that quotient
// is within `reciprocal_limit` of zero. There the estimate is off by far less than a half, so the
// nearest whole number is the quotient, or is one further from zero.
pub inline fn divide_by_reciprocal(a: Int, b: Int, reciprocal: F64) -> (Int, Int) {
  tested claim if b > 0 { estimates_well(a, b, 1.0 / F64(b)) }
  claim if b > 0
      and estimates_well(a, b, reciprocal)
      and -reciprocal_limit <= result.0 <= reciprocal_limit {
    result.0 == a / b and result.1 == a % b
  }

  nearest = estimate(a, reciprocal)
  rest = a -% nearest *% b
  if (a >= 0) & (rest < 0) {
    (nearest -% 1, rest +% b)
  } else if (a < 0) & (rest > 0) {
    (nearest +% 1, rest -% b)
  } else {
    (nearest, rest)
  }
}

inline fn estimate(a: Int, reciprocal: F64) -> Int { integer_by_bits(F64(a) * reciprocal) }

// The estimate is the quotient, is one further from zero, or is too large to be trusted.
pub spec fn estimates_well(a: Int, b: Int, reciprocal: F64) -> Bool {
  require fits(a), b > 0

  nearest = estimate(a, reciprocal)
  nearest == a / b
    or nearest == a / b + (if a < 0 { -1 } else { 1 })
    or not (-reciprocal_limit - 1 <= nearest <= reciprocal_limit + 1)
}

// Near 1.5 * 2^52, a float's low bits count whole numbers. AVX2 has no instruction that converts.
const shift = 6_755_399_441_055_744.0
const shift_bits: u64 = 0x4338_0000_0000_0000

inline fn float_by_bits(n: Int) -> F64 { F64.from_bits(u64.wrap(n) +% shift_bits) - shift }
inline fn integer_by_bits(x: F64) -> Int { Int.wrap((x + shift).bits() -% shift_bits) }
