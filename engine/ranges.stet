// Works out the least and greatest value that an integer can have, before any cell is computed. An
// operation that can't overflow needs no check, and one on small numbers can use narrow lanes.

import cpu/simd512
import ./exact
import ./graph { Operation }
import ./inputs { Cells }

// Both ends are included. It says nothing about a lane that has a fault.
pub data Range { low: Int, high: Int }

pub const any_integer = Range { low: Int.min_value(), high: Int.max_value() }

pub spec fn Range.has(self, n: Int) -> Bool { @low <= n <= @high }

// The lowest i32 is left out, so that no quotient of two narrow numbers overflows.
pub fn Range.is_narrow(self) -> Bool {
  claim every n: Int {
    if result and @has(n) { exact.fits_narrow(n) and exact.fits_narrow(-n) }
  }

  -(1 << 31) < @low and @high < 1 << 31
}

pub fn Range.union(self, other: Range) -> Range {
  claim every n: Int {
    if @has(n) or other.has(n) { result.has(n) }
  }

  Range { low: min(@low, other.low), high: max(@high, other.high) }
}

pub data Outcome { range: Range, may_fail: Bool }

// An operation with one operand ignores `b`.
pub fn outcome(operation: Operation, a: Range, b: Range) -> Outcome {
  // For any operands in their ranges, an answer is in the range, and a failure is foreseen. A
  // narrow range rules out an overflow.
  claim every x in a.low..=a.high {
    every y in b.low..=b.high {
      if exact.has_answer(operation, x, y) {
        result.range.has(exact.answer(operation, x, y))
      } else {
        result.may_fail and (exact.is_by_zero(operation, y) or not result.range.is_narrow())
      }
    }
  }

  (a_low, a_high, b_low, b_high) = (i128(a.low), i128(a.high), i128(b.low), i128(b.high))
  (low, high): (i128, i128) = match operation {
    :add => (a_low + b_low, a_high + b_high)
    :subtract => (a_low - b_high, a_high - b_low)
    :multiply => {
      (p, q, r, s) = (a_low * b_low, a_low * b_high, a_high * b_low, a_high * b_high)
      (min(min(p, q), min(r, s)), max(max(p, q), max(r, s)))
    }
    :divide if b.low >= 0 => {
      least = max(b.low, 1)
      (min(a.low / least, 0), max(a.high / least, 0))
    }
    :divide => (min(a_low, -a_high), max(a_high, -a_low))
    :remainder => {
      most = max(max(b_high, -b_low) - 1, 0)
      (min(max(a_low, -most), 0), max(min(a_high, most), 0))
    }
    :minimum => (min(a_low, b_low), min(a_high, b_high))
    :maximum => (max(a_low, b_low), max(a_high, b_high))
    :negate => (-a_high, -a_low)
    :absolute => (0, max(a_high, -a_low))
    else => panic("{operation} isn't integer arithmetic")
  }

  may_divide_by_zero = operation is :divide | :remainder and b.low <= 0 <= b.high
  (fitting_low, fitting_high) = (Int.of(low), Int.of(high))
  Outcome {
    range: Range {
      low: fitting_low else any_integer.low,
      high: fitting_high else any_integer.high,
    },
    may_fail: may_divide_by_zero or fitting_low is none or fitting_high is none,
  }
}

// What the cells' type allows.
pub fn of_type(cells: Cells) -> Range {
  claim result.has_all(cells)

  match cells {
    :one(:integer(n)) => Range { low: n, high: n }
    :u8s(_) => Range { low: 0, high: u8.max_value() }
    :i8s(_) => Range { low: i8.min_value(), high: i8.max_value() }
    :u16s(_) => Range { low: 0, high: u16.max_value() }
    :i16s(_) => Range { low: i16.min_value(), high: i16.max_value() }
    :u32s(_) => Range { low: 0, high: u32.max_value() }
    :i32s(_) => Range { low: i32.min_value(), high: i32.max_value() }
    else => any_integer
  }
}

// What the cells hold, which takes a pass over them. There has to be at least one.
pub simd fn of_contents(cells: Cells) -> Range {
  claim result.has_all(cells)

  simd512.enable()

  match cells {
    :integers(all) => scan(all, Int)
    :u8s(all) => scan(all, Int)
    :i8s(all) => scan(all, Int)
    :u16s(all) => scan(all, Int)
    :i16s(all) => scan(all, Int)
    :u32s(all) => scan(all, Int)
    :i32s(all) => scan(all, Int)
    :one(_) | :booleans(_) | :floats(_) | :f32s(_) => of_type(cells)
  }
}

inline fn scan<T: Plain + Ordered>(cells: [T], widen: fn(T) -> Int) -> Range {
  var low = cells[0], high = cells[0]
  for cell in cells { (low, high) = (min(low, cell), max(high, cell)) }
  Range { low: widen(low), high: widen(high) }
}

spec fn Range.has_all(self, cells: Cells) -> Bool {
  match cells {
    :one(:integer(n)) => @has(n)
    :integers(all) => every n in all { @has(n) }
    :u8s(all) => every n in all { @has(n) }
    :i8s(all) => every n in all { @has(n) }
    :u16s(all) => every n in all { @has(n) }
    :i16s(all) => every n in all { @has(n) }
    :u32s(all) => every n in all { @has(n) }
    :i32s(all) => every n in all { @has(n) }
    :one(_) | :booleans(_) | :floats(_) | :f32s(_) => true
  }
}
