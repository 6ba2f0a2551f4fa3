// A caller's cells are compact if they have 8, 16 or 32 bits. This copies a few Ints into an output
// of them, and never writes one that doesn't fit.

import cpu/simd512
import ./inputs { Element }

// These six lines are all that the engine knows of each kind. The rest is written once for all.
pub trait Compact: Element {
  const lowest: Int
  const highest: Int
  low_bits(n: Int) -> Self uses nothing
}

pub u8 is Compact {
  lowest = u8.min_value()
  highest = u8.max_value()
  inline fn low_bits(n: Int) -> u8 { u8.wrap(n) }
}

pub i8 is Compact {
  lowest = i8.min_value()
  highest = i8.max_value()
  inline fn low_bits(n: Int) -> i8 { i8.wrap(n) }
}

pub u16 is Compact {
  lowest = u16.min_value()
  highest = u16.max_value()
  inline fn low_bits(n: Int) -> u16 { u16.wrap(n) }
}

pub i16 is Compact {
  lowest = i16.min_value()
  highest = i16.max_value()
  inline fn low_bits(n: Int) -> i16 { i16.wrap(n) }
}

pub u32 is Compact {
  lowest = u32.min_value()
  highest = u32.max_value()
  inline fn low_bits(n: Int) -> u32 { u32.wrap(n) }
}

pub i32 is Compact {
  lowest = i32.min_value()
  highest = i32.max_value()
  inline fn low_bits(n: Int) -> i32 { i32.wrap(n) }
}

// Writes `wides` at the start of `out`, or else returns the place of the first that doesn't fit.
// Nothing else decides whether a number fits.
pub simd fn copy_exactly<T: Compact>(wides: [Int], edit out: [T]) -> Size? {
  require wides.size <= out.size

  // Each number is written exactly, in its own place, and nothing else is written.
  claim every at, cell in out {
    if result is none and at < wides.size {
      cell.scalar() == :integer(wides[at])
    } else {
      identical(cell, (old out)[at])
    }
  }

  // It only refuses a number that no cell can hold, and that's the first such number.
  claim if result is some(bad) {
    bad < wides.size
      and every cell: T { cell.scalar() != :integer(wides[bad]) }
      and every n in wides[..bad] { T.low_bits(n).scalar() == :integer(n) }
  }

  simd512.enable()

  // A kind has 2^k numbers, so any other sets a higher bit. That's quicker than searching for one.
  var all = 0
  for at, n in wides {
    invariant all < 0 or every seen in wides[..at] { 0 <= seen - T.lowest <= all }

    all |= n -% T.lowest
  }

  all_fit = 0 <= all <= T.highest - T.lowest
  if not all_fit and wides.find_where(n => not T.lowest <= n <= T.highest) is some(bad) {
    return bad
  }

  for at, n in wides { out[at] = T.low_bits(n) }
  none
}
