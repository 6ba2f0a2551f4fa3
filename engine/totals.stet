// The running totals of a strip's groups, and the loops that add cells to them. Each field has an
// item for each group, so that neighboring groups can share a vector.

part proofs/totals

import ./batches { batch_size }
import ./faults { Problem }
import ./integers

pub trait Totals {
  type Cell: Plain

  // Starts again, with this many empty groups.
  reset(edit self, group_count: Size)

  // Adds one cell to each group from `first` on.
  add_each(edit self, first: Size, cells: [Self.Cell])

  // Adds up to a batch of cells to one group.
  add_all(edit self, group: Size, cells: [Self.Cell])

  // Adds the totals of other cells of the same groups.
  join(edit self, other: Self)
}

// A group that has no answer. If it's empty, the caller's value for it doesn't fit the output.
pub data BadGroup { group: Size, problem: Problem, is_empty: Bool = false }

fn refill<T: Plain>(edit list: List<T>, size: Size, value: T) {
  claim list.size == size and every item in list { identical(item, value) }

  list.clear()
  list.grow_to(size, value)
}

// How many of each group's cells are true.
pub type Counts { pub readonly counts: List<Int> = [] }

pub fn Counts.new() -> Counts { Counts {} }

pub Counts is Totals {
  Cell = Bool

  fn reset(edit self, group_count: Size) {
    claim @counts.size == group_count and every count in @counts { count == 0 }

    refill(edit @counts, group_count, 0)
  }

  inline fn add_each(edit self, first: Size, cells: [Bool]) {
    claim @counts.size == old @counts.size and every at, count in @counts {
      count == (old @counts)[at] + Int(cells.get(at - first) else false)
    }

    edit counts = @counts[first..first + cells.size]
    for at, cell in cells { counts[at] += Int(cell) }
  }

  inline fn add_all(edit self, group: Size, cells: [Bool]) {
    claim @counts.size == old @counts.size and every at, count in @counts {
      count == (old @counts)[at] + if at == group { cells.count(cell => cell) } else { 0 }
    }

    @counts[group] += cells.count(cell => cell)
  }

  inline fn join(edit self, other: Counts) {
    claim @counts.size == old @counts.size
      and every at, count in @counts { count == (old @counts)[at] + (other.counts.get(at) else 0) }

    for at, count in other.counts { @counts[at] += count }
  }
}

// A group's exact total is `wrapped + turns * 2^64`, so it fits an Int just when `turns` is 0.
pub type IntegerSums { wrapped: List<Int> = [], turns: List<Int> = [] }
  claim @wrapped.size == @turns.size

// It's 0 for a group that isn't there.
spec fn IntegerSums.total(self, group: Int) -> Int {
  (@wrapped.get(group) else 0) + (@turns.get(group) else 0) * (1 << 64)
}

pub fn IntegerSums.new() -> IntegerSums { IntegerSums {} }

pub IntegerSums is Totals {
  Cell = Int

  fn reset(edit self, group_count: Size) {
    claim @wrapped.size == group_count and every at: Size { @total(at) == 0 }

    refill(edit @wrapped, group_count, 0)
    refill(edit @turns, group_count, 0)
  }

  inline fn add_each(edit self, first: Size, cells: [Int]) {
    claim every at: Size {
      @total(at) == (old self).total(at) + (cells.get(at - first) else 0)
    }

    edit wrapped = @wrapped[first..first + cells.size]
    edit turns = @turns[first..first + cells.size]
    for at, cell in cells {
      turns[at] += turn(wrapped[at], cell)
      wrapped[at] = wrapped[at] +% cell
    }
  }

  inline fn add_all(edit self, group: Size, cells: [Int]) {
    claim every at: Size {
      @total(at) == (old self).total(at) + if at == group { cells.sum() } else { 0 }
    }

    (high, low) = sum_halves(cells)
    total = i128(@wrapped[group]) + i128(high) * (1 << 32) + low
    @wrapped[group] = Int.wrap(total)
    @turns[group] += Int((total - Int.wrap(total)) >> 64)
  }

  inline fn join(edit self, other: IntegerSums) {
    claim every at: Size { @total(at) == (old self).total(at) + other.total(at) }

    @add_each(0, other.wrapped)
    for at, count in other.turns { @turns[at] += count }
  }
}

// How many times 2^64 is lost when a sum wraps.
inline fn turn(a: Int, b: Int) -> Int {
  claim a + b == (a +% b) + result * (1 << 64)

  if integers.sum_overflow(a, b) >= 0 { 0 } else if b < 0 { -1 } else { 1 }
}

// Adds up the cells' high and low 32 bits separately, so that neither can overflow.
inline fn sum_halves(cells: [Int]) -> (Int, Int) {
  require cells.size <= batch_size

  claim result.0 * (1 << 32) + result.1 == cells.sum()

  var high = 0, low = 0
  for cell in cells {
    (high, low) = (high + (cell >> 32), low + (cell & 0xffff_ffff))
  }

  (high, low)
}

// Returns the first group whose total doesn't fit, if there is one.
pub inline fn IntegerSums.write(self, edit out: [Int]) -> BadGroup? {
  // A total that fits is given exactly, and only one that doesn't is an error.
  claim out.size == @wrapped.size
  claim every at in 0..(result?.group else out.size) { out[at] == @total(at) }
  claim if result is some(bad) {
    bad.problem is :overflow and not integers.fits(@total(bad.group))
  }

  out.copy_from(@wrapped)
  BadGroup { group: try @turns.find_where(count => count != 0), problem: :overflow }
}

// Writes each total as a float, whether or not it fits an Int.
pub inline fn IntegerSums.write_floats(self, edit out: [F64]) {
  (wrapped, turns) = (@wrapped[..out.size], @turns[..out.size])
  for at in 0..out.size {
    out[at] = F64(turns[at]) * F64(i128(1) << 64) + F64(wrapped[at])
  }
}

// This has a bit for each infinity that a group has met, and one for a NaN.
type Specials = u8

const has_infinity: Specials = 1
const has_minus_infinity: Specials = 2
const has_nan: Specials = 4

// These are Kahan sums. Each addition's rounding error is kept, and taken off the next cell, so
// the error of a sum doesn't grow with its count. A sum only matters if it has no `specials`.
pub type FloatSums { sums: List<F64> = [], errors: List<F64> = [], specials: List<Specials> = [] }

pub fn FloatSums.new() -> FloatSums { FloatSums {} }

pub FloatSums is Totals {
  Cell = F64

  fn reset(edit self, group_count: Size) {
    refill(edit @sums, group_count, 0.0)
    refill(edit @errors, group_count, 0.0)
    refill(edit @specials, group_count, 0)
  }

  inline fn add_each(edit self, first: Size, cells: [F64]) {
    edit sums = @sums[first..first + cells.size]
    edit errors = @errors[first..first + cells.size]
    edit specials = @specials[first..first + cells.size]
    for at, cell in cells {
      (sums[at], errors[at]) = kahan_step(sums[at], errors[at], cell)
      specials[at] |= special(cell)
    }
  }

  inline fn add_all(edit self, group: Size, cells: [F64]) {
    subtotal = plain_sum(cells)
    (@sums[group], @errors[group]) = kahan_step(@sums[group], @errors[group], subtotal)
    if subtotal.is_finite() { return }

    var found: Specials = 0
    for cell in cells { found |= special(cell) }
    @specials[group] |= found
  }

  // A sum that overflowed isn't a special cell, so this can't use `add_each`.
  inline fn join(edit self, other: FloatSums) {
    for at, sum in other.sums {
      (@sums[at], @errors[at]) = kahan_step(@sums[at], @errors[at], sum)
      @specials[at] |= other.specials[at]
    }
  }
}

// Returns the new sum and its error. A sum that has overflowed never becomes finite again.
inline fn kahan_step(sum: F64, error: F64, cell: F64) -> (F64, F64) {
  corrected = cell - error
  next = sum + corrected
  (next, (next - sum) - corrected)
}

inline fn special(cell: F64) -> Specials {
  (if cell == F64.infinity() { has_infinity } else { 0 })
    | (if cell == -F64.infinity() { has_minus_infinity } else { 0 })
    | (if cell.is_nan() { has_nan } else { 0 })
}

const float_lanes = 16

// A cell goes through fewer than 300 additions here, which loses under 4 * 10^-14 of it. The lanes
// are the same on any processor, and so is the answer.
inline fn plain_sum(cells: [F64]) -> F64 {
  require cells.size <= batch_size

  var lanes = [0.0; float_lanes], at: Size = 0
  while at + float_lanes <= cells.size {
    for lane in 0..float_lanes { lanes[lane] += cells[at + lane] }
    at += float_lanes
  }

  for lane in 0..8 { lanes[lane] += lanes[lane + 8] }
  for lane in 0..4 { lanes[lane] += lanes[lane + 4] }
  var sum = (lanes[0] + lanes[2]) + (lanes[1] + lanes[3])
  for cell in cells[at..] { sum += cell }
  sum
}

// Returns the first group that overflowed, or has both infinities and no NaN.
pub inline fn FloatSums.write(self, edit out: [F64]) -> BadGroup? {
  out.copy_from(@sums)

  // Any special cell leaves its sum as a NaN or an infinity.
  if out.all(sum => sum.is_finite()) { return none }

  for group, specials in @specials {
    if (specials & has_nan) != 0 {
      out[group] = F64.nan()
    } else if specials == (has_infinity | has_minus_infinity) {
      return BadGroup { group, problem: :invalid_value }
    } else if specials != 0 {
      out[group] = if specials == has_infinity { F64.infinity() } else { -F64.infinity() }
    } else if not out[group].is_finite() {
      return BadGroup { group, problem: :overflow }
    }
  }

  none
}

// For a type that's only known to be Ordered, `min` and `max` would take -0 and 0 as equal.
pub trait Ranked: Plain {
  const lowest: Self
  const highest: Self
  lesser(a: Self, b: Self) -> Self
  greater(a: Self, b: Self) -> Self
}

pub Int is Ranked {
  lowest = Int.min_value()
  highest = Int.max_value()
  inline fn lesser(a: Int, b: Int) -> Int { min(a, b) }
  inline fn greater(a: Int, b: Int) -> Int { max(a, b) }
}

// These pass a NaN on, and take -0 to be below 0.
pub F64 is Ranked {
  lowest = -F64.infinity()
  highest = F64.infinity()
  inline fn lesser(a: F64, b: F64) -> F64 { min(a, b) }
  inline fn greater(a: F64, b: F64) -> F64 { max(a, b) }
}

// The least or the greatest cell of each group.
pub type Extremes<T: Ranked> { is_maximum: Bool, best: List<T> = [] }

pub fn Extremes.new(is_maximum: Bool) -> Extremes<T> { Extremes { is_maximum } }

// A value that any cell ties with or beats.
inline fn Extremes.loser(self) -> T {
  if @is_maximum { T.lowest } else { T.highest }
}

pub Extremes<T: Ranked> is Totals {
  Cell = T

  fn reset(edit self, group_count: Size) { refill(edit @best, group_count, @loser()) }

  inline fn add_each(edit self, first: Size, cells: [T]) {
    edit best = @best[first..first + cells.size]
    if @is_maximum {
      for at, cell in cells { best[at] = T.greater(best[at], cell) }
    } else {
      for at, cell in cells { best[at] = T.lesser(best[at], cell) }
    }
  }

  inline fn add_all(edit self, group: Size, cells: [T]) {
    var best = @best[group]
    if @is_maximum {
      for cell in cells { best = T.greater(best, cell) }
    } else {
      for cell in cells { best = T.lesser(best, cell) }
    }

    @best[group] = best
  }

  inline fn join(edit self, other: Extremes<T>) { @add_each(0, other.best) }
}

// Replaces the cells that aren't kept with a value that changes no group.
pub inline fn Extremes.leave_out(self, kept: [Bool], edit cells: [T]) {
  require kept.size == cells.size

  loser = @loser()
  for at, is_kept in kept {
    cell = cells[at]
    cells[at] = if is_kept { cell } else { loser }
  }
}

pub inline fn Extremes.write(self, edit out: [T]) { out.copy_from(@best) }
