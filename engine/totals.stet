// The running totals of a strip's groups, and the loops that add cells to them. Each field has an
// item for each group, so that neighboring groups can share a vector.

import ./batches { batch_size }
import ./integers

pub trait Totals {
  type Cell: Plain

  // Starts again, with this many empty groups.
  reset(edit self, group_count: Size)

  // Adds one cell to each group.
  add_each(edit self, cells: [Self.Cell])

  // Adds up to a batch of cells to one group.
  add_all(edit self, group: Size, cells: [Self.Cell])
}

fn refill<T: Plain>(edit list: List<T>, size: Size, value: T) {
  list.clear()
  list.grow_to(size, value)
}

// A group's exact total is `wrapped + turns * 2^64`, so it fits an Int just when `turns` is 0.
pub type IntegerSums { wrapped: List<Int> = [], turns: List<Int> = [] }

pub fn IntegerSums.new() -> IntegerSums { IntegerSums {} }

pub IntegerSums is Totals {
  Cell = Int

  fn reset(edit self, group_count: Size) {
    refill(edit @wrapped, group_count, 0)
    refill(edit @turns, group_count, 0)
  }

  inline fn add_each(edit self, cells: [Int]) {
    edit wrapped = @wrapped[..cells.size]
    edit turns = @turns[..cells.size]
    for at, cell in cells {
      turns[at] += turn(wrapped[at], cell)
      wrapped[at] = wrapped[at] +% cell
    }
  }

  inline fn add_all(edit self, group: Size, cells: [Int]) {
    (high, low) = sum_halves(cells)
    total = i128(@wrapped[group]) + i128(high) * (1 << 32) + low
    @wrapped[group] = Int.wrap(total)
    @turns[group] += Int((total - Int.wrap(total)) >> 64)
  }
}

// How many times 2^64 is lost when a sum wraps.
inline fn turn(a: Int, b: Int) -> Int {
  if integers.sum_overflow(a, b) >= 0 { 0 } else if b < 0 { -1 } else { 1 }
}

// Adds up the cells' high and low 32 bits separately, so that neither can overflow.
inline fn sum_halves(cells: [Int]) -> (Int, Int) {
  require cells.size <= batch_size

  var high = 0, low = 0
  for cell in cells {
    (high, low) = (high + (cell >> 32), low + (cell & 0xffff_ffff))
  }

  (high, low)
}

// Returns the first group whose total doesn't fit, if there is one.
pub inline fn IntegerSums.write(self, edit out: [Int]) -> Size? {
  out.copy_from(@wrapped)
  @turns.find_where(count => count != 0)
}
