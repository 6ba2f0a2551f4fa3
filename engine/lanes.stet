// The loops that every kernel is made from. A lane is one cell of a block. Each loop has a fixed
// length, so it becomes a few vector instructions.

// A block is so short that the processor overlaps one instruction's wait, for memory or for a
// division, with the next instructions' work.
pub const block_size = 64

pub type Row<T> = [T; block_size]
pub type Lane = Int where 0 <= it < block_size

pub inline fn fill<T: Plain>(edit row: Row<T>, f: fn(Lane) -> T) {
  for lane in 0..block_size { row[lane] = f(lane) }
}

pub inline fn update<T: Plain>(edit row: Row<T>, f: fn(T) -> T) {
  for lane in 0..block_size { row[lane] = f(row[lane]) }
}

pub inline fn combine<T: Plain>(edit row: Row<T>, other: [T], f: fn(T, T) -> T) {
  require other.size == block_size

  for lane in 0..block_size { row[lane] = f(row[lane], other[lane]) }
}

// Joins all of the lanes' flags by `|`, so that a kernel can learn of a rare case without a branch
// for each lane.
pub inline fn flags(f: fn(Lane) -> Int) -> Int {
  var all = 0
  for lane in 0..block_size { all |= f(lane) }
  all
}
