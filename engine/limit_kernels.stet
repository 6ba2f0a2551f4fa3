// Keeps a block's values within limits. The package's clamp is an error where its limits are
// crossed, while a `max` and then a `min` never is.

import ./faults { Fault, mark }
import ./lanes { Row, block_size, fill, update }

// Where the limits are crossed, the high one wins.
pub inline fn max_then_min<T: Plain + Ordered>(edit row: Row<T>, low: T, high: T) {
  update(edit row, n => min(max(n, low), high))
}

// Returns whether any lane's limits are crossed. `limit` clamps one value.
pub inline fn checked_clamp<T: Plain + Ordered>(
  edit row: Row<T>,
  lows: [T],
  highs: [T],
  limit: fn(T, T, T) -> T,
) -> Bool {
  require lows.size == block_size, highs.size == block_size
  claim result == any i in 0..block_size { lows[i] > highs[i] }

  var is_crossed = false
  for i in 0..block_size {
    is_crossed |= lows[i] > highs[i]
    row[i] = limit(row[i], lows[i], highs[i])
  }

  is_crossed
}

// Writes the faults that `checked_clamp` noticed.
pub inline fn mark_crossed<T: Plain + Ordered>(lows: [T], highs: [T], edit out: Row<Fault>) {
  invalid = faults.encode(:clamp, :invalid_value)
  fill(edit out, lane => mark(lows[lane] > highs[lane], invalid))
}
