// Comparisons and choices on a block.

import ./graph { Operation }
import ./lanes { Row, block_size, fill }

// The comparison that gives the same answer when its operands change places.
pub table mirrored(operation: Operation) -> Operation {
  :less     => :greater
  :at_most  => :at_least
  :greater  => :less
  :at_least => :at_most
  else      => operation
}

pub inline fn compare<T: Plain + Ordered>(
  operation: Operation,
  a: Row<T>,
  b: [T],
  edit out: Row<Bool>,
) {
  require b.size == block_size

  match operation {
    :less => fill(edit out, i => a[i] < b[i])
    :at_most => fill(edit out, i => a[i] <= b[i])
    :greater => fill(edit out, i => a[i] > b[i])
    :at_least => fill(edit out, i => a[i] >= b[i])
    :equal => fill(edit out, i => a[i] == b[i])
    :not_equal => fill(edit out, i => a[i] != b[i])
    else => panic("{operation} isn't a comparison")
  }
}

pub inline fn choose<T: Plain>(condition: Row<Bool>, yes: [T], no: [T], edit out: Row<T>) {
  require yes.size == block_size, no.size == block_size
  claim every i in 0..block_size {
    identical(out[i], if condition[i] { yes[i] } else { no[i] })
  }

  fill(edit out, i => {
    (a, b) = (yes[i], no[i])
    if condition[i] { a } else { b }
  })
}
