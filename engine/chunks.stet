// Shares an output among the cores, a chunk of cells at a time.

import parallel
import ./running { Failure }

// A core takes at least this many cells at a time, with slots of its own. It's enough work that
// making them, or waking a thread, doesn't show.
pub const chunk_size = 1 << 16

// This many Ints fill a huge page. When several cores touch a new page at once, each of them clears
// it, so a large output is shared out in whole pages.
const page_size = 1 << 18

// A large list's first huge page begins this many Ints into it, as Stet allocates them on Linux.
// Nothing but speed depends on that.
const page_offset = 1 << 13

// An output is shared out a round at a time, so that the list of its chunks doesn't grow with it.
// The cores wait for each other after a round, which is too long for that to show.
const round_size = 256 * page_size

// Calls `work` on all cores, with each chunk and where it starts. The first chunk's failure wins.
pub fn in_chunks<T: Plain>(
  edit out: [T],
  work: pure fn(Size, edit [T]) fails Failure,
  most_at_once: Size = round_size,
) fails Failure {
  require 0 < most_at_once <= round_size

  for start in 0..out.size by most_at_once {
    edit round = out[start..min(start + most_at_once, out.size)]
    bounds = chunk_bounds(round.size)
    parallel.parts(edit round, bounds, (at, edit chunk) => work(start + bounds[at], edit chunk))
  }
}

// Where each chunk of a round starts, and then where the last one ends.
fn chunk_bounds(cell_count: Size) -> List<Int> {
  proved require 0 < cell_count <= round_size

  // The list takes a few KB, however large the output is.
  claim 2 <= result.size <= 300
  claim result[0] == 0 and result[result.size - 1] == cell_count

  var bounds: List<Int> = [0]
  if cell_count < 8 * page_size {
    for start in chunk_size..cell_count by chunk_size { bounds.push(start) }
  } else {
    // What's left after the last huge page is cut finer, so that the cores finish together.
    pages_end = cell_count - (cell_count - page_offset) % page_size
    for start in page_offset..pages_end by page_size { bounds.push(start) }
    for start in pages_end..cell_count by chunk_size / 2 { bounds.push(start) }
  }

  bounds.push(cell_count)
  bounds
}
