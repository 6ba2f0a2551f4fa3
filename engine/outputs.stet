// The types of cell that an output can have, and how a program fills each.

import ./chunks { chunk_size, in_chunks }
import ./compact { Compact, copy_exactly }
import ./faults
import ./program { Program }
import ./running { Failure }
import ./slots { Slots, span_size }
import ./storing { Computed }

// A compact output is computed as Ints, this many at a time, which stay in the first-level cache.
// The slots carry on from one part to the next, so it has to be a whole number of spans.
const part_size = span_size

// A type of cell that a program can fill an array of.
pub trait Output: Plain {
  const blank: Self
  run_chunk(program: Program, start: Size, edit out: [Self]) fails Failure uses nothing
}

every Computed is Output {
  blank = Self.zero
  fn run_chunk(program: Program, start: Size, edit out: [Self]) fails Failure {
    run_directly(program, start, edit out)
  }
}

every Compact is Output {
  blank = Self.low_bits(0)
  fn run_chunk(program: Program, start: Size, edit out: [Self]) fails Failure {
    run_compact(program, start, edit out)
  }
}

// `out` has a cell for each of the program's. A large one is shared among the cores.
pub fn fill<T: Output>(program: Program, edit out: [T]) fails Failure {
  if out.size <= chunk_size { return T.run_chunk(program, 0, edit out) }

  in_chunks(edit out, (start, edit chunk) => T.run_chunk(program, start, edit chunk))
}

pub fn run_directly<T: Computed>(program: Program, start: Size, edit out: [T]) fails Failure {
  var slots = Slots(program, start, out.size)
  storing.compute(program, start, edit slots, edit out)
}

fn run_compact<T: Compact>(program: Program, start: Size, edit out: [T]) fails Failure {
  run_parts(program, start, edit out) catch failure {
    // A fault stops its part before that's copied, and an earlier cell there may not fit.
    bad = failure.cell - start
    from = bad - bad % part_size
    run_parts(program, start + from, edit out[from..bad])
    fail failure
  }
}

fn run_parts<T: Compact>(program: Program, start: Size, edit out: [T]) fails Failure {
  var slots = Slots(program, start, out.size), wides = List.filled(min(part_size, out.size), 0)
  for at in 0..out.size by part_size {
    edit part = wides.first_items(out.size - at)
    storing.compute(program, start + at, edit slots, edit part)
    if copy_exactly(part, edit out[at..]) is some(bad) {
      fail Failure { cell: start + at + bad, fault: faults.encode(:store, :overflow) }
    }
  }
}
