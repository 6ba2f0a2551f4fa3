// Runs a program, one block of cells at a time. Blocks are run quickly until one may have a fault.
// That one is run again carefully, with each lane's fault tracked.

import parallel
import cpu/simd512
import ./faults { Fault, no_fault }
import ./instructions { Form }
import ./lanes { block_size }
import ./machine { Accumulator }
import ./narrowing { Narrow, narrow }
import ./program { Program }
import ./slots { Slots, span_size }
import ./streams
import ./tracking { Tracker }

// A core takes at least this many cells at a time, with slots of its own. It's enough work that
// making them, or waking a thread, doesn't show.
pub const chunk_size = 1 << 16

// This many Ints fill a huge page. When several cores touch a new page at once, each of them clears
// it, so a large output is shared out in whole pages.
const page_size = 1 << 18

// A large list's first huge page begins this many Ints into it, as Stet allocates them on Linux.
// Nothing but speed depends on that.
const page_offset = 1 << 13

// An output is shared out a round at a time, so that the list of its chunks doesn't grow with it.
// The cores wait for each other after a round, which is too long for that to show.
const round_size = 256 * page_size

// Where most blocks need care, up to this many cells are run carefully before another quick try.
const longest_careful_run = 32 * block_size

// A narrow output is computed as Ints, this many at a time, which stay in the first-level cache.
// The slots carry on from one part to the next, so it has to be a whole number of spans.
const part_size = span_size

// The first cell whose result is a fault.
pub data Failure { cell: Size, fault: Fault }

// A type that a program's result can have. The loop over the blocks is a lot of code, so it isn't
// generic. It takes an output of each type, of which only one has any cells.
pub trait Output: Plain {
  const blank: Self
  run_chunk(program: Program, start: Size, edit out: [Self]) fails Failure uses nothing
}

Int is Output {
  blank = 0
  fn run_chunk(program: Program, start: Size, edit out: [Int]) fails Failure {
    var floats = List<F64>(), booleans = List<Bool>()
    run_into(program, start, edit out, edit floats, edit booleans)
  }
}

F64 is Output {
  blank = 0.0
  fn run_chunk(program: Program, start: Size, edit out: [F64]) fails Failure {
    var integers = List<Int>(), booleans = List<Bool>()
    run_into(program, start, edit integers, edit out, edit booleans)
  }
}

Bool is Output {
  blank = false
  fn run_chunk(program: Program, start: Size, edit out: [Bool]) fails Failure {
    var integers = List<Int>(), floats = List<F64>()
    run_into(program, start, edit integers, edit floats, edit out)
  }
}

every Narrow is Output {
  blank = Self.low_bits(0)
  fn run_chunk(program: Program, start: Size, edit out: [Self]) fails Failure {
    run_narrowed(program, start, edit out)
  }
}

pub fn run<T: Output>(program: Program, edit out: [T]) fails Failure {
  if out.size <= chunk_size { return T.run_chunk(program, 0, edit out) }

  in_chunks(edit out, round_size, (start, edit chunk) => T.run_chunk(program, start, edit chunk))
}

// Calls `work` on all cores, with each chunk and where it starts. The first chunk's failure wins.
fn in_chunks<T: Plain>(
  edit out: [T],
  most_at_once: Size,
  work: pure fn(Size, edit [T]) fails Failure,
) fails Failure {
  require 0 < most_at_once <= round_size

  for start in 0..out.size by most_at_once {
    edit round = out[start..min(start + most_at_once, out.size)]
    bounds = chunk_bounds(round.size)
    parallel.parts(edit round, bounds, (at, edit chunk) => work(start + bounds[at], edit chunk))
  }
}

// Where each chunk of a round starts, and then where the last one ends.
fn chunk_bounds(cell_count: Size) -> List<Int> {
  proved require 0 < cell_count <= round_size

  // The list takes a few KB, however large the output is.
  claim 2 <= result.size <= 300
  claim result[0] == 0 and result[result.size - 1] == cell_count

  var bounds: List<Int> = [0]
  if cell_count < 8 * page_size {
    for start in chunk_size..cell_count by chunk_size { bounds.push(start) }
  } else {
    // What's left after the last huge page is cut finer, so that the cores finish together.
    pages_end = cell_count - (cell_count - page_offset) % page_size
    for start in page_offset..pages_end by page_size { bounds.push(start) }
    for start in pages_end..cell_count by chunk_size / 2 { bounds.push(start) }
  }

  bounds.push(cell_count)
  bounds
}

// The cells `from..to` of a chunk that begins at the output's cell `start`.
data Cursor { start: Size, from: Size, to: Size }

fn run_into(
  program: Program,
  start: Size,
  edit integers: [Int],
  edit floats: [F64],
  edit booleans: [Bool],
) fails Failure {
  var slots = Slots(program, start, integers.size + floats.size + booleans.size)
  run_with(program, start, edit slots, edit integers, edit floats, edit booleans)
}

fn run_narrowed<T: Narrow>(program: Program, start: Size, edit out: [T]) fails Failure {
  run_parts(program, start, edit out) catch failure {
    // A fault stops its part before that's narrowed, and an earlier cell there may not fit.
    bad = failure.cell - start
    from = bad - bad % part_size
    run_parts(program, start + from, edit out[from..bad])
    fail failure
  }
}

fn run_parts<T: Narrow>(program: Program, start: Size, edit out: [T]) fails Failure {
  var slots = Slots(program, start, out.size), wides = List.filled(min(part_size, out.size), 0)
  var floats = List<F64>(), booleans = List<Bool>()
  for at in 0..out.size by part_size {
    edit part = wides.first_items(out.size - at)
    run_with(program, start + at, edit slots, edit part, edit floats, edit booleans)
    if narrow(part, edit out[at..]) is some(bad) {
      fail Failure { cell: start + at + bad, fault: faults.encode(:store, :overflow) }
    }
  }
}

// The slots have to be at the cell `start`. If the formula is a choice between numbers, `booleans`
// may have cells too, and is given its condition.
pub fn run_with(
  program: Program,
  start: Size,
  edit slots: Slots,
  edit integers: [Int],
  edit floats: [F64],
  edit booleans: [Bool],
) fails Failure {
  size = max(integers.size + floats.size, booleans.size)
  var at = 0, careful_size = block_size
  while at < size {
    end = if slots.has_spans() { min(at + span_size, size) } else { size }
    slots.start_span(program, start + at, end - at)
    while at < end {
      stop = run_quickly(
        program,
        Cursor { start, from: at, to: end },
        edit slots,
        edit integers,
        edit floats,
        edit booleans,
      )
      careful_size = if stop == at {
        min(2 * careful_size, longest_careful_run)
      } else {
        block_size
      }

      at = min(stop + careful_size, end)
      if stop < end {
        run_carefully(
          program,
          Cursor { start, from: stop, to: at },
          edit slots,
          edit integers,
          edit floats,
          edit booleans,
        )
      }
    }
  }
}

// Returns the start of the first block that may have a fault, or else the end of the cells.
simd fn run_quickly(
  program: Program,
  cells: Cursor,
  edit slots: Slots,
  edit integers: [Int],
  edit floats: [F64],
  edit booleans: [Bool],
) -> Size {
  // It writes no block that was flagged, and doesn't say that it finished if there was one.
  claim before store(_, _, _, _, _, _) { not Accumulator.execute returned true }
  claim if Accumulator.execute returned true { cells.from <= result < cells.to }

  simd512.enable()

  var machine = Accumulator {}
  for at in cells.from..cells.to by block_size {
    start: Size = cells.start + at
    for instruction in program.code.instructions {
      if machine.execute(instruction, start, edit slots) { return at }
    }

    store(machine, program.form, at, edit integers, edit floats, edit booleans)
    slots.next_block()
  }

  cells.to
}

simd fn run_carefully(
  program: Program,
  cells: Cursor,
  edit slots: Slots,
  edit integers: [Int],
  edit floats: [F64],
  edit booleans: [Bool],
) fails Failure {
  simd512.enable()

  var machine = Accumulator {}, tracker = Tracker(program.code.slots.size)
  for at in cells.from..cells.to by block_size {
    start: Size = cells.start + at
    for instruction in program.code.instructions {
      tracker.execute(instruction, start, edit machine, edit slots)
    }

    // The last block's spare lanes don't count.
    found = tracker.held[..min(block_size, cells.to - at)]
    if faults.has_any(tracker.held) and found.find_where(fault => fault != no_fault) is some(lane) {
      fail Failure { cell: start + lane, fault: found[lane] }
    }

    store(machine, program.form, at, edit integers, edit floats, edit booleans)
    slots.next_block()
  }
}

inline fn store(
  machine: Accumulator,
  form: Form,
  at: Size,
  edit integers: [Int],
  edit floats: [F64],
  edit booleans: [Bool],
) {
  // A choice between numbers leaves its condition in the accumulator.
  if not booleans.is_empty() {
    streams.store(machine.booleans, 1, at, edit booleans, cell => cell)
  }

  match form {
    :boolean => {}
    :narrow => streams.store(machine.narrows, 8, at, edit integers, Int)
    :wide => streams.store(machine.wides, 8, at, edit integers, Int)
    :float => streams.store(machine.floats, 8, at, edit floats, F64)
  }
}
