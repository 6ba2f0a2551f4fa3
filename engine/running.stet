// Runs a program, one block of cells at a time.

import ./buffers { Block, Buffer, Lane, block_size }
import ./faults { Fault, no_fault }
import ./inputs
import ./load_kernels
import ./program { Program, Value }
import ./steps

// A core takes at least this many cells at a time, with buffers of its own. It's enough work that
// making them, or waking a thread, doesn't show.
pub const chunk_size = 1 << 16

// This many Ints fill a huge page. When several cores touch a new page at once, each of them clears
// it, so a large output is shared out in whole pages.
const page_size = 1 << 18

// How many cells ahead of the current block the inputs and the output are fetched.
const lead = 512

// The first cell whose result is a fault.
pub data Failure { cell: Size, fault: Fault }

// A type that a program's result can have.
pub trait Output: Lane {
  const bytes: Size
  store(result: Value, block: Block, edit out: [Self]) uses nothing {
    load_kernels.copy_lanes(block.lanes<Self>(result.place), edit out)
  }
}

i32 is Output { bytes = 4 }
F64 is Output { bytes = 8 }
Bool is Output { bytes = 1 }

Int is Output {
  bytes = 8
  fn store(result: Value, block: Block, edit out: [Int]) {
    if result.form is :narrow {
      load_kernels.widen(block.lanes(result.place), edit out)
    } else {
      load_kernels.copy_lanes(block.lanes(result.place), edit out)
    }
  }
}

pub fn run<T: Output>(program: Program, edit out: [T]) fails Failure {
  size = if out.size >= 16 * page_size { page_size } else { chunk_size }
  out.parallel_chunks(size, (start, edit chunk) => run_chunk(program, start, edit chunk))
}

// `out` is the part of the output from the cell `start` on.
fn run_chunk<T: Output>(program: Program, start: Size, edit out: [T]) fails Failure {
  var buffers = List.filled_by(program.plan.buffer_count, _ => Buffer {})
  share = block_size.ceil_div(program.plan.steps.size + 1)
  for at in 0..out.size by block_size {
    size = min(block_size, out.size - at)

    // A later block is fetched a share at a time, so that memory is busy while the steps run.
    var fetched = at + lead
    for step in program.plan.steps {
      next = min(fetched + share, at + lead + block_size)
      prefetch(program, start, out, fetched, next)
      fetched = next
      buffers.edit_item(step.buffer, (edit before, edit target, edit after) => {
        block = Block { start: start + at, size, cycles: program.cycles, before, after }
        steps.compute(program.values[step.node], program.values, block, edit target)
      })
    }

    prefetch(program, start, out, fetched, at + lead + block_size)
    block = Block { start: start + at, size, cycles: program.cycles, before: buffers, after: [] }
    result = program.result()
    if block.faults(result.place) is some(found) {
      lane = found.find_where(fault => fault != no_fault) else panic("has_faults was set")
      fail Failure { cell: block.start + lane, fault: found[lane] }
    }

    T.store(result, block, edit out[at..at + size])
  }
}

inline fn prefetch<T: Output>(program: Program, start: Size, out: [T], from: Size, to: Size) {
  for cells in program.streams { cells.prefetch(start + from, start + to) }
  inputs.prefetch(out, T.bytes, from, to)
}
