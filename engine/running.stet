// Runs a program, one block of cells at a time. Blocks are run quickly until one may have a fault.
// That one is run again carefully, with each lane's fault tracked.

import cpu/simd512
import ./faults { Fault, no_fault }
import ./lanes { block_size }
import ./machine { Accumulator }
import ./program { Program }
import ./slots { Slots, span_size }
import ./tracking { Tracker }

// Where most blocks need care, up to this many cells are run carefully before another quick try.
const longest_careful_run = 32 * block_size

// The first cell whose result is a fault.
pub data Failure { cell: Size, fault: Fault }

// The cells `from..to`, counted from the grid's cell `start`.
data Cursor { start: Size, from: Size, to: Size }

// Computes the `size` cells from `start` on, which is where the slots have to be. `store` is given
// each block that has no fault, and how many cells came before it.
//
// This is a lot of code, and each caller's closure gets a copy of it. So only `storing` calls it.
pub fn run(
  program: Program,
  start: Size,
  size: Size,
  edit slots: Slots,
  store: fn(Accumulator, Size),
) fails Failure {
  var at = 0, careful_size = block_size
  while at < size {
    end = if slots.has_spans() { min(at + span_size, size) } else { size }
    slots.start_span(program, start + at, end - at)
    while at < end {
      stop = run_quickly(program, Cursor { start, from: at, to: end }, edit slots, store)
      careful_size = if stop == at {
        min(2 * careful_size, longest_careful_run)
      } else {
        block_size
      }

      at = min(stop + careful_size, end)
      if stop < end {
        run_carefully(program, Cursor { start, from: stop, to: at }, edit slots, store)
      }
    }
  }
}

// Returns the start of the first block that may have a fault, or else the end of the cells.
simd fn run_quickly(
  program: Program,
  cells: Cursor,
  edit slots: Slots,
  store: fn(Accumulator, Size),
) -> Size {
  // It writes no block that was flagged, and doesn't say that it finished if there was one.
  claim before finish_block(_, _, _, _) { not Accumulator.execute returned true }
  claim if Accumulator.execute returned true { cells.from <= result < cells.to }

  simd512.enable()

  var machine = Accumulator {}
  for at in cells.from..cells.to by block_size {
    start: Size = cells.start + at
    for instruction in program.code.instructions {
      if machine.execute(instruction, start, edit slots) { return at }
    }

    finish_block(machine, at, edit slots, store)
  }

  cells.to
}

simd fn run_carefully(
  program: Program,
  cells: Cursor,
  edit slots: Slots,
  store: fn(Accumulator, Size),
) fails Failure {
  simd512.enable()

  var machine = Accumulator {}, tracker = Tracker(program.code.slots.size)
  for at in cells.from..cells.to by block_size {
    start: Size = cells.start + at
    for instruction in program.code.instructions {
      tracker.execute(instruction, start, edit machine, edit slots)
    }

    // The last block's spare lanes don't count.
    found = tracker.held[..min(block_size, cells.to - at)]
    if faults.has_any(tracker.held) and found.find_where(fault => fault != no_fault) is some(lane) {
      fail Failure { cell: start + lane, fault: found[lane] }
    }

    finish_block(machine, at, edit slots, store)
  }
}

inline fn finish_block(
  machine: Accumulator,
  at: Size,
  edit slots: Slots,
  store: fn(Accumulator, Size),
) {
  store(machine, at)
  slots.next_block()
}
