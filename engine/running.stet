// Runs a program, one block of cells at a time. Blocks are run quickly until one may have a fault.
// That one is run again carefully, with each lane's fault tracked.

import cpu/simd512
import ./faults { Fault, no_fault }
import ./instructions { Form }
import ./lanes { block_size }
import ./machine { Accumulator }
import ./program { Program }
import ./slots { Slots, span_size }
import ./streams
import ./tracking { Tracker }

// Where most blocks need care, up to this many cells are run carefully before another quick try.
const longest_careful_run = 32 * block_size

// The first cell whose result is a fault.
pub data Failure { cell: Size, fault: Fault }

// The cells `from..to` of a chunk that begins at the output's cell `start`.
data Cursor { start: Size, from: Size, to: Size }

// The slots have to be at the cell `start`. If the formula is a choice between numbers, `booleans`
// may have cells too, and is given its condition.
pub fn run_with(
  program: Program,
  start: Size,
  edit slots: Slots,
  edit integers: [Int],
  edit floats: [F64],
  edit booleans: [Bool],
) fails Failure {
  size = max(integers.size + floats.size, booleans.size)
  var at = 0, careful_size = block_size
  while at < size {
    end = if slots.has_spans() { min(at + span_size, size) } else { size }
    slots.start_span(program, start + at, end - at)
    while at < end {
      stop = run_quickly(
        program,
        Cursor { start, from: at, to: end },
        edit slots,
        edit integers,
        edit floats,
        edit booleans,
      )
      careful_size = if stop == at {
        min(2 * careful_size, longest_careful_run)
      } else {
        block_size
      }

      at = min(stop + careful_size, end)
      if stop < end {
        run_carefully(
          program,
          Cursor { start, from: stop, to: at },
          edit slots,
          edit integers,
          edit floats,
          edit booleans,
        )
      }
    }
  }
}

// Returns the start of the first block that may have a fault, or else the end of the cells.
simd fn run_quickly(
  program: Program,
  cells: Cursor,
  edit slots: Slots,
  edit integers: [Int],
  edit floats: [F64],
  edit booleans: [Bool],
) -> Size {
  // It writes no block that was flagged, and doesn't say that it finished if there was one.
  claim before store(_, _, _, _, _, _) { not Accumulator.execute returned true }
  claim if Accumulator.execute returned true { cells.from <= result < cells.to }

  simd512.enable()

  var machine = Accumulator {}
  for at in cells.from..cells.to by block_size {
    start: Size = cells.start + at
    for instruction in program.code.instructions {
      if machine.execute(instruction, start, edit slots) { return at }
    }

    store(machine, program.form, at, edit integers, edit floats, edit booleans)
    slots.next_block()
  }

  cells.to
}

simd fn run_carefully(
  program: Program,
  cells: Cursor,
  edit slots: Slots,
  edit integers: [Int],
  edit floats: [F64],
  edit booleans: [Bool],
) fails Failure {
  simd512.enable()

  var machine = Accumulator {}, tracker = Tracker(program.code.slots.size)
  for at in cells.from..cells.to by block_size {
    start: Size = cells.start + at
    for instruction in program.code.instructions {
      tracker.execute(instruction, start, edit machine, edit slots)
    }

    // The last block's spare lanes don't count.
    found = tracker.held[..min(block_size, cells.to - at)]
    if faults.has_any(tracker.held) and found.find_where(fault => fault != no_fault) is some(lane) {
      fail Failure { cell: start + lane, fault: found[lane] }
    }

    store(machine, program.form, at, edit integers, edit floats, edit booleans)
    slots.next_block()
  }
}

inline fn store(
  machine: Accumulator,
  form: Form,
  at: Size,
  edit integers: [Int],
  edit floats: [F64],
  edit booleans: [Bool],
) {
  // A choice between numbers leaves its condition in the accumulator.
  if not booleans.is_empty() {
    streams.store(machine.booleans, 1, at, edit booleans, cell => cell)
  }

  match form {
    :boolean => {}
    :narrow => streams.store(machine.narrows, 8, at, edit integers, Int)
    :wide => streams.store(machine.wides, 8, at, edit integers, Int)
    :float => streams.store(machine.floats, 8, at, edit floats, F64)
  }
}
