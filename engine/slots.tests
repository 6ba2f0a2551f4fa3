import ./inputs
import ./plan { Operands }
import ./terms { Grid, Term }

// Which cell of the array a cell of the target should have, by indexing each axis.
fn own_place(shape: [Int], target: [Int], cell: Int) -> Int {
  var place = 0, stride = 1, rest = cell
  for axis, extent in reverse target {
    place += rest % extent % shape[axis] * stride
    (stride, rest) = (stride * shape[axis], rest / extent)
  }

  place
}

// These give periods on each side of a block and of a span.
const extents = [1, 2, 3, 7, 63, 64, 65, 1030]

// The array's cells hold their own places. `use` is given its program and its shape.
fn with_stretched_input(picks: (u8, u8), is_stretched: [Bool; 3], use: fn(Program, [Int])) {
  target = [1 << 38, 3, extents[picks.0 % 5], extents[picks.1 % 8]]
  shape =
    List.filled_by(4, axis => if axis == 0 or is_stretched[axis - 1] { 1 } else { target[axis] })
  cells = List.filled_by(shape[1] * shape[2] * shape[3], at => at)
  grid = Grid { cells: inputs.as_cells(cells), shape }
  terms: List<Term> = [Term { kind: :integer, action: :read(grid), operands: Operands([]) }]
  use(Program(terms, target), shape)
}

fn check_blocks(edit slots: Slots, program: Program, shape: [Int], start: Int, size: Int) {
  for at in 0..size by block_size {
    if at % span_size == 0 {
      slots.start_span(program, start + at, min(span_size, size - at))
    }

    row = if program.form is :narrow {
      slots.narrow_row(0).map(Int)
    } else {
      copy slots.wide_row(0)
    }

    count = min(block_size, size - at)
    expect row[..count]
      == List.filled_by(count, lane => own_place(shape, program.shape, start + at + lane))
    slots.next_block()
  }
}

test "a stretched input's slot has the right cells for each block of any chunk" (
  picks: (u8, u8),
  is_stretched: [Bool; 3],
  first: u32,
  length: u16,
) {
  with_stretched_input(picks, is_stretched, (program, shape) => {
    (start, size) = (Int(first) * block_size, 1 + Int(length) % 4000)
    var slots = Slots(program, start, size)
    check_blocks(edit slots, program, shape, start, size)
  })
}

test "slots can be moved to any cell, in any order" (
  picks: (u8, u8),
  is_stretched: [Bool; 3],
  runs: [(u32, u16); 3],
) {
  with_stretched_input(picks, is_stretched, (program, shape) => {
    sizes = runs.map(run => 1 + Int(run.1) % 1500)
    var slots = Slots(program, 0, sizes.sum())
    for at, run in runs {
      slots.seek(run.0)
      check_blocks(edit slots, program, shape, run.0, sizes[at])
    }
  })
}
