// Reads a block of a full-size input, or writes one of the output. Memory is the limit for most
// formulas, so each also asks for a later block to be brought into the cache.

import ./inputs { Cells }
import ./lanes { Row, block_size, fill }

const line_bytes = 64

// How many cells ahead a block is asked for.
const lead = 512

// `bytes` is the size of a cell. The last block may be short, and its other lanes repeat a cell.
pub inline fn load<From: Plain, To: Plain>(
  cells: [From],
  bytes: Size,
  start: Size,
  edit row: Row<To>,
  convert: fn(From) -> To,
) {
  prefetch(cells, bytes, start + lead)
  if start + block_size <= cells.size {
    block = cells[start..start + block_size]
    fill(edit row, lane => convert(block[lane]))
  } else {
    block = padded(cells[start..])
    fill(edit row, lane => convert(block[lane]))
  }
}

pub inline fn store<From: Plain, To: Plain>(
  row: Row<From>,
  bytes: Size,
  start: Size,
  edit cells: [To],
  convert: fn(From) -> To,
) {
  prefetch(cells, bytes, start + lead)
  if start + block_size <= cells.size {
    edit block = cells[start..start + block_size]
    for lane in 0..block_size { block[lane] = convert(row[lane]) }
  } else {
    for lane in 0..cells.size - start { cells[start + lane] = convert(row[lane]) }
  }
}

// Asks for the blocks that no earlier block will ask for. On a small grid, they then arrive while
// the formula is being planned.
pub fn prefetch_start(cells: Cells) {
  for start in 0..min(lead, cells.size()) by block_size {
    match cells {
      :one(_) => {}
      :booleans(all) => prefetch(all, 1, start)
      :u8s(all) => prefetch(all, 1, start)
      :i8s(all) => prefetch(all, 1, start)
      :u16s(all) => prefetch(all, 2, start)
      :i16s(all) => prefetch(all, 2, start)
      :u32s(all) => prefetch(all, 4, start)
      :i32s(all) => prefetch(all, 4, start)
      :f32s(all) => prefetch(all, 4, start)
      :integers(all) => prefetch(all, 8, start)
      :floats(all) => prefetch(all, 8, start)
    }
  }
}

inline fn prefetch<T: Plain>(cells: [T], bytes: Size, start: Int) {
  for line in 0..block_size * bytes / line_bytes {
    cells.prefetch(start + line * (line_bytes / bytes))
  }
}

fn padded<T: Plain>(cells: [T]) -> Row<T> {
  var row = [cells[0]; block_size]
  row[..cells.size].copy_from(cells)
  row
}
