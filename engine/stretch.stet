// Reads an array as if it had been stretched to a larger shape, a block at a time.

import ./shapes

const short_run = 8

// A step along an axis moves by `stride` cells of the array, which is 0 if the axis is stretched.
data Axis { extent: Size, stride: Size }

pub type Stretch {
  // These go from the innermost outward. Neighbors that are both stretched, or both not, are joined
  // into one, so that each copy is as long as it can be. The first stride is therefore 0 or 1.
  axes: List<Axis>,
  // The stretched cells repeat after this many, as they do after each row for a single row.
  pub readonly period: Size,
}

// The target has to have at least one cell.
pub fn Stretch.new(shape: [Int], target: [Int]) -> Stretch {
  require shapes.stretches_to(shape, target)

  var axes = List<Axis>(), own_cells = 1
  for back in 0..target.size {
    extent = shapes.extent(target, back)
    if extent == 1 { continue }

    own_extent = shapes.extent(shape, back)
    stride = if own_extent == 1 { 0 } else { own_cells }
    own_cells *= own_extent
    if edit axes.last() is some(inner) and (inner.stride == 0) == (stride == 0) {
      inner.extent *= extent
    } else {
      axes.push(Axis { extent, stride })
    }
  }

  if axes.last()?.stride == 0 { _ = axes.pop() }
  var period = 1
  for axis in axes { period *= axis.extent }

  // `gather` walks the first two axes itself.
  axes.grow_to(2, Axis { extent: 1, stride: 0 })
  Stretch { axes, period }
}

// Fills `out` with the stretched cells from `start` on.
pub inline fn Stretch.gather<From: Plain, To: Plain>(
  self,
  cells: [From],
  start: Size,
  edit out: [To],
  convert: fn(From) -> To,
) {
  inner = @axes[0]
  outer = @axes[1]
  wanted = min(out.size, @period)
  var done = 0
  while done < wanted {
    // Finding a place takes divisions, so it's done once for as many rows as possible.
    var (from, column, rows_left) = @locate(start + done)
    while rows_left > 0 and done < wanted {
      count = min(inner.extent - column, wanted - done)
      if inner.stride == 0 and count <= short_run and done + short_run <= wanted {
        // It's quicker to write too many, which the next rows then overwrite.
        edit run = out[done..done + short_run]
        cell = convert(cells[from])
        for i in 0..short_run { run[i] = cell }
      } else if inner.stride == 0 {
        edit run = out[done..done + count]
        cell = convert(cells[from])
        for i in 0..count { run[i] = cell }
      } else {
        edit run = out[done..done + count]
        row = cells[from + column..from + column + count]
        for i in 0..count { run[i] = convert(row[i]) }
      }

      (done, from, column, rows_left) = (done + count, from + outer.stride, 0, rows_left - 1)
    }
  }

  while done < out.size {
    count = min(done, out.size - done)
    out.copy_items(0, done, count)
    done += count
  }
}

// Returns where a stretched cell's row starts in the array, the cell's column, and how many rows
// are left along the second axis, including this one.
fn Stretch.locate(self, cell: Size) -> (Int, Int, Int) {
  row = cell / @axes[0].extent
  var from = 0, rest = row
  for axis in @axes[1..] {
    from += rest % axis.extent * axis.stride
    rest /= axis.extent
  }

  (from, cell % @axes[0].extent, @axes[1].extent - row % @axes[1].extent)
}
