// Reads an array as if it had been stretched to a larger shape, a block at a time.

part proofs/stretch

import ./shapes

const short_run = 8

// A step along an axis moves by `stride` cells of the array, which is 0 if the axis is stretched.
data Axis { extent: Size where it > 0, stride: Size }

pub type Stretch {
  // These go from the innermost outward. Neighbors that are both stretched, or both not, are joined
  // into one, so that each copy is as long as it can be. The first stride is therefore 0 or 1.
  axes: List<Axis>,
  // The stretched cells repeat after this many, as they do after each row for a single row.
  pub readonly period: Size,
}
  claim @axes.size >= 2 and @axes[0].stride <= 1 and @period == span(@axes)

// Which of the array's cells a cell of the target lines up with, as far as the last `count` axes
// go. Along each it has the target's index, or else 0 if that axis is stretched.
spec fn lined_up(shape: [Int], target: [Int], count: Size, cell: Int) -> Int {
  if count == 0 { return 0 }

  index = cell / cells_within(target, count - 1) % extent_of(target, count - 1)
  own_index = if extent_of(shape, count - 1) == 1 { 0 } else { index }
  lined_up(shape, target, count - 1, cell) + own_index * cells_within(shape, count - 1)
}

// How many cells the last `count` axes have.
spec fn cells_within(shape: [Int], count: Size) -> Int {
  claim result >= 1

  if count == 0 { 1 } else { cells_within(shape, count - 1) * extent_of(shape, count - 1) }
}

// For a shape that has a cell.
spec fn extent_of(shape: [Int], back: Size) -> Int {
  max(shape.get(shape.size - 1 - back) else 1, 1)
}

// The target has to have at least one cell.
pub fn Stretch.new(shape: [Int], target: [Int]) -> Stretch {
  require shapes.stretches_to(shape, target)
  claim every cell: Size {
    place(result.axes, cell) == lined_up(shape, target, target.size, cell)
  }

  var axes = List<Axis>(), own_cells = 1
  for back in 0..target.size {
    invariant span(axes) == cells_within(target, back) and own_cells == cells_within(shape, back)
    invariant if axes.first() is some(first) { first.stride <= 1 } else { own_cells == 1 }
    invariant if axes.last() is some(last) {
      last.stride == 0 or last.stride * last.extent == own_cells
    }

    invariant every cell: Size { place(axes, cell) == lined_up(shape, target, back, cell) }

    extent = shapes.extent(target, back)
    if extent == 1 { continue }

    own_extent = shapes.extent(shape, back)
    stride = if own_extent == 1 { 0 } else { own_cells }
    own_cells *= own_extent
    add_axis(edit axes, Axis { extent, stride })
  }

  Stretch.along(axes)
}

fn add_axis(edit axes: List<Axis>, outer: Axis) {
  proved require if axes.last() is some(last) {
    last.stride == 0 or outer.stride == 0 or last.stride * last.extent == outer.stride
  }

  claim span(axes) == span(old axes) * outer.extent
  claim axes.first()?.stride == ((old axes).first() else outer).stride
  claim axes.last() is some(last)
    and last.stride * last.extent == outer.stride * outer.extent
    and (last.stride == 0) == (outer.stride == 0)
  claim every cell: Size {
    place(axes, cell) == place(old axes, cell) + cell / span(old axes) % outer.extent * outer.stride
  }

  spec before = axes
  if edit axes.last() is some(inner) and (inner.stride == 0) == (outer.stride == 0) {
    inner.extent *= outer.extent
    prove every cell: Size {
      place(axes, cell) == place(before, cell) + cell / span(before) % outer.extent * outer.stride
    } by {
      joining_axes(before, outer, axes, cell)
    }
  } else {
    axes.push(outer)
    prove every cell: Size {
      place(axes, cell) == place(before, cell) + cell / span(before) % outer.extent * outer.stride
    } by {
      outermost_axis(before, outer, cell)
    }
  }
}

fn Stretch.along(take axes: List<Axis>) -> Stretch {
  proved require if axes.first() is some(first) { first.stride <= 1 }
  claim every cell: Size { place(result.axes, cell) == place(old axes, cell) }

  if axes.last()?.stride == 0 {
    spec last = axes[axes.size - 1]
    _ = axes.pop()
    prove every cell: Size { place(axes, cell) == place(old axes, cell) } by {
      outermost_axis(axes, last, cell)
    }
  }

  // `gather` walks the first two axes itself.
  spec unpadded = axes
  axes.grow_to(2, Axis { extent: 1, stride: 0 })
  prove every cell: Size { place(axes, cell) == place(unpadded, cell) }

  var period = 1
  for at, axis in axes {
    invariant period * span(axes[at..]) == span(axes)

    period *= axis.extent
  }

  Stretch { axes, period }
}

// Fills `out` with the stretched cells from `start` on.
pub inline fn Stretch.gather<From: Plain, To: Plain>(
  self,
  cells: [From],
  start: Size,
  edit out: [To],
  convert: fn(From) -> To,
) {
  claim every i in 0..out.size {
    cells.get(place(@axes, start + i)) is some(own) and identical(out[i], convert(own))
  }

  inner = @axes[0]
  outer = @axes[1]
  wanted = min(out.size, @period)
  var done = 0
  while done < wanted {
    invariant done <= wanted

    // Finding a place takes divisions, so it's done once for as many rows as possible.
    var (from, column, rows_left) = @locate(start + done)
    while rows_left > 0 and done < wanted {
      invariant 0 <= done <= wanted
      invariant if rows_left > 0 and done < wanted {
        is_at(@axes, start + done, from, column, rows_left)
      }

      invariant every i in 0..done {
        cells.get(place(@axes, start + i)) is some(own) and identical(out[i], convert(own))
      }

      count = min(inner.extent - column, wanted - done)
      proof next_row(@axes, start + done, from, column, rows_left)
      prove every i in done..done + count {
        place(@axes, start + i) == if inner.stride == 0 { from } else { from + column + i - done }
      }

      if inner.stride == 0 and count <= short_run and done + short_run <= wanted {
        // It's quicker to write too many, which the next rows then overwrite.
        edit run = out[done..done + short_run]
        cell = convert(cells[from])
        for i in 0..short_run { run[i] = cell }
      } else if inner.stride == 0 {
        edit run = out[done..done + count]
        cell = convert(cells[from])
        for i in 0..count { run[i] = cell }
      } else {
        edit run = out[done..done + count]
        row = cells[from + column..from + column + count]
        for i in 0..count { run[i] = convert(row[i]) }
      }

      (done, from, column, rows_left) = (done + count, from + outer.stride, 0, rows_left - 1)
    }
  }

  spec var turns = 1
  while done < out.size {
    invariant done == out.size or (turns >= 1 and done == turns * @period)

    count = min(done, out.size - done)
    prove every i in done..done + count {
      place(@axes, start + i) == place(@axes, start + (i - done))
    } by {
      places_repeat(@axes, start + (i - done), turns)
    }

    out.copy_items(0, done, count)
    done += count
    spec turns *= 2
  }
}

// Returns where a stretched cell's row starts in the array, the cell's column, and how many rows
// are left along the second axis, including this one.
fn Stretch.locate(self, cell: Size) -> (Int, Int, Int) {
  claim is_at(@axes, cell, result.0, result.1, result.2)

  row = cell / @axes[0].extent
  var from = 0, rest = row
  for axis in @axes[1..] {
    from += rest % axis.extent * axis.stride
    rest /= axis.extent
  }

  (from, cell % @axes[0].extent, @axes[1].extent - row % @axes[1].extent)
}
