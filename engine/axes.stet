// The axes that a summary is taken along, and the shape that they give its result.

import ./inputs { InputError }

// Axes are numbered from 0, and can be listed in any order. With none, each cell is its own group.
pub type Axes = all | along(List<Int>)

pub fn Axes.result_shape(self, grid: [Int]) -> List<Int> fails InputError {
  claim succeeds == @are_valid(grid.size)
  claim if succeeds { @give(grid, result) }

  :along(listed) = self else return List.filled(grid.size, 1)
  var shape = copy grid
  for at, axis in listed {
    if not 0 <= axis < grid.size { fail :bad_axis(axis, grid) }
    if listed[..at].has(axis) { fail :repeated_axis(axis) }
    shape[axis] = 1
  }

  shape
}

// Whether none is out of range or repeated.
pub spec fn Axes.are_valid(self, axis_count: Int) -> Bool {
  :along(listed) = self else return true
  every at, axis in listed { 0 <= axis < axis_count and not listed[..at].has(axis) }
}

// Whether a shape is the grid's, with an extent of 1 along just these axes.
pub spec fn Axes.give(self, grid: [Int], shape: [Int]) -> Bool {
  shape.size == grid.size and every axis, extent in shape {
    extent == if self is :along(listed) and not listed.has(axis) { grid[axis] } else { 1 }
  }
}
