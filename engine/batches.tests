import ./shapes

// Which of the result's cells a cell of the grid belongs to, by indexing each axis.
fn group_of(grid: [Int], result_shape: [Int], cell: Int) -> Int {
  var group = 0
  for axis, index in shapes.position(grid, cell) {
    group = group * result_shape[axis] + index % result_shape[axis]
  }

  group
}

fn has_whole_runs(line: Line) -> Bool {
  Line { offsets, run } = line
  offsets.size % run == 0
    and offsets.size.all_below(at => offsets[at] == offsets[at - at % run] + at % run)
}

fn check_cover(grid: [Int], result_shape: [Int], most_cells: Int) {
  layout = Layout(grid, result_shape, most_cells)
  var is_seen = List.filled(shapes.cell_count(grid) else panic("it's small"), false)
  var next_group = 0, last_start = -1
  for number in 0..layout.strips.part_count {
    strip = layout.strips.part(number)
    expect strip.first == next_group and strip.start > last_start
    (next_group, last_start) = (strip.first + strip.size, strip.start)

    var next_cell = strip.start
    for layer in 0..layout.layers.part_count {
      batch = layout.batch(strip, layer)
      expect batch.start >= next_cell and batch.size <= most_cells
      expect has_whole_runs(batch.groups) and has_whole_runs(batch.members)
      next_cell = batch.start + batch.size
      for at, group in batch.groups.offsets {
        for member in batch.members.offsets {
          cell = batch.start + group + member
          expect cell < next_cell and not is_seen[cell]
          expect group_of(grid, result_shape, cell) == strip.first + at
          is_seen[cell] = true
        }
      }
    }
  }

  expect not is_seen.has(false)
  expect shapes.cell_count(result_shape) == next_group
  expect layout.strips.item_count == next_group
  expect layout.layers.item_count * next_group == is_seen.size
}

test "each cell is in one batch, with its own group, and strips and layers are in order" {
  grid = [each(1, 2, 5), each(1, 2, 3, 7), each(1, 2, 5)]
  result_shape = grid.map(extent => each(1, extent))
  for most_cells in [1, 2, 3, 4, 6, 9, 16, 40, 200] { check_cover(grid, result_shape, most_cells) }
}

test "batches cover a grid of any number of axes, each cell once and in its own group" (
  axes: [(u8, Bool); 6],
  rank: u8,
  limit: u8,
) {
  used = axes[..rank % 7]
  grid = used.map(axis => 1 + Int(axis.0) % 4)
  result_shape = List.filled_by(used.size, at => if used[at].1 { 1 } else { grid[at] })
  check_cover(grid, result_shape, 1 + Int(limit) % 64)
}

test "batches of the real size cover a grid, each cell once and in its own group" {
  grid: List<Int> = each([batch_size], [2, batch_size + 1], [batch_size + 1, 2], [3, 50, 41])
  check_cover(grid, grid.map(extent => each(1, extent)), batch_size)
}

test "the last batch of the largest grid ends where it does" {
  layout = Layout([1 << 28, 1 << 28], [each(1, 1 << 28), each(1, 1 << 28)])
  strip = layout.strips.part(layout.strips.part_count - 1)
  batch = layout.batch(strip, layout.layers.part_count - 1)
  expect batch.start + batch.size == 1 << 56 and batch.size == batch_size
}
