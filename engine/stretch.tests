// Stretches an array whose cells hold their own places.
fn stretched(shape: [Int], target: [Int], start: Size, count: Size) -> List<Int> {
  cells = List.filled_by(shapes.cell_count(shape) else panic("a bad shape"), i => i)
  var out = List.filled(count, -1)
  Stretch(shape, target).gather(cells, start, edit out, cell => cell)
  out
}

test stretched {
  [3], [2, 3], 0, 6          => [0, 1, 2, 0, 1, 2]
  [2, 1], [2, 3], 0, 6       => [0, 0, 0, 1, 1, 1]
  [], [2, 3], 1, 4           => [0, 0, 0, 0]
  [], [], 0, 1               => [0]
  [3], [9, 3], 2, 8          => [2, 0, 1, 2, 0, 1, 2, 0]
  [2, 1, 2], [2, 2, 2], 1, 7 => [1, 0, 1, 2, 3, 2, 3]
}

type Extent = Int where 1 <= it <= 4
type Axes = List<(Extent, Bool)> where it.size <= 5

test "any block of a stretched array has the cells that indexing each axis gives" (
  axes: Axes,
  first: u16,
  length: u16,
) {
  target = axes.map(((extent, _)) => Int(extent))
  shape = axes.map(((extent, is_stretched)) => if is_stretched { 1 } else { Int(extent) })

  var expected: List<Int> = [0]
  for at, own in shape {
    expected = expected.flat_map(place => List.filled_by(target[at], i => place * own + i % own))
  }

  start = Int(first) % expected.size
  count = 1 + Int(length) % (expected.size - start)
  expect stretched(shape, target, 0, expected.size) == expected
  expect stretched(shape, target, start, count) == expected[start..start + count]
}
