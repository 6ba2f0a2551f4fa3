test "a number, a row or a column stretches to fit a grid" {
  expect combine([], [2, 3]) == [2, 3]
  expect combine([2, 3], [3]) == [2, 3]
  expect combine([2, 1], [3]) == [2, 3]
  expect combine([4, 1, 3], [2, 1]) == [4, 2, 3]
}

test "shapes are lined up at their last axes" {
  expect combine([2, 3], [2]) is none
  expect combine([2, 3], [3, 2]) is none
}

test "an empty axis only fits another, or one that stretches" {
  expect combine([0], [1]) == [0]
  expect combine([0], [2]) is none
}

test "a shape stretches to a larger one, but never to a smaller one" {
  expect stretches_to([1, 3], [2, 3])
  expect not stretches_to([2, 3], [1, 3])
  expect not stretches_to([1, 3], [3])
}

test cell_count {
  []                    => 1
  [2, 3]                => 6
  [1 << 40, 1 << 40, 0] => 0
  [1 << 32, 1 << 32]    => none
  [-2, -3]              => none
  [0, -1]               => none
}

expect position([2, 3, 4], 17) == [1, 1, 1]
expect position([2, 3, 4], 11) == [0, 2, 3]
expect position([], 0).is_empty()
