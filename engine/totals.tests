test "a float sum's error doesn't grow with the number of batches" {
  var sums = FloatSums(), out = [0.0, 0.0]
  sums.reset(2)
  sums.add_each(0, [1.0, 0.0])
  sums.add_all(1, [1.0])
  for _ in 0..50_000 {
    sums.add_each(0, [1e-16, 0.0])
    sums.add_all(1, [1e-16])
  }

  expect sums.write(edit out) is none
  expect out.all(sum => (sum - (1.0 + 5e-12)).abs() < 1e-15)
}
