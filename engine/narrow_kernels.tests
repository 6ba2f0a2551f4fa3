type Narrow = i32 where it > i32.min_value()

fn check_division(numbers: [i32], divisor: i32) {
  var given = [i32(0); lanes.block_size]
  given[..numbers.size].copy_from(numbers)
  for operation in [Operation.divide, :remainder] {
    expected = numbers.map(n => if operation is :divide { n / divisor } else { n % divisor })
    var row = copy given
    expect not divide(operation, edit row, [divisor; lanes.block_size], false)
    expect row[..numbers.size] == expected
    if divisor < 0 { continue }

    row = copy given
    divide_by(operation, edit row, divisor, 1.0 / F64(divisor))
    expect row[..numbers.size] == expected
  }
}

// The multiple of the divisor that's next to n, and the narrow numbers on each side of it.
fn around_multiple(n: i32, divisor: i32) -> List<i32> {
  multiple = n - n % divisor
  [max(multiple - 1, -i32.max_value()), multiple, multiple.saturating_add(1), n]
}

test "narrow division is exact on each side of a multiple" (n: Narrow, divisor: Narrow, shift: u8) {
  smaller = i32(divisor) >> (shift % 31)
  if smaller != 0 { check_division(around_multiple(n, smaller), smaller) }
}

test "narrow division is exact for small divisors and powers of two, at the ends of the range" {
  top = i32.max_value()
  for size in List.filled_by(300, n => i32(n + 1)) + List.filled_by(31, n => i32(1 << n)) + [top] {
    for divisor in [size, -size] {
      for n in [top, -top, divisor, 0] { check_division(around_multiple(n, divisor), divisor) }
    }
  }
}
