const edges: List<Int> = [
  Int.min_value(),
  Int.min_value() + 1,
  -(1 << 32),
  -(1 << 31),
  -7,
  -1,
  0,
  1,
  2,
  9,
  1 << 31,
  Int.max_value(),
]

// Works in 128 bits, where nothing overflows.
fn answer(operation: Operation, a: i128, b: i128) -> Int? {
  if b == 0 and operation is :divide | :remainder { return none }
  Int.of(match operation {
    :add => a + b
    :subtract => a - b
    :multiply => a * b
    :divide => a / b
    :remainder => a % b
    :minimum => min(a, b)
    :maximum => max(a, b)
    :negate => -a
    else => max(a, -a)
  })
}

// Each range between two edges, with the edges that are inside it.
fn spans() -> List<List<Int>> {
  var all = List<List<Int>>()
  for first in 0..edges.size {
    for last in first..edges.size { all.push(edges[first..=last]) }
  }

  all
}

fn range_of(numbers: [Int]) -> Range { of_contents(:integers(numbers)) }

test "an outcome covers every answer and every failure of operands in its ranges" {
  operation = each(Operation.all[..=Int(Operation.absolute)])
  all = spans()
  for lefts in all {
    for rights in all {
      Outcome { range, may_fail } = outcome(operation, range_of(lefts), range_of(rights))
      expect lefts.all(a => rights.all(b => {
        if answer(operation, a, b) is some(n) { range.low <= n <= range.high } else { may_fail }
      }))
    }
  }
}

test "a difference of 16-bit numbers is narrow, and their product isn't" {
  words = of_type(:u16s([]))
  expect outcome(:subtract, words, words)
    == Outcome { range: Range { low: -65_535, high: 65_535 }, may_fail: false }
  expect not outcome(:multiply, words, words).range.is_narrow()
}

expect of_contents(:i16s([3, -9, 70, 0])) == Range { low: -9, high: 70 }
