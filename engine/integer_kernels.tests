import ./faults { Problem, no_fault }

type Answer = value(Int) | fault(Problem)

const operations: List<Operation> = [
  :add,
  :subtract,
  :multiply,
  :divide,
  :remainder,
  :minimum,
  :maximum,
  :negate,
  :absolute,
]

// Works in 128 bits, where nothing overflows.
fn exact(operation: Operation, a: Int, b: Int) -> Answer {
  if b == 0 and operation is :divide | :remainder { return :fault(:division_by_zero) }
  (x, y) = (i128(a), i128(b))
  answer = match operation {
    :add => x + y
    :subtract => x - y
    :multiply => x * y
    :divide => x / y
    :remainder => x % y
    :minimum => min(x, y)
    :maximum => max(x, y)
    :negate => -x
    :absolute => max(x, -x)
    else => panic("not in `operations`")
  }

  if Int.of(answer) is some(n) { :value(n) } else { :fault(:overflow) }
}

// Runs each kernel that could be given these lanes, and checks that they agree. The other lanes
// repeat the first.
fn answers(operation: Operation, a: [Int], b: [Int]) -> List<Answer> {
  var lefts = [a[0]; block_size], rights = [b[0]; block_size], found = [no_fault; block_size]
  lefts[..a.size].copy_from(a)
  rights[..b.size].copy_from(b)
  var values = copy lefts
  is_flagged = match operation {
    :negate | :absolute => apply_unary(operation, edit values)
    :divide | :remainder => divide(operation, edit values, rights, false)
    else => apply(operation, edit values, rights, false)
  }

  if is_flagged { find_faults(operation, lefts, rights, edit found) }

  if operation is :divide | :remainder {
    // A guard excuses a divisor of 0, and nothing else.
    var guarded = copy lefts
    overflows = found.has(faults.encode(operation, :overflow))
    expect divide(operation, edit guarded, rights, true) == overflows and guarded == values

    if b.size == 1 and b[0] > 0 {
      var by_one = copy lefts
      divide_by(operation, edit by_one, b[0], 1.0 / F64(b[0]))
      expect by_one == values
    }
  } else if operation is not :negate | :absolute {
    var reversed = copy rights
    expect apply(operation, edit reversed, lefts, true) == is_flagged and reversed == values
  }

  List.filled_by(max(a.size, b.size), i => if found[i] == no_fault {
    :value(values[i])
  } else {
    :fault(faults.decode(found[i]).1)
  })
}

// The numbers on each side of every limit that a kernel has.
fn edges() -> List<Int> {
  var numbers: List<Int> = [
    0,
    3,
    -7,
    3_037_000_499,
    3_037_000_500,
    Int.min_value(),
    Int.min_value() + 1,
    Int.max_value(),
  ]
  for bits in [0, 31, 32, 48, 50, 51, 53, 62] {
    for n in (1 << bits) - 1..=(1 << bits) + 1 { numbers.extend([n, -n]) }
  }

  numbers
}

test "every pair of edge values gives the exact answer, or its fault" {
  operation = each(operations)
  numbers = edges()
  for a in numbers {
    for b in numbers {
      expect answers(operation, [a], [b]) == [exact(operation, a, b)]
    }
  }
}

test "a lane's answer doesn't depend on its neighbors" {
  operation = each(operations)
  numbers = edges()
  for n in numbers {
    expect answers(operation, numbers, [n]) == numbers.map(a => exact(operation, a, n))
    expect answers(operation, [n], numbers) == numbers.map(b => exact(operation, n, b))
  }
}

type SuitsFloats = Int where -(1 << 50) <= it < 1 << 50

test "dividing by floats is exact on each side of a multiple" (
  near: SuitsFloats,
  divisor: SuitsFloats,
  shift: u8,
) {
  b = Int(divisor) >> (shift % 50)
  multiple = if b == 0 { 0 } else { near - near % b }
  for a in multiple - 1..=multiple + 1 {
    for operation in [Operation.divide, :remainder] {
      expect answers(operation, [a], [b]) == [exact(operation, a, b)]
    }
  }
}

test "dividing by one number is exact on each side of a multiple, at any size" (
  near: Int,
  divisor: Int,
  shifts: (u8, u8),
) {
  b = divisor >> (shifts.0 % 64)
  start = near >> (shifts.1 % 64)
  multiple = if b == 0 or b == -1 { start } else { start - start % b }
  for a in [multiple.saturating_sub(1), multiple, multiple.saturating_add(1), start] {
    for operation in [Operation.divide, :remainder] {
      expect answers(operation, [a], [b]) == [exact(operation, a, b)]
    }
  }
}
